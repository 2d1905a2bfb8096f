// Tests of `reprint`.
import server/scenarios { run_command }
import ../main { failed, recorded, with_tool, write_ledger }

test "reprint gives the same cards, and uses up nothing" with scenarios {
  with_tool(() => {
    issued = run_command("issue plan ledger --new -n 2")
    expect run_command("reprint plan ledger 1 2") == issued
    expect recorded().size == 2
    expect run_command("reprint plan ledger 1 3")
      == failed(1, "there's no card 3, since the ledger has 2 cards")
  })
}

test "reprint refuses a card that breaks today's rules" with scenarios {
  with_tool(() => {
    write_ledger(["lotus left right lotus"])
    expect run_command("reprint plan ledger 1")
      == failed(1, "card 1 no longer fits the plan: lotus left right lotus")
  })
}

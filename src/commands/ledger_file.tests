// How the commands report a ledger that they can't trust.
import random
import server/scenarios { read_file, run_command, write_file }
import ../main { failed, recorded, small_plan, with_tool, write_ledger }

test "issue leaves alone a ledger that it can't trust" with scenarios {
  with_tool(() => {
    expect run_command("issue plan ledger")
      == failed(2, "ledger: no such ledger. To start one, add --new")
    expect read_file("ledger") is none

    expect run_command("issue plan plan --new").stderr.contains("plan isn't a ledger")
    expect read_file("plan") == small_plan

    write_ledger(["lily left lily left"])
    result = run_command("issue plan ledger")
    expect result.exit_code == 2 and result.stderr.contains("card 1 has 'lily'")
    expect recorded() == ["lily left lily left"]
  })
}

test "a card that has lost a space stops issue" with scenarios {
  with_tool(() => {
    write_file("plan", "places 3\nmotifs lily\n")
    write_ledger(["lily lilylily"])
    result = run_command("issue plan ledger")
    expect result.exit_code == 2 and result.stdout == ""
    expect result.stderr.contains("card 1 has 'lilylily'")
    expect recorded() == ["lily lilylily"]
  })
}

test "every command that reads the ledger stops at its first unknown name" (seed: Int)
    with scenarios {
  with_tool(() => {
    var rng = random.new(seed)
    reflections = ["same", "different"][rng.below(2)]
    write_file("plan", "places 3\nmotifs a b c\nretired d e\nmirror b d\nreflections {reflections}")

    known: List<Text> = ["a", "B", "c", "d", "E"]
    unknown: List<Text> = ["ab", "X"]
    pool = known + known + unknown
    var cards: List<List<Text>> = [["a", "a", "a"]]
    for _ in 0..3 {
      cards.push(List.filled_by(rng.below(6), _ => pool[rng.below(pool.size)]))
    }

    write_ledger(cards.map(card => card.join(" ")))
    saved = read_file("ledger")

    var slips = List<Text>()
    for index, card in cards {
      for name in card {
        if unknown.has(name) { slips.push("bowl: card {index + 1} has '{name}',") }
      }
    }

    // A mirror turns d into b.
    views: List<Text> = if reflections == "same" { ["a b c", "c d a"] } else { ["a b c"] }
    is_taken = cards.any(
      card => card.size == 3
        and views.any(view => (card + card).join(" ").lower_ascii().contains(view))
    )

    for command in [
      "count plan --ledger ledger",
      "reprint plan ledger 1",
      "identify plan a b c --ledger ledger",
      "identify plan a b c --ledger ledger --record",
      "issue plan ledger --new",
    ] {
      result = run_command(command)
      if slips.first() is some(slip) {
        expect result.exit_code == 2 and result.stderr.starts_with(slip)
        expect result.stdout == "" and read_file("ledger") == saved
      } else {
        expect result.exit_code == if is_taken and command.ends_with("--record") { 1 } else { 0 }
      }
    }
  })
}

test "an old card with a name that has no width is reported, with advice that works"
    with scenarios {
  with_tool(() => {
    write_ledger(["lotus left lotus \u{200b}"])
    expect run_command("issue plan ledger") == failed(
      2,
      "card 1 has '\u{200b}', which isn't in the plan. "
        + "No plan can list or retire a name with no width (U+200B), so change it in the ledger",
    )
  })
}

test "a ledger and a ring have no comments" with scenarios {
  with_tool(() => {
    name = each("#", "＃", "left#1")
    write_ledger(["lotus left lotus left {name}"])
    expect run_command("issue plan ledger") == failed(
      2,
      "card 1 has '{name}', which isn't in the plan. "
        + "No plan can list or retire a name with a comment mark, so change it in the ledger",
    )
    expect run_command("identify plan lotus left lotus '{name}'")
      == failed(2, "'{name}' isn't a motif in the plan")
  })
}

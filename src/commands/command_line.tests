// The options and exit codes that several commands share.
import server/scenarios { read_file, run_command, start_command }
import ../main { failed, recorded, with_tool, write_ledger }

test "a choice that isn't the plan's rows, or yes or no, is refused" with scenarios {
  with_tool(() => {
    command = each("list plan", "issue plan ledger --new")
    for rows in [
      "3", "2,3", "0", "8", "-2", "+2", "2,", ",2", "2,,4", "2, 4", "2，4", "two", "",
      "99999999999999999999999",
    ] {
      expect run_command("{command} '--repeats={rows}'") == failed(
        2,
        "--repeats takes any of these numbers, joined by commas with no spaces: 1, 2, 4",
      )
    }

    for answer in ["maybe", "Yes", "true", "yes,no", ""] {
      result = run_command("{command} '--mirror={answer}'")
      expect result.exit_code == 2 and result.stdout == "" and result.stderr.contains("--mirror")
    }

    expect read_file("ledger") is none
  })
}

test "only a design's number takes commas" with scenarios {
  with_tool(() => {
    expect run_command("list plan --limit 1,000").exit_code == 2
    expect run_command("issue plan ledger --new --cards 1,000").exit_code == 2
  })
}

test "an option that takes a value is refused if it's given twice" with scenarios {
  with_tool(() => {
    write_ledger(["lotus left lotus left"])
    write_ledger([], "other")
    saved = (read_file("ledger"), read_file("other"))
    for (command, name) in [
      ("count plan --ledger ledger --ledger other", "--ledger"),
      ("list plan --from 1 --from 2", "--from"),
      ("list --limit=9 plan --limit 9", "--limit"),
      ("list plan --repeats 1 --mirror yes --repeats 2", "--repeats"),
      ("list plan --mirror yes --mirror no", "--mirror"),
      ("issue plan ledger --cards 1 --cards 2", "--cards"),
      ("issue plan ledger -n 1 --cards 2", "--cards"),
      ("issue plan ledger --cards 1 -n2", "--cards"),
      ("issue plan ledger -n 1 -n 2", "--cards"),
      ("issue plan ledger --seed 1 --seed 2", "--seed"),
      ("issue plan ledger --repeats 1 --repeats 2", "--repeats"),
      ("issue plan ledger --mirror yes --mirror no", "--mirror"),
      ("identify plan --ledger ledger lotus left lotus left --ledger other", "--ledger"),
      ("identify plan --ledger ledger --ledger other --record left right left right", "--ledger"),
    ] {
      result = run_command(command)
      expect result.exit_code == 2 and result.stdout == ""
      expect result.stderr.starts_with("bowl: {name} was given twice")
      expect (read_file("ledger"), read_file("other")) == saved
    }
  })
}

test "a flag may be given twice" with scenarios {
  with_tool(() => {
    expect run_command("issue plan ledger --new --new --repeats 1").exit_code == 0
    expect run_command(
      "identify plan --ledger ledger --record --record left right left right"
    ).exit_code == 0
    expect recorded().size == 2
  })
}

test "a reader that goes away ends the tool with 141" with scenarios {
  with_tool(() => {
    process = start_command("count plan")
    process.close_output()
    expect process.wait_for_exit(1m) == 141
  })
}

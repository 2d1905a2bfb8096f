// Tests of `list`.
import server/scenarios { CommandResult, run_command, write_file }
import ../main { failed, pond_rules, printed, with_tool }
import ./drawn { stamps }

test "list numbers the standard forms" with scenarios {
  with_tool(() => {
    expect run_command("list plan") == printed("""
      1\tlotus left lotus left
      2\tlotus left lotus right
      3\tlotus left right left
      4\tleft right left right
      """)
    expect run_command("list plan --from 4") == printed("4\tleft right left right")
    expect run_command("list plan --from 2 --limit 1") == CommandResult {
      stdout: "2\tlotus left lotus right\n",
      stderr: "bowl: that's up to number 2, of 4 designs; see --from and --limit\n",
    }

    expect run_command("list plan --from 5")
      == failed(1, "there's no design 5, since the plan has 4 designs")
    expect run_command("list plan --from 0").exit_code == 1
    expect run_command("list plan --limit 0").exit_code == 2
  })
}

test "list starts from a number with commas" with scenarios {
  with_tool(() => {
    write_file("plan", "places 6\nmotifs lotus wave cloud bat peony\n")
    result = run_command("list plan --from 1,000 --limit 2")
    expect result.exit_code == 0
    expect result.stdout
      == "1000\tlotus cloud wave lotus peony bat\n1001\tlotus cloud wave lotus peony peony\n"
    expect run_command("list plan --from 001000 --limit 2") == result
  })
}

test "the total that count prints is the last number that list takes" with scenarios {
  with_tool(() => {
    write_file("plan", "places {each(3, 4, 5, 6, 7, 22)}\nmotifs {stamps.join(" ")}")
    counts = run_command("count plan").stdout
    total = counts.words().last() else panic("the total comes last")
    result = run_command("list plan --from {total}")
    expect result.exit_code == 0 and result.stdout.lines().size == 1
    expect result.stdout.starts_with("{total.replace(",", "")}\tcrane crane")
  })
}

test "list reads a number of any size, with or without commas" with scenarios {
  with_tool(() => {
    (first, groups) = (each("5", "50", "500"), each(0, 1, 2, 7, 2000))
    expect run_command("list plan --from {first}{each(",012", "012").repeat(groups)}")
      == failed(1, "there's no design {first}{"012".repeat(groups)}, since the plan has 4 designs")
  })
}

test "list refuses commas that count wouldn't print" with scenarios {
  with_tool(() => {
    for number in [
      "1,00", "1000,000", "1,000000", "1,0000", "10,00", "1,00,000", "1,,000", ",100", "100,", ",",
      "0,001", "01,000", "1，000", "1、000", "+1,000", "-1,000", "1,000.0", "1, 000", "",
    ] {
      result = run_command("list plan '--from={number}'")
      expect result.exit_code == 2 and result.stdout == ""
      expect result.stderr.starts_with("bowl: --from must be a whole number")
    }
  })
}

test "list shows the chosen rows under their usual numbers" with scenarios {
  with_tool(() => {
    write_file("plan", "places 6\nmotifs lotus wave\nreflections different\n")
    expect run_command("list plan --repeats 3,2,3 --from 7 --limit {each(2, 3)}")
      == printed("10\tlotus wave lotus wave lotus wave\n12\tlotus wave wave lotus wave wave")
    expect run_command("list plan --repeats 2,3 --from 7 --limit 1") == CommandResult {
      stdout: "10\tlotus wave lotus wave lotus wave\n",
      stderr: "bowl: that's up to number 10, of 14 designs; see --from and --limit\n",
    }
  })
}

test "list chooses by mirror image, even if reflections are different" with scenarios {
  with_tool(() => {
    write_file(
      "plan",
      """
        places 4
        motifs lotus fish-left fish-right
        mirror fish-left fish-right
        apart fish-left fish-left
        reflections different
        """,
    )
    mirrored = run_command("list plan --mirror yes")
    expect mirrored == printed("""
      1\tlotus lotus lotus lotus
      4\tlotus lotus fish-left fish-right
      5\tlotus lotus fish-right fish-left
      8\tlotus fish-left lotus fish-right
      15\tfish-left fish-right fish-left fish-right
      """)
    expect run_command("list plan --mirror no").stdout.lines()
      == run_command("list plan").stdout
        .lines()
        .filter(line => not mirrored.stdout.lines().has(line))
  })
}

test "list finds a rare group among trillions of designs" with scenarios {
  with_tool(() => {
    write_file("plan", "places 24\n{pond_rules}")
    first = "lotus wave wave fish-left wave fish-right wave wave"
    second = "lotus wave wave fish-right lotus fish-left wave wave"
    result = run_command("list plan --repeats 3 --mirror yes --from 5,000,000,000,000 --limit 2")
    expect result.exit_code == 0
    expect result.stdout
      == "5039369320661\t{first} {first} {first}\n5570832672111\t{second} {second} {second}\n"
  })
}

test "list prints nothing if nothing matches, but still needs a design's number" with scenarios {
  with_tool(() => {
    expect run_command("list plan --repeats 4") == CommandResult {}
    expect run_command("list plan --repeats 1 --from 4") == CommandResult {}
    expect run_command("list plan --repeats 4 --from 5")
      == failed(1, "there's no design 5, since the plan has 4 designs")

    write_file("plan", "places 2\nmotifs lotus\napart lotus lotus")
    expect run_command("list plan --mirror yes") == CommandResult {}
  })
}

// How each command treats a retired motif and its partner.
import server/scenarios { CommandResult, run_command, write_file }
import ../main { failed, printed, recorded, with_tool, write_ledger }

const one_way_plan = """
  places 4
  motifs lotus wave fish-right
  retired fish-left
  mirror fish-left fish-right
  """

test "retiring one mirror partner doesn't free the reflections of its cards" with scenarios {
  with_tool(() => {
    rules = "places 2\nmirror left right\nreflections same\n"
    write_file("plan", rules + "motifs lotus left right")
    expect run_command("issue plan ledger --new -n 4").exit_code == 0
    expect recorded().sorted() == ["left left", "left right", "lotus left", "lotus lotus"]

    write_file("plan", rules + "motifs lotus right\nretired left")
    expect run_command("issue plan ledger")
      == failed(1, "no cards were issued, since the plan has 0 designs left")

    number = 1 + (recorded().find("lotus left") else panic("it was issued"))
    expect run_command("identify plan right lotus --ledger ledger").stdout
      .ends_with("Issued as card {number}.\n")
    expect run_command("reprint plan ledger {number}")
      == failed(1, "card {number} no longer fits the plan: lotus left")
  })
}

test "a motif whose partner is retired has no mirror line, while the plan pairs them"
    with scenarios {
  with_tool(() => {
    command = "identify plan fish-right wave lotus wave"
    write_file("plan", "{one_way_plan}\nreflections same")
    expect run_command(command) == printed("""
      Standard form: lotus wave fish-right wave
      That's your ring from place 3, read clockwise.
      The pattern doesn't repeat.
      Design 12 of 24
      """)

    write_file("plan", one_way_plan.replace("mirror fish-left fish-right", "reflections same"))
    expect run_command(command).stdout.ends_with("Mirror line: through place 1.\nDesign 11 of 21\n")
  })
}

test "a motif whose partner is retired matches --mirror no" with scenarios {
  with_tool(() => {
    write_file("plan", "{one_way_plan}\nreflections different")
    expect run_command("list plan --mirror no --repeats 2,4") == printed("""
      14\tlotus fish-right lotus fish-right
      22\twave fish-right wave fish-right
      24\tfish-right fish-right fish-right fish-right
      """)
  })
}

test "list keeps the usual numbers when it chooses among rings with a retired partner"
    with scenarios {
  with_tool(() => {
    write_file(
      "plan",
      """
        places 6
        motifs lotus wave fish-right
        mirror fish-right fish-left
        apart lotus fish-left
        reflections same
        retired fish-left
        """,
    )
    expect run_command("list plan --mirror no --from 9 --limit 3") == CommandResult {
      ..printed("""
        10\tlotus lotus wave wave fish-right wave
        11\tlotus lotus wave fish-right wave wave
        12\tlotus lotus wave fish-right fish-right wave
        """),
      stderr: "bowl: that's up to number 12, of 38 designs; see --from and --limit\n",
    }
  })
}

test "a motif whose partner is retired is in neither of count's mirror columns" with scenarios {
  with_tool(() => {
    write_file("plan", "{one_way_plan}\nreflections same")
    write_ledger([
      "lotus fish-right lotus fish-right",
      "wave wave wave lotus",
      "fish-left fish-left fish-left fish-left",
    ])
    expect run_command("count plan --ledger ledger") == printed("""
      4 places, 3 motifs. Rotations and reflections count as the same design.
      The first table includes mirror images that need a retired motif.

      Symmetry                   How many  Rings that each leaves unchanged
      no turn                           1                               146
      2-fold turn                       1                                14
      4-fold turn                       2                                 4
      mirror through two places         2                                 8
      mirror through two gaps           2                                 4
      Distinct designs: 192 / 8 = 24

      Repeats    Designs  Own mirror image
      no repeat       18                 3
      2 times          3                 1
      4 times          3                 2
      total           24

      Unused     Designs  Own mirror image
      no repeat       17                 2
      2 times          2                 1
      4 times          2                 2
      total           21                 5
      """)
  })
}

test "count mentions retired motifs only if a reflection that counts needs one" with scenarios {
  with_tool(() => {
    rules = each("mirror a x", "reflections same", "reflections same\nmirror a b\nmirror x y")
    write_file("plan", "places 3\nmotifs a b\nretired x y\n{rules}")
    result = run_command("count plan")
    expect result.exit_code == 0 and not result.stdout.contains("retired")
  })
}

test "a rule about a retired motif still covers its mirror image" with scenarios {
  with_tool(() => {
    rules = """
      places 3
      motifs wave cloud fish-right
      mirror fish-left fish-right
      apart cloud fish-left
      retired fish-left
      """
    write_file("plan", "{rules}\nreflections same")
    result = run_command("identify plan cloud fish-right wave")
    expect result.exit_code == 1 and result.stderr.contains("touches")
    expect result.stdout == """
      Standard form: wave cloud fish-right
      That's your ring from place 3, read clockwise.
      The pattern doesn't repeat.

      """
    expect run_command("count plan") == printed("""
      3 places, 3 motifs. Rotations and reflections count as the same design.
      Kept apart: cloud and fish-right (the mirror image of a rule)
      The first table includes mirror images that need a retired motif.

      Symmetry                          How many  Rings that each leaves unchanged
      no turn                                  1                                22
      3-fold turn                              2                                 4
      mirror through a place and a gap         3                                 4
      Distinct designs: 42 / 6 = 7

      Repeats    Designs  Own mirror image
      no repeat        4                 2
      3 times          3                 2
      total            7
      """)

    write_file("plan", "{rules}\nreflections different")
    counts = run_command("count plan").stdout
    expect not counts.contains("Kept apart") and counts.words().last() == "11"
  })
}

test "retiring a motif adds no neighbor rule" with scenarios {
  with_tool(() => {
    write_file(
      "plan",
      """
        places 3
        motifs lotus fish-right bird-left bird-right
        mirror fish-left fish-right
        mirror bird-left bird-right
        apart fish-right bird-left
        reflections same
        retired fish-left
        """,
    )
    write_ledger(["lotus fish-right bird-right"])
    expect run_command("count plan").stdout.lines().filter(line => line.starts_with("Kept"))
      == ["Kept apart: fish-right and bird-left"]
    expect run_command("reprint plan ledger 1").exit_code == 0
    expect run_command("identify plan --ledger ledger lotus fish-right bird-right") == printed("""
      Standard form: lotus fish-right bird-right
      That's your ring from place 1, read clockwise.
      The pattern doesn't repeat.
      Design 5 of 14
      Issued as card 1.
      """)
  })
}

test "a card with a retired motif uses up its mirror image, and not that ring read backward"
    with scenarios {
  with_tool(() => {
    write_file("plan", one_way_plan.replace("places 4", "places 3\nreflections same"))
    write_ledger(["lotus wave fish-left"])
    expect run_command("identify plan --ledger ledger --record lotus wave fish-right")
      == printed("""
        Standard form: lotus wave fish-right
        That's your ring from place 1, read clockwise.
        The pattern doesn't repeat.
        Design 5 of 11
        Recorded as card 2.
        """)
    expect run_command("identify plan --ledger ledger fish-right wave lotus") == printed("""
      Standard form: lotus fish-right wave
      That's your ring from place 3, read clockwise.
      The pattern doesn't repeat.
      Design 6 of 11
      Issued as card 1.
      """)
  })
}

// Of the whole pond's 948,796 designs, this many don't need both fish.
test "the pond keeps all its other designs when a fish is retired" with scenarios {
  with_tool(() => {
    write_file(
      "plan",
      """
        places 12
        motifs lotus wave cloud fish-right
        retired fish-left
        mirror fish-left fish-right
        apart lotus lotus
        apart cloud fish-right
        reflections same
        """,
    )
    expect run_command("count plan").stdout.words().last() == "133,674"
  })
}

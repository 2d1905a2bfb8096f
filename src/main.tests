// Helpers for the tests in commands/, which run the real main on a simulated machine.
import server/scenarios { CommandResult, read_file, run_command, start_command, write_file }
import ./printed_cards { PrintedCard, read_cards }

// This has four designs, which are few enough to check by hand.
pub const small_plan = """
  places 4
  motifs lotus left right
  mirror left right
  reflections same
  apart lotus lotus
  apart left left
  """

pub const pond_rules = """
  motifs lotus wave cloud fish-left fish-right
  mirror fish-left fish-right
  apart lotus lotus
  apart cloud fish-left
  reflections same
  """

pub fn with_tool(scene: fn()) {
  scenarios.run(main, autostart: false, files: [("plan", small_plan)], scene)
}

pub fn printed(lines: Str) -> CommandResult { CommandResult { stdout: lines + "\n" } }

pub fn failed(exit_code: u8, message: Str) -> CommandResult {
  CommandResult { exit_code, stderr: "bowl: {message}\n" }
}

// Each card is its motifs' names, with spaces between.
pub fn write_ledger(cards: [Text], file: Str = "ledger") {
  quoted = cards.map(card => "\"{card}\"")
  write_file(file, "\{\"cards\": [{quoted.join(", ")}]}")
}

pub fn recorded() -> List<Text> {
  Ledger.decode(read_file("ledger") else panic("there's no ledger")).cards
}

// Issues cards, expects the ledger to gain just what was printed, and returns what was.
pub fn issue_and_read(wanted: Int, seed: u8, options: Str = "") -> List<PrintedCard> {
  before = recorded()
  result = run_command("issue plan ledger -n {wanted} --seed {seed} {options}")
  expect result.exit_code == 0 and result.stderr == ""

  cards = read_cards(result.stdout)
  expect cards.map(card => card.number) == List.filled_by(wanted, at => before.size + at + 1)
  expect recorded() == before + cards.map(card => card.names.join(" "))
  expect run_command("reprint plan ledger {cards.map(card => "{card.number}").join(" ")}") == result
  cards
}

test "a choice that isn't the plan's rows, or yes or no, is refused" with scenarios {
  with_tool(() => {
    command = each("list plan", "issue plan ledger --new")
    for rows in [
      "3", "2,3", "0", "8", "-2", "+2", "2,", ",2", "2,,4", "2, 4", "2，4", "two", "",
      "99999999999999999999999",
    ] {
      expect run_command("{command} '--repeats={rows}'") == failed(
        2,
        "--repeats takes any of these numbers, joined by commas with no spaces: 1, 2, 4",
      )
    }

    for answer in ["maybe", "Yes", "true", "yes,no", ""] {
      result = run_command("{command} '--mirror={answer}'")
      expect result.exit_code == 2 and result.stdout == "" and result.stderr.contains("--mirror")
    }

    expect read_file("ledger") is none
  })
}

test "only a design's number takes commas" with scenarios {
  with_tool(() => {
    expect run_command("list plan --limit 1,000").exit_code == 2
    expect run_command("issue plan ledger --new --cards 1,000").exit_code == 2
  })
}

test "an option that takes a value is refused if it's given twice" with scenarios {
  with_tool(() => {
    write_ledger(["lotus left lotus left"])
    write_ledger([], "other")
    saved = (read_file("ledger"), read_file("other"))
    for (command, name) in [
      ("count plan --ledger ledger --ledger other", "--ledger"),
      ("list plan --from 1 --from 2", "--from"),
      ("list --limit=9 plan --limit 9", "--limit"),
      ("list plan --repeats 1 --mirror yes --repeats 2", "--repeats"),
      ("list plan --mirror yes --mirror no", "--mirror"),
      ("issue plan ledger --cards 1 --cards 2", "--cards"),
      ("issue plan ledger -n 1 --cards 2", "--cards"),
      ("issue plan ledger --cards 1 -n2", "--cards"),
      ("issue plan ledger -n 1 -n 2", "--cards"),
      ("issue plan ledger --seed 1 --seed 2", "--seed"),
      ("issue plan ledger --repeats 1 --repeats 2", "--repeats"),
      ("issue plan ledger --mirror yes --mirror no", "--mirror"),
      ("identify plan --ledger ledger lotus left lotus left --ledger other", "--ledger"),
      ("identify plan --ledger ledger --ledger other --record left right left right", "--ledger"),
    ] {
      result = run_command(command)
      expect result.exit_code == 2 and result.stdout == ""
      expect result.stderr.starts_with("bowl: {name} was given twice")
      expect (read_file("ledger"), read_file("other")) == saved
    }
  })
}

test "a flag may be given twice" with scenarios {
  with_tool(() => {
    expect run_command("issue plan ledger --new --new --repeats 1").exit_code == 0
    expect run_command(
      "identify plan --ledger ledger --record --record left right left right"
    ).exit_code == 0
    expect recorded().size == 2
  })
}

test "retiring one mirror partner doesn't free the reflections of its cards" with scenarios {
  with_tool(() => {
    rules = "places 2\nmirror left right\nreflections same\n"
    write_file("plan", rules + "motifs lotus left right")
    expect run_command("issue plan ledger --new -n 4").exit_code == 0
    expect recorded().sorted() == ["left left", "left right", "lotus left", "lotus lotus"]

    write_file("plan", rules + "motifs lotus right\nretired left")
    expect run_command("issue plan ledger")
      == failed(1, "no cards were issued, since the plan has 0 designs left")

    number = 1 + (recorded().find("lotus left") else panic("it was issued"))
    expect run_command("identify plan right lotus --ledger ledger").stdout
      .ends_with("Issued as card {number}.\n")
    expect run_command("reprint plan ledger {number}")
      == failed(1, "card {number} no longer fits the plan: lotus left")
  })
}

const one_way_plan = """
  places 4
  motifs lotus wave fish-right
  retired fish-left
  mirror fish-left fish-right
  """

test "a motif whose partner is retired has no mirror line, while the plan pairs them"
    with scenarios {
  with_tool(() => {
    command = "identify plan fish-right wave lotus wave"
    write_file("plan", "{one_way_plan}\nreflections same")
    expect run_command(command) == printed("""
      Standard form: lotus wave fish-right wave
      That's your ring from place 3, read clockwise.
      The pattern doesn't repeat.
      Design 12 of 24
      """)

    write_file("plan", one_way_plan.replace("mirror fish-left fish-right", "reflections same"))
    expect run_command(command).stdout.ends_with("Mirror line: through place 1.\nDesign 11 of 21\n")
  })
}

test "a motif whose partner is retired matches --mirror no" with scenarios {
  with_tool(() => {
    write_file("plan", "{one_way_plan}\nreflections different")
    expect run_command("list plan --mirror no --repeats 2,4") == printed("""
      14\tlotus fish-right lotus fish-right
      22\twave fish-right wave fish-right
      24\tfish-right fish-right fish-right fish-right
      """)
  })
}

test "a motif whose partner is retired is in neither of count's mirror columns" with scenarios {
  with_tool(() => {
    write_file("plan", "{one_way_plan}\nreflections same")
    write_ledger([
      "lotus fish-right lotus fish-right",
      "wave wave wave lotus",
      "fish-left fish-left fish-left fish-left",
    ])
    expect run_command("count plan --ledger ledger") == printed("""
      4 places, 3 motifs. Rotations and reflections count as the same design.
      The first table includes mirror images that need a retired motif.

      Symmetry                   How many  Rings that each leaves unchanged
      no turn                           1                               146
      2-fold turn                       1                                14
      4-fold turn                       2                                 4
      mirror through two places         2                                 8
      mirror through two gaps           2                                 4
      Distinct designs: 192 / 8 = 24

      Repeats    Designs  Own mirror image
      no repeat       18                 3
      2 times          3                 1
      4 times          3                 2
      total           24

      Unused     Designs  Own mirror image
      no repeat       17                 2
      2 times          2                 1
      4 times          2                 2
      total           21                 5
      """)
  })
}

test "count mentions retired motifs only if a reflection that counts needs one" with scenarios {
  with_tool(() => {
    rules = each("mirror a x", "reflections same", "reflections same\nmirror a b\nmirror x y")
    write_file("plan", "places 3\nmotifs a b\nretired x y\n{rules}")
    result = run_command("count plan")
    expect result.exit_code == 0 and not result.stdout.contains("retired")
  })
}

test "a rule about a retired motif still covers its mirror image" with scenarios {
  with_tool(() => {
    rules = """
      places 3
      motifs wave cloud fish-right
      mirror fish-left fish-right
      apart cloud fish-left
      retired fish-left
      """
    write_file("plan", "{rules}\nreflections same")
    result = run_command("identify plan cloud fish-right wave")
    expect result.exit_code == 1 and result.stderr.contains("touches")
    expect result.stdout == """
      Standard form: wave cloud fish-right
      That's your ring from place 3, read clockwise.
      The pattern doesn't repeat.

      """
    expect run_command("count plan") == printed("""
      3 places, 3 motifs. Rotations and reflections count as the same design.
      Kept apart: cloud and fish-right (the mirror image of a rule)
      The first table includes mirror images that need a retired motif.

      Symmetry                          How many  Rings that each leaves unchanged
      no turn                                  1                                22
      3-fold turn                              2                                 4
      mirror through a place and a gap         3                                 4
      Distinct designs: 42 / 6 = 7

      Repeats    Designs  Own mirror image
      no repeat        4                 2
      3 times          3                 2
      total            7
      """)

    write_file("plan", "{rules}\nreflections different")
    counts = run_command("count plan").stdout
    expect not counts.contains("Kept apart") and counts.words().last() == "11"
  })
}

test "retiring a motif adds no neighbor rule" with scenarios {
  with_tool(() => {
    write_file(
      "plan",
      """
        places 3
        motifs lotus fish-right bird-left bird-right
        mirror fish-left fish-right
        mirror bird-left bird-right
        apart fish-right bird-left
        reflections same
        retired fish-left
        """,
    )
    write_ledger(["lotus fish-right bird-right"])
    expect run_command("count plan").stdout.lines().filter(line => line.starts_with("Kept"))
      == ["Kept apart: fish-right and bird-left"]
    expect run_command("reprint plan ledger 1").exit_code == 0
    expect run_command("identify plan --ledger ledger lotus fish-right bird-right") == printed("""
      Standard form: lotus fish-right bird-right
      That's your ring from place 1, read clockwise.
      The pattern doesn't repeat.
      Design 5 of 14
      Issued as card 1.
      """)
  })
}

test "a card with a retired motif uses up its mirror image, and not that ring read backward"
    with scenarios {
  with_tool(() => {
    write_file("plan", one_way_plan.replace("places 4", "places 3\nreflections same"))
    write_ledger(["lotus wave fish-left"])
    expect run_command("identify plan --ledger ledger --record lotus wave fish-right")
      == printed("""
        Standard form: lotus wave fish-right
        That's your ring from place 1, read clockwise.
        The pattern doesn't repeat.
        Design 5 of 11
        Recorded as card 2.
        """)
    expect run_command("identify plan --ledger ledger fish-right wave lotus") == printed("""
      Standard form: lotus fish-right wave
      That's your ring from place 3, read clockwise.
      The pattern doesn't repeat.
      Design 6 of 11
      Issued as card 1.
      """)
  })
}

// Of the whole pond's 948,796 designs, this many don't need both fish.
test "the pond keeps all its other designs when a fish is retired" with scenarios {
  with_tool(() => {
    write_file(
      "plan",
      """
        places 12
        motifs lotus wave cloud fish-right
        retired fish-left
        mirror fish-left fish-right
        apart lotus lotus
        apart cloud fish-right
        reflections same
        """,
    )
    expect run_command("count plan").stdout.words().last() == "133,674"
  })
}

test "issue leaves alone a ledger that it can't trust" with scenarios {
  with_tool(() => {
    expect run_command("issue plan ledger")
      == failed(2, "ledger: no such ledger. To start one, add --new")
    expect read_file("ledger") is none

    expect run_command("issue plan plan --new").stderr.contains("plan isn't a ledger")
    expect read_file("plan") == small_plan

    write_ledger(["lily left lily left"])
    result = run_command("issue plan ledger")
    expect result.exit_code == 2 and result.stderr.contains("card 1 has 'lily'")
    expect recorded() == ["lily left lily left"]
  })
}

test "a card that has lost a space stops issue" with scenarios {
  with_tool(() => {
    write_file("plan", "places 3\nmotifs lily\n")
    write_ledger(["lily lilylily"])
    result = run_command("issue plan ledger")
    expect result.exit_code == 2 and result.stdout == ""
    expect result.stderr.contains("card 1 has 'lilylily'")
    expect recorded() == ["lily lilylily"]
  })
}

test "every command that reads the ledger stops at its first unknown name" (seed: Int)
    with scenarios {
  with_tool(() => {
    var rng = random.new(seed)
    reflections = ["same", "different"][rng.below(2)]
    write_file("plan", "places 3\nmotifs a b c\nretired d e\nmirror b d\nreflections {reflections}")

    known: List<Text> = ["a", "B", "c", "d", "E"]
    unknown: List<Text> = ["ab", "X"]
    pool = known + known + unknown
    var cards: List<List<Text>> = [["a", "a", "a"]]
    for _ in 0..3 {
      cards.push(List.filled_by(rng.below(6), _ => pool[rng.below(pool.size)]))
    }

    write_ledger(cards.map(card => card.join(" ")))
    saved = read_file("ledger")

    var slips = List<Text>()
    for index, card in cards {
      for name in card {
        if unknown.has(name) { slips.push("bowl: card {index + 1} has '{name}',") }
      }
    }

    // A mirror turns d into b.
    views: List<Text> = if reflections == "same" { ["a b c", "c d a"] } else { ["a b c"] }
    is_taken = cards.any(
      card => card.size == 3
        and views.any(view => (card + card).join(" ").lower_ascii().contains(view))
    )

    for command in [
      "count plan --ledger ledger",
      "reprint plan ledger 1",
      "identify plan a b c --ledger ledger",
      "identify plan a b c --ledger ledger --record",
      "issue plan ledger --new",
    ] {
      result = run_command(command)
      if slips.first() is some(slip) {
        expect result.exit_code == 2 and result.stderr.starts_with(slip)
        expect result.stdout == "" and read_file("ledger") == saved
      } else {
        expect result.exit_code == if is_taken and command.ends_with("--record") { 1 } else { 0 }
      }
    }
  })
}

test "a plan that can't be used is reported" with scenarios {
  with_tool(() => {
    expect run_command("count gone") == failed(2, "gone: no such file or folder")

    write_file("bad", "places 3\nmotifs a\napart a b")
    expect run_command("count bad")
      == failed(2, "bad, line 3: 'b' isn't on a 'motifs' or 'retired' line")
  })
}

test "a comment mark in a name is refused" with scenarios {
  with_tool(() => {
    write_file("plan", "places 3\nmotifs stamp#1 stamp#2\n")
    expect run_command("count plan") == failed(
      2,
      "plan, line 2: 'stamp#1' has a comment mark in it. To start a comment, put a space before the mark",
    )
  })
}

test "a Chinese keyboard's mark starts a comment too" with scenarios {
  with_tool(() => {
    write_file("plan", "＃小碗\nplaces 2 #bowl#7\nmotifs 莲花 云 ＃ 两种纹样\n")
    expect run_command("list plan") == printed("1\t莲花 莲花\n2\t莲花 云\n3\t云 云")
  })
}

test "a pasted line end stops a comment" with scenarios {
  with_tool(() => {
    write_file(
      "plan",
      "places 3\r\nmotifs a b c\u{2029}reflections same\n# note\u{2028}apart a a\n# note\rapart b b\n",
    )
    expect run_command("list plan") == printed("1\ta b c\n2\ta c c\n3\tb c c\n4\tc c c")
  })
}

test "a zero-width space isn't a motif" with scenarios {
  with_tool(() => {
    write_file("plan", "places 3\r\n# stamps\r\nmotifs lotus \u{200b} wave\r\n")
    expect run_command("count plan")
      == failed(2, "plan, line 3: word 3 has only characters with no width (U+200B)")
  })
}

test "an old card with a name that has no width is reported, with advice that works"
    with scenarios {
  with_tool(() => {
    write_ledger(["lotus left lotus \u{200b}"])
    expect run_command("issue plan ledger") == failed(
      2,
      "card 1 has '\u{200b}', which isn't in the plan. "
        + "No plan can list or retire a name with no width (U+200B), so change it in the ledger",
    )
  })
}

test "a ledger and a ring have no comments" with scenarios {
  with_tool(() => {
    name = each("#", "＃", "left#1")
    write_ledger(["lotus left lotus left {name}"])
    expect run_command("issue plan ledger") == failed(
      2,
      "card 1 has '{name}', which isn't in the plan. "
        + "No plan can list or retire a name with a comment mark, so change it in the ledger",
    )
    expect run_command("identify plan lotus left lotus '{name}'")
      == failed(2, "'{name}' isn't a motif in the plan")
  })
}

test "a reader that goes away ends the tool with 141" with scenarios {
  with_tool(() => {
    process = start_command("count plan")
    process.close_output()
    expect process.wait_for_exit(1m) == 141
  })
}

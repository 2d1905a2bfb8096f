// Tests of `issue`.
import random
import server/scenarios {
  check_all_or_nothing, check_concurrent, run_command, start_command, write_file,
}
import ../bowl { Bowl, Places }
import ../choice { Choice }
import ../main { failed, issue_and_read, pond_rules, printed, recorded, with_tool, write_ledger }
import ../model
import ../reference
import ../rings { Ring }
import ./drawn { ring_of, spelled, stamps, write_cards, write_plan, write_small_plan }

const small_designs: List<Text> = [
  "left right left right",
  "lotus left lotus left",
  "lotus left lotus right",
  "lotus left right left",
]

fn repetition_of(ring: Ring) -> Text {
  repeats = model.repeats(ring)
  unit = (ring.size / repeats).with_noun("motif", "motifs")
  if repeats == 1 {
    "The pattern doesn't repeat."
  } else {
    "A unit of {unit} goes round {repeats} times."
  }
}

// Returns each number in count's table of unused designs, with the options that choose its group.
fn unused_cells(bowl: Bowl) -> List<(Choice, Text, Int)> {
  counts = run_command("count plan --ledger ledger").stdout
  section = counts.split_text("\n\n").last() else panic("the table comes last")
  (lines, rows) = (section.lines(), model.rows(bowl))
  expect lines.size == rows.size + 2

  var cells = List<(Choice, Text, Int)>()
  for at, line in lines[1..] {
    numbers = line.words().filter_map(word => word.replace(",", "").to_int())
    [designs, mirrored] = numbers.last_items(2) else panic("a row has two columns")
    repeats: List<Places>? = if at < rows.size { [rows[at]] } else { none }
    options: Text = if at < rows.size { "--repeats {rows[at]}" } else { "" }
    cells.push((Choice { repeats }, options, designs))
    cells.push((Choice { repeats, is_mirrored: true }, "{options} --mirror yes", mirrored))
    cells.push(
      (Choice { repeats, is_mirrored: false }, "{options} --mirror no", designs - mirrored)
    )
  }

  cells
}

test "issue hands out each design once, and then refuses" with scenarios {
  with_tool(() => {
    first = run_command("issue plan ledger --new -n 3")
    expect first.exit_code == 0 and first.stdout.count("|  Card ") == 3
    expect run_command("issue plan ledger -n 2")
      == failed(1, "no cards were issued, since the plan has 1 design left")
    expect run_command("issue plan ledger -n {Int.max_value()}").exit_code == 1
    expect run_command("issue plan ledger -n 0").exit_code == 2
    expect run_command("issue plan ledger --new").stdout.contains("|  Card 4 ")
    expect run_command("issue plan ledger")
      == failed(1, "no cards were issued, since the plan has 0 designs left")
    expect recorded().sorted() == small_designs
  })
}

test "issue gives the last design of a group, and then refuses" with scenarios {
  with_tool(() => {
    write_file(
      "plan",
      """
        places 6
        motifs lotus fish-left fish-right
        mirror fish-left fish-right
        reflections same
        """,
    )
    write_ledger(["fish-right lotus fish-left fish-right lotus fish-left"])
    command = "issue plan ledger --repeats 2 --mirror yes"
    expect run_command("{command} -n 2")
      == failed(1, "no cards were issued, since the plan has 1 matching design left")
    expect run_command(command) == printed("""
      +------------------------------------------+
      |  Card 2                                  |
      |  Design 61                               |
      |      of 74                               |
      |                                          |
      |                lotus                     |
      |                  1                       |
      |    fish-left 6       2 fish-right        |
      |   fish-right 5       3 fish-left         |
      |                  4                       |
      |                lotus                     |
      |                                          |
      |  Stamp clockwise, as seen from above.    |
      |  A unit of 3 motifs goes round 2 times.  |
      |  Mirror line: through place 1.           |
      +------------------------------------------+
      """)
    expect run_command(command)
      == failed(1, "no cards were issued, since the plan has 0 matching designs left")
    expect recorded().size == 2
  })
}

test "a card that goes round six times takes nothing from those that go round three"
    with scenarios {
  with_tool(() => {
    write_file("plan", "places 12\n{pond_rules}")
    write_ledger([
      "cloud wave wave lotus cloud wave wave lotus cloud wave wave lotus",
      "wave lotus wave lotus wave lotus wave lotus wave lotus wave lotus",
    ])
    expect run_command("issue plan ledger --repeats 3 --cards 41")
      == failed(1, "no cards were issued, since the plan has 40 matching designs left")
    expect run_command("issue plan ledger --repeats 3,5") == failed(
      2,
      "--repeats takes any of these numbers, joined by commas with no spaces: 1, 2, 3, 4, 6, 12",
    )
    expect recorded().size == 2
  })
}

// Each day the educator may reorder, retire or bring back motifs, and change partners and rules.
test "printed cards are new designs with the right numbers, as the plan is edited" (seed: Int)
    with scenarios {
  with_tool(() => {
    var rng = random.new(seed), names = copy stamps[..4], given = List<List<Text>>()
    usual_places = 1 + rng.below(5)
    write_ledger([])
    for _ in 0..6 {
      rng.shuffle(edit names)
      places = if rng.below(6) == 0 { usual_places + 1 } else { usual_places }
      bowl = model.small_bowl(2 + rng.below(3), places, edit rng)
      write_plan(bowl, names)

      designs = model.designs(bowl)
      var unused = model.unused_designs(bowl, given.map(card => ring_of(card, names)))
      expect run_command("issue plan ledger -n {unused.size + 1}") == failed(
        1,
        "no cards were issued, since the plan has {unused.size.with_noun("design", "designs")} left",
      )
      if unused.is_empty() { continue }

      for card in issue_and_read(1 + rng.below(min(unused.size, 12)), u8(rng.below(2))) {
        ring = ring_of(card.names, names)
        _ = unused.remove(unused.find(ring) else panic("a card isn't an unused design"))
        expect designs.find(ring).map(index => "{index + 1}") == card.design
        expect card.total == "{designs.size}" and card.repetition == repetition_of(ring)
        expect card.mirror_line == model.mirror_line(bowl, ring)
        given.push(card.names)
      }
    }
  })
}

test "issue gives exactly as many from a group as count shows" (seed: Int) with scenarios {
  with_tool(() => {
    var rng = random.new(seed)
    bowl = write_small_plan(max_places: 6, edit rng)
    given = model.drawn_cards(bowl, rng.below(30), edit rng)
    (designs, unused) = (model.designs(bowl), model.unused_designs(bowl, given))

    write_cards(given)
    for (choice, options, shown) in unused_cells(bowl) {
      expected = unused.filter(design => model.matches(bowl, choice, design))
      expect shown == expected.size

      write_cards(given)
      refusal = run_command("issue plan ledger {options} -n {shown + 1}")
      expect refusal.exit_code == 1 and refusal.stderr.contains("the plan has {shown} ")
      if shown == 0 { continue }

      cards = issue_and_read(shown, u8(rng.below(256)), options)
      expect cards.map(card => ring_of(card.names)).sorted() == expected
      for card in cards {
        expect designs.find(ring_of(card.names)).map(index => "{index + 1}") == card.design
        expect card.total == "{designs.size}"
      }
    }
  })
}

test "a card for a real bowl has the reference's number, and is identified from any side" (
  seed: Int,
) with scenarios {
  set_time_limit(120s)
  with_tool(() => {
    var rng = random.new(seed)
    bowl = model.real_bowl(edit rng)
    total = reference.design_count(bowl)
    if total == 0 { return }
    write_plan(bowl)
    write_ledger([])

    card = issue_and_read(1, u8(rng.below(256)))[0]
    ring = ring_of(card.names)
    expect ring.size == bowl.places and model.is_allowed(bowl, ring)
    expect card.design == "{reference.design_number(bowl, ring)}" and card.total == "{total}"
    expect card.repetition == repetition_of(ring)
    expect card.mirror_line == model.mirror_line(bowl, ring)

    view = rng.choice(model.stamped_views(bowl, ring)) else panic("a ring has a view")
    found = run_command("identify plan {spelled(view)} --ledger ledger")
    expect found.exit_code == 0
    expect found.stdout.starts_with("Standard form: {card.names.join(" ")}\n")
    expect found.stdout.ends_with("Design {card.design} of {total}\nIssued as card 1.\n")
  })
}

test "a seed repeats the cards" with scenarios {
  with_tool(() => {
    write_file("plan", "places 12\nmotifs a b c")
    first = run_command("issue plan one --new -n 3 --seed 5")
    expect run_command("issue plan two --new -n 3 --seed 5") == first
    expect run_command("issue plan three --new -n 3 --seed 6") != first
  })
}

test "with nothing chosen, a seed gives the cards that earlier versions gave" with scenarios {
  with_tool(() => {
    write_file("plan", "places 4\nmotifs a b c")
    write_ledger(["a a a b"])
    expect issue_and_read(3, 5).map(card => card.names.join(" "))
      == ["a b c c", "a a c b", "a b a b"]

    // So few designs are shuffled, and not guessed.
    write_file("plan", "places 4\nmotifs a b")
    write_ledger(["a a a b"])
    expect issue_and_read(3, 5).map(card => card.names.join(" "))
      == ["a b a b", "a a b b", "a b b b"]
  })
}

test "with a choice, a seed gives the cards that earlier versions gave" with scenarios {
  with_tool(() => {
    choice = "--repeats 1 --mirror yes"
    write_file("plan", "places 6\nmotifs a b c")
    write_ledger(["a a a a a b"])
    expect issue_and_read(3, 5, choice).map(card => card.names.join(" "))
      == ["b b b b c c", "a b b b b b", "a b b a c c"]

    // So few designs are shuffled, and not guessed.
    write_file("plan", "places 4\nmotifs a b c")
    write_ledger(["a a a b"])
    expect issue_and_read(6, 5, choice).map(card => card.names.join(" "))
      == ["a b a c", "a c b c", "a b c b", "b b c c", "b c c c", "a b b b"]
  })
}

test "a seed gives the same printed cards as before, with partners and wide names" with scenarios {
  with_tool(() => {
    write_file(
      "plan",
      """
        places 5
        motifs 莲花 wave fish-left fish-right
        mirror fish-left fish-right
        apart 莲花 莲花
        reflections same
        """,
    )
    expect run_command("issue plan ledger --new --cards 2 --seed 7") == printed("""
      +----------------------------------------+
      |  Card 1                                |
      |  Design 25                             |
      |      of 90                             |
      |                                        |
      |               莲花                     |
      |                 1                      |
      |    fish-left 5     2 wave              |
      |   fish-right 4     3 fish-left         |
      |                                        |
      |  Stamp clockwise, as seen from above.  |
      |  The pattern doesn't repeat.           |
      +----------------------------------------+

      +----------------------------------------+
      |  Card 2                                |
      |  Design 53                             |
      |      of 90                             |
      |                                        |
      |               莲花                     |
      |                 1                      |
      |   fish-right 5     2 fish-left         |
      |    fish-left 4     3 fish-right        |
      |                                        |
      |  Stamp clockwise, as seen from above.  |
      |  The pattern doesn't repeat.           |
      |  Mirror line: through place 1.         |
      +----------------------------------------+
      """)
    expect run_command("issue plan ledger --mirror yes --seed 7") == printed("""
      +----------------------------------------+
      |  Card 3                                |
      |  Design 67                             |
      |      of 90                             |
      |                                        |
      |               wave                     |
      |                 1                      |
      |   fish-right 5     2 wave              |
      |         wave 4     3 fish-left         |
      |                                        |
      |  Stamp clockwise, as seen from above.  |
      |  The pattern doesn't repeat.           |
      |  Mirror line: between places 1 and 2.  |
      +----------------------------------------+
      """)
  })
}

// With the same seed, the two would pick the same designs if either missed the other's cards.
test "two runs at once act as if one ran after the other" with scenarios {
  with_tool(() => {
    if each(false, true) { expect run_command("issue plan ledger --new").exit_code == 0 }
    check_concurrent("issue plan ledger --new -n 2 --seed 1", "issue plan ledger --new --seed 1")
  })
}

test "two runs at once can't both have the last design of a group" with scenarios {
  with_tool(() => {
    check_concurrent(
      "issue plan ledger --new --repeats 2 --mirror yes --seed 1",
      "issue plan ledger --new --mirror yes -n 2 --seed 1",
    )
  })
}

test "whatever fails, the ledger has all the new cards or none" with scenarios {
  with_tool(() => {
    if each(false, true) { expect run_command("issue plan ledger --new").exit_code == 0 }
    check_all_or_nothing("issue plan ledger --new -n 2 --seed 1")
  })
}

test "issue says which cards were recorded if its reader goes away" with scenarios {
  with_tool(() => {
    process = start_command("issue plan ledger --new -n 2")
    process.close_output()
    expect process.wait_for_exit(1m) == 141
    expect recorded().size == 2
    expect process.stderr()
      == "bowl: these cards are in the ledger, so use reprint to get them: 1 2\n"
  })
}

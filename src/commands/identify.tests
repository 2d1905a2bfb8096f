// Tests of `identify`, without --record.
import random
import server/scenarios { CommandResult, run_command, write_file }
import ../bowl { Bowl }
import ../main { failed, printed, with_tool, write_ledger }
import ../model
import ../printed_cards { read_cards }
import ./drawn { spelled, write_cards, write_plan, write_small_plan }

test "identify gives the standard form, however the ring is turned" with scenarios {
  with_tool(() => {
    expect run_command("identify plan left lotus left lotus") == printed("""
      Standard form: lotus left lotus left
      That's your ring from place 2, read clockwise.
      A unit of 2 motifs goes round 2 times.
      Design 1 of 4
      """)
    expect run_command("identify plan left,right,Lotus right") == printed("""
      Standard form: lotus left right left
      That's your ring from place 3, read counterclockwise, in a mirror.
      The pattern doesn't repeat.
      Design 3 of 4
      """)
  })
}

test "identify gives the mirror line by the places as they were typed" with scenarios {
  with_tool(() => {
    write_file(
      "plan",
      "places 6\nmotifs lotus wave fish-left fish-right\nmirror fish-left fish-right",
    )
    expect run_command("identify plan wave fish-left fish-right wave lotus lotus") == printed("""
      Standard form: lotus lotus wave fish-left fish-right wave
      That's your ring from place 5, read clockwise.
      The pattern doesn't repeat.
      Mirror line: between places 2 and 3.
      Design 83 of 700
      """)
  })
}

test "identify and reprint give the first mirror line, however a ring is turned" (
  sketch: model.Sketch,
  seed: Int,
) with scenarios {
  with_tool(() => {
    var rng = random.new(seed)
    bowl = sketch.bowl()
    write_plan(bowl)
    without_rules = model.designs(Bowl { ..bowl, apart: Set() })
    design = rng.choice(without_rules.filter(ring => model.is_own_mirror_image(bowl, ring)))
    for ring in model.turns(design else return) {
      line = model.mirror_line(bowl, ring) else panic("it's its own mirror image")
      expect run_command("identify plan {spelled(ring)}").stdout.lines()[3] == line
      if not model.is_allowed(bowl, ring) { continue }

      write_cards([ring])
      expect read_cards(run_command("reprint plan ledger 1").stdout)[0].mirror_line == line
    }
  })
}

test "identify finds the card that a ring came from" with scenarios {
  with_tool(() => {
    write_ledger(["lotus lotus", "lotus left lotus left"])
    expect run_command("identify plan right lotus right lotus --ledger ledger").stdout
      .ends_with("Design 1 of 4\nIssued as card 2.\n")
    expect run_command("identify plan left right left right --ledger ledger").stdout
      .ends_with("Design 4 of 4\nNot issued.\n")
  })
}

test "identify finds the card of a ring that breaks a later rule" with scenarios {
  with_tool(() => {
    write_file("plan", "places 3\nmotifs lotus wave\napart lotus lotus\n")
    write_ledger(["lotus lotus wave"])
    result = run_command("identify plan --ledger ledger wave lotus lotus")
    expect result.stdout == """
      Standard form: lotus lotus wave
      That's your ring from place 2, read clockwise.
      The pattern doesn't repeat.
      Mirror line: through place 1.
      Issued as card 1.

      """
    expect result.exit_code == 1 and result.stderr.contains("breaks a neighbor rule")
    expect run_command("identify plan --ledger missing.json wave lotus lotus")
      == failed(2, "missing.json: no such file or folder")
  })
}

test "identify passes over cards of another size, if their names are known" with scenarios {
  with_tool(() => {
    write_file("plan", "places 3\nmotifs lotus wave\nretired crane\n")
    write_ledger(["lotus wave wave wave", "crane wave", "wave wave lotus"])
    expect run_command("identify plan --ledger ledger wave lotus wave") == printed("""
      Standard form: lotus wave wave
      That's your ring from place 2, read clockwise.
      The pattern doesn't repeat.
      Mirror line: through place 2.
      Design 3 of 4
      Issued as card 3.
      """)
  })
}

test "identify names the cards that look like a ring, whatever the neighbor rules" (seed: Int)
    with scenarios {
  with_tool(() => {
    var rng = random.new(seed)
    bowl = write_small_plan(max_places: 4, edit rng)
    ring = model.drawn_ring(bowl, edit rng)

    var cards = model.drawn_cards(bowl, 6, edit rng)
    views = model.views(bowl, ring)
    for _ in 0..rng.below(3) { cards.push(views[rng.below(views.size)]) }
    rng.shuffle(edit cards)
    write_cards(cards)

    var found = List<Text>()
    for index, card in cards {
      taken = model.views(bowl, card)
      if model.views(bowl, ring).any(view => taken.has(view)) { found.push("card {index + 1}") }
    }

    answer: Text = if found.is_empty() { "Not issued." } else { "Issued as {found.join(" and ")}." }

    // The ring breaks the last of these rules, where it closes.
    for apart in [Set<(Size, Size)>(), bowl.apart, Set.of([(ring[ring.size - 1], ring[0])])] {
      write_plan(Bowl { ..bowl, apart })
      command = "identify plan {spelled(ring)}"
      alone = run_command(command)
      expect alone.exit_code == if model.is_allowed(Bowl { ..bowl, apart }, ring) { 0 } else { 1 }
      expect run_command("{command} --ledger ledger")
        == CommandResult { ..alone, stdout: "{alone.stdout}{answer}\n" }
    }
  })
}

test "identify prints nothing if the ledger is missing or bad, whatever the ring" with scenarios {
  with_tool(() => {
    write_file("damaged", `{"cards":["lotus`)
    write_ledger(["lotusleft"], "mistyped")
    ring = each("lotus left lotus left", "lotus lotus lotus lotus")
    result = run_command("identify plan {ring} --ledger {each("missing", "damaged", "mistyped")}")
    expect result.exit_code == 2 and result.stdout == ""
  })
}

test "identify says what's wrong with a ring" with scenarios {
  with_tool(() => {
    clashing = run_command("identify plan lotus left right lotus")
    expect clashing.exit_code == 1
    expect clashing.stdout.starts_with("Standard form: lotus lotus left right\n")
    expect clashing.stderr.ends_with("no number: lotus at place 4 touches lotus at place 1\n")

    expect run_command("identify plan lotus left")
      == failed(2, "the ring has 2 motifs, but the plan calls for 4")
    expect run_command("identify plan lotus left lily left")
      == failed(2, "'lily' isn't a motif in the plan")
  })
}

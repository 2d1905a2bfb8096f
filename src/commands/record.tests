// Tests of `identify --record`.
import random
import server/scenarios {
  CommandResult, check_all_or_nothing, check_concurrent, read_file, run_command, start_command,
  write_file,
}
import ../main { failed, issue_and_read, printed, recorded, with_tool, write_ledger }
import ../model
import ../printed_cards { read_cards }
import ./drawn { ring_of, stamps, write_cards, write_small_plan }

test "a recorded ring is the next card, as it was typed and in the plan's names" with scenarios {
  with_tool(() => {
    write_file("plan", "places 6\nmotifs lotus wave cloud\napart lotus lotus\nreflections same\n")
    write_ledger(["lotus wave lotus wave lotus wave", "wave cloud wave cloud wave cloud"])
    before = recorded()
    expect run_command("identify plan --ledger ledger --record Cloud lotus cloud lotus cloud lotus")
      == printed("""
        Standard form: lotus cloud lotus cloud lotus cloud
        That's your ring from place 2, read clockwise.
        A unit of 2 motifs goes round 3 times.
        Mirror line: through place 1.
        Design 34 of 56
        Recorded as card 3.
        """)
    expect recorded() == before + ["cloud lotus cloud lotus cloud lotus"]
    expect run_command("reprint plan ledger 3") == printed("""
      +------------------------------------------+
      |  Card 3                                  |
      |  Design 34                               |
      |      of 56                               |
      |                                          |
      |           cloud                          |
      |             1                            |
      |   lotus 6       2 lotus                  |
      |   cloud 5       3 cloud                  |
      |             4                            |
      |           lotus                          |
      |                                          |
      |  Stamp clockwise, as seen from above.    |
      |  A unit of 2 motifs goes round 3 times.  |
      |  Mirror line: through place 1.           |
      +------------------------------------------+
      """)
    expect run_command("issue plan ledger --repeats 3")
      == failed(1, "no cards were issued, since the plan has 0 matching designs left")
  })
}

test "--record needs a good ledger, and never starts one, whatever the ring" with scenarios {
  with_tool(() => {
    command = "identify plan {each("lotus left lotus left", "lotus lotus lotus lotus")}"
    expect run_command("{command} --record")
      == failed(2, "--record needs --ledger, to say where to record the ring")

    write_file("empty", "")
    write_file("damaged", `{"cards":["lotus`)
    write_ledger(["lotusleft"], "mistyped")
    for name in ["missing.json", "no-folder/ledger", "empty", "damaged", "mistyped", "plan"] {
      saved = read_file(name)
      result = run_command("{command} --ledger {name} --record")
      expect result.exit_code == 2 and result.stdout == "" and read_file(name) == saved
      expect result == run_command("{command} --ledger {name}")
    }
  })
}

test "--record says why it refuses a used design, or a ring that breaks a rule" with scenarios {
  with_tool(() => {
    write_ledger(["lotus left lotus left"])
    saved = read_file("ledger")
    used = run_command("identify plan --ledger ledger --record right lotus right lotus")
    expect used.exit_code == 1 and used.stdout.ends_with("Design 1 of 4\nIssued as card 1.\n")
    expect used.stderr == "bowl: the ring's design is already on a card. Nothing was recorded\n"

    clashing = run_command("identify plan --ledger ledger --record lotus left right lotus")
    expect clashing.exit_code == 1 and clashing.stdout.ends_with("Not issued.\n")
    expect clashing.stderr.ends_with("at place 4 touches lotus at place 1. Nothing was recorded\n")
    expect read_file("ledger") == saved
  })
}

test "a refused ring names every card that has its design, and adds none" with scenarios {
  with_tool(() => {
    write_file(
      "plan",
      """
        places 4
        motifs lotus wave fish-left fish-right
        mirror fish-left fish-right
        apart wave wave
        reflections same
        """,
    )
    write_ledger([
      "wave fish-left lotus lotus",
      "wave lotus fish-left wave",
      "lotus fish-right wave lotus",
    ])
    expect run_command("identify plan --ledger ledger --record fish-right wave lotus lotus")
      == CommandResult {
        ..printed("""
          Standard form: lotus lotus wave fish-left
          That's your ring from place 4, read counterclockwise, in a mirror.
          The pattern doesn't repeat.
          Design 4 of 34
          Issued as card 1 and card 3.
          """),
        exit_code: 1,
        stderr: "bowl: the ring's design is already on a card. Nothing was recorded\n",
      }

    // One card that can't be reprinted stops the others too.
    expect run_command("reprint plan ledger 1 2")
      == failed(1, "card 2 no longer fits the plan: wave lotus fish-left wave")
    expect run_command("reprint plan ledger 4")
      == failed(1, "there's no card 4, since the ledger has 3 cards")
  })
}

test "just the allowed, unused rings are recorded, and issue gives the rest" (seed: Int)
    with scenarios {
  with_tool(() => {
    var rng = random.new(seed)
    bowl = write_small_plan(max_places: 5, edit rng)
    given = model.drawn_cards(bowl, rng.below(6), edit rng)
    write_cards(given)

    var unused = model.unused_designs(bowl, given)
    for _ in 0..8 {
      ring = model.drawn_ring(bowl, edit rng)
      typed = ring.map(motif => stamps[motif])
      command = "identify plan --ledger ledger {typed.join(",").upper_ascii()}"
      (saved, before) = (read_file("ledger"), recorded())
      usual = run_command(command).stdout
      expect read_file("ledger") == saved

      result = run_command("{command} --record")
      at = unused.find_where(design => model.views(bowl, ring).has(design)) else {
        expect result.exit_code == 1 and result.stdout == usual and read_file("ledger") == saved
        continue
      }

      _ = unused.remove(at)
      number = before.size + 1
      expect result
        == CommandResult { stdout: usual.replace("Not issued.", "Recorded as card {number}.") }
      expect recorded() == before + [typed.join(" ")]
      expect run_command(command).stdout.ends_with("Issued as card {number}.\n")

      card = read_cards(run_command("reprint plan ledger {number}").stdout)[0]
      expect card.names == typed and card.mirror_line == model.mirror_line(bowl, ring)
    }

    expect run_command("issue plan ledger -n {unused.size + 1}").exit_code == 1
    if unused.is_empty() { return }
    expect issue_and_read(unused.size, 1).map(card => ring_of(card.names)).sorted() == unused
  })
}

test "a ring that's recorded during another run is neither lost nor given twice" with scenarios {
  with_tool(() => {
    write_ledger([])
    check_concurrent(
      "identify plan --ledger ledger --record left lotus left lotus",
      each(
        "identify plan --ledger ledger --record lotus right lotus right",
        "identify plan --ledger ledger --record left right left right",
        "issue plan ledger --repeats 2 --mirror no --seed 1",
      ),
    )
  })
}

test "whatever fails, a ring is recorded whole or not at all" with scenarios {
  with_tool(() => {
    write_ledger(["left right left right"])
    check_all_or_nothing("identify plan --ledger ledger --record left lotus left lotus")
  })
}

test "--record gives the card's number if its reader goes away" with scenarios {
  with_tool(() => {
    write_ledger([])
    process = start_command("identify plan --ledger ledger --record left lotus left lotus")
    process.close_output()
    expect process.wait_for_exit(1m) == 141
    expect recorded() == ["left lotus left lotus"]
    expect process.stderr() == "bowl: the ring is in the ledger, as card 1\n"
  })
}

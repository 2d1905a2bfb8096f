// Tests of `count`.
import server/scenarios { read_file, run_command, write_file }
import ../main { printed, with_tool, write_ledger }

test "count shows the rules, Burnside's average and the groups" with scenarios {
  with_tool(() => {
    expect run_command("count plan") == printed("""
      4 places, 3 motifs. Rotations and reflections count as the same design.
      Kept apart: lotus and lotus
      Kept apart: left and left
      Kept apart: right and right (the mirror image of a rule)

      Symmetry                   How many  Rings that each leaves unchanged
      no turn                           1                                18
      2-fold turn                       1                                 6
      4-fold turn                       2                                 0
      mirror through two places         2                                 2
      mirror through two gaps           2                                 2
      Distinct designs: 32 / 8 = 4

      Repeats    Designs  Own mirror image
      no repeat        2                 1
      2 times          2                 1
      4 times          0                 0
      total            4
      """)
  })
}

test "count handles a ring of one place, which touches itself" with scenarios {
  with_tool(() => {
    write_file(
      "plan",
      """
        places 1
        motifs lotus wave fish-left fish-right
        mirror fish-left fish-right
        apart lotus lotus
        reflections same
        """,
    )
    expect run_command("count plan") == printed("""
      1 place, 4 motifs. Rotations and reflections count as the same design.
      Kept apart: lotus and lotus

      Symmetry                          How many  Rings that each leaves unchanged
      no turn                                  1                                 3
      mirror through a place and a gap         1                                 1
      Distinct designs: 4 / 2 = 2

      Repeats    Designs  Own mirror image
      no repeat        2                 1
      total            2
      """)
  })
}

test "count takes away one design for cards that share it, and none for the rest" with scenarios {
  with_tool(() => {
    write_file("plan", "places 4\nmotifs lotus wave cloud\napart lotus lotus\nretired crane\n")
    write_ledger([
      "lotus wave lotus wave",
      "wave lotus wave lotus",
      "lotus lotus wave cloud",
      "lotus wave cloud cloud",
      "cloud cloud cloud cloud",
      "crane wave wave wave",
      "wave wave wave",
    ])
    saved = read_file("ledger")
    expect run_command("count plan --ledger ledger") == printed("""
      4 places, 3 motifs. Rotations count as the same design.
      Kept apart: lotus and lotus

      Symmetry     How many  Rings that each leaves unchanged
      no turn             1                                56
      2-fold turn         1                                 8
      4-fold turn         2                                 2
      Distinct designs: 68 / 4 = 17

      Repeats    Designs
      no repeat       12
      2 times          3
      4 times          2
      total           17

      Unused     Designs  Own mirror image
      no repeat       11                 8
      2 times          2                 2
      4 times          1                 1
      total           14                11
      """)
    expect read_file("ledger") == saved
  })
}

test "count prints nothing if the ledger is missing or bad" with scenarios {
  with_tool(() => {
    write_file("damaged", `{"cards":["lotus`)
    result = run_command("count plan --ledger {each("missing", "damaged")}")
    expect result.exit_code == 2 and result.stdout == "" and read_file("missing") is none
  })
}

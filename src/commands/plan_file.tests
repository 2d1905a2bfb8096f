// How the commands read a plan, and report a bad one.
import server/scenarios { run_command, write_file }
import ../main { failed, printed, with_tool }
import ./drawn { stamps }

test "a plan that can't be used is reported" with scenarios {
  with_tool(() => {
    expect run_command("count gone") == failed(2, "gone: no such file or folder")

    write_file("bad", "places 3\nmotifs a\napart a b")
    expect run_command("count bad")
      == failed(2, "bad, line 3: 'b' isn't on a 'motifs' or 'retired' line")
  })
}

test "a comment mark in a name is refused" with scenarios {
  with_tool(() => {
    write_file("plan", "places 3\nmotifs stamp#1 stamp#2\n")
    expect run_command("count plan") == failed(
      2,
      "plan, line 2: 'stamp#1' has a comment mark in it. To start a comment, put a space before the mark",
    )
  })
}

test "a Chinese keyboard's mark starts a comment too" with scenarios {
  with_tool(() => {
    write_file("plan", "＃小碗\nplaces 2 #bowl#7\nmotifs 莲花 云 ＃ 两种纹样\n")
    expect run_command("list plan") == printed("1\t莲花 莲花\n2\t莲花 云\n3\t云 云")
  })
}

test "a pasted line end stops a comment" with scenarios {
  with_tool(() => {
    write_file(
      "plan",
      "places 3\r\nmotifs a b c\u{2029}reflections same\n# note\u{2028}apart a a\n# note\rapart b b\n",
    )
    expect run_command("list plan") == printed("1\ta b c\n2\ta c c\n3\tb c c\n4\tc c c")
  })
}

test "a zero-width space isn't a motif" with scenarios {
  with_tool(() => {
    write_file("plan", "places 3\r\n# stamps\r\nmotifs lotus \u{200b} wave\r\n")
    expect run_command("count plan")
      == failed(2, "plan, line 3: word 3 has only characters with no width (U+200B)")
  })
}

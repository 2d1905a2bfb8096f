import random
import ./words { split_words }

test "reads every kind of line, in any order" {
  plan = Plan.parse("""
    # A comment.
    apart wave fish-left  # Another.
    mirror fish-left fish-right
    motifs fish-left fish-right

    motifs wave
    reflections same
    places 6
    """)

  expect plan.bowl == Bowl {
    places: 6,
    symmetry: Symmetry { partners: [1, 0, 2], has_reflections: true },
    apart: Set.of([(2, 0)]),
  }

  expect plan.names.names_of([2, 0]) == ["wave", "fish-left"]
}

test "reflections are different designs unless the plan says otherwise" {
  expect not Plan.parse("places 2\nmotifs a").bowl.symmetry.has_reflections
  expect not Plan.parse("places 2\nmotifs a\nreflections different").bowl.symmetry.has_reflections
}

test "reads what editors and keyboards produce" {
  plan = Plan.parse("\u{feff}Places\t3\r\nmotifs 莲，鱼、云\u{3000}Café, wave\r\n")
  expect plan.names.names_of([0, 1, 2, 3, 4]) == ["莲", "鱼", "云", "Café", "wave"]
  expect plan.names.find("CAFE\u{301}") == 3
}

fn problem(text: Str) -> Text {
  _ = Plan.parse(text) catch e { return "{e.line_number else 0}: {e.message}" }
  "no problem"
}

test "says what's wrong, and on which line" {
  expect problem("") == "0: there's no 'motifs' line"
  expect problem("motifs a") == "0: there's no 'places' line"
  expect problem("motifs a\nplaces {each("", "0", "-1", "2.5", "2 3", "99999999999999999999")}")
    == "2: 'places' takes one whole number, 1 or more"
}

test "refuses a line that's unclear or contradicts another" {
  start = "places 3\nmotifs a b c\n"
  expect problem(start + "places 3") == "3: 'places' is given twice"
  expect problem(start + "motifs") == "3: 'motifs' takes one name or more"
  expect problem(start + "motifs A") == "3: 'A' is listed twice"
  expect problem(start + "motifs \u{1b}x") == "3: the line has a control character"
  expect problem(start + "apart a d") == "3: 'd' isn't on a 'motifs' or 'retired' line"
  expect problem(start + "apart a b c") == "3: 'apart' takes two motifs"
  expect problem(start + "mirror a b\nmirror c b") == "4: 'b' already mirrors 'a'"
  expect problem(start + "mirror a a\nmirror a b") == "4: 'a' already mirrors 'a'"
  expect problem(start + "mirror a b\nmirror b a") == "no problem"
  expect problem(start + "mirror a d") == "3: 'd' isn't on a 'motifs' or 'retired' line"
  expect problem(start + "retired d\nmirror a D\nmirror d b") == "5: 'd' already mirrors 'a'"
  expect problem(start + "retired d\napart a d\napart D d") == "no problem"
  expect problem(start + "retired d\napart d e") == "4: 'e' isn't on a 'motifs' or 'retired' line"
  expect problem(start + "reflections yes") == "3: 'reflections' takes 'same' or 'different'"
  expect problem(start + "retired d B") == "3: 'B' is still on a 'motifs' line"
  expect problem(start + "touch a b").starts_with("3: 'touch' isn't one of: places, motifs")
}

test "either mark starts a comment wherever a word could begin" {
  comment = each("#", "＃") + each("", "c", " c#d ＃ e＃ \u{1b}")
  gap = each(" ", "\t", "\u{a0}", "\u{3000}", ",", "，", "、")
  plan =
    Plan.parse("\u{feff}{comment}\r\n{gap}{comment}\nplaces 2\nmotifs a 云{gap}{comment}\nmotifs b")
  expect plan.names.written == ["a", "云", "b"]
}

test "either mark is refused inside or at the end of any word" {
  line =
    each("places 12", "motifs 莲花 a", "mirror a b", "apart a b", "reflections same", "retired xy")
  mark = each("#", "＃")
  words = split_words(line)
  for index, word in words {
    chars = word.char_list()
    for at in 1..=chars.size {
      var marked = copy words
      marked[index] = Text.from_chars(chars[..at]) + mark + Text.from_chars(chars[at..])
      expect problem("# A plan.\n\n{marked.join("，")} # note")
        .starts_with("3: '{marked[index]}' has a comment mark")
    }
  }
}

const line_ends: List<Text> = [
  "\n",
  "\r\n",
  "\r",
  "\u{b}",
  "\u{c}",
  "\u{85}",
  "\u{2028}",
  "\u{2029}",
]

test "a plan has the same rules and line numbers with any mix of line ends" (seed: Int) {
  var rng = random.new(seed), pasted = ""
  var lines: List<Text> = ["places 3", "motifs a b", "motifs c", "apart a b", "mirror a c", "", " "]
  rng.shuffle(edit lines)
  for line in lines {
    pasted.add(line + ["", " # note", " ＃"][rng.below(3)])

    // A line feed just after a carriage return would join it.
    ends = if pasted.ends_with("\r") { line_ends[1..] } else { line_ends[..] }
    pasted.add(ends[rng.below(ends.size)])
  }

  expect Plan.parse(pasted) == Plan.parse(lines.join("\n"))
  expect problem(pasted + "motifs") == "{lines.size + 1}: 'motifs' takes one name or more"
}

test "no other space or control character ends a comment" {
  for code in 0..=0x3000 {
    c = Char.of(u32(code)) else panic("it's below the surrogates")
    if not c.is_space() and not c.is_unsafe_to_print() { continue }
    plan = Plan.parse("places 3\nmotifs a b # note{c}apart a b")
    expect plan.bowl.apart.has((0, 1)) == line_ends.has("{c}")
  }
}

test "a word with no width is refused anywhere but in a comment" {
  unseen = each(
    "\u{200b}",
    "\u{200c}",
    "\u{200d}",
    "\u{2060}",
    "\u{feff}",
    "\u{ad}",
    "\u{301}",
    "\u{fe0f}",
    "\u{3164}",
  ) + each("", "\u{200b}")
  start = "places 3\nmotifs a b\n"
  for line in ["_", "_ motifs c", "motifs c,_,d", "retired _", "apart a b _ # note", "mirror a _"] {
    found = problem(start + line.replace("_", unseen))
    expect found.starts_with("3: ") and found.contains("no width")
  }

  expect problem("{start}# {unseen}") == "no problem"
}

test "a name may have characters with no width among its others" {
  names: List<Text> = ["e\u{301}", "☁\u{fe0f}", "🐦\u{200d}🔥", "a\u{200c}b"]
  expect Plan.parse("places 3\nmotifs {names.join(" ")}").names.written == names
}

test "a damaged plan is read or refused, and never causes a panic" (position: u8, new_byte: u8) {
  var text = copy "places 4\nmotifs a b c\nmirror a b\napart a c\nreflections same # note".bytes
  text[Int(position) % text.size] = new_byte
  _ = problem(text.utf8_lossy())
}

test "a name may be retired twice, and is no longer listed" {
  plan = Plan.parse("places 2\nmotifs a\nretired b B\nretired b")
  expect plan.names.find("B") == 1 and plan.find_listed("b") is none
  expect plan.find_listed("a") == 0 and plan.names.find("c") is none
}

test "a retired motif keeps its partner, and is numbered after the listed ones" {
  plan = Plan.parse("places 2\nmotifs a b c\nretired d\nmirror a D\nmirror b c")
  expect ["A", "b", "d", "x"].map(name => plan.names.find(name)) == [0, 1, 3, none]
  expect plan.bowl.symmetry.partners == [3, 2, 1, 0] and plan.bowl.listed_count() == 3
}

// Splits a plan's text into lines, each a keyword and its words, and leaves out the comments.
import ./characters { code_points, has_comment_mark, has_no_width, is_name, starts_comment }
import ./words { has_words, split_words }

pub data PlanError { line_number: Int?, message: Text }

pub table Keyword | usage: Str {
  places          | "'places' takes one whole number, 1 or more"
  motifs          | "'motifs' takes one name or more"
  mirror          | "'mirror' takes two motifs"
  apart           | "'apart' takes two motifs"
  reflections     | "'reflections' takes 'same' or 'different'"
  retired         | "'retired' takes one name or more"
}

pub type Line { number: Int, pub readonly keyword: Keyword, pub readonly words: List<Text> }
  claim every word in @words { is_name(word) }

pub fn Line.error(self, message: Str) -> PlanError { PlanError { line_number: @number, message } }

pub fn Line.misused(self) -> PlanError { @error(@keyword.usage) }

pub fn read_lines(text: Str) -> List<Line> {
  var lines = List<Line>()
  for index, line in with_line_feeds(text.trim_prefix("\u{feff}")).lines() {
    number = index + 1
    words = words_before_comment(number, line)
    first = words.first() else continue
    keyword = Keyword.from_name(first.lower_ascii()) else {
      known = Keyword.all.map(keyword => keyword.name).join(", ")
      fail PlanError { line_number: number, message: "'{first}' isn't one of: {known}" }
    }

    lines.push(Line { number, keyword, words: copy words[1..] })
  }

  lines
}

// Pasted text may end a line in any of these ways. CR LF goes first, so that it counts only once.
fn with_line_feeds(text: Str) -> Text {
  var plain = copy text
  for end in ["\r\n", "\r", "\u{b}", "\u{c}", "\u{85}", "\u{2028}", "\u{2029}"] {
    plain = plain.replace(end, "\n")
  }

  plain
}

fn words_before_comment(number: Int, line: Str) -> List<Text> {
  claim if succeeds {
    every word in result { is_name(word) }
  }

  // They're the line's first words, each whole, and what's left out starts with a comment mark.
  claim every all: List<Text> {
    if succeeds and has_words(line, all) {
      result.size <= all.size
        and result == all[..result.size]
        and if all.get(result.size) is some(next) {
          next.starts_with("#") or next.starts_with("＃")
        }
    }
  }

  var words = split_words(line)
  if words.find_where(word => starts_comment(word)) is some(at) { words.truncate(at) }
  if words.first_where(word => has_comment_mark(word)) is some(word) {
    fail PlanError {
      line_number: number,
      message: "'{word}' has a comment mark in it. To start a comment, put a space before the mark",
    }
  }

  if words.any(word => word.char_list().any(c => c.is_unsafe_to_print())) {
    fail PlanError { line_number: number, message: "the line has a control character" }
  }

  if words.find_where(word => has_no_width(word)) is some(at) {
    fail PlanError {
      line_number: number,
      message: "word {at + 1} has only characters with no width ({code_points(words[at])})",
    }
  }

  words
}

pub fn lines_with(lines: [Line], keyword: Keyword) -> List<Line> {
  lines.filter(line => line.keyword == keyword)
}

pub fn single_line(lines: [Line], keyword: Keyword) -> Line? {
  found = lines_with(lines, keyword)
  if found.get(1) is some(second) { fail second.error("'{keyword.name}' is given twice") }
  found.first()
}

pub fn missing(keyword: Keyword) -> PlanError {
  PlanError { line_number: none, message: "there's no '{keyword.name}' line" }
}

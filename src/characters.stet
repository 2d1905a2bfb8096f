// Which characters a motif's name may have.
import unicode
import ./words { is_word }

pub spec fn is_name(text: Str) -> Bool {
  is_word(text)
    and not text.contains("#")
    and not text.contains("＃")
    and any c in text.chars { has_width(c) }
}

// A terminal gives a column to a soft hyphen or a Hangul filler, but an editor may show nothing.
fn has_width(c: Char) -> Bool {
  unicode.char_width(c) > 0 and not unicode.is_default_ignorable(c)
}

pub fn has_no_width(word: Str) -> Bool { not word.char_list().any(c => has_width(c)) }

pub fn code_points(word: Str) -> Text {
  word.char_list().map(c => "U+{Int(c).hex(4).upper_ascii()}").join(" ")
}

pub fn starts_comment(word: Str) -> Bool { word.starts_with("#") or word.starts_with("＃") }

pub fn has_comment_mark(word: Str) -> Bool { word.contains("#") or word.contains("＃") }

// Splits text into words, and joins words so that they split the same way again.

part proofs/words

// Spaces and commas, including those that a Chinese keyboard types.
fn is_separator(c: Char) -> Bool { c.is_space() or c is ',' | '，' | '、' }

pub spec fn is_word(text: Str) -> Bool {
  text.size > 0 and every c in text.chars { not is_separator(c) }
}

// Whether these are the text's words, in order.
pub spec fn has_words(text: Str, words: [Text]) -> Bool {
  words.map(word => letters(word)) == runs(letters(text))
}

spec fn letters(text: Str) -> [Char] { text.chars.remaining() }

spec fn runs(chars: [Char]) -> [[Char]] {
  chars.split_where(c => is_separator(c)).filter(run => run.size > 0)
}

pub fn split_words(text: Str) -> List<Text> {
  claim every word in result { is_word(word) }
  claim has_words(text, result)
  claim every other: List<Text> {
    if has_words(text, other) { other == result }
  }

  chars = text.char_list()
  words =
    chars.split_where(c => is_separator(c)).filter(run => run.size > 0).map(run => word_of(run))
  prove every other: List<Text> {
    if has_words(text, other) { other == words }
  } by {
    words_are_unique(text, other, words)
  }

  words
}

fn word_of(run: [Char]) -> Text {
  claim letters(result) == run

  Text.from_chars(run)
}

pub fn join_words(words: [Text]) -> Text {
  proved require every word in words { is_word(word) }
  claim has_words(result, words)

  text = words.join(" ")
  proof joined_words_read_back(words)
  text
}

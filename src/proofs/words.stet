// Why joined words split into the same words again, and into no others.
part of words

pub proof fn words_are_unique(text: Str, a: [Text], b: [Text]) {
  require has_words(text, a), has_words(text, b)
  claim a == b

  prove every at in 0..a.size { a[at] == b[at] } by { letters_fix_the_text(a[at], b[at]) }
}

proof fn letters_fix_the_text(a: Str, b: Str) {
  require letters(a) == letters(b)
  claim a == b

  utf8_back(a, b)
}

proof fn joined_words_read_back(words: [Text]) {
  require every word in words { is_word(word) }
  require words.join(" ").size <= Size.max_items()
  claim is_utf8(words.join(" ")) and has_words(words.join(" "), words)
  decreases words.size

  if words.last() is some(last) {
    spec front = words[..words.size - 1]
    word_is_one_run(last)
    if front.size > 0 {
      joined_words_read_back(front)
      letters_join(front.join(" "), last, words.join(" "))
      space_ends_a_run(letters(front.join(" ")), letters(last))
    }
  }
}

proof fn word_is_one_run(word: Str) {
  require is_word(word)
  claim runs(letters(word)) == [letters(word)]
}

proof fn letters_join(front: Str, back: Str, whole: Str) {
  require whole == front + " " + back
  claim letters(whole) == letters(front) + [' '] + letters(back)
}

proof fn space_ends_a_run(front: [Char], back: [Char]) {
  claim runs(front + [' '] + back) == runs(front) + runs(back)

  space_splits(front, back)
}

proof fn space_splits(front: [Char], back: [Char]) {
  claim (front + [' '] + back).split_where(c => is_separator(c))
    == front.split_where(c => is_separator(c)) + back.split_where(c => is_separator(c))
  decreases front.size

  spec whole = front + [' '] + back
  if front.find_where(c => is_separator(c)) is some(end) {
    find_at(whole, c => is_separator(c), end)
    prove whole[..end] == front[..end]
    prove whole[end + 1..] == front[end + 1..] + [' '] + back
    space_splits(front[end + 1..], back)
  } else {
    find_at(whole, c => is_separator(c), front.size)
    prove whole[..front.size] == front
    prove whole[front.size + 1..] == back
  }
}

// Looks up motifs by name, and spells rings in those names.
import unicode
import ./characters { is_name }
import ./rings { Motif, Ring }
import ./words { has_words, join_words, words_are_unique }

// Each motif's name, as the plan wrote it. Listed and retired motifs are treated alike.
pub type Names { pub readonly written: List<Text> = [], by_key: Map<Text, Motif> = Map() }
  claim every name in @written { is_name(name) }
  claim every motif, name in @written {
    has_key(name) and @by_key.get(unicode.name_key(name)) == motif
  }
  claim every key, motif in @by_key {
    motif < @written.size and has_key(@written[motif]) and unicode.name_key(@written[motif]) == key
  }

pub fn Names.new() -> Names { Names {} }

// Gives the name to the next motif. Returns false if a motif already has it.
pub fn Names.add(edit self, name: Str) -> Bool {
  proved require is_name(name)

  key = unicode.name_key(name)
  if @by_key.has(key) { return false }
  @by_key[key] = @written.size
  @written.push(name)
  true
}

spec fn is_same_name(a: Str, b: Str) -> Bool {
  has_key(a) and has_key(b) and unicode.name_key(a) == unicode.name_key(b)
}

// A proof has to be told that making a key didn't run out of memory.
spec fn has_key(name: Str) -> Bool { unicode.name_key(name) returns _ }

// Whether this is the motif's name, however it's capitalized or its accents are typed.
pub spec fn Names.is_name_of(self, name: Str, motif: Motif) -> Bool {
  motif < @written.size and is_same_name(name, @written[motif])
}

pub spec fn Names.is_known(self, name: Str) -> Bool {
  any motif: Motif { @is_name_of(name, motif) }
}

pub fn Names.find(self, name: Str) -> Motif? {
  claim every motif: Motif { (result == motif) == @is_name_of(name, motif) }

  @by_key.get(unicode.name_key(name))
}

pub fn Names.name_of(self, motif: Motif) -> Str { @written[motif] }

pub fn Names.names_of(self, ring: Ring) -> List<Text> { ring.map(motif => @written[motif]) }

// Whether the text's words name just the ring's motifs, in order.
pub spec fn Names.is_spelling(self, text: Str, ring: [Motif]) -> Bool {
  any words: List<Text> { has_words(text, words) and @are_names_of(words, ring) }
}

spec fn Names.are_names_of(self, words: [Text], ring: [Motif]) -> Bool {
  words.size == ring.size and every at, word in words { @is_name_of(word, ring[at]) }
}

pub fn Names.spell(self, ring: Ring) -> Text {
  claim @is_spelling(result, ring)

  join_words(@names_of(ring))
}

// No text spells two rings.
pub proof fn spelling_is_unique(names: Names, text: Str, a: [Motif], b: [Motif]) {
  require names.is_spelling(text, a), names.is_spelling(text, b)
  claim a == b

  prove every words_of_a: List<Text> {
    every words_of_b: List<Text> {
      if has_words(text, words_of_a)
          and names.are_names_of(words_of_a, a)
          and has_words(text, words_of_b)
          and names.are_names_of(words_of_b, b) {
        a == b
      }
    }
  } by {
    words_are_unique(text, words_of_a, words_of_b)
    prove every at in 0..a.size { a[at] == b[at] }
  }
}

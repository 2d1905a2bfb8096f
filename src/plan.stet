// Reads the educator's plan, which README.md describes, and gives motifs their names.
import unicode
import ./bowl { Bowl, Places }
import ./characters { is_name }
import ./plan_lines { Line, lines_with, missing, read_lines, single_line }
import ./rings { Motif, Ring, Symmetry }
import ./words { has_words, join_words }

pub type Plan { pub readonly bowl: Bowl, names: Names, retired: Names, mirrors: Mirrors }
  claim @names.written.size == @bowl.listed_count()
  claim @names.are_apart_from(@retired)
  claim @mirrors.agree_with(@names, @retired, @bowl.symmetry)

pub fn Plan.name(self, motif: Motif) -> Str { @names.written[motif] }

pub fn Plan.names_of(self, ring: Ring) -> List<Text> { ring.map(motif => @names.written[motif]) }

// Whether this is the motif's name, however it's capitalized or its accents are typed.
pub spec fn Plan.is_name_of(self, name: Str, motif: Motif) -> Bool {
  (@names.written + @retired.written).get(motif) is some(known) and is_same_name(name, known)
}

// Whether the text's words name just the ring's motifs, in order.
pub spec fn Plan.is_spelling(self, text: Str, ring: [Motif]) -> Bool {
  any names: List<Text> { has_words(text, names) and @are_names_of(names, ring) }
}

pub spec fn Plan.are_names_of(self, names: [Text], ring: [Motif]) -> Bool {
  names.size == ring.size and every at, name in names { @is_name_of(name, ring[at]) }
}

pub fn Plan.spell(self, ring: Ring) -> Text {
  claim @is_spelling(result, ring)

  join_words(@names_of(ring))
}

// No text spells two rings.
pub proof fn spelling_is_unique(plan: Plan, text: Str, a: [Motif], b: [Motif]) {
  require plan.is_spelling(text, a), plan.is_spelling(text, b)
  claim a == b

  prove every names_of_a: List<Text> {
    every names_of_b: List<Text> {
      if has_words(text, names_of_a)
          and plan.are_names_of(names_of_a, a)
          and has_words(text, names_of_b)
          and plan.are_names_of(names_of_b, b) {
        a == b
      }
    }
  } by {
    words.words_are_unique(text, names_of_a, names_of_b)
    prove every at in 0..a.size { a[at] == b[at] }
  }
}

// Whether the plan lists or retires this name.
pub spec fn Plan.is_known_name(self, name: Str) -> Bool {
  any motif: Motif { @is_name_of(name, motif) }
}

// Finds a listed or a retired motif.
pub fn Plan.find(self, name: Str) -> Motif? {
  claim every motif: Motif { (result == motif) == @is_name_of(name, motif) }

  find_known(@names, @retired, name)
}

pub fn Plan.find_listed(self, name: Str) -> Motif? {
  claim every motif: Motif {
    (result == motif) == (motif < @bowl.listed_count() and @is_name_of(name, motif))
  }

  @names.find(name)
}

// Whether a mirror on this crossing would show the same ring, going by all the 'mirror' lines.
pub spec fn Plan.is_mirror_line(self, ring: [Motif], crossing: Int) -> Bool {
  known = @names.written + @retired.written
  every a in 0..ring.size {
    every b in 0..ring.size {
      if a + b == crossing or a + b == crossing + ring.size {
        known.get(ring[a]) is some(name)
          and known.get(ring[b]) is some(facing)
          and is_same_name(@mirrors.partner_of(name), facing)
      }
    }
  }
}

// Returns where a mirror line first crosses the rim, in half places.
pub fn Plan.mirror_line(self, ring: [Motif]) -> Size? {
  claim if result is some(crossing) { @is_mirror_line(ring, crossing) }
  claim every crossing in 0..(result else ring.size) { not @is_mirror_line(ring, crossing) }

  @bowl.symmetry.mirror_line(ring)
}

spec fn is_same_name(a: Str, b: Str) -> Bool {
  has_key(a) and has_key(b) and unicode.name_key(a) == unicode.name_key(b)
}

// A proof has to be told that making a key didn't run out of memory.
spec fn has_key(name: Str) -> Bool { unicode.name_key(name) returns _ }

type Names { written: List<Text> = [], by_key: Map<Text, Motif> = Map() }
  claim every name in @written { is_name(name) }
  claim every motif, name in @written {
    has_key(name) and @by_key.get(unicode.name_key(name)) == motif
  }
  claim every key, motif in @by_key {
    motif < @written.size and has_key(@written[motif]) and unicode.name_key(@written[motif]) == key
  }

spec fn Names.are_apart_from(self, other: Names) -> Bool {
  every key, _ in other.by_key { not @by_key.has(key) }
}

fn Names.find(self, name: Str) -> Motif? { @by_key.get(unicode.name_key(name)) }

// Finds a listed or a retired motif.
fn find_known(in_use: Names, retired: Names, name: Str) -> Motif? {
  if in_use.find(name) is some(motif) { return motif }
  in_use.written.size + (try retired.find(name))
}

// Returns false if the name is already there.
fn Names.add(edit self, name: Str) -> Bool {
  proved require is_name(name)

  key = unicode.name_key(name)
  if @by_key.has(key) { return false }
  @by_key[key] = @written.size
  @written.push(name)
  true
}

// What the 'mirror' lines say, of motifs in use and retired ones alike.
type Mirrors { by_key: Map<Text, Text> = Map() }

fn Mirrors.partner_of(self, name: Str) -> Text { @by_key.get(unicode.name_key(name)) else name }

// Whether each motif has the partner that these lines give it, retired or not.
spec fn Mirrors.agree_with(self, in_use: Names, retired: Names, symmetry: Symmetry) -> Bool {
  known = in_use.written + retired.written
  symmetry.partners.size == known.size and every motif, name in known {
    find_known(in_use, retired, @partner_of(name)) == symmetry.partners[motif]
  }
}

fn read_pair(line: Line, in_use: Names, retired: Names) -> (Motif, Motif) {
  [a, b] = line.words else fail line.misused()
  (read_motif(line, in_use, retired, a), read_motif(line, in_use, retired, b))
}

fn read_motif(line: Line, in_use: Names, retired: Names, name: Str) -> Motif {
  find_known(in_use, retired, name)
    else fail line.error("'{name}' isn't on a 'motifs' or 'retired' line")
}

// The lines may come in any order.
pub fn parse(text: Str) -> Plan {
  lines = read_lines(text)
  names = read_names(lines)
  places = read_places(lines)
  retired = read_retired(lines, names)
  mirrors = read_mirrors(lines, names, retired)
  symmetry = symmetry_of(names, retired, mirrors, read_reflections(lines))
  apart = Set.of(lines_with(lines, :apart).map(line => read_pair(line, names, retired)))
  Plan { bowl: Bowl { places, symmetry, apart }, names, retired, mirrors }
}

fn symmetry_of(in_use: Names, retired: Names, mirrors: Mirrors, has_reflections: Bool) -> Symmetry {
  claim result.listed_count() == in_use.written.size and mirrors.agree_with(in_use, retired, result)

  partners = (in_use.written + retired.written).map(name => {
    find_known(in_use, retired, mirrors.partner_of(name))
      else panic("a partner is listed or retired")
  })

  Symmetry { partners, has_reflections, retired_count: retired.written.size }
}

fn read_names(lines: [Line]) -> Names {
  var names = Names {}
  for line in lines_with(lines, :motifs) {
    if line.words.is_empty() { fail line.misused() }
    for name in line.words {
      if not names.add(name) { fail line.error("'{name}' is listed twice") }
    }
  }

  if names.written.is_empty() { fail missing(:motifs) }
  names
}

fn read_retired(lines: [Line], in_use: Names) -> Names {
  claim if succeeds { in_use.are_apart_from(result) }

  var retired = Names {}
  for line in lines_with(lines, :retired) {
    if line.words.is_empty() { fail line.misused() }
    for name in line.words {
      if in_use.find(name) is not none { fail line.error("'{name}' is still on a 'motifs' line") }
      _ = retired.add(name)
    }
  }

  retired
}

fn read_places(lines: [Line]) -> Places {
  line = single_line(lines, :places) else fail missing(:places)
  [digits] = line.words else fail line.misused()
  number = digits.to_int() else fail line.misused()
  Places.of(number) else fail line.misused()
}

fn read_reflections(lines: [Line]) -> Bool {
  line = single_line(lines, :reflections) else return false
  match line.words.map(word => word.lower_ascii()) {
    ["same"] => true
    ["different"] => false
    else => fail line.misused()
  }
}

fn read_mirrors(lines: [Line], in_use: Names, retired: Names) -> Mirrors {
  known = in_use.written + retired.written
  var mirrors = Mirrors {}
  for line in lines_with(lines, :mirror) {
    (first, second) = read_pair(line, in_use, retired)
    (a, b) = (known[first], known[second])
    for (name, partner) in [(a, b), (b, a)] {
      earlier = mirrors.by_key.get_or_insert(unicode.name_key(name), partner)
      if earlier != partner { fail line.error("'{name}' already mirrors '{earlier}'") }
    }
  }

  mirrors
}

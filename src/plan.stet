// Reads the educator's plan, which README.md describes, and gives motifs their names.
import unicode
import ./bowl { Bowl, Places }
import ./motif_names { Names }
import ./plan_lines { Line, lines_with, missing, read_lines, single_line }
import ./rings { Motif, Ring, Symmetry }

pub type Plan { pub readonly bowl: Bowl, pub readonly names: Names, mirrors: Mirrors }
  claim @names.written.size == @bowl.symmetry.partners.size
  claim @mirrors.agree_with(@names, @bowl.symmetry)

// Finds a motif that isn't retired.
pub fn Plan.find_listed(self, name: Str) -> Motif? {
  claim every motif: Motif {
    (result == motif) == (motif < @bowl.listed_count() and @names.is_name_of(name, motif))
  }

  motif = try @names.find(name)
  if motif < @bowl.listed_count() { motif } else { none }
}

// Whether a mirror on this crossing would show the same ring, going by all the 'mirror' lines.
pub spec fn Plan.is_mirror_line(self, ring: [Motif], crossing: Int) -> Bool {
  every a in 0..ring.size {
    every b in 0..ring.size {
      if a + b == crossing or a + b == crossing + ring.size {
        @names.written.get(ring[a]) is some(name)
          and @names.is_name_of(@mirrors.partner_of(name), ring[b])
      }
    }
  }
}

// Returns where a mirror line first crosses the rim, in half places.
pub fn Plan.mirror_line(self, ring: [Motif]) -> Size? {
  claim if result is some(crossing) { @is_mirror_line(ring, crossing) }
  claim every crossing in 0..(result else ring.size) { not @is_mirror_line(ring, crossing) }

  @bowl.symmetry.mirror_line(ring)
}

// What the 'mirror' lines say, of listed and retired motifs alike.
type Mirrors { by_key: Map<Text, Text> = Map() }

fn Mirrors.partner_of(self, name: Str) -> Text { @by_key.get(unicode.name_key(name)) else name }

// Whether each motif has the partner that these lines give it, retired or not.
spec fn Mirrors.agree_with(self, names: Names, symmetry: Symmetry) -> Bool {
  symmetry.partners.size == names.written.size and every motif, name in names.written {
    names.find(@partner_of(name)) == symmetry.partners[motif]
  }
}

fn read_pair(line: Line, names: Names) -> (Motif, Motif) {
  [a, b] = line.words else fail line.misused()
  (read_motif(line, names, a), read_motif(line, names, b))
}

fn read_motif(line: Line, names: Names, name: Str) -> Motif {
  names.find(name) else fail line.error("'{name}' isn't on a 'motifs' or 'retired' line")
}

// The lines may come in any order.
pub fn parse(text: Str) -> Plan {
  lines = read_lines(text)
  var names = read_listed(lines)
  places = read_places(lines)
  retired_count = add_retired(lines, edit names)
  mirrors = read_mirrors(lines, names)
  partners = names.written.map(name => {
    names.find(mirrors.partner_of(name)) else panic("a partner is listed or retired")
  })

  symmetry = Symmetry { partners, has_reflections: read_reflections(lines), retired_count }
  apart = Set.of(lines_with(lines, :apart).map(line => read_pair(line, names)))
  Plan { bowl: Bowl { places, symmetry, apart }, names, mirrors }
}

fn read_listed(lines: [Line]) -> Names {
  var names = Names()
  for line in lines_with(lines, :motifs) {
    if line.words.is_empty() { fail line.misused() }
    for name in line.words {
      if not names.add(name) { fail line.error("'{name}' is listed twice") }
    }
  }

  if names.written.is_empty() { fail missing(:motifs) }
  names
}

// Adds the retired names after the listed ones, and returns how many there are.
fn add_retired(lines: [Line], edit names: Names) -> Size {
  claim if succeeds { names.written.size == (old names).written.size + result }

  listed_count = names.written.size
  for line in lines_with(lines, :retired) {
    if line.words.is_empty() { fail line.misused() }
    for name in line.words {
      if names.find(name) is some(motif) and motif < listed_count {
        fail line.error("'{name}' is still on a 'motifs' line")
      }

      _ = names.add(name)
    }
  }

  names.written.size - listed_count
}

fn read_places(lines: [Line]) -> Places {
  line = single_line(lines, :places) else fail missing(:places)
  [digits] = line.words else fail line.misused()
  number = digits.to_int() else fail line.misused()
  Places.of(number) else fail line.misused()
}

fn read_reflections(lines: [Line]) -> Bool {
  line = single_line(lines, :reflections) else return false
  match line.words.map(word => word.lower_ascii()) {
    ["same"] => true
    ["different"] => false
    else => fail line.misused()
  }
}

fn read_mirrors(lines: [Line], names: Names) -> Mirrors {
  var mirrors = Mirrors {}
  for line in lines_with(lines, :mirror) {
    (first, second) = read_pair(line, names)
    (a, b) = (names.written[first], names.written[second])
    for (name, partner) in [(a, b), (b, a)] {
      earlier = mirrors.by_key.get_or_insert(unicode.name_key(name), partner)
      if earlier != partner { fail line.error("'{name}' already mirrors '{earlier}'") }
    }
  }

  mirrors
}

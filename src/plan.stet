// Builds a bowl and its motifs' names from the educator's plan, which README.md describes.
import ./bowl { Bowl, Places }
import ./motif_names { Names }
import ./plan_lines { Line, lines_with, missing, read_lines, single_line }
import ./rings { Motif, Ring, Symmetry }

pub type Plan { pub readonly bowl: Bowl, pub readonly names: Names }
  claim @names.written.size == @bowl.symmetry.partners.size

// Finds a motif that isn't retired.
pub fn Plan.find_listed(self, name: Str) -> Motif? {
  claim every motif: Motif {
    (result == motif) == (motif < @bowl.listed_count() and @names.is_name_of(name, motif))
  }

  motif = try @names.find(name)
  if motif < @bowl.listed_count() { motif } else { none }
}

// The lines may come in any order.
pub fn Plan.parse(text: Str) -> Plan {
  claim if succeeds {
    last read_lines returned lines
      and are_written_partners(lines, result.names, result.bowl.symmetry.partners)
  }

  lines = read_lines(text)
  var names = read_listed(lines)
  places = read_places(lines)
  retired_count = add_retired(lines, edit names)
  partners = read_partners(lines, names)
  symmetry = Symmetry { partners, has_reflections: read_reflections(lines), retired_count }
  apart = Set.of(lines_with(lines, :apart).map(line => read_pair(line, names)))
  Plan { bowl: Bowl { places, symmetry, apart }, names }
}

fn read_listed(lines: [Line]) -> Names {
  var names = Names()
  for line in lines_with(lines, :motifs) {
    if line.words.is_empty() { fail line.misused() }
    for name in line.words {
      if not names.add(name) { fail line.error("'{name}' is listed twice") }
    }
  }

  if names.written.is_empty() { fail missing(:motifs) }
  names
}

// Adds the retired names after the listed ones, and returns how many there are.
fn add_retired(lines: [Line], edit names: Names) -> Size {
  claim if succeeds { names.written.size == (old names).written.size + result }

  listed_count = names.written.size
  for line in lines_with(lines, :retired) {
    if line.words.is_empty() { fail line.misused() }
    for name in line.words {
      if names.find(name) is some(motif) and motif < listed_count {
        fail line.error("'{name}' is still on a 'motifs' line")
      }

      _ = names.add(name)
    }
  }

  names.written.size - listed_count
}

fn read_places(lines: [Line]) -> Places {
  line = single_line(lines, :places) else fail missing(:places)
  [digits] = line.words else fail line.misused()
  number = digits.to_int() else fail line.misused()
  Places.of(number) else fail line.misused()
}

fn read_reflections(lines: [Line]) -> Bool {
  line = single_line(lines, :reflections) else return false
  match line.words.map(word => word.lower_ascii()) {
    ["same"] => true
    ["different"] => false
    else => fail line.misused()
  }
}

fn read_pair(line: Line, names: Names) -> (Motif, Motif) {
  [a, b] = line.words else fail line.misused()
  (read_motif(line, names, a), read_motif(line, names, b))
}

fn read_motif(line: Line, names: Names, name: Str) -> Motif {
  names.find(name) else fail line.error("'{name}' isn't on a 'motifs' or 'retired' line")
}

// Whether this is a 'mirror' line that names these two motifs, in either order.
spec fn makes_partners(line: Line, names: Names, a: Motif, b: Motif) -> Bool {
  line.keyword == :mirror
    and line.words is [first, second]
    and ((names.is_name_of(first, a) and names.is_name_of(second, b))
      or (names.is_name_of(first, b) and names.is_name_of(second, a)))
}

// Whether each motif, retired or not, has the partner that the lines give it, or else itself.
spec fn are_written_partners(lines: [Line], names: Names, partners: [Motif]) -> Bool {
  partners.size == names.written.size and every motif, partner in partners {
    (partner == motif or any line in lines { makes_partners(line, names, motif, partner) })
      and every line in lines {
        every other: Motif {
          if makes_partners(line, names, motif, other) { other == partner }
        }
      }
  }
}

fn read_partners(lines: [Line], names: Names) -> List<Motif> {
  claim if succeeds { are_written_partners(lines, names, result) }

  var partners = Map<Motif, Motif>()
  for at, line in lines {
    // The map holds just what the lines so far have said.
    invariant every motif: Motif {
      every partner: Motif {
        (partners.get(motif) == partner)
          == any seen in lines[..at] { makes_partners(seen, names, motif, partner) }
      }
    }

    if line.keyword != :mirror { continue }
    (a, b) = read_pair(line, names)
    for (motif, partner) in [(a, b), (b, a)] {
      if partners.get(motif) is some(earlier) and earlier != partner {
        fail line.error("'{names.name_of(motif)}' already mirrors '{names.name_of(earlier)}'")
      }
    }

    partners[a] = b
    partners[b] = a
  }

  List.filled_by(names.written.size, motif => partners.get(motif) else Motif(motif))
}

// Groups a bowl's designs by how often they repeat, and counts those that match a choice. A design
// is called mirrored if it's its own mirror image.
import big { Nat }
import ./bowl { Bowl, Places }
import ./burnside { Term, divide_exactly, divisors }
import ./choice { Choice }
import ./ring_counts { RingCounts }
import ./ring_graph { RingGraph }
import ./rings { Motif }

// The designs whose shortest unit goes round the rim exactly `repeats` times.
pub data Group {
  repeats: Places,
  designs: Nat,
  mirrored: Nat?,  // This is only counted if reflections are the same design.
}

pub type Census {
  pub readonly terms: List<Term>,
  pub readonly total: Nat,
  pub readonly groups: List<Group>,
}
  claim @groups.sum(group => group.designs.value()) == @total.value()

// The total and the groups come from different formulas, so that each checks the other.
pub fn Census.new(bowl: Bowl) -> Census {
  counts = RingCounts(bowl, bowl.places)
  terms = burnside.terms(bowl.places, counts)
  total = burnside.average(terms)
  groups = group_by_repeats(bowl.places, counts, bowl.places)
  if count_designs(groups) != total { panic("the groups don't add up to the total") }
  Census { terms, total, groups }
}

fn count_designs(groups: [Group]) -> Nat {
  claim result.value() == groups.sum(group => group.designs.value())

  var total = Nat.zero()
  for group in groups { total = total.add(group.designs) }
  total
}

// Counts the designs that match, leaving out those before the floor, as a RingGraph does.
pub fn count_matching(bowl: Bowl, choice: Choice, floor: [Motif] = [0]) -> Nat {
  if choice.is_everything() {
    return burnside.average(burnside.terms(bowl.places, RingCounts(bowl, bowl.places, floor)))
  }

  match choice.is_mirrored {
    none => count_in_rows(bowl, choice, floor)
    some(true) => count_mirrored_in_rows(bowl, choice, floor)
    some(false) => {
      all = count_in_rows(bowl, choice, floor)
      mirrored = count_mirrored_in_rows(bowl, choice, floor)
      all.checked_sub(mirrored) else panic("more designs are their own mirror image than exist")
    }
  }
}

fn count_in_rows(bowl: Bowl, choice: Choice, floor: [Motif]) -> Nat {
  longest_unit = choice.longest_unit(bowl.places)
  groups = group_by_repeats(bowl.places, RingCounts(bowl, longest_unit, floor), longest_unit)
  count_designs(groups.filter(group => choice.has_row(group.repeats)))
}

// A mirrored design keeps a rule only if it keeps the rule's mirror image, and has the same
// standard form whether reflections count or not. So this can act as if they did.
fn count_mirrored_in_rows(bowl: Bowl, choice: Choice, floor: [Motif]) -> Nat {
  reflecting = bowl.with_reflections()
  sizes = unit_sizes(bowl.places, choice.longest_unit(bowl.places))
  var total = Nat.zero()
  for unit, count in mirrored_units(RingGraph(reflecting, floor, :two_way_mirrored), sizes) {
    if choice.has_row(bowl.places / unit) { total = total.add(count) }
  }

  total
}

fn unit_sizes(places: Places, longest: Places) -> List<Places> {
  divisors(places).filter(size => size <= longest)
}

// A design that repeats is a unit that doesn't, and that follows the rules as a ring of its own.
fn group_by_repeats(places: Places, counts: RingCounts, longest_unit: Places) -> List<Group> {
  sizes = unit_sizes(places, longest_unit)
  rings = without_repeats(sizes, size => counts.by_size[size])
  groups = sizes.reversed().map(unit => Group {
    repeats: places / unit,
    designs: divide_exactly(rings[unit], unit),
    mirrored: none,
  })

  graph = counts.mirror_graph else return groups
  merge_reflections(groups, places, mirrored_units(graph, sizes))
}

// Designs pair up with their reflections, apart from the mirrored ones.
fn merge_reflections(groups: [Group], places: Places, by_unit: Map<Places, Nat>) -> List<Group> {
  groups.map(group => {
    mirrored = by_unit[places / group.repeats]
    Group { ..group, designs: divide_exactly(group.designs.add(mirrored), 2), mirrored }
  })
}

// Counts the mirrored units of each size, by averaging over just the reflections.
fn mirrored_units(graph: RingGraph, sizes: [Places]) -> Map<Places, Nat> {
  without_repeats(sizes, size => burnside.average(burnside.reflection_terms(graph, size)))
}

// Takes a count for each size, and leaves out whatever repeats a smaller one. Each size has to come
// after all its divisors.
fn without_repeats(sizes: [Places], count: fn(Places) -> Nat) -> Map<Places, Nat> {
  var counts = Map<Places, Nat>()
  for size in sizes {
    var rest = count(size)
    for unit, repeating in counts {
      if size % unit == 0 {
        rest = rest.checked_sub(repeating) else panic("a repeated unit wasn't counted as a ring")
      }
    }

    counts[size] = rest
  }

  counts
}

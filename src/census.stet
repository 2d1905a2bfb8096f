// Groups a bowl's designs by how often they repeat, and counts those that match a choice.
import big { Nat }
import ./bowl { Bowl, Places }
import ./burnside { Term, divide_exactly, divisors }
import ./choice { Choice }
import ./ring_graph { RingGraph }
import ./rings { Motif }

// The designs whose shortest unit goes round the rim exactly `repeats` times.
pub data Group {
  repeats: Places,
  designs: Nat,
  mirrored: Nat?,  // How many are their own mirror image, if reflections count as the same design.
}

pub type Census {
  pub readonly terms: List<Term>,
  pub readonly total: Nat,
  pub readonly groups: List<Group>,
}
  claim @groups.sum(group => group.designs.value()) == @total.value()

// The total and the groups come from different formulas, so that each checks the other.
pub fn Census.new(bowl: Bowl) -> Census {
  graph = RingGraph(bowl)
  terms = burnside.terms(bowl, graph)
  total = burnside.average(terms)
  groups = group_by_repeats(bowl, graph, bowl.places)
  if count_designs(groups) != total { panic("the groups don't add up to the total") }
  Census { terms, total, groups }
}

fn count_designs(groups: [Group]) -> Nat {
  claim result.value() == groups.sum(group => group.designs.value())

  var total = Nat.zero()
  for group in groups { total = total.add(group.designs) }
  total
}

// Counts the designs that match, leaving out those before the floor, as a RingGraph does.
pub fn count_matching(bowl: Bowl, choice: Choice, floor: [Motif] = [0]) -> Nat {
  if choice.is_everything() {
    return burnside.average(burnside.terms(bowl, RingGraph(bowl, floor)))
  }

  match choice.is_mirrored {
    none => count_in_rows(bowl, choice, floor)
    some(true) => count_mirrored_in_rows(bowl, choice, floor)
    some(false) => count_in_rows(bowl, choice, floor)
        .checked_sub(count_mirrored_in_rows(bowl, choice, floor))
      else panic("more designs are their own mirror image than exist")
  }
}

fn count_in_rows(bowl: Bowl, choice: Choice, floor: [Motif]) -> Nat {
  groups = group_by_repeats(bowl, RingGraph(bowl, floor), common_unit(bowl, choice))
  count_designs(groups.filter(group => choice.has_row(group.repeats)))
}

// A design that's its own mirror image keeps a rule only if it keeps the rule's mirror image, and
// has the same standard form whether reflections count or not. So this can act as if they did.
fn count_mirrored_in_rows(bowl: Bowl, choice: Choice, floor: [Motif]) -> Nat {
  reflecting = bowl.with_reflections()
  var total = Nat.zero()
  for unit, count in mirrored_units(RingGraph(reflecting, floor), common_unit(bowl, choice)) {
    if choice.has_row(bowl.places / unit) { total = total.add(count) }
  }

  total
}

// Every matching design repeats after this many places, so longer units needn't be counted.
pub fn common_unit(bowl: Bowl, choice: Choice) -> Places {
  rows = choice.repeats else return bowl.places
  var times: Int = bowl.places
  for repeats in rows { times = times.gcd(repeats) }
  bowl.places / times
}

// Returns the groups whose unit divides `span`. A design that repeats is a unit that doesn't, and
// that follows the rules as a ring of its own.
fn group_by_repeats(bowl: Bowl, graph: RingGraph, span: Places) -> List<Group> {
  rings_by_size = graph.rings_by_size(span)
  rings = without_repeats(span, size => rings_by_size[size])
  groups = divisors(span).reversed().map(unit => {
    Group {
      repeats: bowl.places / unit,
      designs: divide_exactly(rings[unit], unit),
      mirrored: none,
    }
  })

  if not bowl.symmetry.has_reflections { return groups }
  merge_reflections(groups, bowl.places, mirrored_units(graph, span))
}

// Designs pair up with their reflections, apart from those that are their own.
fn merge_reflections(groups: [Group], places: Places, by_unit: Map<Places, Nat>) -> List<Group> {
  groups.map(group => {
    mirrored = by_unit[places / group.repeats]
    Group { ..group, designs: divide_exactly(group.designs.add(mirrored), 2), mirrored }
  })
}

// Counts the units that are their own mirror image, for each size that divides `span`, by averaging
// over just the mirror lines.
fn mirrored_units(graph: RingGraph, span: Places) -> Map<Places, Nat> {
  without_repeats(span, size => burnside.average(burnside.reflection_terms(graph, size)))
}

// Takes a count for each size that divides `places`, and leaves out whatever repeats a smaller one.
fn without_repeats(places: Places, count: fn(Places) -> Nat) -> Map<Places, Nat> {
  var counts = Map<Places, Nat>()
  for size in divisors(places) {
    var rest = count(size)
    for unit, repeating in counts {
      if size % unit == 0 {
        rest = rest.checked_sub(repeating) else panic("a repeated unit wasn't counted as a ring")
      }
    }

    counts[size] = rest
  }

  counts
}

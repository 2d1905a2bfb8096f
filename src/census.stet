// Groups a bowl's designs by how often they repeat.
import big { Nat }
import ./bowl { Bowl, Places }
import ./burnside { Term, divide_exactly, divisors }
import ./ring_graph { RingGraph }

// The designs whose shortest unit goes round the rim exactly `repeats` times.
pub data Group {
  repeats: Places,
  designs: Nat,
  mirrored: Nat?,  // How many are their own mirror image, if reflections count as the same design.
}

pub type Census {
  pub readonly terms: List<Term>,
  pub readonly total: Nat,
  pub readonly groups: List<Group>,
}
  claim @groups.sum(group => group.designs.value()) == @total.value()

// The total and the groups come from different formulas, so that each checks the other.
pub fn Census.new(bowl: Bowl) -> Census {
  graph = RingGraph(bowl)
  terms = burnside.terms(bowl, graph)
  total = burnside.average(terms)
  groups = group_by_repeats(bowl, graph)
  if count_designs(groups) != total { panic("the groups don't add up to the total") }
  Census { terms, total, groups }
}

fn count_designs(groups: [Group]) -> Nat {
  claim result.value() == groups.sum(group => group.designs.value())

  var total = Nat.zero()
  for group in groups { total = total.add(group.designs) }
  total
}

// A design that repeats is a unit that doesn't, and that follows the rules as a ring of its own.
fn group_by_repeats(bowl: Bowl, graph: RingGraph) -> List<Group> {
  rings_by_size = graph.rings_by_size(bowl.places)
  rings = without_repeats(bowl.places, size => rings_by_size[size])
  groups = divisors(bowl.places).map(repeats => {
    unit = bowl.places / repeats
    Group { repeats, designs: divide_exactly(rings[unit], unit), mirrored: none }
  })

  if bowl.symmetry.has_reflections { merge_reflections(groups, bowl.places, graph) } else { groups }
}

// Designs pair up with their reflections, apart from those that are their own. Averaging over just
// the mirror lines counts those.
fn merge_reflections(groups: [Group], places: Places, graph: RingGraph) -> List<Group> {
  mirrored_units =
    without_repeats(places, size => burnside.average(burnside.reflection_terms(graph, size)))
  groups.map(group => {
    mirrored = mirrored_units[places / group.repeats]
    Group { ..group, designs: divide_exactly(group.designs.add(mirrored), 2), mirrored }
  })
}

// Takes a count for each size that divides `places`, and leaves out whatever repeats a smaller one.
fn without_repeats(places: Places, count: fn(Places) -> Nat) -> Map<Places, Nat> {
  var counts = Map<Places, Nat>()
  for size in divisors(places) {
    var rest = count(size)
    for unit, repeating in counts {
      if size % unit == 0 {
        rest = rest.checked_sub(repeating) else panic("a repeated unit wasn't counted as a ring")
      }
    }

    counts[size] = rest
  }

  counts
}

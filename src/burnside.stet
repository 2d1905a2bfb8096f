// Burnside's lemma: the number of distinct designs is the average, over the rim's symmetries, of
// the number of rings that each leaves unchanged.
import big { Nat }
import ./bowl { Places }
import ./naturals { nat }
import ./ring_counts { RingCounts }
import ./ring_graph { Axis, RingGraph }

pub type Move =
  | turn(Places)  // A rotation that brings the rim back to its start after this many goes.
  | reflect(Axis)

// Symmetries of one kind, which all leave the same number of rings unchanged.
pub data Term { move: Move, symmetries: Size, unchanged: Nat }

// Returns a term for every kind of symmetry that counts as giving the same design.
pub fn terms(places: Places, counts: RingCounts) -> List<Term> {
  turns = divisors(places).map(order => Term {
    move: :turn(order),
    symmetries: totient(order),
    unchanged: counts.by_size[places / order],
  })

  if counts.mirror_graph is some(graph) { turns + reflection_terms(graph, places) } else { turns }
}

pub fn reflection_terms(graph: RingGraph, places: Places) -> List<Term> {
  axes: List<Axis> = if places % 2 == 0 { [:two_places, :two_gaps] } else { [:place_and_gap] }
  axes.map(axis => Term {
    move: :reflect(axis),
    symmetries: places / axes.size,
    unchanged: graph.mirrored_rings(places, axis),
  })
}

pub fn symmetry_count(terms: [Term]) -> Size { terms.sum(term => term.symmetries) }

pub fn total_unchanged(terms: [Term]) -> Nat {
  var total = Nat.zero()
  for term in terms { total = total.add(term.unchanged.mul(nat(term.symmetries))) }

  total
}

pub fn average(terms: [Term]) -> Nat {
  divide_exactly(total_unchanged(terms), symmetry_count(terms))
}

// A remainder would mean that something was miscounted, so it's never rounded away.
pub fn divide_exactly(total: Nat, divisor: Size) -> Nat {
  claim result.value() * divisor == total.value()

  division = total.div_rem(nat(divisor)) else panic("there's always a symmetry")
  if not division.remainder.is_zero() { panic("a count of rings doesn't divide into designs") }
  division.quotient
}

// Returns them in ascending order.
pub fn divisors(number: Places) -> List<Places> {
  var found = List<Places>()
  for divisor in 1..=number {
    if number % divisor == 0 { found.push(divisor) }
  }

  found
}

// Euler's totient, which is how many rotations have this order.
fn totient(order: Places) -> Size {
  var count = 0
  for step in 1..=order {
    if step.gcd(order) == 1 { count += 1 }
  }

  count
}

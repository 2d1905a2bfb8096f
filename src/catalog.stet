// Numbers a bowl's designs from 1, in the dictionary order of their standard forms.
import big { Nat }
import ./bowl { Bowl }
import ./census { count_matching }
import ./choice { Choice }
import ./naturals { nat }
import ./rings { Motif, Ring }

// A catalog of just some designs numbers them among themselves, which finds them quickly however
// rare they are. Only a whole catalog's numbers are ever shown.
pub type Catalog {
  bowl: Bowl,
  choice: Choice,
  left_out: List<Ring> = [],  // The standard forms of matching designs that it skips, in order.
  pub readonly total: Nat,
}

pub fn Catalog.new(bowl: Bowl, choice: Choice = Choice {}) -> Catalog {
  Catalog { bowl, choice, total: count_matching(bowl, choice) }
}

// Returns a catalog of the matching designs whose standard forms aren't taken.
pub fn Catalog.unused(bowl: Bowl, choice: Choice, taken: Set<Ring>) -> Catalog {
  left_out = taken.keys().filter(form => is_matching_design(bowl, choice, form)).sorted()
  Catalog { bowl, choice, total: less_used(count_matching(bowl, choice), left_out.size), left_out }
}

// Counts the matching designs whose standard forms aren't taken.
pub fn count_unused(bowl: Bowl, choice: Choice, taken: Set<Ring>) -> Nat {
  used = taken.count(form => is_matching_design(bowl, choice, form))
  less_used(count_matching(bowl, choice), used)
}

fn is_matching_design(bowl: Bowl, choice: Choice, ring: Ring) -> Bool {
  choice.matches(bowl.symmetry, ring) and bowl.is_design(ring)
}

fn less_used(designs: Nat, used: Size) -> Nat {
  designs.checked_sub(nat(used)) else panic("more designs are used than exist")
}

// The floor has to be a Lyndon word.
fn Catalog.count_before(self, floor: [Motif]) -> Nat {
  used_after = @left_out.size - @left_out.partition_point(form => form[..] < floor)
  after = less_used(count_matching(@bowl, @choice, floor), used_after)
  @total.checked_sub(after) else panic("a floor added designs")
}

// Returns the number of the design that this ring shows, however it's turned.
pub fn Catalog.number_of(self, ring: Ring) -> Nat {
  require @bowl.is_design(ring)

  @first_number_from(ring)
}

// Returns the number of the first design at or after this ring's, or one past the last.
fn Catalog.first_number_from(self, ring: Ring) -> Nat {
  // A standard form's shortest unit is a Lyndon word, and no other design starts with it earlier.
  form = @bowl.symmetry.standard_form(ring)
  @count_before(form[..rings.unit_size(form)]).add(nat(1))
}

pub fn Catalog.has_number(self, number: Nat) -> Bool {
  not number.is_zero() and number.compare(@total) <= 0
}

// Returns the standard form of the design that has this number.
pub fn Catalog.design(self, number: Nat) -> Ring {
  require @has_number(number)

  var found = List<Ring>()
  @each_design(number, number, (_, ring) => found.push(ring))
  [ring] = found else panic("a number doesn't have exactly one design")
  ring
}

// Visits the designs from number `first` to `last`, in order, as far as there are any. It keeps
// halving the dictionary, and skips each half that has none of those numbers.
pub fn Catalog.each_design<E>(self, first: Nat, last: Nat, visit: fn(Nat, Ring) fails E) {
  longest_unit = @choice.longest_unit(@bowl.places)
  whole = Section { low: 0, high: @bowl.listed_count(), before: Nat.zero(), through: @total }
  var pending: List<Section> = [whole]
  while pending.pop() is some(section) {
    if not section.has_any_of(first, last) { continue }
    if section.prefix.size == longest_unit {
      // The rest of the ring can only repeat its unit.
      ring = List.filled_by(@bowl.places, at => section.prefix[at % section.period])
      visit(section.through, ring)
    } else if section.high - section.low == 1 {
      pending.push(section.extended(@bowl.listed_count()))
    } else {
      middle = (section.low + section.high) / 2
      split = @count_before(section.prefix + [middle])
      pending.push(Section { ..section, low: middle, before: split })
      pending.push(Section { ..section, high: middle, through: split })
    }
  }
}

// Visits up to `limit` matching designs in order, under this catalog's numbers, starting at or
// after number `from`. Returns the last number that it visited, if another match follows.
pub fn Catalog.each_match<E>(
  self,
  choice: Choice,
  from: Nat?,
  limit: Int,
  visit: fn(Nat, Ring) fails E,
) -> Nat? {
  require limit >= 1

  matching = Catalog(@bowl, choice)
  has_same_numbers = matching.total == @total
  first = match from {
    none => nat(1)
    some(number) if has_same_numbers => number
    some(number) => matching.first_number_from(@design(number))
  }

  last = first.add(nat(limit - 1))
  var visited: Nat? = none
  matching.each_design(first, last, (position, ring) => {
    number = if has_same_numbers { position } else { @number_of(ring) }
    visit(number, ring)
    visited = number
  })

  if last.compare(matching.total) < 0 { visited } else { none }
}

// The designs that start with `prefix`, and then a motif from `low` up to but not including `high`.
// Their numbers are above `before`, and go up to `through`.
data Section {
  prefix: Ring = [],
  period: Size = 0,  // The prefix repeats a Lyndon word of this size, and may stop partway through.
  low: Motif,
  high: Motif,
  before: Nat,
  through: Nat,
}

fn Section.has_any_of(self, first: Nat, last: Nat) -> Bool {
  @before != @through and @before.compare(last) < 0 and first.compare(@through) <= 0
}

// Moves the one motif that can come next into the prefix. In a standard form, the motif after that
// can't be lower than the one that continues the period, and any higher one ends a Lyndon word. So
// every floor that `each_design` makes is one.
fn Section.extended(self, listed_count: Size) -> Section {
  prefix = @prefix + [@low]
  keeps_period = @period > 0 and @low == @prefix[@prefix.size - @period]
  period = if keeps_period { @period } else { prefix.size }
  Section { ..self, prefix, period, low: prefix[prefix.size - period], high: listed_count }
}

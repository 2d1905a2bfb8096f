// Finds designs among just those that were chosen, which is quick however rare they are.
import big { Nat }
import ./bowl { Bowl }
import ./census { count_matching }
import ./choice { Choice }
import ./naturals { nat }
import ./rings { Motif, Ring }

// The designs that match a choice and aren't taken, in the dictionary order of their standard
// forms. A design's position counts from 1 among these alone, and is never shown to the user.
pub type Selection {
  pub readonly bowl: Bowl,
  choice: Choice,
  left_out: List<Ring>,  // The standard forms of the matching designs that are taken, in order.
  pub readonly size: Nat,
}

// `taken` has standard forms, which needn't match or keep the rules.
pub fn Selection.new(
  bowl: Bowl,
  choice: Choice = Choice {},
  taken: Set<Ring> = Set(),
) -> Selection {
  var left_out = List<Ring>()
  for form in taken {
    if choice.matches(bowl.symmetry, form) and bowl.is_design(form) { left_out.push(form) }
  }

  left_out.sort()
  size = less_used(count_matching(bowl, choice), left_out.size)
  Selection { bowl, choice, left_out, size }
}

fn less_used(designs: Nat, used: Size) -> Nat {
  designs.checked_sub(nat(used)) else panic("more designs are used than exist")
}

// The floor has to be a Lyndon word.
fn Selection.count_before(self, floor: [Motif]) -> Nat {
  used_after = @left_out.size - @left_out.partition_point(form => form[..] < floor)
  after = less_used(count_matching(@bowl, @choice, floor), used_after)
  @size.checked_sub(after) else panic("a floor added designs")
}

// Returns the position of the first design at or after this ring's, or one past the last.
pub fn Selection.position_from(self, ring: Ring) -> Nat {
  // A standard form's shortest unit is a Lyndon word, and no other design starts with it earlier.
  form = @bowl.symmetry.standard_form(ring)
  @count_before(form[..rings.unit_size(form)]).add(nat(1))
}

pub fn Selection.has_position(self, position: Nat) -> Bool {
  not position.is_zero() and position.compare(@size) <= 0
}

// Returns the standard form of the design at this position.
pub fn Selection.design_at(self, position: Nat) -> Ring {
  require @has_position(position)

  var found = List<Ring>()
  @each_design(position, position, (_, ring) => found.push(ring))
  [ring] = found else panic("a position doesn't have exactly one design")
  ring
}

// Visits the designs from position `first` to `last`, in order, as far as there are any. It keeps
// halving the dictionary, and skips each half that has none of those positions.
pub fn Selection.each_design<E>(self, first: Nat, last: Nat, visit: fn(Nat, Ring) fails E) {
  longest_unit = @choice.longest_unit(@bowl.places)
  whole = Section { low: 0, high: @bowl.listed_count(), before: Nat.zero(), through: @size }
  var pending: List<Section> = [whole]
  while pending.pop() is some(section) {
    if not section.has_any_of(first, last) { continue }
    if section.prefix.size == longest_unit {
      // The rest of the ring can only repeat its unit.
      ring = List.filled_by(@bowl.places, at => section.prefix[at % section.period])
      visit(section.through, ring)
    } else if section.high - section.low == 1 {
      pending.push(section.extended(@bowl.listed_count()))
    } else {
      middle = (section.low + section.high) / 2
      split = @count_before(section.prefix + [middle])
      pending.push(Section { ..section, low: middle, before: split })
      pending.push(Section { ..section, high: middle, through: split })
    }
  }
}

// The designs that start with `prefix`, and then a motif from `low` up to but not including `high`.
// Their positions are above `before`, and go up to `through`.
data Section {
  prefix: Ring = [],
  period: Size = 0,  // The prefix repeats a Lyndon word of this size, and may stop partway through.
  low: Motif,
  high: Motif,
  before: Nat,
  through: Nat,
}

fn Section.has_any_of(self, first: Nat, last: Nat) -> Bool {
  @before != @through and @before.compare(last) < 0 and first.compare(@through) <= 0
}

// Moves the one motif that can come next into the prefix. In a standard form, the motif after that
// can't be lower than the one that continues the period, and any higher one ends a Lyndon word. So
// every floor that `each_design` makes is one.
fn Section.extended(self, listed_count: Size) -> Section {
  prefix = @prefix + [@low]
  keeps_period = @period > 0 and @low == @prefix[@prefix.size - @period]
  period = if keeps_period { @period } else { prefix.size }
  Section { ..self, prefix, period, low: prefix[prefix.size - period], high: listed_count }
}

// Numbers a bowl's designs from 1, in the dictionary order of their standard forms.
import big { Nat }
import ./bowl { Bowl }
import ./choice { Choice }
import ./naturals { nat }
import ./rings { Ring }
import ./selection { Selection }

// A design's number is its position among all the designs.
pub type Catalog { all: Selection }

pub fn Catalog.new(bowl: Bowl) -> Catalog { Catalog { all: Selection(bowl) } }

pub fn Catalog.total(self) -> Nat { @all.size }

pub fn Catalog.has_number(self, number: Nat) -> Bool { @all.has_position(number) }

// Returns the number of the design that this ring shows, however it's turned.
pub fn Catalog.number_of(self, ring: Ring) -> Nat {
  require @all.bowl.is_design(ring)

  @all.position_from(ring)
}

// Returns the standard form of the design that has this number.
pub fn Catalog.design(self, number: Nat) -> Ring {
  require @has_number(number)

  @all.design_at(number)
}

// Visits up to `limit` matching designs in order, under their numbers, starting at or
// after number `from`. Returns the last number that it visited, if another match follows.
pub fn Catalog.each_match<E>(
  self,
  choice: Choice,
  from: Nat?,
  limit: Int,
  visit: fn(Nat, Ring) fails E,
) -> Nat? {
  require limit >= 1

  matches = Selection(@all.bowl, choice)
  first = if from is some(number) { @number_to_position(matches, number) } else { nat(1) }
  last = first.add(nat(limit - 1))
  var last_number: Nat? = none
  matches.each_design(first, last, (position, ring) => {
    number = @position_to_number(matches, position, ring)
    visit(number, ring)
    last_number = number
  })

  if last.compare(matches.size) < 0 { last_number } else { none }
}

// Returns the position of the first match at or after this number. Going by way of the design is
// slow, and isn't needed when every design matches.
fn Catalog.number_to_position(self, matches: Selection, number: Nat) -> Nat {
  if matches.size == @all.size { number } else { matches.position_from(@design(number)) }
}

// Returns the number of the match at this position, whose ring is given, with the same short cut.
fn Catalog.position_to_number(self, matches: Selection, position: Nat, ring: Ring) -> Nat {
  if matches.size == @all.size { position } else { @number_of(ring) }
}

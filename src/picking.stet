// Picks designs that nobody has been given. A Selection only proposes rings, and `Picks.offer`
// decides, so a slip in the counting could never put a bad, repeated or unwanted design on a card.
import big { Nat }
import random { Rng }
import ./bowl { Bowl, Places }
import ./burnside
import ./choice { Choice }
import ./naturals { nat }
import ./rings { Ring }
import ./selection { Selection }

pub data TooFewLeft { left: Nat }

// Whether each ring is allowed, and is a different design from every other, old or new.
pub spec fn are_fresh(bowl: Bowl, earlier: [Ring], picked: [Ring]) -> Bool {
  every at, ring in picked {
    bowl.allows(ring)
      and every other in earlier { not bowl.symmetry.is_same_design(other, ring) }
      and every before in 0..at { not bowl.symmetry.is_same_design(picked[before], ring) }
  }
}

// Returns the standard forms of unused designs that match, each as likely as any other, or fails if
// there aren't enough. `earlier` may have repeats, and rings that break a rule or have a retired
// motif.
pub fn pick(bowl: Bowl, choice: Choice, earlier: [Ring], wanted: Int, edit rng: Rng) -> List<Ring> {
  require wanted >= 0, every ring in earlier { ring.size == bowl.places }
  claim if succeeds { result.size == wanted and are_fresh(bowl, earlier, result) }
  claim if succeeds {
    every ring in result { choice.is_met_by(bowl.symmetry, ring) }
  }

  // It refuses just when more are wanted than `unused_by_row` would show.
  claim succeeds == (wanted <= Selection(bowl, choice, standard_forms(bowl, earlier)).size.value())

  var picks = Picks(bowl, choice, earlier)
  unused = Selection(bowl, choice, picks.forms)
  left = unused.size
  if left.compare(nat(wanted)) < 0 { fail TooFewLeft { left } }

  var source = Source(pool_for(choice, unused), left, wanted, edit rng)
  while picks.picked.size < wanted { picks.offer(source.draw(edit rng)) }
  picks.picked
}

// Returns the designs to draw from. With nothing chosen, that includes the used ones, which
// `Picks.offer` passes over, so that a seed keeps giving the cards that it always has.
fn pool_for(choice: Choice, take unused: Selection) -> Selection {
  if choice.is_everything() { Selection(unused.bowl) } else { unused }
}

// The two ways to draw designs from a pool. A deck gives each once, but guesses may repeat.
type Source = deck(List<Ring>) | guesses(Selection)

// Guessing works at least half the time, unless there are few enough designs to list them all.
fn Source.new(take pool: Selection, left: Nat, wanted: Int, edit rng: Rng) -> Source {
  used = pool.size.checked_sub(left) else panic("more designs are left than exist")
  is_crowded = pool.size.compare(used.add(nat(wanted)).mul(nat(2))) <= 0
  if is_crowded { :deck(shuffled_designs(pool, edit rng)) } else { :guesses(pool) }
}

fn Source.draw(edit self, edit rng: Rng) -> Ring {
  match edit self {
    :deck(designs) => designs.pop() else panic("fewer designs were listed than counted")
    :guesses(pool) => pool.design_at(random_position(pool, edit rng))
  }
}

fn shuffled_designs(pool: Selection, edit rng: Rng) -> List<Ring> {
  var designs = List<Ring>()
  pool.each_design(nat(1), pool.size, (_, ring) => designs.push(ring))
  rng.shuffle(edit designs)
  designs
}

// The eight extra bytes make the bias too small to matter.
fn random_position(pool: Selection, edit rng: Rng) -> Nat {
  noise = Nat.from_bytes(rng.bytes(pool.size.bytes().size + 8))
  division = noise.div_rem(pool.size) else panic("there are no designs to pick from")
  division.remainder.add(nat(1))
}

// The unused designs in one row of `count`'s table, and how many are their own mirror image.
pub data Unused { repeats: Places, designs: Nat, mirrored: Nat }

// Whether the row has this number for this choice, in either column.
pub spec fn Unused.shows(self, choice: Choice, number: Int) -> Bool {
  choice.repeats is some([times]) and times == @repeats and match choice.is_mirrored {
    none => number == @designs.value()
    some(true) => number == @mirrored.value()
    some(false) => false
  }
}

// Says how many designs `pick` could still give from each row.
pub fn unused_by_row(bowl: Bowl, earlier: [Ring]) -> List<Unused> {
  taken = standard_forms(bowl, earlier)
  var rows = List<Unused>()
  for repeats in burnside.divisors(bowl.places) {
    designs = Selection(bowl, Choice { repeats: [repeats] }, taken).size
    mirrored = Selection(bowl, Choice { repeats: [repeats], is_mirrored: true }, taken).size
    rows.push(Unused { repeats, designs, mirrored })
  }

  rows
}

fn standard_forms(bowl: Bowl, all: [Ring]) -> Set<Ring> {
  var forms = Set<Ring>()
  for ring in all { _ = forms.add(bowl.symmetry.standard_form(ring)) }
  forms
}

type Picks { bowl: Bowl, choice: Choice, earlier: List<Ring>, picked: List<Ring>, forms: Set<Ring> }
  claim are_fresh(@bowl, @earlier, @picked)
  claim every ring in @picked { @choice.is_met_by(@bowl.symmetry, ring) }
  claim every ring in @earlier { has_form_of(@bowl, @forms, ring) }
  claim every ring in @picked { has_form_of(@bowl, @forms, ring) }

spec fn has_form_of(bowl: Bowl, forms: Set<Ring>, ring: Ring) -> Bool {
  any form in forms { bowl.symmetry.is_standard_form(ring, form) }
}

fn Picks.new(bowl: Bowl, choice: Choice, earlier: [Ring]) -> Picks {
  claim identical(result.bowl, bowl) and result.earlier == earlier and result.picked.is_empty()
  claim result.choice == choice

  Picks { bowl, choice, earlier: copy earlier, picked: [], forms: standard_forms(bowl, earlier) }
}

// Keeps the ring, unless its design is taken.
fn Picks.offer(edit self, ring: Ring) {
  claim identical(@bowl, old @bowl) and @choice == old @choice and @earlier == old @earlier
  claim @picked.size <= old @picked.size + 1

  if not @bowl.is_design(ring) { panic("the selection has a ring that breaks the rules") }
  if not @choice.matches(@bowl.symmetry, ring) {
    panic("the selection has a ring that wasn't chosen")
  }

  form = @bowl.symmetry.standard_form(ring)
  if @forms.has(form) { return }

  // Every old card has its form in the set, so this is none of their designs.
  prove every other in @earlier { not @bowl.symmetry.is_same_design(other, ring) } by {
    new_form_is_new_design(@bowl, @forms, other, ring, form)
  }

  // The same goes for every new one.
  prove every other in @picked { not @bowl.symmetry.is_same_design(other, ring) } by {
    // Its form went into the set when it was picked.
    new_form_is_new_design(@bowl, @forms, other, ring, form)
  }

  _ = @forms.add(form)
  @picked.push(ring)
}

proof fn new_form_is_new_design(bowl: Bowl, forms: Set<Ring>, other: Ring, ring: Ring, form: Ring) {
  require has_form_of(bowl, forms, other),
    bowl.symmetry.is_standard_form(ring, form),
    not forms.has(form)
  claim not bowl.symmetry.is_same_design(other, ring)

  prove every known in forms {
    if bowl.symmetry.is_standard_form(other, known) {
      not bowl.symmetry.is_same_design(other, ring)
    }
  } by {
    if bowl.symmetry.is_standard_form(other, known) {
      rings.forms_identify_designs(bowl.symmetry, other, ring, known, form)
    }
  }
}

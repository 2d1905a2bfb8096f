// The record of every card that's been issued. It holds motifs by name, and not designs by number,
// so that it stays true when the educator edits the plan.
import json { Json }
import random { Rng }
import ./choice { Choice }
import ./picking { Unused }
import ./plan { Plan, spelling_has_no_retired_name, spelling_is_unique }
import ./rings { Motif, Ring, forms_identify_designs }
import ./words { has_words, split_words }

// Each card is its motifs' names, with spaces between. Card 1 is the first.
pub type Ledger { pub readonly cards: List<Text> }

Ledger is Json { is_saved = true }

pub data Card { number: Int, ring: Ring }

pub data UnknownMotif { card_number: Int, name: Text }

// A ring can't go on a new card, since it breaks a rule or these cards have its design, or both.
pub data Unavailable { card_numbers: List<Int> }

// Whether a file with these contents holds this ledger. A missing file holds an empty one.
pub spec fn Ledger.is_saved_as(self, contents: [u8]?) -> Bool {
  if contents is some(saved) {
    is_utf8(json.unmarked(saved)) and json.means_as_saved(json.unmarked(saved), self)
  } else {
    @cards.is_empty()
  }
}

pub fn Ledger.new() -> Ledger { Ledger { cards: [] } }

pub fn Ledger.decode(saved: [u8]) -> Ledger {
  claim if succeeds { result.is_saved_as(saved) }
  claim every ledger: Ledger {
    if ledger.is_saved_as(saved) { succeeds and result.cards == ledger.cards }
  }

  json.decode_saved<Ledger>(saved)
}

pub fn Ledger.encode(self) -> List<u8> {
  claim @is_saved_as(result)

  (json.pretty(json.encode(self)) + "\n").into_bytes()
}

// Whether the ledger has this ring under this number, in the plan's names and for its places.
pub spec fn Ledger.has_card(self, plan: Plan, card: Card) -> Bool {
  1 <= card.number <= @cards.size
    and card.ring.size == plan.bowl.places
    and plan.is_spelling(@cards[card.number - 1], card.ring)
}

// Whether the card under this number has a retired motif, and this ring is its mirror image, when
// that counts as the same design.
pub spec fn Ledger.has_retired_reflection(self, plan: Plan, card: Card) -> Bool {
  plan.bowl.symmetry.has_reflections
    and 1 <= card.number <= @cards.size
    and card.ring.size == plan.bowl.places
    and is_retired_reflection(plan, @cards[card.number - 1], card.ring)
}

pub spec fn is_retired_reflection(plan: Plan, text: Str, ring: [Motif]) -> Bool {
  any names: List<Text> {
    has_words(text, names)
      and any name in names { plan.is_retired_name(name) }
      and any image: List<Text> {
        plan.is_mirror_image(names, image) and plan.are_names_of(image, ring)
      }
  }
}

// Whether no earlier card in the ledger has this one's design.
pub spec fn Ledger.is_first_of_its_design(self, plan: Plan, card: Card) -> Bool {
  every other: Card {
    if other.number < card.number
        and (@has_card(plan, other) or @has_retired_reflection(plan, other)) {
      not plan.bowl.symmetry.is_same_design(other.ring, card.ring)
    }
  }
}

// Whether no card in the ledger has this ring's design.
pub spec fn Ledger.is_unused(self, plan: Plan, ring: [Motif]) -> Bool {
  every card: Card {
    if @has_card(plan, card) or @has_retired_reflection(plan, card) {
      not plan.bowl.symmetry.is_same_design(card.ring, ring)
    }
  }
}

// Whether this ledger is `before` with just these cards added, each an allowed and unused design.
pub spec fn Ledger.has_issued(self, before: [Text], plan: Plan, issued: [Card]) -> Bool {
  @cards.size == before.size + issued.size
    and @cards[..before.size] == before
    and every at, card in issued {
      card.number == before.size + at + 1
        and @has_card(plan, card)
        and plan.bowl.allows(card.ring)
        and @is_first_of_its_design(plan, card)
    }
}

// Whether a file that held `before` and then `after` had no unknown name, kept its cards, and
// gained just these new ones.
pub spec fn is_issue(before: [u8]?, after: [u8], plan: Plan, issued: [Card]) -> Bool {
  any was: Ledger {
    was.is_saved_as(before) and are_known(plan, was.cards) and any now: Ledger {
      now.is_saved_as(after) and now.has_issued(was.cards, plan, issued)
    }
  }
}

// Whether the plan lists or retires every name on every card.
pub spec fn are_known(plan: Plan, cards: [Text]) -> Bool {
  every text in cards { has_known_names(plan, text) }
}

pub spec fn has_known_names(plan: Plan, text: Str) -> Bool {
  every names: List<Text> {
    if has_words(text, names) {
      every name in names { plan.is_known_name(name) }
    }
  }
}

// Whether a card can't be stamped, since it's for another number of places or has a retired motif.
pub spec fn is_set_aside(plan: Plan, text: Str) -> Bool {
  any names: List<Text> {
    has_words(text, names)
      and (names.size != plan.bowl.places or any name in names { plan.is_retired_name(name) })
  }
}

// Whether no card is passed over, unless it's set aside.
pub spec fn are_understood(plan: Plan, cards: [Text]) -> Bool {
  every text in cards {
    is_set_aside(plan, text) or any ring: Ring {
      ring.size == plan.bowl.places and plan.is_spelling(text, ring)
    }
  }
}

// Returns the cards that could be stamped with this plan's places and motifs. A name that the plan
// doesn't know at all is refused on a card of any size, since it may be an old name for a motif
// that's still in use, or two names that have lost the space between them.
pub fn Ledger.cards_for(self, plan: Plan) -> List<Card> {
  claim succeeds == are_known(plan, @cards)
  claim if succeeds {
    every card in result { @has_card(plan, card) }
  }

  claim if succeeds {
    every card: Card {
      if @has_card(plan, card) { result.has(card) }
    }
  }

  claim if succeeds {
    every index, text in @cards {
      is_set_aside(plan, text) or any card in result { card.number == index + 1 }
    }
  }

  var found = List<Card>()
  for index, text in @cards {
    number = index + 1
    if read_card(plan, number, text) is some(ring) { found.push(Card { number, ring }) }
  }

  found
}

fn read_card(plan: Plan, number: Int, text: Str) -> Ring? {
  claim succeeds == has_known_names(plan, text)
  claim if succeeds { (result is none) == is_set_aside(plan, text) }
  claim if succeeds and result is some(ring) {
    ring.size == plan.bowl.places and plan.is_spelling(text, ring)
  }

  claim every ring: Ring {
    if ring.size == plan.bowl.places and plan.is_spelling(text, ring) {
      succeeds and result == ring
    }
  }

  names = split_words(text)
  for name in names {
    if not plan.knows(name) { fail UnknownMotif { card_number: number, name } }
  }

  read_names(plan, names)
}

fn read_reflection(plan: Plan, text: Str) -> Ring? {
  claim if result is some(ring) {
    ring.size == plan.bowl.places and is_retired_reflection(plan, text, ring)
  }

  claim every ring: Ring {
    if ring.size == plan.bowl.places and is_retired_reflection(plan, text, ring) { result == ring }
  }

  names = split_words(text)
  if not names.any(name => plan.is_retired(name)) { return none }
  read_names(plan, plan.in_mirror(names))
}

fn read_names(plan: Plan, names: [Text]) -> Ring? {
  claim if every name in names { plan.is_known_name(name) } {
    (result is none)
      == (names.size != plan.bowl.places or any name in names { plan.is_retired_name(name) })
  }

  claim if result is some(ring) {
    ring.size == plan.bowl.places and plan.are_names_of(names, ring)
  }

  claim every ring: Ring {
    if ring.size == plan.bowl.places and plan.are_names_of(names, ring) { result == ring }
  }

  if names.size != plan.bowl.places { return none }
  var ring = Ring()
  for name in names { ring.push(try plan.find(name)) }
  ring
}

// Returns the rings that are taken, each under the number of the card that took it. A card with a
// retired motif can't be stamped again, but its mirror image may be, with that motif's partner.
pub fn Ledger.taken_for(self, plan: Plan) -> List<Card> {
  claim succeeds == are_known(plan, @cards)
  claim if succeeds { are_understood(plan, @cards) }
  claim if succeeds {
    every card in result { @has_card(plan, card) or @has_retired_reflection(plan, card) }
  }

  claim if succeeds {
    every card: Card {
      if @has_card(plan, card) or @has_retired_reflection(plan, card) { result.has(card) }
    }
  }

  var taken = @cards_for(plan)
  if not plan.bowl.symmetry.has_reflections { return taken }
  for index, text in @cards {
    number = index + 1
    if read_reflection(plan, text) is some(ring) { taken.push(Card { number, ring }) }
  }

  taken
}

// Returns the numbers of the cards that took this ring's design. Neighbor rules play no part.
pub fn Ledger.cards_like(self, plan: Plan, ring: Ring) -> List<Int> {
  claim succeeds == are_known(plan, @cards)
  claim if succeeds {
    every number: Int {
      result.has(number) == any card: Card {
        card.number == number
          and (@has_card(plan, card) or @has_retired_reflection(plan, card))
          and plan.bowl.symmetry.is_same_design(card.ring, ring)
      }
    }
  }

  symmetry = plan.bowl.symmetry
  form = symmetry.standard_form(ring)
  taken = @taken_for(plan)
  var numbers = List<Int>()
  for at, card in taken {
    invariant every number in numbers {
      any seen in taken[..at] {
        seen.number == number and symmetry.is_same_design(seen.ring, ring)
      }
    }

    invariant every seen in taken[..at] {
      if symmetry.is_same_design(seen.ring, ring) { numbers.has(seen.number) }
    }

    card_form = symmetry.standard_form(card.ring)
    proof forms_identify_designs(symmetry, card.ring, ring, card_form, form)
    if card_form == form { numbers.push(card.number) }
  }

  numbers.sorted()
}

// Says how many designs `issue` could still give from each row.
pub fn Ledger.unused(self, plan: Plan) -> List<Unused> {
  claim succeeds == are_known(plan, @cards)

  picking.unused_by_row(plan.bowl, @taken_rings(plan))
}

fn Ledger.taken_rings(self, plan: Plan) -> List<Ring> { @taken_for(plan).map(card => card.ring) }

// Records new cards with unused designs that match, and returns them.
pub fn Ledger.issue(
  edit self,
  plan: Plan,
  choice: Choice,
  wanted: Int,
  edit rng: Rng,
) -> List<Card> {
  require wanted >= 0
  claim if fails { @cards == old @cards }
  claim if succeeds {
    are_known(plan, old @cards) and are_understood(plan, old @cards)
  }

  claim if succeeds {
    result.size == wanted and @has_issued(old @cards, plan, result)
  }

  claim if succeeds {
    every card in result { choice.is_met_by(plan.bowl.symmetry, card.ring) }
  }

  // It gives as many from a group as `count` shows, and no more.
  claim if (old self).unused(plan) returns rows {
    every row in rows {
      every shown: Int {
        if row.shows(choice, shown) { succeeds == (wanted <= shown) }
      }
    }
  }

  picked = picking.pick(plan.bowl, choice, @taken_rings(plan), wanted, edit rng)
  @add_cards(plan, picked)
}

// Records a visitor's own ring as the next card, without turning it.
pub fn Ledger.record(edit self, plan: Plan, ring: Ring) -> Card {
  claim succeeds
    == (are_known(plan, old @cards) and plan.bowl.allows(ring) and (old self).is_unused(plan, ring))
  claim if fails { @cards == old @cards }
  claim if succeeds { are_understood(plan, old @cards) }
  claim if succeeds {
    result.ring == ring and @has_issued(old @cards, plan, [result])
  }

  // The card can't be read as any other ring, so `reprint` draws this one.
  claim every card: Card {
    if succeeds and card.number == result.number and @has_card(plan, card) { card.ring == ring }
  }

  card_numbers = @cards_like(plan, ring)
  if not card_numbers.is_empty() or not plan.bowl.is_design(ring) {
    fail Unavailable { card_numbers }
  }

  added = @add_cards(plan, [ring])[0]
  prove every card: Card {
    if card.number == added.number and @has_card(plan, card) { card.ring == ring }
  } by {
    if card.number == added.number and @has_card(plan, card) {
      spelling_is_unique(plan, @cards[added.number - 1], card.ring, ring)
    }
  }

  added
}

fn Ledger.add_cards(edit self, plan: Plan, picked: [Ring]) -> List<Card> {
  proved require every ring in picked { plan.bowl.allows(ring) and @is_unused(plan, ring) }
  proved require every at, ring in picked {
    every earlier in 0..at { not plan.bowl.symmetry.is_same_design(picked[earlier], ring) }
  }

  claim result.map(card => card.ring) == picked and @has_issued(old @cards, plan, result)

  spec before = self
  cards = List.filled_by(picked.size, at => Card { number: @cards.size + at + 1, ring: picked[at] })
  @cards.append(picked.map(ring => plan.spell(ring)))

  // The new cards have no retired motif.
  prove every other: Card {
    if @has_retired_reflection(plan, other) { other.number <= before.cards.size }
  } by {
    if before.cards.size < other.number <= @cards.size {
      spelling_has_no_retired_name(
        plan,
        @cards[other.number - 1],
        picked[other.number - before.cards.size - 1],
      )
    }
  }

  // An earlier card is either an old one, or one of these.
  prove every other: Card {
    if @has_card(plan, other) or @has_retired_reflection(plan, other) {
      if other.number <= before.cards.size {
        before.has_card(plan, other) or before.has_retired_reflection(plan, other)
      } else {
        other.ring == picked[other.number - before.cards.size - 1]
      }
    }
  } by {
    if other.number > before.cards.size and @has_card(plan, other) {
      spelling_is_unique(
        plan,
        @cards[other.number - 1],
        other.ring,
        picked[other.number - before.cards.size - 1],
      )
    }
  }

  cards
}

// The record of every card that's been issued or recorded. It holds motifs by name, and not designs
// by number, so that it stays true when the educator edits the plan.
//
// A card uses up every ring of its design, and a ring can go on a new card only if it's unused.
import json { Json }
import random { Rng }
import ./choice { Choice }
import ./motif_names { spelling_is_unique }
import ./picking { Unused }
import ./plan { Plan }
import ./rings { Motif, Ring, forms_identify_designs }
import ./words { has_words, split_words }

// Each card is its motifs' names, with spaces between. Card 1 is the first.
pub type Ledger { pub readonly cards: List<Text> }

Ledger is Json { is_saved = true }

// The ring is just as the ledger has it, so today it may break a rule or have a retired motif.
pub data Card { number: Int, ring: Ring }

pub data UnknownMotif { card_number: Int, name: Text }

// A ring can't go on a new card, since it breaks a rule or these cards have its design, or both.
pub data Unavailable { card_numbers: List<Int> }

// Whether a file with these contents holds this ledger. A missing file holds an empty one.
pub spec fn Ledger.is_saved_as(self, contents: [u8]?) -> Bool {
  if contents is some(saved) {
    is_utf8(json.unmarked(saved)) and json.means_as_saved(json.unmarked(saved), self)
  } else {
    @cards.is_empty()
  }
}

pub fn Ledger.new() -> Ledger { Ledger { cards: [] } }

pub fn Ledger.decode(saved: [u8]) -> Ledger {
  claim if succeeds { result.is_saved_as(saved) }
  claim every ledger: Ledger {
    if ledger.is_saved_as(saved) { succeeds and result.cards == ledger.cards }
  }

  json.decode_saved<Ledger>(saved)
}

pub fn Ledger.encode(self) -> List<u8> {
  claim @is_saved_as(result)

  (json.pretty(json.encode(self)) + "\n").into_bytes()
}

// Whether the ledger has this ring under this number, in the plan's names and for its places.
pub spec fn Ledger.has_card(self, plan: Plan, card: Card) -> Bool {
  1 <= card.number <= @cards.size
    and card.ring.size == plan.bowl.places
    and plan.names.is_spelling(@cards[card.number - 1], card.ring)
}

// Whether the ledger has this card, and it has this ring's design. Neighbor rules play no part, and
// nor does retiring: a card that can't be stamped again still uses up its mirror image, when that's
// the same design.
pub spec fn Ledger.uses_up(self, plan: Plan, card: Card, ring: [Motif]) -> Bool {
  @has_card(plan, card) and plan.bowl.symmetry.is_same_design(card.ring, ring)
}

pub spec fn Ledger.is_unused(self, plan: Plan, ring: [Motif]) -> Bool {
  every card: Card { not @uses_up(plan, card, ring) }
}

// Whether no earlier card uses up this one's ring.
pub spec fn Ledger.is_first_of_its_design(self, plan: Plan, card: Card) -> Bool {
  every other: Card {
    if other.number < card.number { not @uses_up(plan, other, card.ring) }
  }
}

// Whether this ledger is `before` with just these cards added, each an allowed and unused design.
pub spec fn Ledger.has_added(self, before: [Text], plan: Plan, added: [Card]) -> Bool {
  @cards.size == before.size + added.size
    and @cards[..before.size] == before
    and every at, card in added {
      card.number == before.size + at + 1
        and @has_card(plan, card)
        and plan.bowl.allows(card.ring)
        and @is_first_of_its_design(plan, card)
    }
}

// Whether a file that held `before` and then `after` had no unknown name, kept its cards, and
// gained just these new ones.
pub spec fn is_addition(before: [u8]?, after: [u8], plan: Plan, added: [Card]) -> Bool {
  any was: Ledger {
    was.is_saved_as(before) and are_known(plan, was.cards) and any now: Ledger {
      now.is_saved_as(after) and now.has_added(was.cards, plan, added)
    }
  }
}

// Whether the plan lists or retires every name on every card.
pub spec fn are_known(plan: Plan, cards: [Text]) -> Bool {
  every text in cards { has_known_names(plan, text) }
}

pub spec fn has_known_names(plan: Plan, text: Str) -> Bool {
  every names: List<Text> {
    if has_words(text, names) {
      every name in names { plan.names.is_known(name) }
    }
  }
}

// Whether a card can't be stamped, since it's for another number of places or has a retired motif.
pub spec fn is_set_aside(plan: Plan, text: Str) -> Bool {
  any ring: Ring {
    plan.names.is_spelling(text, ring)
      and (ring.size != plan.bowl.places or not plan.bowl.symmetry.can_stamp(ring))
  }
}

// Returns the cards whose designs could be stamped with this plan's places and motifs, in order.
pub fn Ledger.cards_for(self, plan: Plan) -> List<Card> {
  claim succeeds == are_known(plan, @cards)
  claim if succeeds {
    every card in result { @has_card(plan, card) }
  }

  claim if succeeds {
    every card: Card {
      if @has_card(plan, card) and plan.bowl.symmetry.can_stamp_design(card.ring) {
        result.has(card)
      }
    }
  }

  claim if succeeds {
    every index, text in @cards {
      is_set_aside(plan, text) or any card in result { card.number == index + 1 }
    }
  }

  var found = List<Card>()
  for index, text in @cards {
    number = index + 1
    ring = read_card(plan, number, text)
    if ring.size == plan.bowl.places and plan.bowl.symmetry.has_stampable_view(ring) {
      found.push(Card { number, ring })
    }
  }

  found
}

// A name that the plan doesn't know at all is refused on a card of any size, since it may be an old
// name for a motif that's still listed, or two names that have lost the space between them.
fn read_card(plan: Plan, number: Int, text: Str) -> Ring {
  claim succeeds == has_known_names(plan, text)
  claim if succeeds { plan.names.is_spelling(text, result) }
  claim every ring: Ring {
    if plan.names.is_spelling(text, ring) { succeeds and result == ring }
  }

  var ring = Ring()
  for name in split_words(text) {
    ring.push(plan.names.find(name) else fail UnknownMotif { card_number: number, name })
  }

  ring
}

// Returns the numbers of the cards that use up this ring, in order.
pub fn Ledger.cards_using(self, plan: Plan, ring: Ring) -> List<Int> {
  claim succeeds == are_known(plan, @cards)
  claim if succeeds and plan.bowl.symmetry.can_stamp(ring) {
    every number: Int {
      result.has(number) == any card: Card { card.number == number and @uses_up(plan, card, ring) }
    }
  }

  symmetry = plan.bowl.symmetry
  form = symmetry.standard_form(ring)
  cards = @cards_for(plan)
  var numbers = List<Int>()
  for at, card in cards {
    invariant every number in numbers {
      any seen in cards[..at] {
        seen.number == number and symmetry.is_same_design(seen.ring, ring)
      }
    }

    invariant every seen in cards[..at] {
      if symmetry.is_same_design(seen.ring, ring) { numbers.has(seen.number) }
    }

    card_form = symmetry.standard_form(card.ring)
    proof forms_identify_designs(symmetry, card.ring, ring, card_form, form)
    if card_form == form { numbers.push(card.number) }
  }

  numbers
}

// Says how many designs `issue` could still give from each row.
pub fn Ledger.unused(self, plan: Plan) -> List<Unused> {
  claim succeeds == are_known(plan, @cards)

  picking.unused_by_row(plan.bowl, @rings_for(plan))
}

fn Ledger.rings_for(self, plan: Plan) -> List<Ring> { @cards_for(plan).map(card => card.ring) }

// Records new cards with unused designs that match, and returns them.
pub fn Ledger.issue(
  edit self,
  plan: Plan,
  choice: Choice,
  wanted: Int,
  edit rng: Rng,
) -> List<Card> {
  require wanted >= 0
  claim if fails { @cards == old @cards }
  claim if succeeds { are_known(plan, old @cards) }

  claim if succeeds {
    result.size == wanted and @has_added(old @cards, plan, result)
  }

  claim if succeeds {
    every card in result { choice.is_met_by(plan.bowl.symmetry, card.ring) }
  }

  // It gives as many from a group as `count` shows, and no more.
  claim if (old self).unused(plan) returns rows {
    every row in rows {
      every shown: Int {
        if row.shows(choice, shown) { succeeds == (wanted <= shown) }
      }
    }
  }

  picked = picking.pick(plan.bowl, choice, @rings_for(plan), wanted, edit rng)
  @add_cards(plan, picked)
}

// Records a visitor's own ring as the next card, without turning it.
pub fn Ledger.record(edit self, plan: Plan, ring: Ring) -> Card {
  claim succeeds
    == (are_known(plan, old @cards) and plan.bowl.allows(ring) and (old self).is_unused(plan, ring))
  claim if fails { @cards == old @cards }
  claim if succeeds {
    result.ring == ring and @has_added(old @cards, plan, [result])
  }

  // The card can't be read as any other ring, so `reprint` draws this one.
  claim every card: Card {
    if succeeds and card.number == result.number and @has_card(plan, card) { card.ring == ring }
  }

  card_numbers = @cards_using(plan, ring)
  if not card_numbers.is_empty() or not plan.bowl.is_design(ring) {
    fail Unavailable { card_numbers }
  }

  added = @add_cards(plan, [ring])[0]
  prove every card: Card {
    if card.number == added.number and @has_card(plan, card) { card.ring == ring }
  } by {
    if card.number == added.number and @has_card(plan, card) {
      spelling_is_unique(plan.names, @cards[added.number - 1], card.ring, ring)
    }
  }

  added
}

fn Ledger.add_cards(edit self, plan: Plan, new_rings: [Ring]) -> List<Card> {
  proved require every ring in new_rings { plan.bowl.allows(ring) and @is_unused(plan, ring) }
  proved require every at, ring in new_rings {
    every earlier in 0..at {
      not plan.bowl.symmetry.is_same_design(new_rings[earlier], ring)
    }
  }

  claim result.map(card => card.ring) == new_rings and @has_added(old @cards, plan, result)

  spec before = self
  cards =
    List.filled_by(new_rings.size, at => Card { number: @cards.size + at + 1, ring: new_rings[at] })
  @cards.append(new_rings.map(ring => plan.names.spell(ring)))

  // An earlier card is either an old one, or one of these.
  prove every other: Card {
    if @has_card(plan, other) {
      if other.number <= before.cards.size {
        before.has_card(plan, other)
      } else {
        other.ring == new_rings[other.number - before.cards.size - 1]
      }
    }
  } by {
    if other.number > before.cards.size and @has_card(plan, other) {
      spelling_is_unique(
        plan.names,
        @cards[other.number - 1],
        other.ring,
        new_rings[other.number - before.cards.size - 1],
      )
    }
  }

  cards
}

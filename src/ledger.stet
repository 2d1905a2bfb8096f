// The record of every card that's been issued. It holds motifs by name, and not designs by number,
// so that it stays true when the educator edits the plan.
import json { Json }
import random { Rng }
import ./picking
import ./plan { Plan }
import ./rings { Ring }
import ./words { split_words }

// Each card is its motifs' names, with spaces between. Card 1 is the first.
pub type Ledger { pub readonly cards: List<Text> }

Ledger is Json { is_saved = true }

pub data Card { number: Int, ring: Ring }

pub data UnknownMotif { card_number: Int, name: Text }

pub fn Ledger.new() -> Ledger { Ledger { cards: [] } }

pub fn Ledger.decode(saved: [u8]) -> Ledger { json.decode_saved<Ledger>(saved) }

pub fn Ledger.encode(self) -> List<u8> { (json.pretty(json.encode(self)) + "\n").into_bytes() }

// Returns the cards that could be stamped with this plan's places and motifs. A name that the plan
// doesn't know at all is refused, since it may be an old name for a motif that's still in use.
pub fn Ledger.cards_for(self, plan: Plan) -> List<Card> {
  var found = List<Card>()
  for index, text in @cards {
    number = index + 1
    names = split_words(text)
    if names.size != plan.bowl.places or names.any(name => plan.is_retired(name)) { continue }
    ring = names.map(name => plan.find(name) else fail UnknownMotif { card_number: number, name })
    found.push(Card { number, ring })
  }

  found
}

// Records new cards with unused designs, and returns them.
pub fn Ledger.issue(edit self, plan: Plan, wanted: Int, edit rng: Rng) -> List<Card> {
  require wanted >= 0
  claim if fails { @cards == old @cards }
  claim if succeeds {
    @cards.size == old @cards.size + wanted and @cards[..old @cards.size] == old @cards
  }

  earlier = @cards_for(plan).map(card => card.ring)
  picked = picking.pick(plan.bowl, earlier, wanted, edit rng)
  cards = List.filled_by(picked.size, at => Card { number: @cards.size + at + 1, ring: picked[at] })
  @cards.append(picked.map(ring => plan.spell(ring)))
  cards
}

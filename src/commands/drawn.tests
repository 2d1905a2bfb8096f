// Helpers that write the model's bowls and rings as a plan and a ledger, and read them back.
import random
import server/scenarios { write_file }
import ../bowl { Bowl }
import ../main { write_ledger }
import ../model
import ../rings { Ring }

// Some are wide, some start others, and one looks like a place's number.
pub const stamps: List<Text> = [
  "莲花", "fish", "fish-left", "7", "Café", "云", "Card", "wave", "x", "crane",
]

pub fn spelled(ring: Ring) -> Text { ring.map(motif => stamps[motif]).join(" ") }

pub fn ring_of(card: [Text], names: [Text] = stamps) -> Ring {
  card.map(name => names.find(name) else panic("a card has a name that isn't a stamp's"))
}

// If there are more motifs than names, the last ones get made-up names.
pub fn write_plan(bowl: Bowl, given: [Text] = stamps) {
  (count, names) = (bowl.listed_count(), given + given.map(name => "old-{name}"))
  var text = "places {bowl.places}\nmotifs {names[..count].join(" ")}\n"
  for name in names[count..bowl.symmetry.partners.size] { text.add("retired {name}\n") }
  for a, b in bowl.symmetry.partners {
    if a < b { text.add("mirror {names[a]} {names[b]}\n") }
  }

  for (a, b) in bowl.apart { text.add("apart {names[a]} {names[b]}\n") }
  if bowl.symmetry.has_reflections { text.add("reflections same\n") }
  write_file("plan", text)
}

// Writes a plan that lists two or three of the first four stamps, and retires the rest of them.
pub fn write_small_plan(max_places: Size, edit rng: random.Rng) -> Bowl {
  bowl = model.small_bowl(2 + rng.below(2), 1 + rng.below(max_places), edit rng)
  write_plan(bowl)
  bowl
}

pub fn write_cards(cards: [Ring]) { write_ledger(cards.map(card => spelled(card))) }

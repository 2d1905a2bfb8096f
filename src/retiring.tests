// Compares a plan with itself before some motifs were retired. It starts from the plan's text and
// uses no model, so it shares no belief with the code about what a retired motif is.
import random { Rng }
import ./catalog { Catalog }
import ./ledger { Ledger }
import ./plan { Plan }
import ./rings { Ring }

// The plan's lines, apart from 'motifs' and 'retired'.
fn drawn_rules(places: Int, names: [Text], edit rng: Rng) -> Text {
  var text = "places {places}\n", order = copy names
  if rng.below(4) > 0 { text.add("reflections same\n") }
  rng.shuffle(edit order)
  for pair in 0..rng.below(names.size / 2) + 1 {
    text.add("mirror {order[2 * pair]} {order[2 * pair + 1]}\n")
  }

  for _ in 0..rng.below(4) {
    text.add("apart {names[rng.below(names.size)]} {names[rng.below(names.size)]}\n")
  }

  text
}

fn every_ring(places: Int, names: [Text]) -> List<List<Text>> {
  var all: List<List<Text>> = [[]]
  for _ in 0..places {
    all = all.flat_map(start => names.map(name => start + [name]))
  }

  all
}

fn ring_of(plan: Plan, names: [Text]) -> Ring {
  names.map(name => plan.find_listed(name) else panic("the motif is listed"))
}

test "retiring motifs changes nothing about the rings of the others" (seed: Int) {
  var rng = random.new(seed)
  names: List<Text> = ["a", "b", "c", "d", "e"]
  retired = List.filled_by(1 + rng.below(3), _ => names[rng.below(names.size)])
  listed = names.filter(name => not retired.has(name))
  places = 1 + rng.below(3)
  rules = drawn_rules(places, names, edit rng)
  before = Plan.parse("{rules}motifs {names.join(" ")}")
  after = Plan.parse("{rules}motifs {listed.join(" ")}\nretired {retired.join(" ")}")

  // Every ring is on a card, so a ring's cards also say which rings are the same design.
  cards = every_ring(places, names).map(card => "\"{card.join(" ")}\"")
  ledger = Ledger.decode("\{\"cards\": [{cards.join(",")}]}")

  var designs = Set<Ring>()
  for typed in every_ring(places, listed) {
    (was, now) = (ring_of(before, typed), ring_of(after, typed))
    expect after.bowl.is_design(now) == before.bowl.is_design(was)
    expect ledger.cards_using(after, now) == ledger.cards_using(before, was)
    expect after.bowl.symmetry.mirror_line(now) == before.bowl.symmetry.mirror_line(was)
    if before.bowl.is_design(was) { _ = designs.add(before.bowl.symmetry.standard_form(was)) }
  }

  expect "{Catalog(after.bowl).total()}" == "{designs.size}"
}

import ./model { Sketch, plain_bowl }

test "picking in batches hands out every design exactly once" (sketch: Sketch, seed: u8) {
  bowl = sketch.bowl()
  designs = model.designs(bowl)
  var rng = random.new(seed), given = List<Ring>(), on_cards = List<Ring>()
  for wanted in [
    designs.size / 8,
    designs.size / 2,
    designs.size - designs.size / 8 - designs.size / 2,
  ] {
    left = designs.size - given.size
    expect pick(bowl, on_cards, left + 1, edit rng) fails TooFewLeft { left: nat(left) }
    for ring in pick(bowl, on_cards, wanted, edit rng) {
      given.push(ring)
      on_cards.push(rng.choice(model.views(bowl, ring)) else panic("a ring has a view"))
    }
  }

  expect given.sorted() == designs
}

test "old cards that repeat a design or break a rule don't use up any others" {
  bowl = Bowl { ..plain_bowl(2, 3, false), apart: Set.of([(1, 1)]) }
  earlier: List<Ring> = [[0, 1, 0], [1, 0, 0], [1, 1, 0]]
  var rng = random.new(1)
  expect pick(bowl, earlier, 1, edit rng) == [[0, 0, 0]]
  expect pick(bowl, earlier, 2, edit rng) fails TooFewLeft { left: nat(1) }
}

test "any design may be picked first" {
  bowl = plain_bowl(2, 4, true)
  var rng = random.new(1), seen = Set<Ring>()
  for _ in 0..100 { seen.extend(pick(bowl, [], 1, edit rng)) }
  expect seen.size == 6
}

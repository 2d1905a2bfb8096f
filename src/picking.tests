import ./model { Sketch, plain_bowl }

test "picking in batches hands out every design exactly once" (sketch: Sketch, seed: u8) {
  bowl = sketch.bowl()
  designs = model.designs(bowl)
  var rng = random.new(seed), given = List<Ring>(), on_cards = List<Ring>()
  for wanted in [
    designs.size / 8,
    designs.size / 2,
    designs.size - designs.size / 8 - designs.size / 2,
  ] {
    left = designs.size - given.size
    expect pick(bowl, Choice {}, on_cards, left + 1, edit rng) fails TooFewLeft { left: nat(left) }
    for ring in pick(bowl, Choice {}, on_cards, wanted, edit rng) {
      given.push(ring)
      on_cards.push(rng.choice(model.stamped_views(bowl, ring)) else panic("a ring has a view"))
    }
  }

  expect given.sorted() == designs
}

test "old cards that repeat a design or break a rule don't use up any others" {
  bowl = Bowl { ..plain_bowl(2, 3, false), apart: Set.of([(1, 1)]) }
  earlier: List<Ring> = [[0, 1, 0], [1, 0, 0], [1, 1, 0]]
  var rng = random.new(1)
  expect pick(bowl, Choice {}, earlier, 1, edit rng) == [[0, 0, 0]]
  expect pick(bowl, Choice {}, earlier, 2, edit rng) fails TooFewLeft { left: nat(1) }
}

test "any design may be picked first" {
  bowl = plain_bowl(2, 4, true)
  var rng = random.new(1), seen = Set<Ring>()
  for _ in 0..100 { seen.extend(pick(bowl, Choice {}, [], 1, edit rng)) }
  expect seen.size == 6
}

test "each choice gives its unused designs and no others, whatever was chosen before" (
  sketch: Sketch,
  seed: Int,
) {
  bowl = sketch.bowl()
  var rng = random.new(seed), unused = Set.of(model.designs(bowl)), on_cards = List<Ring>()
  for _ in 0..5 {
    choice = model.drawn_choice(bowl, edit rng)
    left = unused.count(design => model.matches(bowl, choice, design))
    expect pick(bowl, choice, on_cards, left + 1, edit rng) fails TooFewLeft { left: nat(left) }

    wanted = left / (1 + rng.below(3))
    for ring in pick(bowl, choice, on_cards, wanted, edit rng) {
      expect model.matches(bowl, choice, ring) and unused.has(ring)
      _ = unused.swap_remove(ring)
      on_cards.push(rng.choice(model.stamped_views(bowl, ring)) else panic("a ring has a view"))
    }
  }
}

// These designs have from 1 to 6 views, and rows of different sizes, so picking a ring or a row
// first would favor some.
test "each unused match is as likely as any other" {
  bowl = plain_bowl(2, 6, false)
  choice = Choice { repeats: [1, 3, 6, 3], is_mirrored: true }
  earlier: List<Ring> = [[0, 0, 0, 0, 0, 1], [0, 0, 0, 0, 1, 1]]
  wanted = each(1, 4)
  var rng = random.new(1), times = Map<Ring, Int>()
  for _ in 0..1600 / wanted {
    for ring in pick(bowl, choice, earlier, wanted, edit rng) { times.increment(ring) }
  }

  expect times.size == 8 and times.all((_, count) => 150 <= count <= 250)
}

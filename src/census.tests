import random
import ./model { Sketch, plain_bowl }
import ./naturals { nat }
import ./reference

test "each group matches sorting the designs by hand" (sketch: Sketch) {
  bowl = sketch.bowl()
  designs = model.designs(bowl)
  census = Census(bowl)
  expect "{census.total}" == "{designs.size}"
  for group in census.groups {
    members = designs.filter(ring => model.repeats(ring) == group.repeats)
    expect "{group.designs}" == "{members.size}"

    mirrored = members.count(ring => model.is_own_mirror_image(bowl, ring))
    expect group.mirrored == if bowl.symmetry.has_reflections { nat(mirrored) } else { none }
  }
}

// A design repeats some multiple of r times if it's a ring of 1/r the size, r times over.
test "the total and the groups match the reference on real bowls" (seed: Int) {
  var rng = random.new(seed)
  bowl = model.real_bowl(edit rng)
  census = Census(bowl)
  expect "{census.total}" == "{reference.design_count(bowl)}"
  for repeats in 1..=bowl.places {
    if bowl.places % repeats != 0 { continue }
    unit = Bowl { ..bowl, places: bowl.places / repeats }
    groups = census.groups.filter(group => group.repeats % repeats == 0)
    expect sum_of(groups.map(group => group.designs)) == "{reference.design_count(unit)}"
    if bowl.symmetry.has_reflections {
      expect sum_of(groups.filter_map(group => group.mirrored))
        == "{reference.mirrored_count(unit)}"
    }
  }
}

fn sum_of(counts: [Nat]) -> Text {
  var sum = Nat.zero()
  for count in counts { sum = sum.add(count) }
  "{sum}"
}

// Building a Census panics if they don't.
test "the groups add up on bowls that are too large for the model" (sketch: Sketch, places: u8) {
  bowl = Bowl { ..sketch.bowl(), places: places % 72 + 1 }
  expect Census(bowl).groups.map(group => group.repeats) == divisors(bowl.places)
}

test "six places and two motifs" {
  groups = Census(plain_bowl(2, 6, true)).groups
  expect groups.map(group => "{group.repeats}: {group.designs}") == ["1: 8", "2: 2", "3: 1", "6: 2"]
}

test "a choice's count matches sorting the designs by hand" (sketch: Sketch, seed: Int) {
  var rng = random.new(seed)
  bowl = sketch.bowl()
  designs = model.designs(bowl)
  for _ in 0..6 {
    choice = model.drawn_choice(bowl, edit rng)
    expect "{count_matching(bowl, choice)}"
      == "{designs.count(ring => model.matches(bowl, choice, ring))}"
  }
}

test "a choice's count matches the reference on real bowls" (seed: Int) {
  var rng = random.new(seed)
  bowl = model.real_bowl(edit rng)
  times = rng.choice(model.rows(bowl)) else panic("a bowl has a row")
  repeats = model.rows(bowl).filter(row => row % times == 0)
  unit = Bowl { ..bowl, places: bowl.places / times }
  (all, mirrored) =
    (reference.design_count(unit), reference.mirrored_count(unit.with_reflections()))
  expect "{count_matching(bowl, Choice { repeats })}" == "{all}"
  expect "{count_matching(bowl, Choice { repeats, is_mirrored: true })}" == "{mirrored}"
  expect "{count_matching(bowl, Choice { repeats, is_mirrored: false })}" == "{all - mirrored}"
}

import ./model { Sketch, plain_bowl }

test "each group matches sorting the designs by hand" (sketch: Sketch) {
  bowl = sketch.bowl()
  designs = model.designs(bowl)
  census = Census(bowl)
  expect "{census.total}" == "{designs.size}"
  for group in census.groups {
    members = designs.filter(ring => model.repeats(ring) == group.repeats)
    expect "{group.designs}" == "{members.size}"

    mirrored = members.count(ring => model.turns(ring).has(model.in_mirror(bowl, ring)))
    expect group.mirrored
      == if bowl.symmetry.has_reflections { Nat.from_u64(u64(mirrored)) } else { none }
  }
}

// Building a Census panics if they don't.
test "the groups add up on bowls that are too large for the model" (sketch: Sketch, places: u8) {
  bowl = Bowl { ..sketch.bowl(), places: places % 72 + 1 }
  expect Census(bowl).groups.map(group => group.repeats) == divisors(bowl.places)
}

test "six places and two motifs" {
  groups = Census(plain_bowl(2, 6, true)).groups
  expect groups.map(group => "{group.repeats}: {group.designs}") == ["1: 8", "2: 2", "3: 1", "6: 2"]
}

import ./model { Sketch }

test "a design's number is its position among all the designs" (sketch: Sketch, view: u8) {
  bowl = sketch.bowl()
  catalog = Catalog(bowl)
  for index, design in model.designs(bowl) {
    views = model.views(bowl, design)
    expect "{catalog.number_of(views[view % views.size])}" == "{index + 1}"
  }
}

test "a range of numbers gives just those designs" (sketch: Sketch, skipped: u8, wanted: u8?) {
  bowl = sketch.bowl()
  designs = model.designs(bowl)
  first = Int(skipped) % (designs.size + 1) + 1
  last = if wanted is some(size) { first + size - 1 } else { designs.size }

  var expected = List<Text>(), visited = List<Text>()
  for index, design in designs {
    if first <= index + 1 <= last { expected.push("{index + 1} {design}") }
  }

  Catalog(bowl).each_design(
    Nat.from_u64(u64(first)),
    Nat.from_u64(u64(last)),
    (number, ring) => visited.push("{number} {ring}"),
  )
  expect visited == expected
}

test "numbers lead back to their designs on larger bowls" (sketch: Sketch, extra: u8, pick: u64) {
  bowl = Bowl { ..sketch.bowl(), places: 8 + extra % 11 }
  catalog = Catalog(bowl)
  division = Nat.from_u64(pick *% 0x9e37_79b9_7f4a_7c15).div_rem(catalog.total) else return
  number = division.remainder.add(Nat.from_u64(1))

  design = catalog.design(number)
  expect design.size == bowl.places and model.is_allowed(bowl, design)
  expect model.views(bowl, design).all(view => design <= view)
  expect catalog.number_of(design) == number
}

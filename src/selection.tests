import ./model { Sketch }

test "a range of positions gives just those designs" (sketch: Sketch, skipped: u8, wanted: u8?) {
  bowl = sketch.bowl()
  designs = model.designs(bowl)
  first = Int(skipped) % (designs.size + 1) + 1
  last = if wanted is some(size) { first + size - 1 } else { designs.size }

  var expected = List<Text>(), visited = List<Text>()
  for index, design in designs {
    if first <= index + 1 <= last { expected.push("{index + 1} {design}") }
  }

  Selection(bowl)
    .each_design(nat(first), nat(last), (position, ring) => visited.push("{position} {ring}"))
  expect visited == expected
}

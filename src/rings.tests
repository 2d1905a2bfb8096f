import ./model { Sketch }

// Motifs 0 and 1 are mirror partners, and 2 is its own mirror image.
fn fish_and_lotus(has_reflections: Bool) -> Symmetry {
  Symmetry { partners: [1, 0, 2], has_reflections }
}

test "the standard form is the first rotation in dictionary order" {
  symmetry = fish_and_lotus(false)
  expect symmetry.standard_form([2, 0, 1, 0, 0]) == [0, 0, 2, 0, 1]
  expect symmetry.standard_form([1, 0, 1, 0]) == [0, 1, 0, 1]
  expect symmetry.standard_form([1]) == [1]
}

test "a reflection reads backward and swaps partners" {
  symmetry = fish_and_lotus(true)
  expect symmetry.standard_form([1]) == [0]
  expect symmetry.standard_form([1, 1, 2, 0, 2, 2]) == [0, 0, 2, 2, 1, 2]

  // Fish that face the lotus still face it in a mirror, so these are two designs.
  expect symmetry.standard_form([0, 1, 2]) == [0, 1, 2]
  expect symmetry.standard_form([1, 0, 2]) == [0, 2, 1]
}

test "a unit has to go round a whole number of times" {
  expect unit_size([0, 0, 0]) == 1
  expect unit_size([0, 1, 0, 1, 0, 1]) == 2
  expect unit_size([0, 1, 0, 1, 0]) == 5
}

type SmallMotif = Int where 0 <= it <= 2

test "following the reading spells the standard form" (
  motifs: List<SmallMotif>,
  has_reflections: Bool,
) {
  symmetry = fish_and_lotus(has_reflections)
  ring: Ring = motifs.map(motif => Motif(motif)) + [2]
  form = symmetry.standard_form(ring)
  reading = symmetry.reading_of(ring, form) else panic("there's no reading")
  for step, motif in form {
    if reading.is_mirrored {
      expect symmetry.partners[ring[(reading.start - step).floor_mod(ring.size)]] == motif
    } else {
      expect ring[(reading.start + step) % ring.size] == motif
    }
  }
}

test "just the rings that are their own mirror image have a mirror line" (sketch: Sketch) {
  bowl = sketch.bowl()
  for ring in model.designs(bowl) {
    expect (bowl.symmetry.mirror_line(ring) is not none) == model.is_own_mirror_image(bowl, ring)
  }
}

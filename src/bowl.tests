// Motifs 0 and 1 are mirror partners, and 0 may not touch 2.
fn bowl_with(has_reflections: Bool) -> Bowl {
  symmetry = Symmetry { partners: [1, 0, 2, 3], has_reflections }
  Bowl { places: 4, symmetry, apart: Set.of([(0, 2)]) }
}

test "a rule holds in both orders, and where the ring closes" {
  bowl = bowl_with(false)
  expect bowl.first_clash([0, 3, 2, 3]) is none
  expect bowl.first_clash([3, 0, 2, 3]) == 1
  expect bowl.first_clash([3, 2, 0, 3]) == 1
  expect bowl.first_clash([0, 3, 3, 2]) == 3
}

test "a rule covers its mirror image only if reflections count as the same" {
  expect bowl_with(false).first_clash([1, 2, 3, 3]) is none
  expect bowl_with(true).first_clash([1, 2, 3, 3]) == 0
}

test "a ring of one place touches itself" {
  bowl = Bowl { ..bowl_with(false), places: 1, apart: Set.of([(3, 3)]) }
  expect bowl.first_clash([3]) == 0
  expect bowl.first_clash([2]) is none
}

test "a design has the bowl's places and motifs" {
  bowl = bowl_with(each(false, true))
  expect bowl.is_design([3, 3, 3, 3])
  expect not bowl.is_design([3, 3, 3])
  expect not bowl.is_design([3, 3, 3, 4])
}

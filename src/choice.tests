import random
import ./model { Sketch }

test "a design that goes round six times isn't one that goes round three times" {
  symmetry = Symmetry { partners: [0, 1], has_reflections: false }
  expect Choice { repeats: [3] }.matches(symmetry, [0, 1, 0, 1, 0, 1])
  expect not Choice { repeats: [3] }.matches(symmetry, [0, 0, 0, 0, 0, 0])
}

test "a choice matches the model's designs, from any side" (sketch: Sketch, seed: Int) {
  var rng = random.new(seed)
  bowl = sketch.bowl()
  choice = model.drawn_choice(bowl, edit rng)
  for design in model.designs(bowl) {
    view = rng.choice(model.views(bowl, design)) else panic("a ring has a view")
    expect choice.matches(bowl.symmetry, view) == model.matches(bowl, choice, design)
  }
}

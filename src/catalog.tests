import ./model { Sketch }

test "a design's number is its position among all the designs" (sketch: Sketch, view: u8) {
  bowl = sketch.bowl()
  catalog = Catalog(bowl)
  for index, design in model.designs(bowl) {
    views = model.views(bowl, design)
    expect "{catalog.number_of(views[view % views.size])}" == "{index + 1}"
  }
}

test "a card shows the rim, lined up even if names are wide" {
  plan = Plan.parse("places 8\nmotifs 莲花 wave fish")
  card = Card { number: 7, ring: [0, 1, 2, 2, 0, 1, 2, 2] }
  expect draw(plan, Catalog(plan.bowl), card) == """
    +------------------------------------------+
    |  Card 7                                  |
    |  Design 654                              |
    |      of 834                              |
    |                                          |
    |           莲花                           |
    |             1                            |
    |   fish 8         2 wave                  |
    |  fish 7           3 fish                 |
    |   wave 6         4 fish                  |
    |             5                            |
    |           莲花                           |
    |                                          |
    |  Stamp clockwise, as seen from above.    |
    |  A unit of 4 motifs goes round 2 times.  |
    +------------------------------------------+

    """
}

type Places = Int where 1 <= it <= 120

test "a rim of any size has each name beside its number" (places: Places) {
  lines = rim(List.filled_by(places, at => "m{at + 1}"))
  words = lines.flat_map(line => line.words().map(word => "{word}"))
  expect words.size == 2 * places
  expect Set.of(words).size == 2 * places
  for pair in words.chunks(2) { expect pair[0] == "m{pair[1]}" or pair[1] == "m{pair[0]}" }
}

test "the two sides of a very large rim don't run together" {
  places = each(575, 577, 1200)
  words = rim(List.filled(places, "a")).flat_map(line => line.words().map(word => "{word}"))
  expect words.filter_map(word => word.to_int()).sorted() == List.filled_by(places, at => at + 1)
}

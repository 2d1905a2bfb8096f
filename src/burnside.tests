import ./bowl { Bowl }
import ./model { Sketch, plain_bowl }

fn terms_of(bowl: Bowl) -> List<Term> { terms(bowl.places, RingCounts(bowl, bowl.places)) }

fn count(bowl: Bowl) -> Text { "{average(terms_of(bowl))}" }

test "the count matches trying every ring" (sketch: Sketch) {
  bowl = sketch.bowl()
  expect count(bowl) == "{model.designs(bowl).size}"
}

test "each term counts the allowed rings and their mirror images that it leaves unchanged" (
  sketch: Sketch,
) {
  bowl = sketch.bowl()
  rings = Set.of(model.designs(bowl).flat_map(design => model.views(bowl, design)))
  for term in terms_of(bowl) {
    unchanged = rings.count(ring => {
      (view, start) = match term.move {
        :turn(order) => (ring, ring.size / order)
        :reflect(:two_places) => (model.in_mirror(bowl, ring), 1)
        :reflect(_) => (model.in_mirror(bowl, ring), 0)
      }

      view[start..] + view[..start] == ring
    })

    expect "{term.unchanged}" == "{unchanged}"
  }
}

// These are the sequences A000031, A000029 and A027671 in the OEIS.
test "the counts match the published numbers of necklaces and bracelets" {
  sizes = [1, 2, 3, 4, 5, 6, 7, 8, 9, 10]
  expect sizes.map(n => count(plain_bowl(2, n, false))).join(" ") == "2 3 4 6 8 14 20 36 60 108"
  expect sizes.map(n => count(plain_bowl(2, n, true))).join(" ") == "2 3 4 6 8 13 18 30 46 78"
  expect sizes.map(n => count(plain_bowl(3, n, true))).join(" ")
    == "3 6 10 21 39 92 198 498 1219 3210"
}

test "two motifs that can't touch themselves only fit an even number of places" {
  apart = Set.of([(Size(0), Size(0)), (1, 1)])
  expect count(Bowl { ..plain_bowl(2, 100, each(false, true)), apart }) == "1"
  expect count(Bowl { ..plain_bowl(2, 101, each(false, true)), apart }) == "0"
}

test "a count may be larger than any machine word" {
  // For a prime p, there are (k^p - k) / p + k necklaces.
  expect count(plain_bowl(10, 37, false)) == "270270270270270270270270270270270280"
}

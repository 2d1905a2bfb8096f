import random { Rng }
import ./model { Sketch }
import ./reference
import ./burnside

test "a design's number is its position among all the designs" (sketch: Sketch, view: u8) {
  bowl = sketch.bowl()
  catalog = Catalog(bowl)
  for index, design in model.designs(bowl) {
    views = model.stamped_views(bowl, design)
    expect "{catalog.number_of(views[view % views.size])}" == "{index + 1}"
  }
}

test "numbers lead back to their designs on larger bowls" (sketch: Sketch, extra: u8, pick: u64) {
  bowl = Bowl { ..sketch.bowl(), places: 8 + extra % 11 }
  catalog = Catalog(bowl)
  division = Nat.from_u64(pick *% 0x9e37_79b9_7f4a_7c15).div_rem(catalog.total()) else return
  number = division.remainder.add(nat(1))

  design = catalog.design(number)
  expect design.size == bowl.places and model.is_allowed(bowl, design)
  expect model.stamped_views(bowl, design).all(view => design <= view)
  expect catalog.number_of(design) == number
}

fn any_number(catalog: Catalog, edit rng: Rng) -> Nat? {
  division = try Nat.from_bytes(rng.bytes(24)).div_rem(catalog.total())
  division.remainder.add(nat(1))
}

test "numbers lead to the reference's designs on real bowls" (seed: Int) {
  set_time_limit(120s)
  var rng = random.new(seed)
  bowl = model.real_bowl(edit rng)
  catalog = Catalog(bowl)
  expect "{catalog.total()}" == "{reference.design_count(bowl)}"

  drawn = any_number(catalog, edit rng) else return
  number = match rng.below(6) {
    0 => nat(1)
    1 => catalog.total()
    else => drawn
  }

  design = catalog.design(number)
  expect design.size == bowl.places and model.is_allowed(bowl, design)
  expect model.stamped_views(bowl, design).min() == design
  expect "{reference.design_number(bowl, design)}" == "{number}"
}

// Designs that are drawn by number almost never repeat, or look the same in a mirror, or start with
// a late motif. Those are the hard ones to number, so this makes rings that do, or very nearly do.
fn patterned_ring(bowl: Bowl, edit rng: Rng) -> Ring {
  count = bowl.listed_count()
  lowest = rng.below(count)
  sizes = burnside.divisors(bowl.places)
  unit = List.filled_by(
    sizes[rng.below(sizes.size)],
    _ => Size(lowest + rng.below(min(count - lowest, 3))),
  )
  var ring = List.filled_by(bowl.places, at => unit[at % unit.size])
  if rng.below(2) == 0 {
    // Where a mirror would show a retired motif, its partner is stamped.
    image = model.in_mirror(bowl, ring)
      .map(motif => if motif < count { motif } else { bowl.symmetry.partners[motif] })
    shift = rng.below(2)
    for at in bowl.places / 2 + shift..bowl.places { ring[at] = image[at - shift] }
  }

  if rng.below(2) == 0 { ring[rng.below(bowl.places)] = rng.below(count) }
  ring
}

test "patterned rings get the reference's numbers on real bowls" (seed: Int) {
  set_time_limit(120s)
  var rng = random.new(seed)
  bowl = model.real_bowl(edit rng)
  catalog = Catalog(bowl)
  drawn = List.filled_by(40, _ => patterned_ring(bowl, edit rng))
  for ring in drawn.filter(ring => model.is_allowed(bowl, ring)).first_items(3) {
    expect "{catalog.number_of(ring)}" == "{reference.design_number(bowl, ring)}"
  }
}

test "the matches from any number keep their numbers" (sketch: Sketch, seed: Int) {
  var rng = random.new(seed)
  bowl = sketch.bowl()
  designs = model.designs(bowl)
  for _ in 0..6 {
    (choice, limit) = (model.drawn_choice(bowl, edit rng), 1 + rng.below(12))
    from = rng.below(designs.size + 1)

    var expected = List<(Nat, Ring)>(), visited = List<(Nat, Ring)>()
    for index, design in designs {
      if index + 1 >= from and model.matches(bowl, choice, design) {
        expected.push((nat(index + 1), design))
      }
    }

    start = if from == 0 { none } else { nat(from) }
    stopped_at =
      Catalog(bowl).each_match(choice, start, limit, (number, ring) => visited.push((number, ring)))
    expect visited == expected.first_items(limit)
    expect stopped_at == if expected.size > limit { expected[limit - 1].0 } else { none }
  }
}

test "a patterned ring is the first match at its own number on real bowls" (seed: Int) {
  set_time_limit(120s)
  var rng = random.new(seed)
  bowl = model.real_bowl(edit rng)
  drawn = List.filled_by(40, _ => patterned_ring(bowl, edit rng))
  ring = drawn.first_where(each_ring => model.is_allowed(bowl, each_ring)) else return
  from = Nat.parse_decimal("{reference.design_number(bowl, ring)}") else panic("it's a number")
  choice = Choice {
    repeats: [model.repeats(ring)],
    is_mirrored: model.is_own_mirror_image(bowl, ring),
  }

  var visited = List<(Nat, Ring)>()
  _ = Catalog(bowl).each_match(choice, from, 1, (number, design) => visited.push((number, design)))
  expect visited.size == 1
    and visited[0].0 == from
    and model.stamped_views(bowl, ring).min() == visited[0].1
}

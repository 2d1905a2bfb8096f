// Why it's enough to look at each pair of neighbors once: turning a ring keeps its pairs, and a
// mirror only swaps each pair for its image.
part of bowl

spec fn next_place(ring: [Motif], place: Int) -> Int {
  if place + 1 < ring.size { place + 1 } else { 0 }
}

// A ring keeps the rules if it does as it stands, and in a mirror when that's the same design.
proof fn two_views_are_enough(bowl: Bowl, ring: [Motif]) {
  claim bowl.keeps_the_rules(ring)
    == not (bowl.breaks_a_written_rule(ring)
      or (bowl.symmetry.has_reflections
        and bowl.breaks_a_written_rule(bowl.symmetry.mirror_image(ring))))

  spec image = bowl.symmetry.mirror_image(ring)
  prove every view: Ring {
    if rings.is_rotation(ring, view) and bowl.breaks_a_written_rule(view) {
      bowl.breaks_a_written_rule(ring)
    }
  } by {
    turning_adds_no_clash(bowl, ring, view)
  }

  prove every view: Ring {
    if rings.is_rotation(image, view) and bowl.breaks_a_written_rule(view) {
      bowl.breaks_a_written_rule(image)
    }
  } by {
    turning_adds_no_clash(bowl, image, view)
  }

  if ring.size > 0 {
    prove ring == ring[0..] + ring[..0]
    prove image == image[0..] + image[..0]
    prove bowl.symmetry.is_same_design(ring, ring)
    prove if bowl.symmetry.has_reflections { bowl.symmetry.is_same_design(ring, image) }
  }
}

proof fn turning_adds_no_clash(bowl: Bowl, ring: [Motif], view: [Motif]) {
  claim if rings.is_rotation(ring, view) and bowl.breaks_a_written_rule(view) {
    bowl.breaks_a_written_rule(ring)
  }

  prove every start in 0..ring.size {
    every at in 0..ring.size {
      if view == ring[start..] + ring[..start]
          and bowl.is_written_apart(view[at], view[next_place(view, at)]) {
        bowl.breaks_a_written_rule(ring)
      }
    }
  } by {
    spec place = if start + at < ring.size { start + at } else { start + at - ring.size }
    prove view[at] == ring[place] and view[next_place(view, at)] == ring[next_place(ring, place)]
    clash_breaks_a_rule(bowl, ring, place)
  }
}

proof fn clash_breaks_a_rule(bowl: Bowl, ring: [Motif], at: Int) {
  require 0 <= at < ring.size
  claim if bowl.is_written_apart(ring[at], ring[next_place(ring, at)]) {
    bowl.breaks_a_written_rule(ring)
  }

  spec closed = ring + [ring[0]]
  prove closed[at] == ring[at] and closed[at + 1] == ring[next_place(ring, at)]
}

// The pair at `at` is the pair at `opposite` in the mirror image, read backward.
proof fn mirror_swaps_pairs(bowl: Bowl, ring: [Motif]) {
  claim bowl.breaks_a_written_rule(bowl.symmetry.mirror_image(ring)) == any at in 0..ring.size {
    bowl.is_written_apart(image_of(bowl, ring[at]), image_of(bowl, ring[next_place(ring, at)]))
  }

  spec image = bowl.symmetry.mirror_image(ring)
  prove every at in 0..ring.size {
    if bowl.is_written_apart(image_of(bowl, ring[at]), image_of(bowl, ring[next_place(ring, at)])) {
      bowl.breaks_a_written_rule(image)
    }
  } by {
    spec opposite = ring.size - 1 - next_place(ring, at)
    prove image[opposite] == image_of(bowl, ring[next_place(ring, at)])
    prove image[next_place(image, opposite)] == image_of(bowl, ring[at])
    clash_breaks_a_rule(bowl, image, opposite)
  }

  prove every opposite in 0..ring.size {
    if bowl.is_written_apart(image[opposite], image[next_place(image, opposite)]) {
      any at in 0..ring.size {
        bowl.is_written_apart(image_of(bowl, ring[at]), image_of(bowl, ring[next_place(ring, at)]))
      }
    }
  } by {
    spec at = ring.size - 1 - next_place(ring, opposite)
    prove image[opposite] == image_of(bowl, ring[next_place(ring, at)])
    prove image[next_place(image, opposite)] == image_of(bowl, ring[at])
  }
}

spec fn image_of(bowl: Bowl, motif: Motif) -> Motif { bowl.symmetry.partners.get(motif) else motif }

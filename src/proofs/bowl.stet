// Why it's enough to look at each pair of neighbors once: turning a ring keeps its pairs, and a
// mirror only swaps each pair for its image.
part of bowl

spec fn next_place(ring: [Motif], place: Int) -> Int {
  if place + 1 < ring.size { place + 1 } else { 0 }
}

// A ring keeps the rules if it does as it stands, and in a mirror when that's the same design.
proof fn two_views_are_enough(bowl: Bowl, ring: [Motif]) {
  claim bowl.keeps_the_rules(ring)
    == not (bowl.breaks_a_written_rule(ring)
      or (bowl.symmetry.has_reflections
        and bowl.breaks_a_written_rule(bowl.symmetry.mirror_image(ring))))

  spec image = bowl.symmetry.mirror_image(ring)
  if ring.size > 0 {
    prove bowl.symmetry.is_same_design(ring, ring)
    prove if bowl.symmetry.has_reflections { bowl.symmetry.is_same_design(ring, image) }
  }
}

// The neighbors in a mirror image are the images of the ring's neighbors.
proof fn mirror_swaps_pairs(bowl: Bowl, ring: [Motif]) {
  claim bowl.breaks_a_written_rule(bowl.symmetry.mirror_image(ring)) == any at in 0..ring.size {
    bowl.is_written_apart(image_of(bowl, ring[at]), image_of(bowl, ring[next_place(ring, at)]))
  }

  spec image = bowl.symmetry.mirror_image(ring)
  prove every at in 0..ring.size {
    if bowl.is_written_apart(image_of(bowl, ring[at]), image_of(bowl, ring[next_place(ring, at)])) {
      bowl.breaks_a_written_rule(image)
    }
  }
}

spec fn image_of(bowl: Bowl, motif: Motif) -> Motif { bowl.symmetry.partners.get(motif) else motif }

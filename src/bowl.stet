// A bowl's rules, and which rings follow them.
import ./rings { Motif, Ring, Symmetry }

part proofs/bowl

pub type Places = Size where it >= 1

pub data Bowl {
  places: Places,
  symmetry: Symmetry,
  apart: Set<(Motif, Motif)>,  // The pairs that should not touch, as the educator wrote them.
}

// Retired motifs aren't counted.
pub fn Bowl.listed_count(self) -> Size { @symmetry.listed_count() }

pub fn Bowl.with_reflections(self) -> Bowl {
  Bowl { ..self, symmetry: Symmetry { ..@symmetry, has_reflections: true } }
}

pub fn Bowl.is_written_apart(self, a: Motif, b: Motif) -> Bool {
  @apart.has((a, b)) or @apart.has((b, a))
}

// If reflections count as the same design, a rule covers its mirror image too. Otherwise a design
// could be allowed one way round and forbidden the other.
pub fn Bowl.may_touch(self, a: Motif, b: Motif) -> Bool {
  if @is_written_apart(a, b) { return false }
  not (@symmetry.has_reflections and @is_written_apart(@symmetry.mirror(a), @symmetry.mirror(b)))
}

// Whether a pair that the educator keeps apart is side by side, in either order, anywhere on the
// rim. Writing the first motif again at the end closes the ring.
pub spec fn Bowl.breaks_a_written_rule(self, ring: [Motif]) -> Bool {
  if ring.size == 0 { return false }
  closed = ring + [ring[0]]
  any at in 0..ring.size {
    @apart.has((closed[at], closed[at + 1])) or @apart.has((closed[at + 1], closed[at]))
  }
}

// Whether the written rules hold on every ring that counts as the same design. So a visitor can't
// break one by starting at another place, or by stamping the mirror image if that's the same
// design.
pub spec fn Bowl.keeps_the_rules(self, ring: [Motif]) -> Bool {
  every view: Ring {
    if @symmetry.is_same_design(ring, view) { not @breaks_a_written_rule(view) }
  }
}

// Whether the ring may go on a card.
pub spec fn Bowl.allows(self, ring: [Motif]) -> Bool {
  ring.size == @places
    and (every motif in ring { motif < @listed_count() })
    and @keeps_the_rules(ring)
}

// Returns the first place, counting from 0, whose motif may not touch the next one clockwise.
pub fn Bowl.first_clash(self, ring: [Motif]) -> Size? {
  claim (result is none) == @keeps_the_rules(ring)
  claim if result is none { not @breaks_a_written_rule(ring) }
  claim if result is some(place) {
    place < ring.size and not @may_touch(ring[place], ring[(place + 1) % ring.size])
  }

  proof two_views_are_enough(self, ring)
  proof mirror_swaps_pairs(self, ring)
  for place in 0..ring.size {
    next = if place + 1 < ring.size { place + 1 } else { 0 }
    if not @may_touch(ring[place], ring[next]) { return place }
  }

  none
}

pub fn Bowl.is_design(self, ring: [Motif]) -> Bool {
  claim result == @allows(ring)

  ring.size == @places and ring.all(motif => motif < @listed_count()) and @first_clash(ring) is none
}

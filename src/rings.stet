// Rings of motifs, and when two of them are the same design.

// A motif's position in the plan's list, which is also its place in the alphabet for standard
// forms. The retired motifs come after the listed ones.
pub type Motif = Size

// The motifs around a rim, clockwise.
pub type Ring = List<Motif>

// Which rings count as the same design. Rotations always do.
pub data Symmetry {
  partners: List<Motif>,  // Each motif's mirror image, which may be itself.
  has_reflections: Bool,
  retired_count: Size = 0,  // The last so many motifs can't be stamped, but a mirror can show them.
}
  where retired_count <= partners.size,
    every motif, partner in partners { partner < partners.size and partners[partner] == motif }

pub fn Symmetry.mirror(self, motif: Motif) -> Motif { @partners[motif] }

pub fn Symmetry.listed_count(self) -> Size { @partners.size - @retired_count }

// A one-way motif has a retired partner, so its rings' mirror images can't be stamped.
pub fn Symmetry.is_one_way(self, motif: Motif) -> Bool { @mirror(motif) >= @listed_count() }

// Whether reflections count as the same design, and some of them need a retired motif.
pub fn Symmetry.has_retired_reflections(self) -> Bool {
  @has_reflections and @partners[..@listed_count()].any(partner => partner >= @listed_count())
}

pub spec fn Symmetry.can_stamp(self, ring: [Motif]) -> Bool {
  every motif in ring { motif < @listed_count() }
}

// Whether `b` is what one reads by starting somewhere on `a`.
pub spec fn is_rotation(a: [Motif], b: [Motif]) -> Bool {
  any start in 0..a.size { b == a[start..] + a[..start] }
}

// A ring as it looks in a mirror: backward, with each motif replaced by its partner.
pub spec fn Symmetry.mirror_image(self, ring: [Motif]) -> [Motif] {
  ring.reversed().map(motif => @partners.get(motif) else motif)
}

pub spec fn Symmetry.is_same_design(self, a: [Motif], b: [Motif]) -> Bool {
  is_rotation(a, b) or (@has_reflections and is_rotation(@mirror_image(a), b))
}

// Of all the rings that are the same design, the standard form is the first in dictionary order,
// except that a ring that can be stamped comes before any that can't.
pub spec fn Symmetry.is_standard_form(self, ring: [Motif], form: [Motif]) -> Bool {
  @is_same_design(ring, form) and every other: Ring {
    if @is_same_design(ring, other) {
      if @can_stamp(form) == @can_stamp(other) { form <= other } else { @can_stamp(form) }
    }
  }
}

fn Symmetry.has_retired_motif(self, ring: [Motif]) -> Bool {
  claim result == not @can_stamp(ring)

  ring.any(motif => motif >= @listed_count())
}

// Whether the listed motifs can stamp this ring's design, if only as its mirror image.
pub spec fn Symmetry.can_stamp_design(self, ring: [Motif]) -> Bool {
  any view: Ring { @is_same_design(ring, view) and @can_stamp(view) }
}

pub fn Symmetry.has_stampable_view(self, ring: [Motif]) -> Bool {
  require ring.size > 0
  claim result == @can_stamp_design(ring)

  // Turning a ring keeps its motifs, so the only other view to try is its mirror image.
  prove if @has_reflections { @is_same_design(ring, @mirror_image(ring)) }
  not @has_retired_motif(ring) or (@has_reflections and not @has_retired_motif(@reflected(ring)))
}

fn rotated(ring: [Motif], start: Size) -> Ring {
  require start <= ring.size
  claim result == ring[start..] + ring[..start]

  ring[start..] + ring[..start]
}

fn Symmetry.reflected(self, ring: [Motif]) -> Ring {
  claim result == @mirror_image(ring)

  ring.reversed().map(motif => @mirror(motif))
}

fn least_rotation(ring: [Motif]) -> Ring {
  require ring.size > 0
  claim is_rotation(ring, result)
  claim every start in 0..ring.size { result <= ring[start..] + ring[..start] }

  var least = rotated(ring, 0)
  for start in 1..ring.size {
    candidate = rotated(ring, start)
    if candidate < least { least = candidate }
  }

  least
}

pub fn Symmetry.standard_form(self, ring: [Motif]) -> Ring {
  require ring.size > 0
  claim @is_standard_form(ring, result)

  forward = least_rotation(ring)
  if not @has_reflections { return forward }
  backward = least_rotation(@reflected(ring))
  if @is_better_form(backward, forward) { backward } else { forward }
}

// A standard form goes on a card, so one that can be stamped wins, even if it's later in the
// dictionary. That only matters when a mirror turns a motif into a retired one.
fn Symmetry.is_better_form(self, form: Ring, other: Ring) -> Bool {
  is_stampable = not @has_retired_motif(form)
  is_other_stampable = not @has_retired_motif(other)
  if is_stampable == is_other_stampable { form < other } else { is_stampable }
}

// A mirrored reading goes counterclockwise from its start, which counts from 0.
pub data Reading { start: Size, is_mirrored: Bool }

// Says how to read `view` on this ring, without a mirror if possible, or none if it's another
// design.
pub fn Symmetry.reading_of(self, ring: [Motif], view: [Motif]) -> Reading? {
  if rotation_to(ring, view) is some(start) { return Reading { start, is_mirrored: false } }
  if not @has_reflections { return none }
  steps_back = try rotation_to(@reflected(ring), view)
  Reading { start: ring.size - 1 - steps_back, is_mirrored: true }
}

fn rotation_to(ring: [Motif], view: [Motif]) -> Size? {
  for start in 0..ring.size {
    if rotated(ring, start) == view { return start }
  }

  none
}

// Whether the ring is its first `size` motifs, a whole number of times.
pub spec fn has_unit(ring: [Motif], size: Int) -> Bool {
  size >= 1
    and ring.size % size == 0
    and every at in size..ring.size { ring[at] == ring[at - size] }
}

// Whether a unit goes round this many times, and there's no shorter one.
pub spec fn goes_round(ring: [Motif], times: Int) -> Bool {
  any size in 1..=ring.size {
    size * times == ring.size
      and has_unit(ring, size)
      and every shorter in 1..size { not has_unit(ring, shorter) }
  }
}

// Returns the size of the shortest run of motifs that makes up the ring when it's repeated.
pub fn unit_size(ring: [Motif]) -> Size {
  claim if ring.size > 0 { result <= ring.size and has_unit(ring, result) }
  claim every shorter in 1..result { not has_unit(ring, shorter) }

  for size in 1..ring.size {
    if ring.size % size == 0 and ring[size..] == ring[..ring.size - size] { return size }
  }

  ring.size
}

pub spec fn Symmetry.is_own_mirror_image(self, ring: [Motif]) -> Bool {
  is_rotation(@mirror_image(ring), ring)
}

// Whether each motif faces its partner across a line through this crossing. Two places face each
// other if either end of the line is halfway between them.
pub spec fn Symmetry.is_mirror_line(self, ring: [Motif], crossing: Int) -> Bool {
  every a in 0..ring.size {
    every b in 0..ring.size {
      if a + b == crossing or a + b == crossing + ring.size { @partners.get(ring[a]) == ring[b] }
    }
  }
}

// Returns where a mirror line first crosses the rim, or none if the ring isn't its own mirror
// image. It counts half places clockwise, so 0 is the first place, and 1 is the gap after it. A
// line crosses on opposite sides, so the first crossing is less than halfway round.
pub fn Symmetry.mirror_line(self, ring: [Motif]) -> Size? {
  claim (result is not none) == @is_own_mirror_image(ring)
  claim if result is some(first) {
    first < ring.size
      and @is_mirror_line(ring, first)
      and every earlier in 0..first { not @is_mirror_line(ring, earlier) }
  }

  claim if result is none {
    every crossing in 0..ring.size { not @is_mirror_line(ring, crossing) }
  }

  for crossing in 0..ring.size {
    invariant every start in ring.size - crossing..ring.size {
      ring != @mirror_image(ring)[start..] + @mirror_image(ring)[..start]
    }

    if @has_mirror_line_at(ring, crossing) { return crossing }
  }

  none
}

fn Symmetry.has_mirror_line_at(self, ring: [Motif], crossing: Size) -> Bool {
  require crossing < ring.size
  claim result == @is_mirror_line(ring, crossing)
  claim result
    == (ring
      == @mirror_image(ring)[ring.size - 1 - crossing..]
        + @mirror_image(ring)[..ring.size - 1 - crossing])

  for place, motif in ring {
    facing = if place <= crossing { crossing - place } else { crossing - place + ring.size }
    if ring[facing] != @mirror(motif) { return false }
  }

  true
}

// Two rings have the same standard form exactly when they're the same design.
pub proof fn forms_identify_designs(
  symmetry: Symmetry,
  a: [Motif],
  b: [Motif],
  form_of_a: Ring,
  form_of_b: Ring,
) {
  require symmetry.is_standard_form(a, form_of_a), symmetry.is_standard_form(b, form_of_b)
  claim (form_of_a == form_of_b) == symmetry.is_same_design(a, b)

  same_design_is_symmetric(symmetry, a, b)

  // If they're one design, each form is a view of the other ring too, so neither can come first.
  same_design_is_transitive(symmetry, a, b, form_of_b)
  same_design_is_transitive(symmetry, b, a, form_of_a)
}

proof fn same_design_is_symmetric(symmetry: Symmetry, a: [Motif], b: [Motif]) {
  claim if symmetry.is_same_design(a, b) { symmetry.is_same_design(b, a) }

  rotation_is_symmetric(a, b)
  mirror_keeps_rotation(symmetry, symmetry.mirror_image(a), b)
  mirror_undoes_itself(symmetry, a)
}

proof fn same_design_is_transitive(symmetry: Symmetry, a: [Motif], b: [Motif], c: [Motif]) {
  claim if symmetry.is_same_design(a, b) and symmetry.is_same_design(b, c) {
    symmetry.is_same_design(a, c)
  }

  mirror_undoes_itself(symmetry, a)
  mirror_keeps_rotation(symmetry, a, b)
  rotation_is_transitive(a, b, c)
}

proof fn rotation_is_symmetric(a: [Motif], b: [Motif]) {
  claim if is_rotation(a, b) { is_rotation(b, a) }

  prove every start in 0..a.size { is_rotation(a[start..] + a[..start], a) } by {
    swapping_parts_rotates(a[start..], a[..start])
  }
}

proof fn swapping_parts_rotates(front: [Motif], back: [Motif]) {
  require front.size + back.size > 0
  claim is_rotation(front + back, back + front)

  spec whole = front + back
  spec start = if back.size == 0 { 0 } else { front.size }
  prove back + front == whole[start..] + whole[..start]
}

proof fn rotation_is_transitive(a: [Motif], b: [Motif], c: [Motif]) {
  claim if is_rotation(a, b) and is_rotation(b, c) { is_rotation(a, c) }

  prove every first in 0..a.size {
    every second in 0..a.size {
      if b == a[first..] + a[..first] and c == b[second..] + b[..second] { is_rotation(a, c) }
    }
  } by {
    spec start = if first + second < a.size { first + second } else { first + second - a.size }
    prove if b == a[first..] + a[..first] and c == b[second..] + b[..second] {
      c == a[start..] + a[..start]
    }
  }
}

proof fn mirror_keeps_rotation(symmetry: Symmetry, a: [Motif], b: [Motif]) {
  claim if is_rotation(a, b) {
    is_rotation(symmetry.mirror_image(a), symmetry.mirror_image(b))
  }

  prove every start in 0..a.size {
    is_rotation(symmetry.mirror_image(a), symmetry.mirror_image(a[start..] + a[..start]))
  } by {
    spec front = symmetry.mirror_image(a[start..])
    spec back = symmetry.mirror_image(a[..start])
    prove symmetry.mirror_image(a) == front + back
    prove symmetry.mirror_image(a[start..] + a[..start]) == back + front
    swapping_parts_rotates(front, back)
  }
}

proof fn mirror_undoes_itself(symmetry: Symmetry, ring: [Motif]) {
  claim symmetry.mirror_image(symmetry.mirror_image(ring)) == ring
}

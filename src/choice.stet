// Choosing designs by their symmetry.
import ./bowl { Places }
import ./rings { Motif, Symmetry }

// A design has to match both parts. A part that's none matches every design.
pub data Choice {
  repeats: List<Places>? = none,  // Its shortest unit goes round one of these numbers of times.
  is_mirrored: Bool? = none,      // Whether it's its own mirror image.
}

pub fn Choice.is_everything(self) -> Bool { @repeats is none and @is_mirrored is none }

pub fn Choice.has_row(self, repeats: Places) -> Bool {
  if @repeats is some(rows) { rows.has(repeats) } else { true }
}

// No matching design has a longer unit than this.
pub fn Choice.longest_unit(self, places: Places) -> Places {
  rows = @repeats else return places
  places / (rows.min() else panic("a choice has at least one row"))
}

// Whether the ring has the symmetry that was asked for.
pub spec fn Choice.is_met_by(self, symmetry: Symmetry, ring: [Motif]) -> Bool {
  (if @repeats is some(rows) {
    any times in rows { rings.goes_round(ring, times) }
  }) and (if @is_mirrored is some(wanted) { symmetry.is_own_mirror_image(ring) == wanted })
}

pub fn Choice.matches(self, symmetry: Symmetry, ring: [Motif]) -> Bool {
  require ring.size > 0
  claim result == @is_met_by(symmetry, ring)

  if @repeats is some(rows) and not rows.has(ring.size / rings.unit_size(ring)) { return false }
  is_mirrored = @is_mirrored else return true
  is_mirrored == (symmetry.mirror_line(ring) is not none)
}

// Counts a bowl's rings for Burnside's lemma, with as many graphs as its symmetry calls for.
import big { Nat }
import ./bowl { Bowl, Places }
import ./ring_graph { RingGraph }
import ./rings { Motif }

// The lemma needs every view of a design. So each rotation counts, and if reflections are the same
// design, so does each mirror image, even one that can't be stamped.
pub type RingCounts {
  pub readonly by_size: List<Nat>,
  pub readonly mirror_graph: RingGraph?,  // It's there just when reflections are the same design.
}

// Counts the rings of each size up to `longest`, leaving out the designs before the floor. No
// design comes before the first motif, so by default none is left out.
pub fn RingCounts.new(bowl: Bowl, longest: Places, floor: [Motif] = [0]) -> RingCounts {
  if not bowl.symmetry.has_reflections {
    by_size = RingGraph(bowl, floor, :all_clockwise).rings_by_size(longest)
    return RingCounts { by_size, mirror_graph: none }
  }

  mirror_graph = RingGraph(bowl, floor, :two_way_mirrored)
  var by_size = mirror_graph.rings_by_size(longest)
  if bowl.symmetry.has_retired_reflections() {
    // Each counts once for itself, and once for its mirror image.
    for size, one_way in one_way_rings(bowl, longest, floor) {
      by_size[size] = by_size[size].add(one_way).add(one_way)
    }
  }

  RingCounts { by_size, mirror_graph }
}

// Counts the rings of each size that have a one-way motif. No graph has just those, so this takes
// the difference between two.
fn one_way_rings(bowl: Bowl, longest: Places, floor: [Motif]) -> List<Nat> {
  all = RingGraph(bowl, floor, :all_clockwise).rings_by_size(longest)
  two_way = RingGraph(bowl, floor, :two_way_clockwise).rings_by_size(longest)
  List.filled_by(all.size, size => {
    all[size].checked_sub(two_way[size]) else panic("fewer motifs made more rings")
  })
}

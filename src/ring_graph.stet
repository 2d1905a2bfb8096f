// Turns a bowl's rules into a graph whose closed walks are the rings that follow them, so that
// rings can be counted without being listed. A node is the motif that was stamped last.
import big { Nat }
import ./bowl { Bowl, Places }
import ./rings { Motif }
import ./walks { Graph }

// Where one end of a mirror line crosses the rim.
pub type Crossing = place | gap

// The kinds of mirror line. With an odd number of places, every line meets a place and a gap.
pub table Axis  | start: Crossing | end: Crossing {
  two_places    | :place          | :place
  two_gaps      | :gap            | :gap
  place_and_gap | :place          | :gap
}

pub type RingGraph { bowl: read Bowl, graph: Graph }

pub fn RingGraph.new(bowl: Bowl) -> RingGraph {
  motifs = List.filled_by(bowl.motif_count(), motif => motif)
  successors =
    motifs.map(last => motifs.filter(next => bowl.may_touch(last, next)).map(next => Motif(next)))
  RingGraph { bowl, graph: Graph { successors } }
}

// Returns how many rings there are of each size up to `places`, counting every rotation.
pub fn RingGraph.rings_by_size(self, places: Places) -> List<Nat> {
  @graph.closed_walks(@bowl.motif_count(), places)
}

// Returns how many rings a mirror line leaves unchanged. Such a ring is fixed by the half that runs
// from one end of the line to the other, so this counts those halves.
pub fn RingGraph.mirrored_rings(self, places: Places, axis: Axis) -> Nat {
  require @bowl.symmetry.has_reflections
  require (places % 2 == 1) == (axis == :place_and_gap)

  var starts = List<Motif>()
  for motif in 0..@bowl.motif_count() {
    if @can_start(axis.start, motif) { starts.push(motif) }
  }

  var total = Nat.zero()
  for last, count in @graph.walks_from(starts, (places - 1) / 2) {
    total = total.add(count.mul(Nat.from_u64(u64(@ways_to_end(axis.end, last)))))
  }

  total
}

// A motif on the line is its own mirror image, and one beside the line touches its mirror image.
fn RingGraph.can_start(self, crossing: Crossing, first: Motif) -> Bool {
  image = @bowl.symmetry.mirror(first)
  match crossing {
    :place => image == first
    :gap => @bowl.may_touch(image, first)
  }
}

fn RingGraph.ways_to_end(self, crossing: Crossing, last: Motif) -> Size {
  match crossing {
    :place => @graph.successors[last].count(next => @bowl.symmetry.mirror(next) == next)
    :gap => if @bowl.may_touch(last, @bowl.symmetry.mirror(last)) { 1 } else { 0 }
  }
}

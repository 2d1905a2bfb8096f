// Turns a bowl's rules into a graph whose closed walks are the rings that follow them, one walk for
// each ring, so that rings can be counted without being listed.
//
// The graph can also leave out the designs that come before a floor, which is how they're numbered.
import big { Nat }
import ./bowl { Bowl, Places }
import ./naturals { nat }
import ./rings { Motif }
import ./walks { Graph, Node }

// Where one end of a mirror line crosses the rim.
pub type Crossing = place | gap

// The kinds of mirror line. With an odd number of places, every line meets a place and a gap.
pub table Axis  | start: Crossing | end: Crossing {
  two_places    | :place          | :place
  two_gaps      | :gap            | :gap
  place_and_gap | :place          | :gap
}

// A design is left out if it can be read, from any place, as coming before these motifs in
// dictionary order. They have to be a Lyndon word, which is one that comes strictly before all its
// other rotations.
data Floor { word: List<Motif> }

// Reads one more motif, when the last `matched` were the start of the word. Returns none if that
// reading is now below the floor. Because the word is a Lyndon word, a reading that rises above it
// takes all the shorter matches with it, and a full match can start again from 0.
fn Floor.read(self, matched: Size, motif: Motif) -> Size? {
  if motif < @word[matched] { return none }
  if motif > @word[matched] or matched + 1 == @word.size { 0 } else { matched + 1 }
}

// What's known at a gap between two places.
data State {
  last: Motif,     // The motif before the gap.
  forward: Size,   // How much of the floor has been matched by reading clockwise up to the gap.
  backward: Size,  // The same, for reading the mirror image from the other side. It's 0 if unused.
}

// Which rings a graph's walks are, and whether their mirror images are held to the floor too. A
// one-way motif has a retired partner, and a two-way ring has no such motif. Any other ring is only
// ever read clockwise, so no row is true in both columns.
//
// - `all_clockwise` has every ring. It's all that a bowl needs if reflections are different
//   designs.
// - `two_way_mirrored` has the rings that can be stamped both ways round. It's for when reflections
//   are the same design, and is the only graph that can count what a mirror leaves unchanged.
// - `two_way_clockwise` is only there to be taken from `all_clockwise`, which leaves the rings that
//   `two_way_mirrored` lacks.
pub table Scope     | has_one_way: Bool | reads_mirror: Bool {
  all_clockwise     | true              | false
  two_way_mirrored  | false             | true
  two_way_clockwise | false             | false
}

pub type RingGraph {
  bowl: read Bowl,
  floor: Floor,
  scope: Scope,
  stand_ins: List<Motif> = [],
  states: List<State> = [],
  nodes: Map<State, Node> = Map(),
  graph: Graph = Graph { edges: [] },
  hub_count: Size = 0,
  after_mirror_place: List<Node> = [],
  after_mirror_gap: List<Node> = [],
}

pub fn RingGraph.new(bowl: Bowl, floor: [Motif], scope: Scope) -> RingGraph {
  var built = RingGraph { bowl, floor: Floor { word: copy floor }, scope }
  built.add_stand_ins()
  built.add_hubs()
  if scope.reads_mirror { built.add_mirror_starts() }
  built.add_edges()
  built
}

// Returns how many of this graph's rings have each size up to `places`, counting every rotation.
pub fn RingGraph.rings_by_size(self, places: Places) -> List<Nat> {
  @graph.closed_walks(@hub_count, places)
}

// Returns how many rings a mirror line leaves unchanged. Such a ring is fixed by the half that runs
// from one end of the line to the other, so this counts those halves.
pub fn RingGraph.mirrored_rings(self, places: Places, axis: Axis) -> Nat {
  require @scope.reads_mirror
  require (places % 2 == 1) == (axis == :place_and_gap)

  starts = match axis.start {
    :place => @after_mirror_place
    :gap => @after_mirror_gap
  }

  halves = @graph.walks_from(starts, (places - 1) / 2)
  var total = Nat.zero()
  for node in halves.nodes {
    endings = @ways_to_end(axis.end, @states[node])
    total = total.add(halves.count(node).mul(nat(endings)))
  }

  total
}

// A motif is left out of the graph's rings by letting it touch nothing. The motifs keep their
// numbers, so the other rings keep their order.
fn RingGraph.may_touch(self, a: Motif, b: Motif) -> Bool {
  is_left_out =
    not @scope.has_one_way and (@bowl.symmetry.is_one_way(a) or @bowl.symmetry.is_one_way(b))
  not is_left_out and @bowl.may_touch(a, b)
}

// Finds, for each motif, the first that may touch just the same motifs. A state only needs to know
// that one, so a large set of stamps with few rules still makes a small graph.
fn RingGraph.add_stand_ins(edit self) {
  var first_with = Map<List<Bool>, Motif>()
  for motif in 0..@bowl.listed_count() {
    neighbors = List.filled_by(@bowl.listed_count(), other => @may_touch(motif, other))
    @stand_ins.push(first_with.get_or_insert(neighbors, motif))
  }
}

fn RingGraph.node(edit self, exact: State) -> Node {
  state = State { ..exact, last: @stand_ins[exact.last] }
  if @nodes.get(state) is some(known) { return known }
  @nodes[state] = @states.size
  @states.push(state)
  @states.size - 1
}

// Each step lowers `backward` until it's 0, so every cycle has one of these states. Most cycles
// have one where `forward` is 0 too, and putting those first leaves little for the rest to count.
fn RingGraph.add_hubs(edit self) {
  for last in 0..@bowl.listed_count() { _ = @node(State { last, forward: 0, backward: 0 }) }
  for forward in 1..@floor.word.size {
    _ = @node(State { last: @floor.word[forward - 1], forward, backward: 0 })
  }

  @hub_count = @states.size
}

// Adds the states that can follow the first motif of a mirrored ring's half. The two readings swap
// across a mirror line. A motif on the line is its own mirror image, and one beside the line
// touches its mirror image.
fn RingGraph.add_mirror_starts(edit self) {
  for first in 0..@bowl.listed_count() {
    image = @bowl.symmetry.mirror(first)
    for matched in 0..@floor.word.size {
      if image == first and @floor.read(matched, first) is some(forward) {
        node = @node(State { last: first, forward, backward: matched })
        @after_mirror_place.push(node)
      }

      for state in @next_states(State { last: image, forward: matched, backward: matched }, first) {
        node = @node(state)
        @after_mirror_gap.push(node)
      }
    }
  }
}

fn RingGraph.ways_to_end(self, crossing: Crossing, state: State) -> Size {
  match crossing {
    :gap => {
      touches_image = @may_touch(state.last, @bowl.symmetry.mirror(state.last))
      if touches_image and state.forward == state.backward { 1 } else { 0 }
    }
    :place => {
      var ways = 0
      for motif in 0..@bowl.listed_count() {
        image = @bowl.symmetry.mirror(motif)
        fits = image == motif and @floor.read(state.forward, motif) == state.backward
        if fits and @may_touch(state.last, motif) { ways += 1 }
      }

      ways
    }
  }
}

// Follows each state's steps, which adds the states that they lead to, until none is new.
fn RingGraph.add_edges(edit self) {
  while @graph.edges.size < @states.size {
    state = @states[@graph.edges.size]
    var successors = List<Node>()
    for motif in 0..@bowl.listed_count() {
      for next in @next_states(state, motif) { successors.push(@node(next)) }
    }

    @graph.edges.push(walks.edges_to(successors))
  }
}

// The mirror image is read against the walk, so a step has to guess the `backward` that it leads
// to. Only the right guesses lead round to the start again.
fn RingGraph.next_states(self, state: State, motif: Motif) -> List<State> {
  forward = @floor.read(state.forward, motif) else return []
  if not @may_touch(state.last, motif) { return [] }
  if not @scope.reads_mirror { return [State { last: motif, forward, backward: 0 }] }

  image = @bowl.symmetry.mirror(motif)
  (low, high) = if state.backward == 0 {
    (0, @floor.word.size)
  } else {
    (state.backward - 1, state.backward)
  }

  var next = List<State>()
  for backward in low..high {
    if @floor.read(backward, image) == state.backward {
      next.push(State { last: motif, forward, backward })
    }
  }

  next
}

// Counts the walks in a directed graph, exactly.
import big { Nat }

pub type Node = Size

// Stands for this many parallel edges.
pub data Edge { to: Node, ways: u64 }

pub data Graph { edges: List<List<Edge>> }

// Returns an Edge for each distinct node, with a way for each time that it's listed.
pub fn edges_to(nodes: [Node]) -> List<Edge> {
  var edges = List<Edge>()
  for run in nodes.sorted().chunks_by(node => node) {
    edges.push(Edge { to: run[0], ways: u64(run.size) })
  }

  edges
}

// How many walks end at each node. Nodes where none do are left out.
type Tally = Map<Node, Nat>

// Returns the number of walks of this many steps from one of `starts` to each node that they reach.
pub fn Graph.walks_from(self, starts: [Node], steps: Size) -> Map<Node, Nat> {
  var tally = Tally()
  for start in starts { add_to(edit tally, start, Nat.from_u64(1)) }
  for _ in 0..steps { tally = @step(tally, 0) }
  tally
}

// Returns the number of closed walks of each length from 0 to `max_length`, with 0 for length 0.
// Walks round the same cycle from different starts are counted separately. Every cycle has to pass
// through one of the first `hub_count` nodes.
//
// Each walk is counted at its lowest node, so the graph shrinks from one hub to the next.
pub fn Graph.closed_walks(self, hub_count: Size, max_length: Size) -> List<Nat> {
  var totals = List.filled(max_length + 1, Nat.zero())
  for hub in 0..hub_count {
    for length, count in closed_walks_from_loops(@loops(hub, max_length), max_length) {
      totals[length] = totals[length].add(count)
    }
  }

  totals
}

// A loop leaves a hub, keeps to higher nodes, and ends as soon as it's back.
data Loops { length: Size, count: Nat }

// Returns the hub's loops, shortest first.
fn Graph.loops(self, hub: Node, max_length: Size) -> List<Loops> {
  var loops = List<Loops>(), tally = Tally()
  tally[hub] = Nat.from_u64(1)
  for length in 1..=max_length {
    tally = @step(tally, hub)
    if tally.swap_remove(hub) is some(count) { loops.push(Loops { length, count }) }
    if tally.is_empty() { break }
  }

  loops
}

// A closed walk through a hub is a single loop that starts at any of its nodes, or else a shorter
// closed walk with one more loop put in at its first visit to the hub.
fn closed_walks_from_loops(all_loops: [Loops], max_length: Size) -> List<Nat> {
  var closed = List.filled(max_length + 1, Nat.zero())
  for length in 1..=max_length {
    for loops in all_loops {
      if loops.length > length { break }
      ways = if loops.length == length {
        loops.count.mul(Nat.from_u64(u64(length)))
      } else {
        loops.count.mul(closed[length - loops.length])
      }

      closed[length] = closed[length].add(ways)
    }
  }

  closed
}

// Extends each walk by one step, to any node from `lowest` up.
fn Graph.step(self, tally: Tally, lowest: Node) -> Tally {
  var next = Tally()
  for node, count in tally {
    for edge in @edges[node] {
      if edge.to >= lowest {
        add_to(edit next, edge.to, count.mul(Nat.from_u64(edge.ways)))
      }
    }
  }

  next
}

fn add_to(edit tally: Tally, node: Node, count: Nat) {
  edit total = tally.get_or_insert(node, Nat.zero())
  total = total.add(count)
}

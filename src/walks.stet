// Counts the walks in a directed graph, exactly.
import big { Nat }
import ./naturals { nat }
import ./tally { Tally }

pub type Node = Size

// Stands for this many parallel edges.
pub data Edge { to: Node, ways: Size }

pub data Graph { edges: List<List<Edge>> }

// Returns an Edge for each distinct node, with a way for each time that it's listed.
pub fn edges_to(nodes: [Node]) -> List<Edge> {
  var edges = List<Edge>()
  for run in nodes.sorted().chunks_by(node => node) {
    edges.push(Edge { to: run[0], ways: run.size })
  }

  edges
}

// Returns how many walks of this many steps lead from one of `starts` to each node.
pub fn Graph.walks_from(self, starts: [Node], steps: Size) -> Tally {
  var tally = Tally(@edges.size), spare = Tally(@edges.size)
  for start in starts { tally.increment(start) }
  for _ in 0..steps { @step(edit tally, edit spare, from: 0, to: 0) }
  tally
}

// Returns the number of closed walks of each length from 0 to `max_length`, with 0 for length 0.
// Walks round the same cycle from different starts are counted separately. Every cycle has to pass
// through one of the first `hub_count` nodes.
//
// Each walk is counted at its lowest node, so the graph shrinks from one hub to the next.
pub fn Graph.closed_walks(self, hub_count: Size, max_length: Size) -> List<Nat> {
  var totals = List.filled(max_length + 1, Nat.zero())
  for hub in 0..hub_count {
    for length, count in closed_walks_from_loops(@loops(hub, max_length), max_length) {
      totals[length] = totals[length].add(count)
    }
  }

  totals
}

// A loop leaves a hub, keeps to higher nodes, and ends as soon as it's back.
data Loops { length: Size, count: Nat }

// Returns the hub's loops, shortest first.
fn Graph.loops(self, hub: Node, max_length: Size) -> List<Loops> {
  var loops = List<Loops>(), tally = Tally(@edges.size), spare = Tally(@edges.size)
  tally.increment(hub)
  for length in 1..=max_length {
    @step(edit tally, edit spare, from: if length == 1 { hub } else { hub + 1 }, to: hub)
    if tally.nodes.is_empty() { break }
    count = tally.count(hub)
    if not count.is_zero() { loops.push(Loops { length, count }) }
  }

  loops
}

// A closed walk through a hub is a single loop that starts at any of its nodes, or else a shorter
// closed walk with one more loop put in at its first visit to the hub.
fn closed_walks_from_loops(all_loops: [Loops], max_length: Size) -> List<Nat> {
  var closed = List.filled(max_length + 1, Nat.zero())
  for length in 1..=max_length {
    for loops in all_loops {
      if loops.length > length { break }
      ways = if loops.length == length {
        loops.count.mul(nat(length))
      } else {
        loops.count.mul(closed[length - loops.length])
      }

      closed[length] = closed[length].add(ways)
    }
  }

  closed
}

// Extends each walk by one step, leaving out the steps that start below node `from` or end below
// node `to`. `spare` only lends its memory.
fn Graph.step(self, edit tally: Tally, edit spare: Tally, from: Node, to: Node) {
  spare.clear()
  for node in tally.nodes {
    if node < from { continue }
    for edge in @edges[node] {
      if edge.to >= to { spare.add(edge.to, tally, node, edge.ways) }
    }
  }

  swap(edit tally, edit spare)
}

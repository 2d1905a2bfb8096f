type SmallNode = Int where 0 <= it <= 3
type Edges = List<(SmallNode, SmallNode)> where it.size <= 9

fn graph_of(edges: Edges) -> Graph {
  var successors = List.filled(4, List<Node>())
  for (from, to) in edges { successors[from].push(to) }
  Graph { edges: successors.map(nodes => edges_to(nodes)) }
}

// Follows every walk, one at a time.
fn count_walks(edges: Edges, from: Node, to: Node, steps: Int) -> Int {
  if steps == 0 {
    return if from == to { 1 } else { 0 }
  }

  edges.sum(((start, end)) => if start == from {
    count_walks(edges, end, to, steps - 1)
  } else {
    0
  })
}

test "the counts match following every walk" (edges: Edges) {
  graph = graph_of(edges)
  closed = graph.closed_walks(4, 4)
  for steps in 1..=4 {
    expect "{closed[steps]}" == "{[0, 1, 2, 3].sum(node => count_walks(edges, node, node, steps))}"

    expected = 2 * count_walks(edges, 0, 3, steps) + count_walks(edges, 1, 3, steps)
    expect "{graph.walks_from([0, 1, 0], steps).count(3)}" == "{expected}"
  }
}

test "counts don't overflow" {
  graph = Graph { edges: List.filled(3, edges_to([0, 1, 2])) }
  expect graph.closed_walks(3, 200)[200] == nat(3).pow(200)
  expect graph.walks_from([0], 200).count(1) == nat(3).pow(199)
}

import graph

expect needs_first([[], [3], [], [0]]) == [0, 3, 1, 2]
expect needs_first([[1], [2], [1]]) fails Cycle { nodes: [1, 2] }

test "the order is the one that the package graph gives" (edges: List<(u8, u8)>) {
  var after = List.filled(12, List<Size>())
  for (node, need) in edges { after[node % 12].push(need % 12) }
  reference = graph.Graph.of_lists(after.map(needs => needs.map(need => Int(need))))
  order = reference.reverse_toposort() catch _ {
    // Of several cycles, the two may name different ones.
    expect needs_first(after) fails Cycle { .. }
    return
  }

  expect needs_first(after) == order.map(node => Size(node))
}

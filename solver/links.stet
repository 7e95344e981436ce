// Dependencies by themselves, without the tasks' ways.
import graph

// For each node, the lower-numbered nodes that it comes after.
pub type Links = List<List<Size>>

// Drops each dependency that is repeated or that others imply, and sorts the rest. If c comes after
// both a and b, and b after a, the three are a plain chain, but only look like one after this.
pub fn essential(after: Links) -> Links {
  var kept = List.filled(after.size, List<Size>())

  // Ancestors are tracked for 64 nodes at a time, so that memory stays linear.
  var ancestors = List.filled(after.size, u64(0))
  for first in 0..after.size by 64 {
    for node in first..after.size {
      var direct: u64 = 0, indirect: u64 = 0
      for need in after[node] {
        if need < first { continue }
        indirect |= ancestors[need]
        if need < first + 64 { direct |= u64(1) << (need - first) }
      }

      ancestors[node] = direct | indirect
      var needed = direct & ~indirect
      while needed != 0 {
        kept[node].push(first + needed.trailing_zeros())
        needed &= needed - 1
      }
    }
  }

  kept
}

// For each node, those that come directly after it, in ascending order.
pub fn followers(after: Links) -> List<List<Size>> {
  var next = List.filled(after.size, List<Size>())
  for node, needs in after {
    for need in needs { next[need].push(node) }
  }

  next
}

// The same links as a graph, with an edge from each node to those that it comes after.
pub fn as_graph(after: Links) -> graph.Graph {
  graph.Graph.of(after, (edges, needs) => {
    for need in needs { edges.add(need) }
  })
}

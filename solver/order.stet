// Puts nodes in order of their dependencies. The package `graph` has the same search, but claims
// nothing about when it fails, so it can't show that a valid project is accepted.

// Each of these nodes comes after the next, and the last comes after the first.
pub data Cycle { nodes: List<Size> }

// How far the search has got with a node, and its position in the path or in the order.
type Mark = unseen | on_path(Size) | placed(Size)

// All the nodes in ascending order, except that each is moved ahead of the first that needs it.
pub fn needs_first(after: [List<Size>]) -> List<Size> fails Cycle {
  proved require every needs in after {
    every need in needs { need < after.size }
  }

  claim never panics
  claim terminates
  claim if succeeds {
    is_permutation(result.map(node => Int(node)), range_list(0, after.size))
  }

  claim if succeeds { result.size == after.size and has_needs_first(after, result) }
  claim if succeeds {
    every node in 0..after.size { result.has(node) }
  }

  claim if fails cycle { is_cycle(after, cycle.nodes) }

  var order = List<Size>(), path = List<Size>(), marks = List.filled(after.size, Mark.unseen)
  var placed_needs = List<Size>.filled(after.size, 0)
  for first in 0..after.size {
    invariant path.is_empty() and are_marked(marks, path, order) and has_needs_first(after, order)

    if marks[first] is not :unseen { continue }
    marks[first] = :on_path(0)
    path.push(first)
    while path.last() is some(node) {
      // Each node on the path needs the next, so meeting one of them again closes a cycle.
      invariant is_path(after, path)
      invariant are_marked(marks, path, order)
      invariant every earlier in 0..first + 1 { marks[earlier] is not :unseen }
      invariant are_placed(after, placed_needs, marks)
      decreases (
        marks.count(mark => mark is :unseen),
        path.size,
        if path.last() is some(top) { after[top].size - placed_needs[top] } else { 0 },
      )

      need = after[node].get(placed_needs[node]) else {
        marks[node] = :placed(order.size)
        order.push(node)
        _ = path.pop()
        continue
      }

      match marks[need] {
        :placed(_) => placed_needs[node] += 1
        :on_path(position) => fail Cycle { nodes: path[position..] }
        :unseen => {
          marks[need] = :on_path(path.size)
          path.push(need)
        }
      }
    }
  }

  proof has_each_once(order.map(node => Int(node)), after.size)
  order
}

pub spec fn has_needs_first(after: [List<Size>], order: [Size]) -> Bool {
  every position, node in order {
    node < after.size and every need in after[node] {
      any earlier in 0..position { order[earlier] == need }
    }
  }
}

pub spec fn is_cycle(after: [List<Size>], nodes: [Size]) -> Bool {
  nodes.size > 0 and is_path(after, nodes) and after[nodes[nodes.size - 1]].has(nodes[0])
}

spec fn is_path(after: [List<Size>], nodes: [Size]) -> Bool {
  (every node in nodes { node < after.size })
    and every step in 1..nodes.size { after[nodes[step - 1]].has(nodes[step]) }
}

spec fn are_marked(marks: [Mark], path: [Size], order: [Size]) -> Bool {
  (every position, node in path {
    node < marks.size and marks[node] is :on_path(at) and at == position
  })
    and (every position, node in order {
      node < marks.size and marks[node] is :placed(at) and at == position
    })
    and every node, mark in marks {
      match mark {
        :unseen => true
        :on_path(position) => position < path.size and path[position] == node
        :placed(position) => position < order.size and order[position] == node
      }
    }
}

// The first `counts[node]` of each node's needs have been placed.
spec fn are_placed(after: [List<Size>], counts: [Size], marks: [Mark]) -> Bool {
  counts.size == after.size and every node, needs in after {
    counts[node] <= needs.size
      and every k in 0..counts[node] { needs[k] < marks.size and marks[needs[k]] is :placed(_) }
  }
}

proof fn has_each_once(nodes: [Int], count: Int) {
  require count >= 0, nodes.all_distinct(node => node), every node in nodes { 0 <= node < count }
  require every node in 0..count { nodes.has(node) }
  claim is_permutation(nodes, range_list(0, count))

  prove every node in 0..count {
    nodes.count_of(node) == 1 and range_list(0, count).count_of(node) == 1
  }
}

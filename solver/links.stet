// Dependencies by themselves, without the tasks' ways.
part links_lemmas

// For each node, the lower-numbered nodes that it comes after.
pub type Links = List<List<Size>>

// Drops each dependency that is repeated or that others imply, and sorts the rest. If c comes after
// both a and b, and b after a, the three are a plain chain, but only look like one after this.
pub fn essential(after: Links) -> Links {
  proved require are_ordered(after)

  claim never panics
  claim terminates
  claim are_essential(result, after)

  var kept = List.filled(after.size, List<Size>())

  // Ancestors are tracked for 64 nodes at a time, so that memory stays linear.
  var ancestors = List.filled(after.size, u64(0))
  for block in 0..after.size.ceil_div(64) {
    invariant every node, needs in kept { are_essential_below(needs, after, node, 64 * block) }

    first = 64 * block
    for node in first..after.size {
      invariant every done in first..node { has_ancestor_bits(ancestors[done], after, done, first) }
      invariant every other, needs in kept {
        are_essential_below(needs, after, other, if other < node { first + 64 } else { first })
      }

      (direct, indirect) = ancestor_bits(after, node, first, ancestors)
      ancestors[node] = direct | indirect
      push_bits(edit kept[node], direct & ~indirect, first)
      prove are_essential_below(kept[node], after, node, first + 64)
    }
  }

  kept
}

// Which of the 64 nodes from `first` are a node's own needs, and which are their ancestors.
inline fn ancestor_bits(after: Links, node: Size, first: Size, ancestors: [u64]) -> (u64, u64) {
  proved require are_ordered(after), first <= node < after.size, ancestors.size == after.size
  proved require every done in first..node {
    has_ancestor_bits(ancestors[done], after, done, first)
  }

  claim every other in first..first + 64 {
    has_bit(result.0, other - first) == after[node].has(other)
  }

  claim every other in first..first + 64 {
    has_bit(result.1, other - first) == any need in after[node] { is_ancestor(after, other, need) }
  }

  var direct: u64 = 0, indirect: u64 = 0
  for need in after[node] {
    if need < first { continue }
    indirect |= ancestors[need]
    if need < first + 64 { direct |= u64(1) << (need - first) }
  }

  (direct, indirect)
}

// Adds the node for each bit, counting from `first`.
inline fn push_bits(edit nodes: List<Size>, bits: u64, first: Size) {
  proved require first < 1 << 48, are_ascending(nodes), every node in nodes { node < first }

  claim are_ascending(nodes)
  claim every node in nodes { (old nodes).has(node) or has_bit(bits, node - first) }
  claim every node in old nodes { nodes.has(node) }
  claim every node in first..first + 64 {
    if has_bit(bits, node - first) { nodes.has(node) }
  }

  var rest = bits
  spec var next = first
  while rest != 0 {
    invariant every node in nodes {
      node < next and ((old nodes).has(node) or has_bit(bits, node - first))
    }

    invariant every node in first..next {
      if has_bit(bits, node - first) { nodes.has(node) }
    }

    invariant every bit in 0..64 {
      has_bit(rest, bit) == (first + bit >= next and has_bit(bits, bit))
    }

    decreases first + 64 - next

    proof lowest_bit(rest)
    spec next = first + rest.trailing_zeros() + 1
    nodes.push(first + rest.trailing_zeros())
    rest &= rest - 1
  }
}

// For each node, those that come directly after it, in ascending order.
pub fn followers(after: Links) -> List<List<Size>> {
  claim result.size == after.size
  claim every node, needs in after {
    every need in needs { need < after.size and result[need].has(node) }
  }

  claim every need, nodes in result {
    every node in nodes { node < after.size and after[node].has(need) }
  }

  var next = List.filled(after.size, List<Size>())
  for node, needs in after {
    invariant every done in 0..node {
      every need in after[done] { need < after.size and next[need].has(done) }
    }

    invariant every need, nodes in next {
      every done in nodes { done < after.size and after[done].has(need) }
    }

    for at, need in needs {
      invariant every done in 0..node {
        every other in after[done] { other < after.size and next[other].has(done) }
      }

      invariant every k in 0..at { needs[k] < after.size and next[needs[k]].has(node) }
      invariant every other, nodes in next {
        every done in nodes { done < after.size and after[done].has(other) }
      }

      next[need].push(node)
    }
  }

  next
}

// The claims above are written in terms of these definitions.

pub spec fn are_ordered(after: [List<Size>]) -> Bool {
  every node in 0..after.size {
    every need in after[node] { need < node }
  }
}

pub spec fn are_ascending(nodes: [Size]) -> Bool {
  every j in 0..nodes.size {
    every i in 0..j { nodes[i] < nodes[j] }
  }
}

// The node comes after `earlier`, by one link or by several.
pub spec fn is_ancestor(after: [List<Size>], earlier: Int, node: Int) -> Bool {
  claim if result { earlier < node }
  decreases node

  0 <= node < after.size and any need in after[node] {
    need < node and (need == earlier or is_ancestor(after, earlier, need))
  }
}

// The node has a link to `need`, and no longer route leads there.
pub spec fn is_essential(after: [List<Size>], need: Int, node: Int) -> Bool {
  0 <= node < after.size
    and (any other in after[node] { other == need })
    and not any other in after[node] { is_ancestor(after, need, other) }
}

pub spec fn are_essential(kept: [List<Size>], after: [List<Size>]) -> Bool {
  kept.size == after.size
    and every node, needs in kept { are_essential_below(needs, after, node, after.size) }
}

spec fn are_essential_below(needs: [Size], after: [List<Size>], node: Int, limit: Int) -> Bool {
  are_ascending(needs)
    and (every need in needs { need < limit and is_essential(after, need, node) })
    and every need in 0..limit {
      if is_essential(after, need, node) { needs.has(need) }
    }
}

// If the nodes take these days and start at these times, none starts too soon or ends too late.
pub spec fn is_schedule(after: [List<Size>], days: [Int], starts: [Int], deadline: Int) -> Bool {
  days.size == after.size
    and starts.size == after.size
    and deadline >= 0
    and every node in 0..starts.size {
      starts[node] >= 0 and starts[node] + days[node] <= deadline and every need in after[node] {
        need < starts.size and starts[need] + days[need] <= starts[node]
      }
    }
}

pub spec data Window { start: Int, end: Int } where start <= end

pub spec fn Window.holds(self, inner: Window) -> Bool {
  @start <= inner.start and inner.end <= @end
}

// A window of time for each node.
pub spec data Timetable { windows: List<Window> }

pub spec fn Timetable.at(self, node: Int) -> Window {
  @windows.get(node) else Window { start: 0, end: 0 }
}

pub spec fn Timetable.keeps(self, after: [List<Size>]) -> Bool {
  every node, needs in after {
    every need in needs { @at(need).end <= @at(node).start }
  }
}

// Each node has a window of its own days, between day 0 and the deadline.
pub spec fn Timetable.gives(self, days: [Int], deadline: Int) -> Bool {
  every node, length in days {
    @at(node).start >= 0 and @at(node).start + length == @at(node).end and @at(node).end <= deadline
  }
}

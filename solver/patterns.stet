// Finds the nodes that can be merged, and the places where they can be cut apart.
import ./links { Links, are_ordered }
import ./partition { Partition }

pub type Joint = chain | branches

// Two sets of nodes, which are independent or of which the second wholly follows the first.
pub data Cut { sides: Partition, joint: Joint }

// Sorts the nodes into runs in which each is the only link to and from the next.
pub fn chains_in(after: Links) -> Partition {
  proved require are_ordered(after)

  claim can_merge(result, after, :chain)

  next = links.followers(after)
  var chains = Partition()
  for node, needs in after {
    invariant can_merge(chains, after[..node], :chain)

    // A node only joins a run as the sole follower of the one before it.
    invariant every done in 0..node {
      if chains.place_of[done] > 0 { next[after[done][0]].size == 1 }
    }

    if needs is [need] and next[need].size == 1 {
      // Only this node could have been added after its need.
      prove chains.place_of[need] == chains.sets[chains.set_of[need]].size - 1 by {
        if chains.sets[chains.set_of[need]].get(chains.place_of[need] + 1) is some(other) {
          prove after[other].has(need)
          prove next[need].has(other) and next[need].has(node)
        }
      }

      chains.add(chains.set_of[need])
    } else {
      chains.add(chains.sets.size)
    }
  }

  chains
}

// Sorts the nodes into sets that have the same links.
pub fn twins_in(after: Links) -> Partition {
  claim can_merge(result, after, :branches)

  next = links.followers(after)
  Partition.by(List.filled_by(after.size, node => (after[node][..], next[node][..])))
}

pub fn find_cut(after: Links) -> Cut? {
  proved require are_ordered(after)

  claim if result is some(cut) { cut.suits(after) }

  components = components_in(after)
  if components.sets.size > 1 { return Cut { sides: components.halves(), joint: :branches } }
  stages = stages_in(after)
  if stages.sets.size > 1 { return Cut { sides: stages.halves(), joint: :chain } }
  none
}

// Sorts the nodes into sets that have no links to each other.
pub fn components_in(after: Links) -> Partition {
  proved require are_ordered(after)

  claim result.set_of.size == after.size
  claim every node, needs in after {
    every need in needs { result.set_of[need] == result.set_of[node] }
  }

  next = links.followers(after)
  Partition.by(flood(List.filled_by(after.size, node => after[node] + next[node])))
}

// Labels each node with the lowest that it's connected to.
fn flood(neighbors: [List<Size>]) -> List<Size?> {
  proved require every node, others in neighbors {
    every other in others { other < neighbors.size and neighbors[other].has(node) }
  }

  claim result.size == neighbors.size
  claim every node in 0..result.size { has_spread(result, neighbors, node) }

  var labels = List<Size?>.filled(neighbors.size, none), pending = List<Size>()
  for first in 0..neighbors.size {
    invariant pending.is_empty() and every node in 0..first { labels[node] is not none }
    invariant every node, label in labels { label is none or has_spread(labels, neighbors, node) }

    if labels[first] is not none { continue }
    labels[first] = first
    pending.push(first)
    while pending.pop() is some(node) {
      invariant every earlier in 0..first + 1 { labels[earlier] is not none }
      invariant every other in pending { other < labels.size and labels[other] == first }
      invariant every other, label in labels {
        label is none or pending.has(other) or has_spread(labels, neighbors, other)
      }

      decreases pending.size + labels.count(label => label is none)

      spec work = pending.size + labels.count(label => label is none)
      for at, neighbor in neighbors[node] {
        invariant labels[node] == first and every k in 0..at { labels[neighbors[node][k]] == first }
        invariant every earlier in 0..first + 1 { labels[earlier] is not none }
        invariant every other in pending { other < labels.size and labels[other] == first }
        invariant every other, label in labels {
          label is none
            or other == node
            or pending.has(other)
            or has_spread(labels, neighbors, other)
        }

        invariant pending.size + labels.count(label => label is none) == work

        if labels[neighbor] is not none { continue }
        labels[neighbor] = first
        pending.push(neighbor)
      }
    }
  }

  labels
}

// Cuts the nodes wherever all those so far have to end before any of the rest can start. That's
// where each of the last nodes so far is linked to each of the first of the rest.
fn stages_in(after: Links) -> Partition {
  claim result.set_of.size == after.size
  claim every node in 0..after.size {
    every earlier in 0..node { result.set_of[earlier] <= result.set_of[node] }
  }

  next = links.followers(after)
  var waits_for = after.map(needs => needs.size), is_last = List.filled(after.size, false)
  var last_count = 0, first_count = waits_for.count(count => count == 0)

  // The links that cross the cut, those of them that leave a last node, and those that reach a
  // first one.
  var crossing = 0, from_last = 0, to_first = 0
  var stages = Partition()
  for node, needs in after {
    invariant stages.set_of.size == node
    invariant every done in 0..node {
      every earlier in 0..done { stages.set_of[earlier] <= stages.set_of[done] }
    }

    complete = last_count * first_count
    is_cut = crossing == complete and from_last == complete and to_first == complete
    stages.add(if is_cut { stages.sets.size } else { stages.sets.size - 1 })

    crossing += next[node].size - needs.size
    first_count -= 1
    to_first -= needs.size
    for need in needs {
      if not replace(edit is_last[need], false) { continue }
      last_count -= 1
      from_last -= next[need].size
    }

    is_last[node] = true
    last_count += 1
    from_last += next[node].size
    for follower in next[node] {
      waits_for[follower] -= 1
      if waits_for[follower] > 0 { continue }
      first_count += 1
      to_first += after[follower].size
    }
  }

  stages
}

// The claims above are written in terms of these definitions.

// Joining each set loses no link, if it then waits for all that its first node did.
pub spec fn can_merge(partition: Partition, after: [List<Size>], joint: Joint) -> Bool {
  partition.set_of.size == after.size and every node, place in partition.place_of {
    nodes = partition.sets[partition.set_of[node]]
    place == 0 or match joint {
      :chain => after[node] == [nodes[place - 1]]
      :branches => after[node] == after[nodes[0]]
    }
  }
}

// Any link that crosses the cut is kept by its joint.
pub spec fn Cut.suits(self, after: [List<Size>]) -> Bool {
  side_of = @sides.set_of
  @sides.sets.size == 2 and side_of.size == after.size and every node, needs in after {
    every need in needs {
      need < node
        and (side_of[need] == side_of[node] or (@joint is :chain and side_of[need] < side_of[node]))
    }
  }
}

spec fn has_spread(labels: [Size?], neighbors: [List<Size>], node: Int) -> Bool {
  every other in neighbors[node] { other < labels.size and labels[other] == labels[node] }
}

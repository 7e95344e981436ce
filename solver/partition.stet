// Numbered nodes, sorted into sets.
import ./links { are_ascending }

// A node is `sets[set_of[node]][place_of[node]]`.
pub type Partition {
  pub readonly sets: List<List<Size>> = [],
  pub readonly set_of: List<Size> = [],
  pub readonly place_of: List<Size> = [],
}
  claim @place_of.size == @set_of.size and every node, set in @set_of {
    set < @sets.size and @place_of[node] < @sets[set].size and @sets[set][@place_of[node]] == node
  }
  claim every set, nodes in @sets {
    every place, node in nodes { @set_of.get(node) == set and @place_of.get(node) == place }
  }
  claim @sets.size <= @set_of.size and @sets.sum(nodes => nodes.size) == @set_of.size
  // The sets are in order of their first nodes.
  claim (every nodes in @sets { nodes.size > 0 and are_ascending(nodes) })
    and every set in 0..@sets.size {
      every earlier in 0..set { @sets[earlier][0] < @sets[set][0] }
    }

pub fn Partition.new() -> Partition { Partition {} }

// Puts nodes together if they have the same key.
pub fn Partition.by<K: Key + Copy>(keys: [K]) -> Partition {
  claim result.set_of.size == keys.size
  claim every a in 0..keys.size {
    every b in 0..keys.size {
      (result.set_of[a] == result.set_of[b]) == (keys[a] == keys[b])
    }
  }

  var partition = Partition(), numbers = Map<K, Size>()
  for node, key in keys {
    invariant partition.set_of.size == node
    invariant every done in 0..node { numbers.get(keys[done]) == partition.set_of[done] }
    invariant every known, set in numbers {
      set < partition.sets.size and keys[partition.sets[set][0]] == known
    }

    partition.add(numbers.get_or_insert(key, partition.sets.size))
  }

  partition
}

// Puts the next node in a set, which is a new one if its number is the count of sets.
pub fn Partition.add(edit self, set: Size) {
  require set <= @sets.size

  claim @set_of == old @set_of + [set] and @sets.size == max(old @sets.size, set + 1)
  claim @place_of[..old @place_of.size] == old @place_of
  claim @place_of[old @place_of.size]
    == if set < old @sets.size { (old @sets)[set].size } else { 0 }
  claim every other, nodes in old @sets { nodes.is_prefix_of(@sets[other]) }

  if set == @sets.size { @sets.push([]) }
  @place_of.push(@sets[set].size)
  @sets[set].push(@set_of.size)
  @set_of.push(set)
}

// The sets that these nodes are in, in ascending order.
pub fn Partition.sets_of(self, nodes: [Size]) -> List<Size> {
  proved require every node in nodes { node < @set_of.size }

  claim every node in nodes { result.has(@set_of[node]) }
  claim every set in result {
    any node in nodes { @set_of[node] == set }
  }

  var sets = nodes.map(node => @set_of[node])
  sets.sort()
  sets.dedup()
  sets
}

// The places in one set of those of these nodes that are in it.
pub fn Partition.places_in(self, set: Size, nodes: [Size]) -> List<Size> {
  proved require every node in nodes { node < @set_of.size }

  claim every node in nodes {
    if @set_of[node] == set { result.has(@place_of[node]) }
  }

  claim every place in result {
    any node in nodes { @set_of[node] == set and @place_of[node] == place }
  }

  nodes.filter(node => @set_of[node] == set).map(node => @place_of[node])
}

// The lowest node that's in the same set as this one.
pub spec fn Partition.leader(self, node: Int) -> Int {
  require 0 <= node < @set_of.size
  claim 0 <= result <= node and @set_of[result] == @set_of[node]

  @sets[@set_of[node]][0]
}

// Joins the first sets into one, and the rest into another. The first takes a power of two of them,
// so that halving again and again makes the same tree as joining in pairs.
pub fn Partition.halves(self) -> Partition {
  require @sets.size >= 2

  claim result.sets.size == 2 and result.set_of.size == @set_of.size
  claim every a in 0..@set_of.size {
    every b in 0..@set_of.size {
      if @set_of[a] <= @set_of[b] { result.set_of[a] <= result.set_of[b] }
    }
  }

  var first_count = 1
  while 2 * first_count < @sets.size { first_count *= 2 }

  var halves = Partition()
  prove @leader(0) == 0 and @set_of[0] == 0
  for node, set in @set_of {
    invariant halves.set_of.size == node and halves.sets.size <= 2
    invariant every done in 0..node {
      halves.set_of[done] == if @set_of[done] < first_count { 0 } else { 1 }
    }

    halves.add(if set < first_count { 0 } else { 1 })
  }

  prove halves.set_of[@sets[first_count][0]] == 1
  halves
}

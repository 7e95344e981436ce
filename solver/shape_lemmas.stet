// What's true of a shape while it's being built.
part of shape

// The pieces start with `before`, and each of the rest joins two earlier ones.
spec fn adds_joins(pieces: [Piece], before: [Piece]) -> Bool {
  before.size <= pieces.size
    and (every position, piece in before { identical(pieces[position], piece) })
    and every position in before.size..pieces.size {
      pieces[position] is :chain(a, b) | :branches(a, b) and a < position and b < position
    }
}

// These are the pieces that no other holds, and each of the rest is held once.
spec fn are_loose(pieces: [Piece], members: [Size]) -> Bool {
  every position: Size { spare_count(pieces, position) == members.count_of(position) }
}

// The members lie within the whole, and if it's a chain, one after another.
spec fn are_joined(times: Timetable, members: [Size], joint: Joint, whole: Int) -> Bool {
  opaque

  (every member in members { times.at(whole).holds(times.at(member)) })
    and are_in_turn(times, members, joint)
}

spec fn are_in_turn(times: Timetable, members: [Size], joint: Joint) -> Bool {
  joint is :branches
    or every k in 1..members.size { times.at(members[k - 1]).end <= times.at(members[k]).start }
}

// The same for the first `count` members, a pair at a time.
spec fn are_paired(
  times: Timetable,
  members: [Size],
  joint: Joint,
  pairs: [Size],
  count: Int,
) -> Bool {
  count <= members.size and count <= 2 * pairs.size and every k in 0..count {
    times.at(pairs[k / 2]).holds(times.at(members[k]))
      and (joint is :branches
        or k % 2 == 0
        or times.at(members[k - 1]).end <= times.at(members[k]).start)
  }
}

proof fn pairs_join(times: Timetable, members: [Size], joint: Joint, pairs: [Size], whole: Int) {
  require are_paired(times, members, joint, pairs, members.size),
    are_joined(times, pairs, joint, whole)
  claim are_joined(times, members, joint, whole)
}

proof fn stay_kept(pieces: [Piece], before: [Piece]) {
  require adds_joins(pieces, before)
  claim every times: Timetable {
    if are_kept(pieces, times) { are_kept(before, times) }
  }
}

proof fn loose_exist(pieces: [Piece], members: [Size]) {
  require are_loose(pieces, members)
  claim every member in members { member < pieces.size }
}

// How many of the nodes in the first `set_count` sets stand for the piece at this position.
spec fn Group.count_in_sets(self, partition: Partition, set_count: Int, position: Size) -> Int {
  range_list(0, @members.size).count(
    node => @members.get(node) == position and (partition.set_of.get(node) else 0) < set_count
  )
}

spec fn Group.members_of(self, nodes: [Size]) -> [Size] {
  nodes.map(node => @members.get(node) else 0)
}

proof fn set_adds_its_count(group: Group, partition: Partition, set: Int, position: Size) {
  require partition.set_of.size == group.members.size, 0 <= set < partition.sets.size
  claim group.count_in_sets(partition, set + 1, position)
    == group.count_in_sets(partition, set, position)
      + group.members_of(partition.sets[set]).count_of(position)

  places_add_their_count(
    group,
    partition,
    set,
    position,
    group.members.size,
    partition.sets[set].size,
  )
}

// The same for the nodes below `limit`, of which `place` are in the set.
proof fn places_add_their_count(
  group: Group,
  partition: Partition,
  set: Int,
  position: Size,
  limit: Int,
  place: Int,
) {
  require partition.set_of.size == group.members.size, 0 <= set < partition.sets.size
  require 0 <= limit <= group.members.size, 0 <= place <= partition.sets[set].size
  require every k, node in partition.sets[set] { (k < place) == (node < limit) }
  claim range_list(0, limit).count(
    node => group.members.get(node) == position and (partition.set_of.get(node) else 0) < set + 1
  )
    == range_list(0, limit).count(
      node => group.members.get(node) == position and (partition.set_of.get(node) else 0) < set
    ) + group.members_of(partition.sets[set])[..place].count_of(position)
  decreases limit

  if limit > 0 {
    if partition.set_of[limit - 1] == set {
      prove partition.place_of[limit - 1] == place - 1
      places_add_their_count(group, partition, set, position, limit - 1, place - 1)
    } else {
      places_add_their_count(group, partition, set, position, limit - 1, place)
    }
  }
}

proof fn sets_share_out(group: Group, partition: Partition) {
  require partition.set_of.size == group.members.size
  claim every position: Size { group.count_in_sets(partition, 0, position) == 0 }
  claim every position: Size {
    group.count_in_sets(partition, partition.sets.size, position)
      == group.members.count_of(position)
  }
}

proof fn merging_keeps_links(
  group: Group,
  partition: Partition,
  joint: Joint,
  merged: Group,
  times: Timetable,
) {
  require patterns.can_merge(partition, group.after, joint),
    merged.members.size == partition.sets.size
  require every set, whole in merged.members {
    are_joined(times, group.members_of(partition.sets[set]), joint, whole)
  }

  require every set, nodes in partition.sets {
    every need in group.after[nodes[0]] { merged.after[set].has(partition.set_of[need]) }
  }

  require merged.is_kept(times)
  claim group.is_kept(times)

  prove every node, member in group.members {
    times.at(merged.members[partition.set_of[node]]).holds(times.at(member))
  }
}

// The side has the members of one of the partition's sets, and all the links among them.
spec fn Group.is_side(self, side: Group, partition: Partition, set: Int) -> Bool {
  0 <= set < partition.sets.size
    and partition.set_of.size == @members.size
    and side.members == @members_of(partition.sets[set])
    and every place, node in partition.sets[set] {
      every need in @after[node] {
        if partition.set_of[need] == set { side.after[place].has(partition.place_of[need]) }
      }
    }
}

proof fn side_keeps_links(
  group: Group,
  side: Group,
  partition: Partition,
  set: Int,
  times: Timetable,
  window: Window,
) {
  require group.is_side(side, partition, set), side.fits(times, window)
  claim every node, member in group.members {
    if partition.set_of[node] == set {
      window.holds(times.at(member)) and every need in group.after[node] {
        if partition.set_of[need] == set {
          times.at(group.members[need]).end <= times.at(member).start
        }
      }
    }
  }
}

proof fn tasks_are_loose(pieces: [Piece], members: [Size]) {
  require pieces.size == members.size,
    every task in 0..members.size { members[task] == task and pieces[task] is :task(_) }
  claim are_loose(pieces, members)
}

proof fn last_is_loose(pieces: [Piece], root: Size) {
  require every position, piece in pieces {
    every member in piece.held() { member < position }
  }

  require 0 < pieces.size <= 1 << 48,
    every position: Size { spare_count(pieces, position) == Int(position == root) }
  claim root == pieces.size - 1

  last = Size(pieces.size - 1)
  prove spare_count(pieces, last) == 1
}

// The most pieces that `divide` can visit, starting from these.
spec fn most_visits(pieces: [Piece]) -> Int {
  claim result >= 0

  pieces.sum(piece => max(piece.held().size - 1, 1))
}

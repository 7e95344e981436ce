// Takes a network apart into chains, parallel branches and the tangles that are neither.
//
// Nothing here recurses, since branches can nest as deep as a project is long.
part shape_lemmas, tree_lemmas

import ./links { Links, Timetable, Window, are_ordered }
import ./partition { Partition }
import ./patterns { Cut, Joint }

// A task, or a group of pieces, which it names by their positions in a Shape.
pub type Piece = nothing | task(Size) | chain(Size, Size) | branches(Size, Size) | tangle(Group)

// Pieces, and the essential links among them by their positions in `members`.
pub type Group { pub readonly members: List<Size>, pub readonly after: Links }
  claim @after.size == @members.size and are_ordered(@after)

// A tree of pieces, in which every task appears once.
pub type Shape { pub readonly pieces: List<Piece>, pub readonly root: Size }

// `after` has to hold only essential links.
pub fn Shape.of(after: Links) -> Shape {
  proved require are_ordered(after)

  claim never panics except [patterns.stages_in]
  claim terminates
  claim result.is_tree(after.size) and result.implies(after)

  if after.is_empty() { return Shape { pieces: [:nothing], root: 0 } }
  var shape = Shape { pieces: List.filled_by(after.size, task => Piece.task(task)), root: 0 }
  tasks = Group { members: List.filled_by(after.size, task => task), after }
  proof tasks_are_loose(shape.pieces, tasks.members)
  spec all = tasks
  remainder = shape.collapse(tasks)
  prove every times: Timetable {
    if all.is_kept(times) { times.keeps(after) }
  }

  proof loose_exist(shape.pieces, remainder.members)
  shape.root = shape.piece_for(remainder)
  proof last_is_loose(shape.pieces, shape.root)
  shape.divide(proof_only(after.size))
  shape
}

fn Piece.of(joint: Joint, first: Size, second: Size) -> Piece {
  match joint {
    :chain => :chain(first, second)
    :branches => :branches(first, second)
  }
}

pub fn Piece.members(self) -> List<Size> {
  claim result == @held()

  match self {
    :nothing | :task(_) => []
    :chain(a, b) | :branches(a, b) => [a, b]
    :tangle(group) => group.members
  }
}

// The positions of the pieces, each before those that it holds. Those past the root were made from
// the outside in, and those before it from the inside out.
pub fn Shape.top_down(self) -> List<Size> {
  claim result.size == @pieces.size
  claim if @root < @pieces.size {
    every rank, position in result { position < @pieces.size and @rank(position) == rank }
  }

  size = @pieces.size
  List.filled_by(
    size,
    rank => Size(if @root + rank < size { @root + rank } else { size - 1 - rank }),
  )
}

fn Shape.add(edit self, take piece: Piece) -> Size {
  claim result == old @pieces.size and identical(@pieces, old @pieces + [piece])
  claim every position: Size {
    spare_count(@pieces, position) - Int(position == result)
      == spare_count(old @pieces, position) - piece.held().count_of(position)
  }

  @pieces.push(piece)
  @pieces.size - 1
}

// Joins pieces in a balanced tree, which keeps most of their tables small.
fn Shape.join(edit self, take members: List<Size>, joint: Joint) -> Size {
  proved require members.size > 0, every member in members { member < @pieces.size }

  claim adds_joins(@pieces, old @pieces)
  claim every position: Size {
    spare_count(@pieces, position) - Int(position == result)
      == spare_count(old @pieces, position) - members.count_of(position)
  }

  claim every times: Timetable {
    if are_kept(@pieces, times) { are_joined(times, members, joint, result) }
  }

  var level = members
  while level.size > 1 {
    invariant adds_joins(@pieces, old @pieces)

    decreases level.size

    level = @join_pairs(level, joint)
  }

  level[0]
}

fn Shape.join_pairs(edit self, members: [Size], joint: Joint) -> List<Size> {
  proved require every member in members { member < @pieces.size }

  claim adds_joins(@pieces, old @pieces)
  claim result.size == (members.size + 1) / 2 and every pair in result { pair < @pieces.size }
  claim every position: Size {
    spare_count(@pieces, position) - result.count_of(position)
      == spare_count(old @pieces, position) - members.count_of(position)
  }

  claim every times: Timetable, whole: Size {
    if are_kept(@pieces, times) and are_joined(times, result, joint, whole) {
      are_joined(times, members, joint, whole)
    }
  }

  var joined = List<Size>()
  for pair in 0..members.size / 2 {
    invariant joined.size == pair and every position in joined { position < @pieces.size }
    invariant every position: Size {
      spare_count(@pieces, position) - joined.count_of(position)
        == spare_count(old @pieces, position) - members[..2 * pair].count_of(position)
    }

    invariant every times: Timetable {
      if are_kept(@pieces, times) { are_paired(times, members, joint, joined, 2 * pair) }
    }

    joined.push(@add(Piece.of(joint, members[2 * pair], members[2 * pair + 1])))
  }

  if members.size % 2 == 1 { joined.push(members[members.size - 1]) }
  prove every times: Timetable, whole: Size {
    if are_kept(@pieces, times) and are_joined(times, joined, joint, whole) {
      are_joined(times, members, joint, whole)
    }
  } by {
    pairs_join(times, members, joint, joined, whole)
  }

  joined
}

// Merges chains and parallel branches from the inside out, until none is left.
fn Shape.collapse(edit self, take group: Group) -> Group {
  proved require are_loose(@pieces, group.members)

  claim adds_joins(@pieces, old @pieces) and are_loose(@pieces, result.members)
  claim every times: Timetable {
    if are_kept(@pieces, times) and result.is_kept(times) { group.is_kept(times) }
  }

  spec whole = group
  var rest = group
  loop {
    invariant adds_joins(@pieces, old @pieces) and are_loose(@pieces, rest.members)
    invariant every times: Timetable {
      if are_kept(@pieces, times) and rest.is_kept(times) { whole.is_kept(times) }
    }

    decreases rest.members.size

    size = rest.members.size
    rest = @merge(rest, patterns.chains_in(rest.after), :chain)
    rest = @merge(rest, patterns.twins_in(rest.after), :branches)
    if rest.members.size == size { return rest }
  }
}

// Replaces each set of nodes by one piece.
fn Shape.merge(edit self, group: Group, partition: Partition, joint: Joint) -> Group {
  proved require patterns.can_merge(partition, group.after, joint),
    are_loose(@pieces, group.members)

  claim adds_joins(@pieces, old @pieces) and are_loose(@pieces, result.members)
  claim result.members.size <= group.members.size
  claim every times: Timetable {
    if are_kept(@pieces, times) and result.is_kept(times) {
      are_kept(old @pieces, times) and group.is_kept(times)
    }
  }

  proof loose_exist(@pieces, group.members)
  proof sets_share_out(group, partition)
  var members = List<Size>()
  for set in 0..partition.sets.size {
    invariant adds_joins(@pieces, old @pieces) and members.size == set
    invariant every position: Size {
      spare_count(@pieces, position) - members.count_of(position)
        == spare_count(old @pieces, position) - group.count_in_sets(partition, set, position)
    }

    invariant every times: Timetable {
      if are_kept(@pieces, times) {
        every done, whole in members {
          are_joined(times, group.members_of(partition.sets[done]), joint, whole)
        }
      }
    }

    spec before = @pieces
    members.push(@join(group.members_in(partition, set), joint))
    proof stay_kept(@pieces, before)
  }

  merged = Group {
    members,
    after: partition.sets.map(nodes => partition.sets_of(group.after[nodes[0]])),
  }

  // Each set waits for all that its first node did.
  prove every set, nodes in partition.sets {
    every need in group.after[nodes[0]] { merged.after[set].has(partition.set_of[need]) }
  }

  proof stay_kept(@pieces, old @pieces)
  prove every times: Timetable {
    if are_kept(@pieces, times) and merged.is_kept(times) { group.is_kept(times) }
  } by {
    merging_keeps_links(group, partition, joint, merged, times)
  }

  merged
}

fn Group.members_in(self, partition: Partition, set: Size) -> List<Size> {
  proved require partition.set_of.size == @members.size, set < partition.sets.size

  claim result == @members_of(partition.sets[set])
    and every member in result { @members.has(member) }
  claim every position: Size {
    @count_in_sets(partition, set + 1, position)
      == @count_in_sets(partition, set, position) + result.count_of(position)
  } by {
    set_adds_its_count(self, partition, set, position)
  }

  partition.sets[set].map(node => @members[node])
}

// Splits a group from the outside in, wherever its parts are independent or one wholly follows
// another. Tangles that can be solved apart then add their work together instead of multiplying it.
fn Shape.divide(edit self, task_count: ProofOnly<Size>) {
  proved require @is_tree(task_count)

  claim @is_tree(task_count)
  claim every times: Timetable {
    if are_kept(@pieces, times) { are_kept(old @pieces, times) }
  }

  var position = @root
  while position < @pieces.size {
    invariant @is_tree(task_count) and @root <= position <= @pieces.size
    invariant every times: Timetable {
      if are_kept(@pieces, times) { are_kept(old @pieces, times) }
    }

    decreases most_visits(@pieces[position..])

    if @pieces[position] is :tangle(group) and patterns.find_cut(group.after) is some(cut) {
      @split(position, group, cut, task_count)
    }

    position += 1
  }
}

// Replaces the tangle at this position by its two sides, which may be tangles themselves.
fn Shape.split(edit self, position: Size, group: Group, cut: Cut, task_count: ProofOnly<Size>) {
  proved require @is_tree(task_count), cut.suits(group.after)
  proved require @root <= position < @pieces.size
    and @pieces[position] is :tangle(held)
    and identical(held, group)

  claim @is_tree(task_count)
  claim every times: Timetable {
    if are_kept(@pieces, times) { are_kept(old @pieces, times) }
  }

  claim position < @pieces.size
    and most_visits(@pieces[position + 1..]) < most_visits((old @pieces)[position..])

  first_side = group.only(cut.sides, 0)
  second_side = group.only(cut.sides, 1)
  spec sides = (first_side, second_side)
  prove first_side.members.size + second_side.members.size == group.members.size
  proof sets_share_out(group, cut.sides)
  prove every member: Size {
    first_side.members.count_of(member) + second_side.members.count_of(member)
      == group.members.count_of(member)
  }

  first = @piece_for(first_side)
  second = @piece_for(second_side)
  spec grown = @pieces
  prove most_visits(grown[position + 1..])
    == most_visits((old @pieces)[position + 1..]) + group.members.size - 2
  @pieces[position] = Piece.of(cut.joint, first, second)
  prove every member: Size {
    spare_count(@pieces, member)
      == spare_count(grown, member)
        + group.members.count_of(member)
        - Int(member == first)
        - Int(member == second)
  }

  prove every times: Timetable {
    if are_kept(@pieces, times) { are_kept(old @pieces, times) }
  } by {
    prove @pieces[position].is_kept(times, times.at(position))
    side_keeps_links(group, sides.0, cut.sides, 0, times, times.at(first))
    side_keeps_links(group, sides.1, cut.sides, 1, times, times.at(second))
    prove group.fits(times, times.at(position))
  }
}

fn Shape.piece_for(edit self, take group: Group) -> Size {
  claim if group.members is [only] {
    result == only and identical(@pieces, old @pieces)
  } else {
    result == old @pieces.size and identical(@pieces, old @pieces + [Piece.tangle(group)])
  }

  claim every position: Size {
    spare_count(@pieces, position) - Int(position == result)
      == spare_count(old @pieces, position) - group.members.count_of(position)
  }

  if group.members is [only] { only } else { @add(:tangle(group)) }
}

// The part of the group with just one set's nodes.
fn Group.only(self, partition: Partition, set: Size) -> Group {
  proved require partition.set_of.size == @members.size, set < partition.sets.size

  claim @is_side(result, partition, set) and every member in result.members { @members.has(member) }
  claim every position: Size {
    @count_in_sets(partition, set + 1, position)
      == @count_in_sets(partition, set, position) + result.members.count_of(position)
  }

  Group {
    members: @members_in(partition, set),
    after: partition.sets[set].map(node => partition.places_in(set, @after[node])),
  }
}

// The claims above are written in terms of these definitions.

// The first pieces are the tasks. Every piece but the root is held just once, by one above it.
pub spec fn Shape.is_tree(self, task_count: Int) -> Bool {
  @root < @pieces.size
    and task_count <= @pieces.size
    and (every position: Size { spare_count(@pieces, position) == Int(position == @root) })
    and every position, piece in @pieces {
      (if piece is :task(task) {
        task == position and task < task_count
      } else {
        position >= task_count
      })
        and every member in piece.held() {
          member < min(position, @root)
            or (piece is not :tangle(_) and @root <= position < member < @pieces.size)
        }
    }
}

// Any times that keep to the pieces keep these links too.
pub spec fn Shape.implies(self, after: [List<Size>]) -> Bool {
  every times: Timetable {
    if are_kept(@pieces, times) { times.keeps(after) }
  }
}

// Where a piece comes in `top_down`.
pub spec fn Shape.rank(self, position: Int) -> Int {
  if position >= @root { position - @root } else { @pieces.size - 1 - position }
}

pub spec fn Piece.held(self) -> [Size] {
  match self {
    :nothing | :task(_) => []
    :chain(a, b) | :branches(a, b) => [a, b]
    :tangle(group) => group.members
  }
}

// The links among the piece's members.
pub spec fn Piece.links(self) -> [List<Size>] {
  claim result.size == @held().size

  match self {
    :nothing | :task(_) => []
    :chain(_, _) => [[], [0]]
    :branches(_, _) => [[], []]
    :tangle(group) => group.after
  }
}

// The members' amounts, out of a list that has one for every piece.
pub spec fn Piece.parts_of(self, amounts: [Int]) -> [Int] {
  @held().map(member => amounts.get(member) else 0)
}

// If the members take these days, the piece can meet the deadline.
pub spec fn Piece.fits_in(self, days: [Int], deadline: Int) -> Bool {
  any starts: List<Int> { links.is_schedule(@links(), days, starts, deadline) }
}

pub spec fn are_kept(pieces: [Piece], times: Timetable) -> Bool {
  every position, piece in pieces { piece.is_kept(times, times.at(position)) }
}

// The piece's members lie within its window, in the order that it asks for.
pub spec fn Piece.is_kept(self, times: Timetable, window: Window) -> Bool {
  match self {
    :nothing | :task(_) => true
    :chain(a, b) => window.holds(times.at(a))
      and window.holds(times.at(b))
      and times.at(a).end <= times.at(b).start
    :branches(a, b) => window.holds(times.at(a)) and window.holds(times.at(b))
    :tangle(group) => group.fits(times, window)
  }
}

spec fn Group.fits(self, times: Timetable, window: Window) -> Bool {
  @is_kept(times) and every member in @members { window.holds(times.at(member)) }
}

spec fn Group.is_kept(self, times: Timetable) -> Bool {
  every node, needs in @after {
    every need in needs {
      times.at(@members[need]).end <= times.at(@members[node]).start
    }
  }
}

spec fn holder_count(pieces: [Piece], position: Size) -> Int {
  pieces.sum(piece => piece.held().count_of(position))
}

// This is 1 for a piece that none holds, and 0 for one that's held once.
spec fn spare_count(pieces: [Piece], position: Size) -> Int {
  Int(position < pieces.size) - holder_count(pieces, position)
}

// Takes a network apart into chains, parallel branches and the tangles that are neither.
//
// Nothing here recurses, since branches can nest as deep as a project is long.
import ./links { Links, are_ordered }
import ./partition { Partition }
import ./patterns { Cut, Joint }

// A task, or a group of pieces, which it names by their positions in a Shape.
pub type Piece = nothing | task(Size) | chain(Size, Size) | branches(Size, Size) | tangle(Group)

// Pieces, and the essential links among them by their positions in `members`.
pub type Group { pub readonly members: List<Size>, pub readonly after: Links }
  claim @after.size == @members.size and are_ordered(@after)

// A tree of pieces, in which every task appears once.
pub type Shape { pub readonly pieces: List<Piece>, pub readonly root: Size }

// `after` has to hold only essential links.
pub fn Shape.of(after: Links) -> Shape {
  proved require are_ordered(after)

  if after.is_empty() { return Shape { pieces: [:nothing], root: 0 } }
  var shape = Shape { pieces: List.filled_by(after.size, task => Piece.task(task)), root: 0 }
  remainder = shape.collapse(Group { members: List.filled_by(after.size, task => task), after })
  shape.divide(remainder)
  shape
}

fn Piece.of(joint: Joint, first: Size, second: Size) -> Piece {
  match joint {
    :chain => :chain(first, second)
    :branches => :branches(first, second)
  }
}

pub fn Piece.members(self) -> List<Size> {
  match self {
    :nothing | :task(_) => []
    :chain(a, b) | :branches(a, b) => [a, b]
    :tangle(group) => group.members
  }
}

// The positions of the pieces, each before those that it holds. Those past the root were made from
// the outside in, and those before it from the inside out.
pub fn Shape.top_down(self) -> List<Size> {
  size = @pieces.size
  List.filled_by(
    size,
    rank => Size(if @root + rank < size { @root + rank } else { size - 1 - rank }),
  )
}

fn Shape.add(edit self, take piece: Piece) -> Size {
  @pieces.push(piece)
  @pieces.size - 1
}

// Joins pieces in a balanced tree, which keeps most of their tables small.
fn Shape.join(edit self, take members: List<Size>, joint: Joint) -> Size {
  var level = members
  while level.size > 1 { level = @join_pairs(level, joint) }
  level[0]
}

fn Shape.join_pairs(edit self, members: [Size], joint: Joint) -> List<Size> {
  var joined = List<Size>()
  for pair in 0..members.size / 2 {
    joined.push(@add(Piece.of(joint, members[2 * pair], members[2 * pair + 1])))
  }

  if members.size % 2 == 1 { joined.push(members[members.size - 1]) }
  joined
}

// Merges chains and parallel branches from the inside out, until none is left.
fn Shape.collapse(edit self, take group: Group) -> Group {
  var rest = group
  loop {
    size = rest.members.size
    rest = @merge(rest, patterns.chains_in(rest.after), :chain)
    rest = @merge(rest, patterns.twins_in(rest.after), :branches)
    if rest.members.size == size { return rest }
  }
}

// Replaces each set of nodes by one piece.
fn Shape.merge(edit self, group: Group, partition: Partition, joint: Joint) -> Group {
  proved require patterns.can_merge(partition, group.after, joint)

  var members = List<Size>()
  for nodes in partition.sets {
    members.push(@join(nodes.map(node => group.members[node]), joint))
  }

  Group { members, after: partition.sets.map(nodes => partition.sets_of(group.after[nodes[0]])) }
}

// Splits a group from the outside in, wherever its parts are independent or one wholly follows
// another. Tangles that can be solved apart then add their work together instead of multiplying it.
fn Shape.divide(edit self, take whole: Group) {
  @root = @piece_for(whole)
  var position = @root
  while position < @pieces.size {
    if @pieces[position] is :tangle(group) and patterns.find_cut(group.after) is some(cut) {
      @split(position, group, cut)
    }

    position += 1
  }
}

// Replaces the tangle at this position by its two sides, which may be tangles themselves.
fn Shape.split(edit self, position: Size, group: Group, cut: Cut) {
  proved require cut.suits(group.after)

  first = @piece_for(group.only(cut.sides, 0))
  second = @piece_for(group.only(cut.sides, 1))
  @pieces[position] = Piece.of(cut.joint, first, second)
}

fn Shape.piece_for(edit self, take group: Group) -> Size {
  if group.members is [only] { only } else { @add(:tangle(group)) }
}

// The part of the group with just one set's nodes.
fn Group.only(self, partition: Partition, set: Size) -> Group {
  proved require partition.set_of.size == @members.size

  nodes = partition.sets[set]
  Group {
    members: nodes.map(node => @members[node]),
    after: nodes.map(node => partition.places_in(set, @after[node])),
  }
}

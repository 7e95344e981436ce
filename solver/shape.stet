// Takes a network apart into chains, parallel branches and the tangles that are neither.
//
// Nothing here recurses, since branches can nest as deep as a project is long.
import ./links { Links }

// A task, or a group of pieces, which it names by their positions in a Shape.
pub type Piece = nothing | task(Size) | chain(Size, Size) | branches(Size, Size) | tangle(Group)

// Pieces, and the essential links among them by their positions in `members`.
pub data Group { members: List<Size>, after: Links }

// A tree of pieces, in which every task appears once.
pub type Shape { pub readonly pieces: List<Piece>, pub readonly root: Size }

type Joint = chain | branches

// `after` has to hold only essential links.
pub fn Shape.of(after: Links) -> Shape {
  if after.is_empty() { return Shape { pieces: [:nothing], root: 0 } }
  var shape = Shape { pieces: List.filled_by(after.size, task => Piece.task(task)), root: 0 }
  remainder = shape.collapse(Group { members: List.filled_by(after.size, task => task), after })
  shape.root = shape.divide(remainder)
  shape
}

pub fn Piece.members(self) -> List<Size> {
  match self {
    :nothing | :task(_) => []
    :chain(a, b) | :branches(a, b) => [a, b]
    :tangle(group) => group.members
  }
}

// The positions of the pieces, each before those that it holds.
pub fn Shape.top_down(self) -> List<Size> {
  var order: List<Size> = [@root], done = 0
  while done < order.size {
    order.append(@pieces[order[done]].members())
    done += 1
  }

  order
}

fn Shape.add(edit self, take piece: Piece) -> Size {
  @pieces.push(piece)
  @pieces.size - 1
}

// Joins pieces in a balanced tree, which keeps most of their tables small.
fn Shape.join(edit self, take members: List<Size>, joint: Joint) -> Size {
  var level = members
  while level.size > 1 {
    var joined = List<Size>()
    for pair in level.chunks(2) {
      joined.push(match (pair, joint) {
        ([a, b], :chain) => @add(:chain(a, b))
        ([a, b], :branches) => @add(:branches(a, b))
        else => pair[0]
      })
    }

    level = joined
  }

  level[0]
}

// Merges chains and parallel branches from the inside out, until none is left.
fn Shape.collapse(edit self, take group: Group) -> Group {
  var rest = group
  loop {
    size = rest.members.size
    rest = @merge(rest, chains_in(rest.after), :chain)
    rest = @merge(rest, twins_in(rest.after), :branches)
    if rest.members.size == size { return rest }
  }
}

// Replaces each set of nodes by one piece. The sets are in order of their first nodes.
fn Shape.merge(edit self, group: Group, sets: [List<Size>], joint: Joint) -> Group {
  var set_of = List<Size>.filled(group.members.size, 0)
  var merged = Group { members: [], after: [] }
  for index, nodes in sets {
    for node in nodes { set_of[node] = index }
    merged.members.push(@join(nodes.map(node => group.members[node]), joint))
    var needs = group.after[nodes[0]].map(need => set_of[need])
    needs.sort()
    needs.dedup()
    merged.after.push(needs)
  }

  merged
}

// Sorts the nodes into runs in which each is the only link to and from the next.
fn chains_in(after: Links) -> List<List<Size>> {
  next = links.followers(after)
  var chains = List<List<Size>>(), chain_of = List<Size>()
  for node, needs in after {
    if needs is [need] and next[need].size == 1 {
      chain_of.push(chain_of[need])
      chains[chain_of[need]].push(node)
    } else {
      chain_of.push(chains.size)
      chains.push([node])
    }
  }

  chains
}

// Sorts the nodes into sets that have the same links.
fn twins_in(after: Links) -> List<List<Size>> {
  var twins = Map<(List<Size>, List<Size>), List<Size>>()
  for node, next in links.followers(after) {
    twins.get_or_insert((after[node], next), []).push(node)
  }

  twins.values()
}

// Splits a group from the outside in, wherever its parts are independent or one wholly follows
// another. Tangles that can be solved apart then add their work together instead of multiplying it.
fn Shape.divide(edit self, take whole: Group) -> Size {
  var pending = List<(Size, Group)>()
  root = @reserve(whole, edit pending)
  while pending.pop() is some((position, group)) {
    var joint = Joint.branches, sets = components_in(group.after)
    if sets.size == 1 { (joint, sets) = (:chain, stages_in(group.after)) }
    if sets.size == 1 {
      @pieces[position] = :tangle(group)
      continue
    }

    var members = List<Size>()
    for nodes in sets { members.push(@reserve(group.only(nodes), edit pending)) }
    joined = @join(members, joint)
    @pieces[position] = @pieces[joined]
  }

  root
}

// Returns the position that a group's piece will have once it has been divided.
fn Shape.reserve(edit self, take group: Group, edit pending: List<(Size, Group)>) -> Size {
  if group.members is [only] { return only }
  position = @add(:nothing)
  pending.push((position, group))
  position
}

// The part of the group with just these nodes, which are in ascending order.
fn Group.only(self, nodes: [Size]) -> Group {
  positions = Map.of_pairs(List.filled_by(nodes.size, index => (nodes[index], Size(index))))
  Group {
    members: nodes.map(node => @members[node]),
    after: nodes.map(node => @after[node].filter_map(need => positions.get(need))),
  }
}

fn components_in(after: Links) -> List<List<Size>> {
  components = links.as_graph(after).connected_components()
  List.filled_by(components.count, index => components.members(index).map(node => Size(node)))
}

// Cuts the nodes wherever all those so far have to end before any of the rest can start. That's
// where each of the last nodes so far is linked to each of the first of the rest.
fn stages_in(after: Links) -> List<List<Size>> {
  next = links.followers(after)
  var waits_for = after.map(needs => needs.size), is_last = List.filled(after.size, false)
  var last_count = 0, first_count = waits_for.count(count => count == 0)

  // The links that cross the cut, those of them that leave a last node, and those that reach a
  // first one.
  var crossing = 0, from_last = 0, to_first = 0
  var stages = List<List<Size>>()
  for node, needs in after {
    complete = last_count * first_count
    if crossing == complete and from_last == complete and to_first == complete { stages.push([]) }
    stages[stages.size - 1].push(node)

    crossing += next[node].size - needs.size
    first_count -= 1
    to_first -= needs.size
    for need in needs {
      if not replace(edit is_last[need], false) { continue }
      last_count -= 1
      from_last -= next[need].size
    }

    is_last[node] = true
    last_count += 1
    from_last += next[node].size
    for follower in next[node] {
      waits_for[follower] -= 1
      if waits_for[follower] > 0 { continue }
      first_count += 1
      to_first += after[follower].size
    }
  }

  stages
}

// Finds the tasks that can still be collapsed into one table, in a network that has dates.
import ./network { Dates, Network }
import ./partition { Partition }
import ./shape { Piece, Shape }

// Puts each task that has a date in a set of its own, and the rest in a few large ones. Any task
// outside a set comes before all of it, after all of it or beside all of it, so treating the set as
// one task rules out no plan. `network.after` has to hold only essential links.
pub fn between_dates(network: Network) -> Partition {
  claim result.set_of.size == network.after.size

  shape = Shape.of(network.after)
  counts = dated_counts(network, shape)

  // A long chain, or a wide set of branches, is a tree of pairs. A key has the top of that tree,
  // and for a chain, how many of its dated tasks come first.
  var keys = List.filled_by(shape.pieces.size, position => (position, 0))
  for position in shape.top_down() {
    piece = shape.pieces[position]
    var key = keys[position]
    for member in piece.members() {
      is_collapsible = counts[position] == 0 or (counts[member] == 0 and piece is not :tangle(_))
      if is_collapsible or have_same_joint(piece, shape.pieces[member]) { keys[member] = key }
      if piece is :chain(_, _) { key.1 += counts[member] }
    }
  }

  Partition.by(keys[..network.after.size])
}

// How many tasks with dates each piece holds.
fn dated_counts(network: Network, shape: Shape) -> List<Int> {
  var counts = List.filled(shape.pieces.size, 0)
  for position in reverse shape.top_down() {
    counts[position] = match shape.pieces[position] {
      :task(task) => Int(network.dates[task] != Dates {})
      else => shape.pieces[position].members().sum(member => counts[member])
    }
  }

  counts
}

fn have_same_joint(a: Piece, b: Piece) -> Bool {
  (a, b) is (:chain(_, _), :chain(_, _)) | (:branches(_, _), :branches(_, _))
}

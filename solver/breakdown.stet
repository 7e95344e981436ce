// Builds a table for each piece of a network, from single tasks up to the whole, and turns a row of
// the whole back into a way for each task.
import ./network { Network, Row }
import ./search
import ./shape { Group, Shape }
import ./table { Table }

// What's known about a piece. Every row of `found` can be had, and nothing does better than the
// floor.
type Tables {
  found: Table,

  // None if `found` is known to be the true table, and so is its own floor. To save memory, it's
  // also dropped once the piece that holds this one has its tables.
  lower: Table? = none,

  // For a tangle, which row of each member's table goes into each row of `found`.
  picks: List<List<Size>> = [],
}

pub type Breakdown { shape: Shape, tables: List<Tables?> }

// `network.after` has to hold only essential links.
pub fn Breakdown.new(network: Network, effort: Int, resolution: Int) -> Breakdown {
  proved require network.is_valid()

  shape = Shape.of(network.after)
  var breakdown = Breakdown { shape, tables: List.filled(shape.pieces.size, none) }
  for position in reverse shape.top_down() {
    breakdown.tables[position] = match shape.pieces[position] {
      :nothing => Tables { found: Table.of([Row { days: 0, cost: 0 }]) }
      :task(task) => Tables { found: Table.of(network.ways[task]) }
      :chain(a, b) => in_turn(breakdown.of(a), breakdown.of(b), resolution)
      :branches(a, b) => side_by_side(breakdown.of(a), breakdown.of(b))
      :tangle(group) => breakdown.untangle(group, effort, resolution)
    }

    for member in shape.pieces[position].members() {
      if edit breakdown.tables[member] is some(tables) { tables.lower = none }
    }
  }

  breakdown
}

fn Breakdown.of(self, position: Size) -> read Tables {
  @tables[position] else panic("a piece's tables are built before those of the piece that holds it")
}

pub fn Breakdown.found(self) -> read Table { @of(@shape.root).found }
pub fn Breakdown.floor(self) -> read Table { @of(@shape.root).floor() }

fn Tables.floor(self) -> read Table { @lower else @found }

fn Tables.between(take found: Table, take floor: Table) -> Tables {
  lower = if floor == found { none } else { some(floor) }
  Tables { found, lower }
}

fn in_turn(a: Tables, b: Tables, resolution: Int) -> Tables {
  found = table.in_turn(a.found, b.found, resolution, :up)
  is_exact = a.lower is none and b.lower is none and table.fits_grid(a.found, b.found, resolution)
  if is_exact { return Tables { found } }
  Tables.between(found, table.in_turn(a.floor(), b.floor(), resolution, :down))
}

fn side_by_side(a: Tables, b: Tables) -> Tables {
  Tables.between(table.side_by_side(a.found, b.found), table.side_by_side(a.floor(), b.floor()))
}

fn Breakdown.untangle(self, group: Group, effort: Int, resolution: Int) -> Tables {
  found = Network { after: group.after, ways: group.members.map(member => @of(member).found.rows) }
  traced = search.trace_tradeoffs(found, effort, resolution)

  // The search's floor only covers the rows that it was given. If those were rounded up, the true
  // floor has to come from the rows that were rounded down.
  floor = if group.members.all(member => @of(member).lower is none) {
    traced.floor
  } else {
    ways = group.members.map(member => @of(member).floor().rows)
    search.trace_tradeoffs(Network { after: group.after, ways }, effort, resolution).floor
  }

  Tables { ..Tables.between(traced.found, floor), picks: traced.picks }
}

// A way for each task, at no more than `found` charges for the deadline. It takes the network that
// the breakdown was made from, and a deadline that's possible.
pub fn Breakdown.picks(self, network: Network, deadline: Int) -> List<Size> {
  var picks = List<Size>.filled(network.ways.size, 0), allowed = List.filled(@tables.size, 0)
  allowed[@shape.root] = deadline
  for position in @shape.top_down() {
    days = allowed[position]
    tables = @of(position)
    row = table.position_within(tables.found.rows, days) else panic("a piece gets enough days")
    match @shape.pieces[position] {
      :nothing => {}
      :task(task) => {
        picks[task] = network.ways[task].find(tables.found.rows[row])
          else panic("a task's rows come from its ways")
      }
      :chain(a, b) => {
        (first, second) = table.share_days(@of(a).found, @of(b).found, days)
        (allowed[a], allowed[b]) = (first.days, second.days)
      }
      :branches(a, b) => (allowed[a], allowed[b]) = (days, days)
      :tangle(group) => for index, member in group.members {
        allowed[member] = @of(member).found.rows[tables.picks[row][index]].days
      }
    }
  }

  picks
}

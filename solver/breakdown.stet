// Builds a table for each piece of a network, from single tasks up to the whole, and turns a row of
// the whole back into a way for each task.
part breakdown_lemmas

import ./links { Timetable }
import ./network { Network, Row }
import ./search
import ./shape { Group, Piece, Shape }
import ./table { Table }

// What's known about a piece. Every row of `found` can be had, and nothing does better than the
// floor.
type Tables {
  found: Table,

  // None if `found` is known to be the true table, and so is its own floor. To save memory, it's
  // also dropped once the piece that holds this one has its tables.
  separate_floor: Table? = none,

  // For a tangle, which row of each member's table goes into each row of `found`.
  picks: List<List<Size>> = [],

  // The network that those picks are for.
  searched: ProofOnly<Network> = proof_only(Network { after: [], ways: [], dates: [] }),
}

pub type Breakdown { shape: Shape, tables: List<Tables?> }

// `network.after` has to hold only essential links.
pub fn Breakdown.new(network: Network, effort: Int, resolution: Int) -> Breakdown {
  proved require network.after.size == network.ways.size, network.has_no_dates()

  claim result.is_sound(network)

  whole = Shape.of(network.after)
  var breakdown = Breakdown { shape: whole, tables: List.filled(whole.pieces.size, none) }
  for rank, position in reverse whole.top_down() {
    invariant identical(breakdown.shape, whole) and breakdown.is_built_from(network, rank)

    piece = whole.pieces[position]
    tables = breakdown.tables_for(network, piece, effort, resolution)
    spec before = breakdown
    breakdown.tables[position] = tables
    proof stay_built(breakdown, before, network)

    spec with_floors = breakdown
    breakdown.drop_floors(piece.members())
    proof stay_built(breakdown, with_floors, network)
  }

  breakdown
}

fn Breakdown.tables_for(
  self,
  network: Network,
  piece: Piece,
  effort: Int,
  resolution: Int,
) -> Tables {
  claim @backs(network, piece, result)

  match piece {
    :nothing => Tables { found: Table.of([Row { days: 0, cost: 0 }]) }
    :task(task) => Tables { found: Table.of(network.ways[task]) }
    :chain(a, b) => in_turn(@of(a), @of(b), resolution)
    :branches(a, b) => side_by_side(@of(a), @of(b))
    :tangle(group) => @untangle(group, effort, resolution)
  }
}

fn Breakdown.drop_floors(edit self, positions: [Size]) {
  claim @extends(old self) and (old self).extends(self)

  for position in positions {
    if edit @tables[position] is some(tables) { tables.separate_floor = none }
  }
}

fn Breakdown.of(self, position: Size) -> read Tables {
  @tables[position] else panic("a piece's tables are built before those of the piece that holds it")
}

pub fn Breakdown.found(self) -> read Table { @of(@shape.root).found }
pub fn Breakdown.floor(self) -> read Table { @of(@shape.root).floor() }

fn Tables.floor(self) -> read Table { @separate_floor else @found }

fn Tables.between(take found: Table, take floor: Table) -> Tables {
  separate_floor = if floor == found { none } else { some(floor) }
  Tables { found, separate_floor }
}

fn in_turn(a: Tables, b: Tables, resolution: Int) -> Tables {
  found = table.in_turn(a.found, b.found, resolution, :up)
  is_exact = a.separate_floor is none
    and b.separate_floor is none
    and table.fits_grid(a.found, b.found, resolution)
  if is_exact { return Tables { found } }
  Tables.between(found, table.in_turn(a.floor(), b.floor(), resolution, :down))
}

fn side_by_side(a: Tables, b: Tables) -> Tables {
  Tables.between(table.side_by_side(a.found, b.found), table.side_by_side(a.floor(), b.floor()))
}

fn Breakdown.untangle(self, group: Group, effort: Int, resolution: Int) -> Tables {
  claim result.searched.after == group.after and result.searched.ways.size == group.members.size
  claim every k, member in group.members {
    @rows_at(member).size > 0 and result.searched.ways[k] == @rows_at(member)
  }

  claim result.searched.achieves_each(result.picks, result.found.rows)

  tangle = Network.undated(group.after, group.members.map(member => @of(member).found.rows))
  floors = group.members.map(member => @of(member).floor().rows)
  traced = search.trace_with_floors(tangle, floors, effort, resolution)
  Tables {
    ..Tables.between(traced.found, traced.floor),
    picks: traced.picks,
    searched: proof_only(tangle),
  }
}

// A way for each task, at no more than `found` charges for the deadline.
pub fn Breakdown.picks(
  self,
  ways: [List<Row>],
  network: ProofOnly<Network>,
  deadline: Int,
) -> List<Size> {
  proved require ways == network.ways
  proved require @is_sound(network), @rows().size > 0 and @rows()[0].days <= deadline

  claim never panics
  claim terminates
  claim network.achieves(result, deadline, table.price(@rows(), deadline))

  allowed = @allowances(network, deadline)
  picks = List.filled_by(ways.size, task => @pick(ways, network, task, allowed[task]))
  proof picks_achieve(self, network, allowed, picks)
  picks
}

fn Breakdown.pick(
  self,
  ways: [List<Row>],
  network: ProofOnly<Network>,
  task: Size,
  days: Int,
) -> Size {
  proved require ways == network.ways
  proved require @is_sound(network), task < network.ways.size, @has_row(task, days)

  claim never panics
  claim network.ways[task].get(result) is some(way)
    and way.days <= days
    and way.cost == @price(task, days)

  row = @of(task).found.within(days) else never
  ways[task].find(row) else never
}

// How many days each piece may take, working down from the whole.
fn Breakdown.allowances(self, network: ProofOnly<Network>, deadline: Int) -> List<Int> {
  proved require @is_sound(network), @has_row(@shape.root, deadline)

  claim never panics
  claim terminates
  claim @has_shared(result, result.size) and result[@shape.root] == deadline

  var allowed = List.filled(@tables.size, deadline)
  for rank, position in @shape.top_down() {
    invariant @has_shared(allowed, rank) and allowed[@shape.root] == deadline

    proof if position != @shape.root {
      gets_enough_days(self, network.ways.size, allowed, position)
    }

    proof shape.owns_members(@shape, network.ways.size, position)
    members = @shape.pieces[position].members()
    shares = @shares(network, position, allowed[position])
    spec before = allowed
    for index, member in members {
      invariant every k in 0..index { allowed[members[k]] == shares[k] }

      allowed[member] = shares[index]
    }

    proof one_more_has_shared(self, network.ways.size, before, allowed, position, shares)
  }

  allowed
}

// How many of a piece's days each of its members may take.
fn Breakdown.shares(self, network: ProofOnly<Network>, position: Size, days: Int) -> List<Int> {
  proved require position < @shape.pieces.size,
    @is_built(network, position),
    @has_row(position, days)

  claim never panics
  claim terminates
  claim @is_fair(position, days, result)

  proof unfold @is_built(network, position)
  piece = @shape.pieces[position]
  tables = @of(position)
  row = tables.found.position_within(days) else never
  match piece {
    :nothing | :task(_) => {
      prove links.is_schedule(piece.links(), [], [], days)
      []
    }
    :chain(a, b) => {
      proof table.rows_are_ordered(@of(a).found)
      proof table.rows_are_ordered(@of(b).found)
      (first, second) = table.share_days(@of(a).found, @of(b).found, days)
      proof table.price_is_least(@of(a).found, first.days)
      proof table.price_is_least(@of(b).found, second.days)
      prove links.is_schedule(piece.links(), [first.days, second.days], [0, first.days], days)
      [first.days, second.days]
    }
    :branches(a, b) => {
      proof table.price_is_least(@of(a).found, days)
      proof table.price_is_least(@of(b).found, days)
      prove links.is_schedule(piece.links(), [days, days], [0, 0], days)
      [days, days]
    }
    :tangle(group) => {
      picks = tables.picks[row]
      prove tables.searched.achieves(picks, tables.found.rows[row].days, @price(position, days))
      shares = List.filled_by(picks.size, k => @of(group.members[k]).found.rows[picks[k]].days)
      prove shares == tables.searched.picked_days(picks)
      prove every k, member in group.members {
        @has_row(member, shares[k])
          and @price(member, shares[k]) <= tables.searched.picked_costs(picks)[k]
      } by {
        table.price_is_least(@of(member).found, shares[k])
      }

      shares
    }
  }
}

// The claims above are written in terms of these definitions.

// The rows of `found`.
pub spec fn Breakdown.rows(self) -> [Row] { @rows_at(@shape.root) }

pub spec fn Breakdown.floor_rows(self) -> [Row] {
  if @tables.get(@shape.root) is some(some(own)) {
    (own.separate_floor else own.found).rows
  } else {
    []
  }
}

// The shape has all of the network's tasks and links, no date is ignored, and every row of every
// table can be had.
pub spec fn Breakdown.is_sound(self, network: Network) -> Bool {
  network.after.size == network.ways.size
    and network.has_no_dates()
    and @shape.is_tree(network.ways.size)
    and @shape.implies(network.after)
    and @is_built_from(network, 0)
}

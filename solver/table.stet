// Tables of tradeoffs between days and cost, and how two of them combine.
import ./network { Row }

// Each row takes longer than the one before it, and costs less.
pub type Table { pub readonly rows: List<Row> }
  where rows.size > 0,
    every i in 1..rows.size {
      rows[i - 1].days < rows[i].days and rows[i - 1].cost > rows[i].cost
    }

Table is Equal

// Which way to move a duration that a table is too coarse to hold. Rounding up keeps every row
// achievable, and rounding down keeps every row a lower bound.
pub type Rounding = up | down

// Keeps the rows that no other row beats.
pub fn Table.of(rows: [Row]) -> Table {
  require rows.size > 0

  var kept = List<Row>()
  for row in rows.sorted_by(row => (row.days, row.cost)) { keep_if_cheaper(edit kept, row) }
  Table { rows: kept }
}

fn keep_if_cheaper(edit rows: List<Row>, row: Row) {
  if rows.last() is some(last) and last.cost <= row.cost { return }
  rows.push(row)
}

pub fn Table.fastest(self) -> Row { @rows[0] }
pub fn Table.cheapest(self) -> Row { @rows[@rows.size - 1] }

// The position of the cheapest of a table's rows that takes at most `days`.
pub fn position_within(rows: [Row], days: Int) -> Size? {
  Size.of(rows.partition_point(row => row.days <= days) - 1)
}

pub fn Table.within(self, days: Int) -> Row? { @rows[try position_within(@rows, days)] }

// The table for doing both at the same time.
pub fn side_by_side(a: Table, b: Table) -> Table {
  var rows = List<Row>(), i = a.rows.size - 1, j = b.rows.size - 1
  loop {
    days = max(a.rows[i].days, b.rows[j].days)
    rows.push(Row { days, cost: a.rows[i].cost + b.rows[j].cost })

    // To finish sooner, each side that takes the whole time has to speed up.
    if a.rows[i].days == days { i -= 1 }
    if b.rows[j].days == days { j -= 1 }
    if i < 0 or j < 0 { break }
  }

  rows.reverse()
  Table { rows }
}

// The table for doing one and then the other. A chain of n tasks can have 2^n tradeoffs, so where
// there are too many, durations are rounded to a grid of `resolution` steps. The fastest and the
// cheapest rows keep their days.
pub fn in_turn(a: Table, b: Table, resolution: Int, rounding: Rounding) -> Table {
  pair_count = a.rows.size * b.rows.size
  if not fits_grid(a, b, resolution) and pair_count / pairs_per_step <= resolution {
    exact = every_pair(a, b)
    if exact.rows.size <= resolution { return exact }
  }

  shortest = a.fastest().days + b.fastest().days
  longest = a.cheapest().days + b.cheapest().days
  step = shared_grain(a, b) * max(1, grain_count(a, b).ceil_div(resolution))
  var rows = List<Row>()
  for slot, cost in cheapest_sums(on_grid(a, step, rounding), on_grid(b, step, rounding)) {
    if cost == no_cost { continue }
    rows.push(Row { days: min(shortest + slot * step, longest), cost })
  }

  Table.of(rows)
}

// How many pairs of rows are worth sorting, for each step of the grid, to avoid rounding.
const pairs_per_step = 16

// Marks a slot of the grid that no pair of rows lands on.
const no_cost = Int.max_value()

// Whether the grid has a step for every total of days, so that `in_turn` never has to round.
pub fn fits_grid(a: Table, b: Table, resolution: Int) -> Bool { grain_count(a, b) <= resolution }

// How many grains lie between the fastest pair of rows and the slowest.
fn grain_count(a: Table, b: Table) -> Int {
  span = a.cheapest().days - a.fastest().days + (b.cheapest().days - b.fastest().days)
  span / shared_grain(a, b)
}

// The largest number that divides every difference in days within either table.
fn shared_grain(a: Table, b: Table) -> Int {
  var grain = 0
  for row in a.rows { grain = grain.gcd(row.days - a.fastest().days) }
  for row in b.rows { grain = grain.gcd(row.days - b.fastest().days) }
  max(grain, 1)
}

fn every_pair(a: Table, b: Table) -> Table {
  Table.of(a.rows.flat_map(x => b.rows.map(y => Row {
    days: x.days + y.days,
    cost: x.cost + y.cost,
  })))
}

// The table with its days counted in steps past its fastest row.
fn on_grid(source: Table, step: Int, rounding: Rounding) -> Table {
  Table.of(source.rows.map(row => {
    extra = row.days - source.fastest().days
    steps = match rounding {
      :up => extra.ceil_div(step)
      :down => extra / step
    }

    Row { days: steps, cost: row.cost }
  }))
}

// For each total of days, the least that a row of `a` and a row of `b` cost together.
fn cheapest_sums(a: Table, b: Table) -> List<Int> {
  var costs = List.filled(a.cheapest().days + b.cheapest().days + 1, no_cost)
  for x in a.rows {
    for y in b.rows {
      costs[x.days + y.days] = min(costs[x.days + y.days], x.cost + y.cost)
    }
  }

  costs
}

// The cheapest row of each table such that doing them in turn takes at most `days`. Finding them
// again when a plan is wanted saves keeping them for every row.
pub fn share_days(a: Table, b: Table, days: Int) -> (Row, Row) {
  require a.fastest().days + b.fastest().days <= days

  var best = (a.fastest(), b.fastest()), j = b.rows.size - 1
  for x in a.rows {
    while j >= 0 and x.days + b.rows[j].days > days { j -= 1 }
    if j < 0 { break }
    y = b.rows[j]
    if (x.cost + y.cost, x.days + y.days) < (best.0.cost + best.1.cost, best.0.days + best.1.days) {
      best = (x, y)
    }
  }

  best
}

// Tables of tradeoffs between days and cost, and how two of them combine.
import ./network { Row, max_total }

// Each row takes longer than the one before it, and costs less.
pub type Table { pub readonly rows: List<Row> }
  where rows.size > 0,
    every i in 1..rows.size {
      rows[i - 1].days < rows[i].days and rows[i - 1].cost > rows[i].cost
    },
    every row in rows {
      0 <= row.days <= max_total and -max_total <= row.cost <= max_total
    }

Table is Equal

// What to do with rows that are too close for a table to keep apart. Rounding up keeps one of them,
// so every row can be had. Rounding down takes the best of each, so every row is a lower bound.
pub type Rounding = up | down

// Keeps the rows that no other row beats.
pub fn Table.of(rows: [Row]) -> Table {
  require rows.size > 0

  claim every row in result.rows { rows.has(row) }

  var kept = List<Row>()
  for row in rows.sorted_by(row => (row.days, row.cost)) { keep_if_cheaper(edit kept, row) }

  Table { rows: kept }
}

// Takes rows that are already in a table's order.
pub fn Table.of_ordered(take rows: List<Row>) -> Table { Table { rows } }

// Just this many days, for nothing.
pub fn Table.fixed(days: Int) -> Table { Table { rows: [Row { days, cost: 0 }] } }

fn keep_if_cheaper(edit rows: List<Row>, row: Row) {
  if rows.last() is some(last) and last.cost <= row.cost { return }
  rows.push(row)
}

pub fn Table.fastest(self) -> Row { @rows[0] }
pub fn Table.cheapest(self) -> Row { @rows[@rows.size - 1] }

// The position of the cheapest of a table's rows that takes at most `days`.
pub fn position_within(rows: [Row], days: Int) -> Size? {
  Size.of(rows.partition_point(row => row.days <= days) - 1)
}

pub fn Table.position_within(self, days: Int) -> Size? {
  claim (result is not none) == (@rows[0].days <= days)
  claim if result is some(best) {
    best < @rows.size and @rows[best].days <= days and @rows[best].cost == price(@rows, days)
  }

  position_within(@rows, days)
}

pub fn Table.within(self, days: Int) -> Row? { @rows[try @position_within(days)] }

// The fastest row that costs at most `budget`.
pub fn Table.fastest_for(self, budget: Int) -> Row? {
  claim if result is some(best) { @rows.has(best) and best.cost <= budget }
  claim every row in @rows {
    if row.cost <= budget { result is some(best) and best.days <= row.days }
  }

  proof rows_are_ordered(self)
  @rows.get(@rows.partition_point(row => row.cost > budget))
}

// The table for doing both at the same time.
pub fn side_by_side(a: Table, b: Table) -> Table {
  claim every row in result.rows { is_side_by_side(row, a.rows, b.rows) }

  var rows = List<Row>(), i = a.rows.size - 1, j = b.rows.size - 1
  loop {
    decreases i + j

    days = max(a.rows[i].days, b.rows[j].days)
    rows.push(Row { days, cost: a.rows[i].cost + b.rows[j].cost })

    // To finish sooner, each side that takes the whole time has to speed up.
    if a.rows[i].days == days { i -= 1 }
    if b.rows[j].days == days { j -= 1 }
    if i < 0 or j < 0 { break }
  }

  rows.reverse()
  Table { rows }
}

// The table for doing one and then the other. A chain of n tasks can have 2^n tradeoffs, so where
// there are too many, it keeps one for each of `resolution` steps of a grid. The least days and the
// least cost are never lost.
pub fn in_turn(a: Table, b: Table, resolution: Int, rounding: Rounding) -> Table {
  claim if rounding is :up {
    every row in result.rows { is_in_turn(row, a.rows, b.rows) }
  }

  pair_count = a.rows.size * b.rows.size
  if pair_count <= min(grain_count(a, b), resolution) { return every_pair(a, b) }
  if not fits_grid(a, b, resolution) and pair_count / pairs_per_step <= resolution {
    exact = every_pair(a, b)
    if exact.rows.size <= resolution { return exact }
  }

  step = shared_grain(a, b) * max(1, grain_count(a, b).ceil_div(resolution))
  first = on_grid(a, step, rounding)
  second = on_grid(b, step, rounding)
  var sums = List.filled(first[first.size - 1].0 + second[second.size - 1].0 + 1, no_row)
  for (i, x) in first {
    invariant if rounding is :up {
      every row in sums { row == no_row or is_in_turn(row, a.rows, b.rows) }
    }

    for (j, y) in second { absorb(edit sums[i + j], added(x, y), rounding) }
  }

  Table.of(sums.filter(row => row != no_row))
}

// How many pairs of rows are worth sorting, for each step of the grid, to avoid rounding.
const pairs_per_step = 16

// Marks a slot of the grid that no pair of rows lands on.
const no_row = Row { days: Int.max_value(), cost: Int.max_value() }

// Whether the grid has a step for every total of days, so that `in_turn` never has to round.
pub fn fits_grid(a: Table, b: Table, resolution: Int) -> Bool { grain_count(a, b) <= resolution }

// How many grains lie between the fastest pair of rows and the slowest.
fn grain_count(a: Table, b: Table) -> Int {
  span = a.cheapest().days - a.fastest().days + (b.cheapest().days - b.fastest().days)
  span / shared_grain(a, b)
}

// The largest number that divides every difference in days within either table.
fn shared_grain(a: Table, b: Table) -> Int {
  var grain = 0
  for row in a.rows { grain = grain.gcd(row.days - a.fastest().days) }
  for row in b.rows { grain = grain.gcd(row.days - b.fastest().days) }
  max(grain, 1)
}

fn added(x: Row, y: Row) -> Row { Row { days: x.days + y.days, cost: x.cost + y.cost } }

fn every_pair(a: Table, b: Table) -> Table {
  claim every row in result.rows { is_in_turn(row, a.rows, b.rows) }

  Table.of(a.rows.flat_map(x => b.rows.map(y => added(x, y))))
}

// One row for each slot of the grid that has any. Only the fastest row is in slot 0.
fn on_grid(source: Table, step: Int, rounding: Rounding) -> List<(Int, Row)> {
  claim if rounding is :up {
    every slot in result { source.rows.has(slot.1) }
  }

  var slots = List<(Int, Row)>()
  for row in source.rows {
    slot = (row.days - source.fastest().days).ceil_div(step)
    if slots.last()?.0 != slot { slots.push((slot, no_row)) }
    absorb(edit slots[slots.size - 1].1, row, rounding)
  }

  slots
}

// Makes one row stand for two that fall in the same slot. The row keeps real days, and not the
// slot's, or the error would grow with every level of nesting.
fn absorb(edit kept: Row, row: Row, rounding: Rounding) {
  match rounding {
    :up => if row.cost < kept.cost { kept = row }
    :down => kept = Row { days: min(kept.days, row.days), cost: min(kept.cost, row.cost) }
  }
}

// The cheapest row of each table such that doing them in turn takes at most `days`. Finding them
// again when a plan is wanted saves keeping them for every row.
pub fn share_days(a: Table, b: Table, days: Int) -> (Row, Row) {
  require a.fastest().days + b.fastest().days <= days

  claim never panics
  claim terminates
  claim a.rows.has(result.0) and b.rows.has(result.1) and result.0.days + result.1.days <= days
  claim none_is_cheaper(a.rows, b.rows, days, result.0.cost + result.1.cost)

  proof rows_are_ordered(a)
  proof rows_are_ordered(b)

  // Skipping b's slow rows at once matters where it has far more rows than a.
  var j: Int = b.position_within(days - a.fastest().days) else never
  var best = (a.fastest(), b.fastest())
  for i, x in a.rows {
    // `best` is the cheapest pair for the rows of a that have been tried.
    invariant none_is_cheaper(a.rows[..i], b.rows, days, best.0.cost + best.1.cost)
    invariant j == b.rows.size - 1 or a.rows[max(i - 1, 0)].days + b.rows[j + 1].days > days

    while j >= 0 and x.days + b.rows[j].days > days { j -= 1 }

    if j < 0 { break }
    y = b.rows[j]
    if (x.cost + y.cost, x.days + y.days) < (best.0.cost + best.1.cost, best.0.days + best.1.days) {
      best = (x, y)
    }
  }

  best
}

// The claims above are written in terms of these definitions.

// The cost of the last row that takes at most `days`.
pub spec fn price(rows: [Row], days: Int) -> Int {
  opaque

  rows.last_where(row => row.days <= days)?.cost else 0
}

pub spec fn is_in_turn(row: Row, first: [Row], second: [Row]) -> Bool {
  any x in first {
    any y in second { row.days == x.days + y.days and row.cost == x.cost + y.cost }
  }
}

pub spec fn is_side_by_side(row: Row, first: [Row], second: [Row]) -> Bool {
  any x in first {
    any y in second {
      row.days == max(x.days, y.days) and row.cost == x.cost + y.cost
    }
  }
}

// No two rows take at most `days` in turn for less than `cost`.
spec fn none_is_cheaper(first: [Row], second: [Row], days: Int, cost: Int) -> Bool {
  every x in first {
    every y in second { x.days + y.days > days or x.cost + y.cost >= cost }
  }
}

pub proof fn rows_are_ordered(source: Table) {
  claim every j in 0..source.rows.size {
    every i in 0..j {
      source.rows[i].days < source.rows[j].days and source.rows[i].cost > source.rows[j].cost
    }
  }
}

pub proof fn price_is_least(source: Table, days: Int) {
  claim every row in source.rows {
    if row.days <= days {
      source.rows[0].days <= days and price(source.rows, days) <= row.cost
    }
  }
}

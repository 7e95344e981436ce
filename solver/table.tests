import ./samples

type Pairs = List<(u8, i8)> where it.size > 0

fn table_of(pairs: [(u8, i8)], stretch: Int = 1) -> Table {
  Table.of(pairs.map(((days, cost)) => Row { days: Int(days) * stretch, cost }))
}

// The least cost of a row from each table, among the pairs that pass a test on their days.
fn least_cost(a: Table, b: Table, fits: fn(Int, Int) -> Bool) -> Int? {
  a.rows.flat_map(x => b.rows.filter(y => fits(x.days, y.days)).map(y => x.cost + y.cost)).min()
}

test "a table drops a row that another beats or equals" {
  expect table_of([(3, 5), (1, 9), (3, 4), (4, 4), (2, 9), (1, 9)]).rows
    == [Row { days: 1, cost: 9 }, Row { days: 3, cost: 4 }]
}

test "two tables combine into the cheapest pairs" (first: Pairs, second: Pairs) {
  a = table_of(first)
  b = table_of(second)
  both = side_by_side(a, b)
  chain = in_turn(a, b, 1000, :up)
  expect chain == in_turn(a, b, 1000, :down)
  for days in 0..=510 {
    expect both.within(days)?.cost == least_cost(a, b, (x, y) => x <= days and y <= days)
    expect chain.within(days)?.cost == least_cost(a, b, (x, y) => x + y <= days)
  }

  for row in chain.rows {
    (x, y) = share_days(a, b, row.days)
    expect row == Row { days: x.days + y.days, cost: x.cost + y.cost }
  }
}

test "a few long durations aren't rounded" (first: Pairs, second: Pairs) {
  a = table_of(first, 1_000_003)
  b = table_of(second, 999_983)
  expect in_turn(a, b, 1000, :up) == every_pair(a, b)
}

test "rounded tables lie on either side of the truth" (first: Pairs, second: Pairs, steps: u8) {
  a = table_of(first)
  b = table_of(second)
  exact = every_pair(a, b)
  above = in_turn(a, b, samples.low_resolution(steps, most: 8), :up)
  below = in_turn(a, b, samples.low_resolution(steps, most: 8), :down)
  expect above.fastest() == exact.fastest() and above.cheapest().cost == exact.cheapest().cost
  for row in above.rows {
    expect exact.within(row.days) is some(best) and best.cost <= row.cost
  }

  samples.expect_true_floor(below, exact)
}

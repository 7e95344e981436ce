import ./network { Dates }
import ./samples

type Layout = as_drawn | chain | two_chains

fn sample(seed: u32, layout: Layout, most_days: Int) -> Network {
  drawn = samples.random_tangle(seed, most_days)
  after = List.filled_by(drawn.ways.size, task => match layout {
    :as_drawn => drawn.after[task]
    :chain => if task < 1 { [] } else { [Size(task - 1)] }
    :two_chains => if task < 2 { [] } else { [Size(task - 2)] }
  })

  samples.with_dates(Network { ..drawn, after }, seed)
}

test "the table is the true one of the picks that keep the dates" (
  seed: u32,
  layout: Layout,
  is_huge: Bool,
) {
  network = sample(seed, layout, if is_huge { 1 << 55 } else { 9 })
  traced = trace_tradeoffs(network, network.ways, Int.max_value(), 10_000)
  expect traced.found == samples.true_table(network) and traced.floor == traced.found
  expect traced.picks.all(picks => samples.keeps_due_days(network, picks))
  expect traced.picks.map(picks => samples.outcome(network, picks)) == traced.found.rows
}

test "chains get their true table with no effort" (seed: u32) {
  network = sample(seed, :two_chains, 9)
  traced = trace_tradeoffs(network, network.ways, 0, 100)
  expect traced.found == samples.true_table(network) and traced.floor == traced.found
}

test "the floor holds for rows that the found tables lack" (seed: u32, layout: Layout, coarse: u8) {
  whole = sample(seed, layout, 100)
  thinned = Network { ..whole, ways: whole.ways.map(rows => copy rows.first_items(2)) }
  traced = trace_tradeoffs(thinned, whole.ways, 0, samples.low_resolution(coarse))
  exact = samples.true_table(whole)
  expect traced.found.fastest().days == exact.fastest().days
  expect traced.floor.fastest().days == exact.fastest().days
  samples.expect_true_floor(traced.floor, exact)
}

test "a task keeps its due day though the next waits for a later day" {
  ways: List<Row> = [Row { days: 2, cost: 5 }, Row { days: 4, cost: 0 }]
  dates: List<Dates> = [Dates { due: 3 }, Dates { not_before: 10 }]
  network = Network { after: [[], [0]], ways: [ways, ways], dates }
  expect trace_tradeoffs(network, network.ways, 0, 100).picks == [[0, 0], [0, 1]]
}

import ./samples

type Sizes = small | long_days | huge_costs | all_huge

fn sample(seed: u32, sizes: Sizes) -> Network {
  match sizes {
    :small => samples.random_tangle(seed)
    :long_days => samples.random_tangle(seed, most_days: 1 << 56)
    :huge_costs => samples.random_tangle(seed, most_cost: 1 << 56)
    :all_huge => samples.random_tangle(seed, 1 << 56, 1 << 56)
  }
}

test "with enough effort, the search finds the true table" (seed: u32, sizes: Sizes) {
  network = sample(seed, sizes)
  traced = trace_tradeoffs(network, Int.max_value(), 20)
  expect traced.found == samples.true_table(network)
  expect traced.floor == traced.found
  expect traced.picks.map(picks => samples.outcome(network, picks)) == traced.found.rows
}

test "a search that has to go depth first finds the true table" (
  seed: u32,
  sizes: Sizes,
  has_room: Bool,
) {
  network = sample(seed, sizes)
  var search = Search { ..Search(network), most_waiting: Int(has_room) }
  search.run(Int.max_value(), 20)
  expect search.frontier.to_table() == samples.true_table(network)
  expect search.floor() == search.frontier.to_table()
}

test "a search that's cut short has a true floor" (
  seed: u32,
  sizes: Sizes,
  effort: u8,
  coarse: u8,
) {
  network = sample(seed, sizes)
  var search = Search { ..Search(network), most_waiting: Int(seed) % 3 }
  search.run(samples.low_effort(effort), samples.low_resolution(coarse, most: 20))
  floor = search.floor()
  exact = samples.true_table(network)
  expect floor.fastest().days == exact.fastest().days
    and floor.cheapest().cost == exact.cheapest().cost
  samples.expect_true_floor(floor, exact)
}

test "with dates, the search finds the true table of the picks that keep them" (
  seed: u32,
  sizes: Sizes,
) {
  network = samples.with_dates(sample(seed, sizes), seed)
  traced = trace_tradeoffs(network, Int.max_value(), 20)
  expect traced.found == samples.true_table(network)
  expect traced.floor == traced.found
  expect traced.picks.all(picks => samples.keeps_due_days(network, picks))
}

test "with dates, a search that's cut short has a true floor" (
  seed: u32,
  sizes: Sizes,
  effort: u8,
  coarse: u8,
) {
  network = samples.with_dates(sample(seed, sizes), seed)
  traced =
    trace_tradeoffs(network, samples.low_effort(effort), samples.low_resolution(coarse, most: 20))
  exact = samples.true_table(network)
  expect traced.found.fastest().days == exact.fastest().days
  expect traced.floor.fastest().days == exact.fastest().days
  samples.expect_true_floor(traced.floor, exact)
}

test "a due day between two possible ends doesn't weaken the first bound" {
  ways: List<Row> = [Row { days: 7, cost: 10 }, Row { days: 14, cost: 0 }]
  network = Network {
    after: [[], []],
    ways: [ways, [Row { days: 14, cost: 0 }, Row { days: 21, cost: -1 }]],
    dates: [Dates { due: 13 }, Dates { due: Int.max_value() }],
  }

  expect tightened_dates(network, 7) == ([Dates { due: 7 }, Dates {}], 21)
  expect trace_tradeoffs(network, 0, 1).floor.cheapest().cost == 9
}

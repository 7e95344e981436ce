import random

import ./network { Dates, max_total }
import ./samples

test "half of a speed-up costs half as much" {
  network = Network.undated([[]], [[Row { days: 2, cost: 17 }, Row { days: 6, cost: 10 }]])
  var relaxation = Relaxation(network)
  relaxation.solve(all_ways(network), 6)
  expect relaxation.lower_bound() == 10
  relaxation.solve(all_ways(network), 4)
  expect relaxation.days_for(0) == 4
  expect relaxation.saving_by_mixing(0, 0) == relaxation.scale.units_per_coin / 2

  // No plan costs 13.5, since plans differ by multiples of 7.
  expect relaxation.lower_bound() == 17
}

test "a bound counts the hurrying that dates call for" {
  ways: List<Row> = [Row { days: 2, cost: 40 }, Row { days: 6, cost: 0 }]
  dates: List<Dates> = [Dates { not_before: 10, due: 12 }, Dates { not_before: 20 }]
  network = Network { after: [[], [0]], ways: [ways, ways], dates }
  var relaxation = Relaxation(network)
  relaxation.solve(all_ways(network), 26)
  expect relaxation.lower_bound() == 40
  relaxation.solve(all_ways(network), 22)
  expect relaxation.lower_bound() == 80
}

test "a way that lies above the line between two others isn't a corner" {
  ways = [(1, 20), (2, 19), (3, 4), (5, 0)].map(((days, cost)) => Row { days, cost })
  scale = Scale { cheapest: 0, coin: 1, units_per_coin: 1 }
  expect scale.corners(convex_hull(ways)).map(corner => (corner.days, corner.from_flow))
    == [(5, 0), (3, 2), (1, 8)]
}

test "rates that round to the same number share a corner" {
  hull = [(30, 0), (20, 5), (10, 17), (0, 35)].map(((days, cost)) => Row { days, cost })
  scale = Scale { cheapest: 0, coin: 1, units_per_coin: 1 }
  expect scale.corners(hull).map(corner => (corner.days, corner.from_flow)) == [(20, 0), (0, 1)]
}

test "a task's hull gives the least charge of all its ways" (seed: u32, is_huge: Bool) {
  most = if is_huge { 1 << 56 } else { 20 }
  network = samples.random_tangle(seed, most, most)
  var relaxation = Relaxation(network)
  for best in samples.true_table(network).rows {
    relaxation.solve(all_ways(network), best.days)
    for task, ways in relaxation.ways {
      expect ways.map(way => relaxation.charge(task, way)).min() == relaxation.least_charges[task]
    }
  }
}

test "no plan beats the bound, and no cheaper plan is ruled out" (seed: u32, is_huge: Bool) {
  network = if is_huge {
    samples.random_tangle(seed, 1 << 56, 1 << 56)
  } else {
    samples.random_tangle(seed)
  }

  var relaxation = Relaxation(network)
  table = samples.true_table(network)
  for best in table.rows {
    relaxation.solve(all_ways(network), best.days)
    expect table.cheapest().cost <= relaxation.lower_bound() <= best.cost
    dearest = table.fastest().cost
    if dearest == best.cost { continue }

    ranges = relaxation.ranges_under(dearest)
    for picks in samples.all_picks(network) {
      outcome = samples.outcome(network, picks)
      if outcome.days > best.days or outcome.cost >= dearest { continue }
      for task, pick in picks { expect ranges[task].fastest <= pick <= ranges[task].slowest }
    }
  }
}

// A tangle in which every due day is the soonest that its task can end.
fn tightly_due(edit rng: random.Rng) -> Network {
  var after = List<List<Size>>(), ways = List<List<Row>>(), dates = List<Dates>()
  for task in 0..rng.between(4, 8) {
    after.push(List.filled_by(task, need => Size(need)).filter(_ => rng.chance(0.4)))
    fast = Row { days: rng.between(1, 3), cost: rng.between(1, 9) }
    ways.push([fast, Row { days: fast.days + rng.between(1, 3), cost: 0 }])
    dates.push(Dates { not_before: if rng.chance(0.3) { rng.between(1, 5) } else { 0 } })
  }

  var network = Network { after, ways, dates }
  for task, end in network.soonest_ends() {
    if rng.chance(0.3) { network.dates[task].due = end }
  }

  network
}

test "a bound is the same however many answers came before it" {
  set_time_limit(120s)
  var rng = random.new(each(0..1_000))
  network = tightly_due(edit rng)
  soonest = network.shortest_length()

  // Finer units use up most of the spare room, so that a short run stands for a long search.
  var used = Relaxation(network)
  used.scale.units_per_coin *= 256
  for task, range in all_ways(network) { used.set_range(task, range) }

  for round in 1..=2_000 {
    ranges = network.ways.map(ways => Range { fastest: 0, slowest: rng.below(ways.size) })
    deadline = soonest + round % 2 * rng.below(8)
    used.solve(ranges, deadline)
    bound = used.lower_bound()
    if round % 75 > 0 { continue }

    var fresh = Relaxation(network)
    fresh.solve(ranges, deadline)
    expect bound == fresh.lower_bound()
  }
}

// A chain, and rounds of checks on its tasks that take no time. Each round is due sooner than the
// one before, and goes along the chain in either direction.
fn checked_chain(seed: Int, unit: Int) -> Network {
  var rng = random.new(seed)
  var after = List<List<Size>>(), ways = List<List<Row>>(), dates = List<Dates>()
  count = rng.between(20, 50)
  for task in 0..count {
    after.push(if task == 0 { [] } else { [Size(task - 1)] })
    cost = count - task + rng.below(2)
    ways.push([Row { days: 0, cost }, Row { days: unit, cost: 0 }])
    dates.push(Dates {})
  }

  for saved in 1..count {
    var checked = List.filled_by(count - saved, n => Size(saved + n))
    if rng.chance(0.8) { checked.reverse() }
    for task in checked {
      after.push([task])
      ways.push([Row { days: 0, cost: 0 }])
      dates.push(Dates { due: (task + 1 - saved) * unit })
    }
  }

  Network { after, ways, dates }
}

test "a bound is the same in any unit of time, however many due days there are" {
  seed = each(0..20)
  bounds = [1, max_total / 50].map(unit => {
    network = checked_chain(seed, unit)
    var relaxation = Relaxation(network)
    relaxation.solve(all_ways(network), 50 * unit)
    relaxation.lower_bound()
  })

  expect bounds[0] == bounds[1]
}

// Small random tangles, and their true tables, for the tests of the solver.
import random

import ./network { Dates, Network, Row }
import ./table { Table }

pub fn random_tangle(seed: Int, most_days: Int = 9, most_cost: Int = 40) -> Network {
  var rng = random.new(seed), after = List<List<Size>>(), tables = List<List<Row>>()
  for task in 0..rng.between(1, 7) {
    var needs = List<Size>(), ways = List<Row>()
    for need in 0..task {
      if rng.chance(0.4) { needs.push(need) }
    }

    for _ in 0..rng.between(1, 6) {
      ways.push(Row { days: rng.below(most_days), cost: rng.between(-most_cost, most_cost) })
    }

    after.push(needs)
    tables.push(Table.of(ways).rows)
  }

  Network.undated(after, tables)
}

// Gives some of the tasks dates, which their fastest ways keep.
pub fn with_dates(network: Network, seed: Int) -> Network {
  var rng = random.new(seed + 1), dated = copy network
  fastest = network.ways.map(ways => ways[0].days)
  slowest = network.ways.map(ways => ways[ways.size - 1].days)
  dated.dates = network.earliest_starts(slowest).map(start => {
    Dates { not_before: if rng.chance(0.3) { rng.below(start + 3) } else { 0 } }
  })

  earliest = dated.earliest_starts(fastest)
  for task, latest in dated.earliest_starts(slowest) {
    due = rng.between(earliest[task] + fastest[task], latest + slowest[task] + 1)
    if rng.chance(0.4) { dated.dates[task].due = due }
  }

  dated
}

pub fn all_picks(network: Network) -> List<List<Size>> {
  var choices: List<List<Size>> = [[]]
  for ways in network.ways {
    choices = choices.flat_map(picks => List.filled_by(ways.size, way => picks + [Size(way)]))
  }

  choices
}

pub fn outcome(network: Network, picks: [Size]) -> Row {
  Row { days: network.length(network.days_of(picks)), cost: network.cost_of(picks) }
}

pub fn keeps_due_days(network: Network, picks: [Size]) -> Bool {
  days = network.days_of(picks)
  for task, start in network.earliest_starts(days) {
    if network.dates[task].due is some(due) and start + days[task] > due { return false }
  }

  true
}

pub fn true_table(network: Network) -> Table {
  allowed = all_picks(network).filter(picks => keeps_due_days(network, picks))
  Table.of(allowed.map(picks => outcome(network, picks)))
}

// The floor has a bound for each row of the true table, and none is above that row's cost.
pub fn expect_true_floor(floor: Table, truth: Table) {
  for row in truth.rows {
    expect floor.within(row.days) is some(bound) and bound.cost <= row.cost
  }
}

// An effort that stops the search of a sample anywhere from its first branch to a few dozen in.
pub fn low_effort(drawn: u8) -> Int { Int(drawn) * 16 }

// A resolution from 1 to `most`.
pub fn low_resolution(drawn: u8, most: Int = 4) -> Int { Int(drawn) % most + 1 }

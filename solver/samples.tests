// Small random tangles, and their true tables, for the tests of the solver.
import random

import ./network { Network, Row }
import ./table { Table }

pub fn random_tangle(seed: Int, most_days: Int = 9, most_cost: Int = 40) -> Network {
  var rng = random.new(seed), network = Network { after: [], ways: [] }
  for task in 0..rng.between(1, 7) {
    var needs = List<Size>(), ways = List<Row>()
    for need in 0..task {
      if rng.chance(0.4) { needs.push(need) }
    }

    for _ in 0..rng.between(1, 6) {
      ways.push(Row { days: rng.below(most_days), cost: rng.between(-most_cost, most_cost) })
    }

    network.after.push(needs)
    network.ways.push(Table.of(ways).rows)
  }

  network
}

pub fn all_picks(network: Network) -> List<List<Size>> {
  var choices: List<List<Size>> = [[]]
  for ways in network.ways {
    choices = choices.flat_map(picks => List.filled_by(ways.size, way => picks + [Size(way)]))
  }

  choices
}

pub fn outcome(network: Network, picks: [Size]) -> Row {
  Row { days: network.length(network.days_of(picks)), cost: network.cost_of(picks) }
}

pub fn true_table(network: Network) -> Table {
  Table.of(all_picks(network).map(picks => outcome(network, picks)))
}

// Buildings of 20 floors with 15 trades on each, which the default effort doesn't solve exactly. No
// plain method could either, so they're priced in such a way that their least costs are known.
import random

import sooner { Limits, Project, Task, Way }

import ./bounds

const floor_count = 20
const trade_count = 15

// A task's wave is its floor plus its trade. Every route through the building has one task of each.
const wave_count = floor_count + trade_count - 1

// A trade waits for the one before it on its floor, and for itself on the floor below.
fn building(ways_for: fn(Int, Int) -> List<Way>) -> List<Task> {
  var tasks = List<Task>()
  for floor in 0..floor_count {
    for trade in 0..trade_count {
      var task = Task { name: "{floor}/{trade}", ways: ways_for(floor, trade) }
      if floor > 0 { task.after.push("{floor - 1}/{trade}") }
      if trade > 0 { task.after.push("{floor}/{trade - 1}") }
      tasks.push(task)
    }
  }

  tasks
}

// How many of some random routes, from the first task to the last, pass each floor and trade.
fn random_traffic(route_count: Int, edit rng: random.Rng) -> List<List<Int>> {
  var traffic = List.filled(floor_count, List.filled(trade_count, 0))
  for _ in 0..route_count {
    var floor = 0, trade = 0
    for _ in 0..wave_count {
      traffic[floor][trade] += 1
      goes_up = trade == trade_count - 1 or (floor < floor_count - 1 and rng.chance(0.57))
      if goes_up { floor += 1 } else { trade += 1 }
    }
  }

  traffic
}

// Three paces for a wave, each with a fee that's higher for the faster.
fn random_paces(edit rng: random.Rng) -> List<Way> {
  var paces: List<Way> = [Way { days: rng.between(12, 16), cost: 0 }]
  for n in 0..2 {
    days = paces[n].days - rng.between(2, 5)
    paces.push(Way { days, cost: paces[n].cost + rng.between(1, 2000) })
  }

  paces
}

// The least fees for each total of one pace from every wave, unless a shorter total has lower ones.
fn least_fees(paces: [List<Way>]) -> List<(Int, Int)> {
  var totals: List<(Int, Int)> = [(0, 0)]
  for wave in paces {
    sums = totals.flat_map(((days, fees)) => wave.map(pace => (days + pace.days, fees + pace.cost)))
    totals = []
    for sum in sums.sorted() {
      if totals.all(shorter => sum.1 < shorter.1) { totals.push(sum) }
    }
  }

  totals
}

// A building, and the least cost for most of its deadlines. Its costs have two parts.
// - For each day under 20, a way costs 1 for each route that passes its task. No route may take
//   longer than the deadline, so each pays at least 20 a wave, less the deadline.
// - The tasks on one more route pay their paces' fees, which come to at least `least_fees`.
// Every task offers its wave's paces, and if they all keep in step, both parts are at their least.
fn priced_building(seed: Int) -> (Project, Map<Int, Int>) {
  route_count = 200
  var rng = random.new(seed)
  traffic = random_traffic(route_count, edit rng)
  paces = List.filled_by(wave_count, _ => random_paces(edit rng))
  tasks = building((floor, trade) => {
    var ways = copy paces[floor + trade]
    pays_fees = trade == 0 or floor == floor_count - 1
    if not pays_fees {
      for edit way in ways { way.cost = 0 }

      // A way that's out of step leads the search astray.
      ways.push(Way { days: rng.between(2, 18), cost: 0 })
    }

    for edit way in ways { way.cost += traffic[floor][trade] * (20 - way.days) }
    ways
  })

  truth = Map.of(least_fees(paces), ((days, fees)) => {
    (days, route_count * (20 * wave_count - days) + fees)
  })

  (Project(tasks), truth)
}

test "a building that uses up the default effort gets true bounds" {
  set_time_limit(120s)
  (project, truth) = priced_building(0)
  tradeoffs = project.solve()
  expect truth.size > 200
  expect bounds.expect_honest(tradeoffs, truth) > 0

  // A bound that was far too low would be true, but no use to a planner.
  for deadline, least in truth {
    plan = tradeoffs.plan(deadline)
    expect plan.cost - plan.lower_bound <= least / 100
  }
}

test "a building gets true bounds under tighter limits" {
  set_time_limit(120s)
  (project, truth) = priced_building(each(1..4))
  limits = Limits { effort: each(0, 20_000_000), resolution: each(7, 10_000) }
  expect bounds.expect_honest(project.solve(limits), truth) > 0
}

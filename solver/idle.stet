// Finds the dates that rule out no choice of ways, so that they needn't be solved for.
part idle_lemmas

import ./network { Dates, Network, fastest_days, max_total, slowest_days }

// Each task's dates, without those that are idle. A not-before day is idle if the task couldn't
// start sooner anyway. A due day is idle if even the slowest ways keep it, or if a task that waits
// for this one is due no later.
//
// This comes before the tasks are grouped, since any date that's left keeps its task from being
// collapsed. The search's `tightened_dates` drops more due days, but too late to help with that.
pub fn needed_dates(network: Network) -> List<Dates> {
  proved require network.is_valid()

  claim Network { ..network, dates: result }.is_valid()
  claim keeps_dates_of(Network { ..network, dates: result }, network)

  fastest = network.ways.map(ways => fastest_days(ways))
  slowest = network.ways.map(ways => slowest_days(ways))
  fastest_starts = network.earliest_starts(fastest)
  slowest_starts = network.earliest_starts(slowest)
  later_dues = dues_of_followers(network)
  needed = List.filled_by(network.ways.size, task => {
    var dates = network.dates[task]
    if network.after[task].any(need => fastest_starts[need] + fastest[need] >= dates.not_before) {
      dates.not_before = 0
    }

    sure_end = min(slowest_starts[task] + slowest[task], later_dues[task])
    if dates.due is some(due) and due >= sure_end { dates.due = none }
    dates
  })

  proof idle_dates_are_kept(
    Network { ..network, dates: needed },
    network,
    fastest,
    fastest_starts,
    slowest,
    slowest_starts,
    later_dues,
  )
  needed
}

// For each task, the first due day of those that wait for it, directly or through others. It's the
// largest Int if they have none.
fn dues_of_followers(network: Network) -> List<Int> {
  claim are_followers_dues(network, result)

  var dues = List.filled(network.after.size, Int.max_value())
  for task, needs in reverse network.after {
    invariant are_followers_dues(network, dues)

    due = network.last_day(task, dues[task])
    for need in needs {
      invariant are_followers_dues(network, dues) and due == network.last_day(task, dues[task])

      prove need < task and network.after[task].has(need)
      dues[need] = min(dues[need], due)
    }
  }

  dues
}

// The claims above are written in terms of these definitions.

// Any picks that can meet a deadline with just the needed dates can meet it with all of them.
pub spec fn keeps_dates_of(needed: Network, network: Network) -> Bool {
  needed.ways == network.ways and every picks: List<Size>, deadline: Int {
    if needed.can_meet(picks, deadline) { network.can_meet(picks, deadline) }
  }
}

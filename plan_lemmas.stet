// Why what's proved of a numbered network holds for the caller's own tasks.
part of sooner

proof fn later_is_possible(tasks: [Task], soonest: Int, deadline: Int) {
  require is_soonest(tasks, soonest)
  claim is_possible(tasks, deadline) == (deadline >= soonest)
}

proof fn schedules_agree(
  network: Network,
  tasks: [Task],
  days: [Int],
  starts: [Int],
  deadline: Int,
) {
  require has_same_links(network.after, tasks), has_same_dates(network, tasks)
  claim meets_deadline(tasks, days, starts, deadline) == network.is_schedule(days, starts, deadline)
}

proof fn stays_unhurried(
  network: Network,
  tasks: [Task],
  picks: [Size],
  plan: Plan,
  deadline: Int,
) {
  require mirrors(network, tasks), network.has_picks(picks), network.is_unhurried(picks, deadline)
  require plan.choices.size == tasks.size,
    every n in 0..picks.size { plan.choices[n].way == tasks[n].ways[picks[n]] }
  claim plan.hurries_nothing_needlessly(tasks, deadline)
}

proof fn stays_busy(network: Network, tasks: [Task], plan: Plan) {
  require has_same_links(network.after, tasks), has_same_dates(network, tasks)
  require network.never_idles(plan.days(), plan.starts()), plan.covers(tasks)
  claim plan.never_idles(tasks)
}

proof fn slacks_are_true(network: Network, tasks: [Task], plan: Plan, ends: [Int]) {
  require has_same_links(network.after, tasks), has_same_dates(network, tasks)
  require network.never_idles(plan.days(), plan.starts())
  require network.is_schedule(plan.days(), plan.starts(), plan.finish)
  require network.are_latest_ends(plan.days(), ends, plan.finish)
  require every n, choice in plan.choices {
    choice.start + choice.slack == ends[n] - choice.way.days
  }

  claim plan.has_true_slacks(tasks)

  latest = plan.choices.map(choice => choice.start + choice.slack)
  schedules_lie_between(network, plan.days(), plan.starts(), ends, plan.starts(), plan.finish)
  schedules_agree(network, tasks, plan.days(), latest, plan.finish)
  prove every starts: List<Int> {
    if meets_deadline(tasks, plan.days(), starts, plan.finish) {
      every n, choice in plan.choices { choice.start <= starts[n] <= choice.start + choice.slack }
    }
  } by {
    schedules_lie_between(network, plan.days(), plan.starts(), ends, starts, plan.finish)
  }
}

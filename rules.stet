// The terms that the package's claims use. They speak only of tasks as the caller wrote them.
part of sooner

// What each reason for refusing some tasks says about them.
pub spec fn has_problem(tasks: [Task], problem: Problem) -> Bool {
  match problem {
    :repeated_name(name) => any n in 0..tasks.size {
      tasks[n].name == name and any earlier in 0..n { tasks[earlier].name == name }
    }
    :no_ways(name) => any task in tasks { task.name == name and task.ways.size == 0 }
    :negative_days(name) => any task in tasks {
      task.name == name and any way in task.ways { way.days < 0 }
    }
    :unknown_task(name, missing) => waits_for(tasks, name, missing)
      and every task in tasks { task.name != missing }
    :cycle(names) => is_circle(tasks, names)
    :too_many_days => tasks.sum(task => most_days(task)) > max_total
    :too_costly => tasks.sum(task => most_cost(task)) > max_total
  }
}

pub spec fn is_circle(tasks: [Task], names: [Text]) -> Bool {
  names.size > 0
    and waits_for(tasks, names[names.size - 1], names[0])
    and every n in 1..names.size { waits_for(tasks, names[n - 1], names[n]) }
}

pub spec fn waits_for(tasks: [Task], name: Str, need: Str) -> Bool {
  any task in tasks {
    task.name == name and any other in task.after { other == need }
  }
}

pub spec fn most_days(task: Task) -> Int { largest(task.ways.map(way => way.days)) }
pub spec fn most_cost(task: Task) -> Int { largest(task.ways.map(way => max(way.cost, -way.cost))) }

// If task n takes days[n] and starts on starts[n], nothing starts before day 0 or before a task
// that it comes after has ended, and everything has ended by the deadline.
pub spec fn meets_deadline(tasks: [Task], days: [Int], starts: [Int], deadline: Int) -> Bool {
  days.size == tasks.size
    and starts.size == tasks.size
    and deadline >= 0
    and every n in 0..tasks.size {
      starts[n] >= 0 and starts[n] + days[n] <= deadline and every other in 0..tasks.size {
        if tasks[n].after.has(tasks[other].name) { starts[other] + days[other] <= starts[n] }
      }
    }
}

// Each task has a way that takes its days.
pub spec fn are_offered(tasks: [Task], days: [Int]) -> Bool {
  days.size == tasks.size and every n in 0..tasks.size {
    any way in tasks[n].ways { way.days == days[n] }
  }
}

// Some choice of ways, with some start days, meets the deadline.
pub spec fn is_possible(tasks: [Task], deadline: Int) -> Bool {
  any days: List<Int>, starts: List<Int> {
    are_offered(tasks, days) and meets_deadline(tasks, days, starts, deadline)
  }
}

pub spec fn is_soonest(tasks: [Task], day: Int) -> Bool {
  is_possible(tasks, day) and not is_possible(tasks, day - 1)
}

// There's one choice for each task, and it's one of that task's own ways.
pub spec fn Plan.covers(self, tasks: [Task]) -> Bool {
  @choices.size == tasks.size and every n, choice in @choices {
    choice.task == tasks[n].name
      and tasks[n].ways.has(choice.way)
      and choice.end == choice.start + choice.way.days
  }
}

pub spec fn Plan.days(self) -> [Int] { @choices.map(choice => choice.way.days) }
pub spec fn Plan.starts(self) -> [Int] { @choices.map(choice => choice.start) }

// The finish is when the last task ends, or day 0 if there are no tasks.
pub spec fn Plan.finishes_with_last_task(self) -> Bool {
  (every choice in @choices { choice.end <= @finish })
    and (@finish == 0 or any choice in @choices { choice.end == @finish })
}

// Each task starts on day 0, or just as one that it comes after ends.
pub spec fn Plan.never_idles(self, tasks: [Task]) -> Bool {
  @choices.size == tasks.size and every n in 0..tasks.size {
    @choices[n].start == 0 or any other in 0..n {
      tasks[n].after.has(tasks[other].name) and @choices[other].end == @choices[n].start
    }
  }
}

// The finish is kept if every task slips by all of its slack. With the same ways, it can't be kept
// if any task slips further, and no task can start sooner.
pub spec fn Plan.has_true_slacks(self, tasks: [Task]) -> Bool {
  meets_deadline(tasks, @days(), @choices.map(choice => choice.start + choice.slack), @finish)
    and every starts: List<Int> {
      if meets_deadline(tasks, @days(), starts, @finish) {
        every n, choice in @choices { choice.start <= starts[n] <= choice.start + choice.slack }
      }
    }
}

// The chain, given as positions, runs without a gap from day 0 to the finish, and has no room for
// another task at either end or in between.
pub spec fn Plan.is_set_by(self, tasks: [Task], chain: [Size]) -> Bool {
  if chain.size == 0 or @choices.size != tasks.size or chain.any(n => n >= tasks.size) {
    return false
  }

  last = chain[chain.size - 1]
  @choices[chain[0]].start == 0
    and tasks[chain[0]].after.size == 0
    and @choices[last].end == @finish
    and (every task in tasks { not task.after.has(tasks[last].name) })
    and every place in 1..chain.size {
      directly_follows(tasks, chain[place], chain[place - 1])
        and @choices[chain[place]].start == @choices[chain[place - 1]].end
    }
}

// Task n comes after the other, by one dependency or by several.
pub spec fn follows(tasks: [Task], n: Int, other: Int) -> Bool {
  decreases n

  0 <= n < tasks.size and any need in 0..n {
    tasks[n].after.has(tasks[need].name) and (need == other or follows(tasks, need, other))
  }
}

// Task n comes after the other, and no task comes between them.
pub spec fn directly_follows(tasks: [Task], n: Size, other: Size) -> Bool {
  n < tasks.size
    and other < tasks.size
    and tasks[n].after.has(tasks[other].name)
    and every need in 0..tasks.size {
      if tasks[n].after.has(tasks[need].name) { not follows(tasks, need, other) }
    }
}

// If any one task is switched to a cheaper way, then no start days at all meet the deadline.
pub spec fn Plan.hurries_nothing_needlessly(self, tasks: [Task], deadline: Int) -> Bool {
  @choices.size == tasks.size and every n in 0..tasks.size {
    every way in tasks[n].ways {
      every starts: List<Int> {
        if way.cost < @choices[n].way.cost {
          not meets_deadline(tasks, @days().with_item_at(n, way.days), starts, deadline)
        }
      }
    }
  }
}

spec fn has_usable_ways(tasks: [Task]) -> Bool {
  (every task in tasks {
    task.ways.size > 0 and every way in task.ways { way.days >= 0 }
  })
    and tasks.sum(task => most_days(task)) <= max_total
    and tasks.sum(task => most_cost(task)) <= max_total
}

spec fn has_unique_names(tasks: [Task]) -> Bool { tasks.all_distinct(task => task.name) }

// Each task only comes after tasks that are earlier in the list.
spec fn are_in_order(tasks: [Task]) -> Bool {
  every n, task in tasks {
    every name in task.after {
      any earlier in 0..n { tasks[earlier].name == name }
    }
  }
}

// The network has the same ways as the tasks, and its links are their names turned into positions.
spec fn mirrors(network: Network, tasks: [Task]) -> Bool {
  network.ways.size == tasks.size
    and has_same_links(network.after, tasks)
    and every n in 0..tasks.size {
      network.ways[n].size == tasks[n].ways.size and every k in 0..tasks[n].ways.size {
        network.ways[n][k].days == tasks[n].ways[k].days
          and network.ways[n][k].cost == tasks[n].ways[k].cost
      }
    }
}

spec fn has_same_links(after: [List<Size>], tasks: [Task]) -> Bool {
  after.size == tasks.size
    and has_unique_names(tasks)
    and every n in 0..tasks.size { names_match(after[n], tasks[n].after, tasks) }
}

spec fn names_match(needs: [Size], names: [Text], tasks: [Task]) -> Bool {
  needs.size == names.size
    and every k in 0..needs.size { needs[k] < tasks.size and tasks[needs[k]].name == names[k] }
}

proof fn later_is_possible(tasks: [Task], soonest: Int, deadline: Int) {
  require is_soonest(tasks, soonest)
  claim is_possible(tasks, deadline) == (deadline >= soonest)
}

proof fn schedules_agree(
  network: Network,
  tasks: [Task],
  days: [Int],
  starts: [Int],
  deadline: Int,
) {
  require has_same_links(network.after, tasks)
  claim meets_deadline(tasks, days, starts, deadline) == network.is_schedule(days, starts, deadline)
}

proof fn stays_unhurried(
  network: Network,
  tasks: [Task],
  picks: [Size],
  plan: Plan,
  deadline: Int,
) {
  require mirrors(network, tasks), network.has_picks(picks), network.is_unhurried(picks, deadline)
  require plan.choices.size == tasks.size,
    every n in 0..picks.size { plan.choices[n].way == tasks[n].ways[picks[n]] }
  claim plan.hurries_nothing_needlessly(tasks, deadline)
}

proof fn slacks_are_true(network: Network, tasks: [Task], plan: Plan, ends: [Int]) {
  require has_same_links(network.after, tasks), network.never_idles(plan.days(), plan.starts())
  require network.is_schedule(plan.days(), plan.starts(), plan.finish)
  require network.are_latest_ends(plan.days(), ends, plan.finish)
  require every n, choice in plan.choices {
    choice.start + choice.slack == ends[n] - choice.way.days
  }

  claim plan.has_true_slacks(tasks)

  latest = plan.choices.map(choice => choice.start + choice.slack)
  schedules_lie_between(network, plan.days(), plan.starts(), ends, plan.starts(), plan.finish)
  schedules_agree(network, tasks, plan.days(), latest, plan.finish)
  prove every starts: List<Int> {
    if meets_deadline(tasks, plan.days(), starts, plan.finish) {
      every n, choice in plan.choices { choice.start <= starts[n] <= choice.start + choice.slack }
    }
  } by {
    schedules_lie_between(network, plan.days(), plan.starts(), ends, starts, plan.finish)
  }
}

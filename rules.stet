// The terms that the package's claims use. They speak only of tasks as the caller wrote them.
part of sooner

// What each reason for refusing some tasks says about them.
pub spec fn has_problem(tasks: [Task], problem: Problem) -> Bool {
  match problem {
    :repeated_name(name) => any n in 0..tasks.size {
      tasks[n].name == name and any earlier in 0..n { tasks[earlier].name == name }
    }
    :no_ways(name) => any task in tasks { task.name == name and task.ways.size == 0 }
    :negative_days(name) => any task in tasks {
      task.name == name and any way in task.ways { way.days < 0 }
    }
    :unknown_task(name, missing) => waits_for(tasks, name, missing)
      and every task in tasks { task.name != missing }
    :cycle(names) => is_circle(tasks, names)
    :too_many_days => latest_not_before(tasks) + tasks.sum(task => most_days(task)) > max_total
    :too_costly => tasks.sum(task => most_cost(task)) > max_total
    :impossible_dates(late) => late.size > 0 and are_all_overdue(tasks, late)
  }
}

pub spec fn is_circle(tasks: [Task], names: [Text]) -> Bool {
  names.size > 0
    and waits_for(tasks, names[names.size - 1], names[0])
    and every n in 1..names.size { waits_for(tasks, names[n - 1], names[n]) }
}

pub spec fn waits_for(tasks: [Task], name: Str, need: Str) -> Bool {
  any task in tasks {
    task.name == name and any other in task.after { other == need }
  }
}

pub spec fn latest_not_before(tasks: [Task]) -> Int { largest(tasks.map(task => task.not_before)) }
pub spec fn most_days(task: Task) -> Int { largest(task.ways.map(way => way.days)) }
pub spec fn most_cost(task: Task) -> Int { largest(task.ways.map(way => max(way.cost, -way.cost))) }

// Each of these tasks is due before the first day on which it could end, and no other task is.
pub spec fn are_all_overdue(tasks: [Task], late: [Overdue]) -> Bool {
  (every overdue in late {
    (any task in tasks { task.name == overdue.task and task.due == overdue.due })
      and overdue.due < overdue.soonest
      and can_end_by(tasks, overdue.task, overdue.soonest)
      and not can_end_by(tasks, overdue.task, overdue.soonest - 1)
  })
    and every task in tasks {
      if task.due is some(due) and not can_end_by(tasks, task.name, due) {
        any overdue in late { overdue.task == task.name }
      }
    }
}

// Some choice of ways, with some start days, ends the task by this day, even if others are late.
pub spec fn can_end_by(tasks: [Task], name: Str, day: Int) -> Bool {
  any days: List<Int>, starts: List<Int>, deadline: Int {
    are_offered(tasks, days)
      and waits_enough(tasks, days, starts, deadline)
      and every n, task in tasks { task.name != name or starts[n] + days[n] <= day }
  }
}

pub spec fn has_only_date_problems(tasks: [Task]) -> Bool {
  every problem: Problem {
    problem is :impossible_dates(_) or not has_problem(tasks, problem)
  }
}

// If task n takes days[n] and starts on starts[n], nothing starts too soon, and everything has
// ended by its due day and by the deadline.
pub spec fn meets_deadline(tasks: [Task], days: [Int], starts: [Int], deadline: Int) -> Bool {
  waits_enough(tasks, days, starts, deadline) and every n, task in tasks {
    if task.due is some(due) { starts[n] + days[n] <= due }
  }
}

// The same, apart from the due days. Nothing starts before day 0, before its not-before day or
// before a task that it comes after has ended.
pub spec fn waits_enough(tasks: [Task], days: [Int], starts: [Int], deadline: Int) -> Bool {
  days.size == tasks.size
    and starts.size == tasks.size
    and deadline >= 0
    and every n in 0..tasks.size {
      starts[n] >= max(tasks[n].not_before, 0)
        and starts[n] + days[n] <= deadline
        and every other in 0..tasks.size {
          if tasks[n].after.has(tasks[other].name) { starts[other] + days[other] <= starts[n] }
        }
    }
}

// Each task has a way that takes its days.
pub spec fn are_offered(tasks: [Task], days: [Int]) -> Bool {
  days.size == tasks.size and every n in 0..tasks.size {
    any way in tasks[n].ways { way.days == days[n] }
  }
}

// Some choice of ways, with some start days, keeps every date and meets the deadline.
pub spec fn is_possible(tasks: [Task], deadline: Int) -> Bool {
  any days: List<Int>, starts: List<Int> {
    are_offered(tasks, days) and meets_deadline(tasks, days, starts, deadline)
  }
}

pub spec fn is_soonest(tasks: [Task], day: Int) -> Bool {
  is_possible(tasks, day) and not is_possible(tasks, day - 1)
}

// There's one choice for each task, and it's one of that task's own ways.
pub spec fn Plan.covers(self, tasks: [Task]) -> Bool {
  @choices.size == tasks.size and every n, choice in @choices {
    choice.task == tasks[n].name
      and tasks[n].ways.has(choice.way)
      and choice.end == choice.start + choice.way.days
  }
}

pub spec fn Plan.days(self) -> [Int] { @choices.map(choice => choice.way.days) }
pub spec fn Plan.starts(self) -> [Int] { @choices.map(choice => choice.start) }

// The finish is when the last task ends, or day 0 if there are no tasks.
pub spec fn Plan.finishes_with_last_task(self) -> Bool {
  (every choice in @choices { choice.end <= @finish })
    and (@finish == 0 or any choice in @choices { choice.end == @finish })
}

// Each task starts on day 0, on its not-before day, or just as one that it comes after ends.
pub spec fn Plan.never_idles(self, tasks: [Task]) -> Bool {
  @choices.size == tasks.size and every n in 0..tasks.size {
    @choices[n].start == max(tasks[n].not_before, 0) or any other in 0..n {
      tasks[n].after.has(tasks[other].name) and @choices[other].end == @choices[n].start
    }
  }
}

// The finish and the due days are kept if every task slips by all of its slack. With the same ways,
// they can't all be kept if any task slips further, and no task can start sooner.
pub spec fn Plan.has_true_slacks(self, tasks: [Task]) -> Bool {
  meets_deadline(tasks, @days(), @choices.map(choice => choice.start + choice.slack), @finish)
    and every starts: List<Int> {
      if meets_deadline(tasks, @days(), starts, @finish) {
        every n, choice in @choices { choice.start <= starts[n] <= choice.start + choice.slack }
      }
    }
}

// The chains that the plan has to give are just those that set its finish, or a task's end.
pub spec fn Plan.has_true_chains(self, tasks: [Task]) -> Bool {
  (every chain: List<Size> { @has_chain(chain) == @is_set_by(tasks, chain) })
    and every last: Int, chain: List<Size> {
      @has_chain_to(last, chain) == @sets_end_of(tasks, last, chain)
    }
}

// The chain runs to the finish, and has no room for another task at its end.
pub spec fn Plan.is_set_by(self, tasks: [Task], chain: [Size]) -> Bool {
  last = chain.last() else return false
  @sets_end_of(tasks, last, chain)
    and @choices[last].end == @finish
    and every task in tasks { not task.after.has(tasks[last].name) }
}

// The chain, given as positions, runs without a gap to the end of the last task, and has no room
// for another task in between. It begins on day 0 with a task that waits for none, or with a task
// that starts on its not-before day.
pub spec fn Plan.sets_end_of(self, tasks: [Task], last: Int, chain: [Size]) -> Bool {
  if chain.size == 0 or @choices.size != tasks.size or chain.any(n => n >= tasks.size) {
    return false
  }

  first = tasks[chain[0]]
  @choices[chain[0]].start == max(first.not_before, 0)
    and (first.after.size == 0 or first.not_before > 0)
    and chain[chain.size - 1] == last
    and every place in 1..chain.size {
      directly_follows(tasks, chain[place], chain[place - 1])
        and @choices[chain[place]].start == @choices[chain[place - 1]].end
    }
}

// Task n comes after the other, by one dependency or by several.
pub spec fn follows(tasks: [Task], n: Int, other: Int) -> Bool {
  decreases n

  0 <= n < tasks.size and any need in 0..n {
    tasks[n].after.has(tasks[need].name) and (need == other or follows(tasks, need, other))
  }
}

// Task n comes after the other, and no task comes between them.
pub spec fn directly_follows(tasks: [Task], n: Size, other: Size) -> Bool {
  n < tasks.size
    and other < tasks.size
    and tasks[n].after.has(tasks[other].name)
    and every need in 0..tasks.size {
      if tasks[n].after.has(tasks[need].name) { not follows(tasks, need, other) }
    }
}

// If any one task is switched to a cheaper way, then no start days at all meet the deadline and
// every due day.
pub spec fn Plan.hurries_nothing_needlessly(self, tasks: [Task], deadline: Int) -> Bool {
  @choices.size == tasks.size and every n in 0..tasks.size {
    every way in tasks[n].ways {
      every starts: List<Int> {
        if way.cost < @choices[n].way.cost {
          not meets_deadline(tasks, @days().with_item_at(n, way.days), starts, deadline)
        }
      }
    }
  }
}

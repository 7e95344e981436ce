// A way for each task that meets a deadline.
part of sooner

// How and when to do one task. It starts as soon as it can, and could slip by `slack` days without
// delaying the plan's finish or making any task miss its due day.
pub data Choice { task: Text, way: Way, start: Int, end: Int, slack: Int }

pub type Plan {
  // In the order of the project's tasks.
  pub readonly choices: List<Choice>,
  pub readonly finish: Int,
  pub readonly cost: Int,

  // No plan that keeps the dates and meets the same deadline costs less than this.
  pub readonly lower_bound: Int,

  // The dependencies that chains follow, and whether one may begin at each task.
  essential: Links,
  may_begin: List<Bool>,
}
  claim @may_begin.size == @choices.size
  claim @essential.size == @choices.size and links.are_ordered(@essential)
  claim every needs in @essential { links.are_ascending(needs) }
  claim every choice in @choices { choice.start <= choice.end <= @finish }

// The deadline can't be met, even with every task done its fastest way.
pub data TooSoon { deadline: Int, soonest: Int }

TooSoon is Shown {
  fn text(self) -> Text {
    "can't finish by day {@deadline}: the soonest is day {@soonest}"
  }
}

// A plan that keeps every date and finishes by the deadline, for no more than the curve says.
pub fn Tradeoffs.plan(self, deadline: Int) -> Plan fails TooSoon {
  spec tasks = @project.tasks

  claim never panics
  claim terminates
  claim succeeds == is_possible(tasks, deadline)

  // Any point of the curve can be had at its price.
  claim every point in @curve() {
    if point.days <= deadline { succeeds and result.cost <= point.cost }
  }

  claim if succeeds { result.covers(tasks) and result.finish <= deadline }
  claim if succeeds {
    meets_deadline(tasks, result.days(), result.starts(), result.finish)
  }

  // Nothing starts before it may, or ends after it was promised.
  claim if succeeds {
    every n, choice in result.choices {
      choice.start >= tasks[n].not_before and choice.end <= (tasks[n].due else choice.end)
    }
  }

  claim if succeeds { result.cost == result.choices.sum(choice => choice.way.cost) }
  claim if succeeds { result.cost >= @cost_of_cheapest_ways }
  claim if succeeds { result.hurries_nothing_needlessly(tasks, deadline) }
  claim if succeeds {
    result.finishes_with_last_task() and result.never_idles(tasks)
  }

  claim if succeeds { result.has_true_slacks(tasks) }
  claim if succeeds { result.has_true_chains(tasks) }

  claim if fails refusal {
    refusal.deadline == deadline and is_soonest(tasks, refusal.soonest)
  }

  proof table.price_is_least(@solution.found(), deadline)
  proof later_is_possible(tasks, @soonest, deadline)
  if deadline < @soonest { fail TooSoon { deadline, soonest: @soonest } }

  picks = @picks(deadline)
  plan = @project.plan_of(picks, @lower_bound(deadline), @essential, proof_only(deadline))
  proof stays_unhurried(@project.network, tasks, picks, plan, deadline)
  plan
}

fn Tradeoffs.picks(self, deadline: Int) -> List<Size> {
  proved require deadline >= @soonest

  claim never panics
  claim terminates
  claim @project.network.achieves(result, deadline, table.price(@solution.rows(), deadline))
  claim @project.network.is_unhurried(result, deadline)

  // Tables that were rounded can leave days unused, which easing takes up.
  var picks = @solution.picks(@project.network.ways, @without_idle_dates, deadline)
  @project.network.ease(edit picks, deadline)
  picks
}

fn Project.soonest(self) -> Int {
  claim is_soonest(@tasks, result)

  prove every days: List<Int> { are_offered(@tasks, days) == @network.can_take(days) }
  prove every days: List<Int>, starts: List<Int>, deadline: Int {
    meets_deadline(@tasks, days, starts, deadline) == @network.is_schedule(days, starts, deadline)
  }

  @network.shortest_length()
}

fn Project.plan_of(
  self,
  picks: [Size],
  lower_bound: Int,
  essential: Links,
  allowed: ProofOnly<Int>,
) -> Plan {
  proved require @network.can_meet(picks, allowed)
  proved require @network.has_picks(picks), links.are_essential(essential, @network.after)

  claim result.covers(@tasks)
    and every n in 0..picks.size { result.choices[n].way == @tasks[n].ways[picks[n]] }
  claim meets_deadline(@tasks, result.days(), result.starts(), result.finish)
  claim result.cost == result.choices.sum(choice => choice.way.cost)
  claim result.finishes_with_last_task() and result.never_idles(@tasks)
  claim result.has_true_slacks(@tasks)
  claim result.has_true_chains(@tasks)
  claim result.cost == @network.picked_costs(picks).sum()
  claim every starts: List<Int>, deadline: Int {
    if @network.is_schedule(@network.picked_days(picks), starts, deadline) {
      result.finish <= deadline
    }
  }

  claim never panics

  days = @network.days_of(picks)
  prove days == @network.picked_days(picks)
  proof picks_are_small(@network, picks)
  starts = @network.earliest_starts(days)
  finish = finish_of(starts, days)
  proof none_finishes_sooner(@network, days, starts)
  prove @network.is_schedule(days, starts, finish)
  prove every task in 0..days.size { @network.is_in_time(task, 0, finish) }
  prove are_small(days) and 0 <= finish <= max_total
  latest_ends = @network.latest_ends(days, finish)
  var choices = List<Choice>(), cost = 0
  for index, task in @tasks {
    invariant choices.size == index and cost == choices.sum(choice => choice.way.cost)
    invariant cost == @network.picked_costs(picks)[..index].sum()
    invariant every n in 0..index {
      choices[n].task == @tasks[n].name
        and choices[n].way == @tasks[n].ways[picks[n]]
        and choices[n].start == starts[n]
        and choices[n].end == starts[n] + days[n]
        and choices[n].slack == latest_ends[n] - choices[n].end
    }

    way = task.ways[picks[index]]
    start = starts[index]
    end = start + way.days
    prove 0 <= end <= max_total and -max_total <= latest_ends[index] <= max_total
    choices.push(Choice { task: task.name, way, start, end, slack: latest_ends[index] - end })
    cost += way.cost
  }

  prove choices.map(choice => choice.way.days) == days
    and choices.map(choice => choice.start) == starts
  proof schedules_agree(@network, @tasks, days, starts, finish)
  may_begin = List.filled_by(
    starts.size,
    task => may_begin_chain(@tasks[task], essential[task], starts[task]),
  )

  plan = Plan { choices, finish, cost, lower_bound, essential, may_begin }
  proof stays_busy(@network, @tasks, plan)
  proof slacks_are_true(@network, @tasks, plan, latest_ends)
  proof chains_are_true(@network, @tasks, plan)
  plan
}

// The choice for the task with this name. To see them all, loop over `choices`, which is faster.
pub fn Plan.choice(self, task: Str) -> read Choice? {
  claim never panics
  claim if result is some(found) {
    found.task == task and @choices.has(found)
  } else {
    every choice in @choices { choice.task != task }
  }

  @choices.first_where(choice => choice.task == task)
}

// Whether it's known that no plan meets the deadline for less.
pub fn Plan.is_cheapest(self) -> Bool { @cost == @lower_bound }

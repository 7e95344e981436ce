// A way for each task that meets a deadline.
part of sooner

// How and when to do one task. It starts as soon as it can, and could slip by `slack` days without
// delaying the plan's finish.
pub data Choice { task: Text, way: Way, start: Int, end: Int, slack: Int }

pub type Plan {
  // In the order of the project's tasks.
  pub readonly choices: List<Choice>,
  pub readonly finish: Int,
  pub readonly cost: Int,

  // No plan that meets the same deadline costs less than this.
  pub readonly lower_bound: Int,

  // The dependencies that chains follow.
  essential: Links,
}

// The deadline can't be met, even with every task done its fastest way.
pub data TooSoon { deadline: Int, soonest: Int }

TooSoon is Shown {
  fn text(self) -> Text {
    "can't finish by day {@deadline}: the soonest is day {@soonest}"
  }
}

// A plan that starts on day 0 and finishes by the deadline, for no more than the curve says.
pub fn Tradeoffs.plan(self, deadline: Int) -> Plan fails TooSoon {
  network = @project.network
  soonest = network.shortest_length()
  if deadline < soonest { fail TooSoon { deadline, soonest } }

  var picks = @breakdown.picks(network, deadline)
  if network.length(network.days_of(picks)) > deadline { panic("the tables' picks are too slow") }

  // Tables that were rounded can leave days unused.
  network.ease(edit picks, deadline)
  @project.plan_of(picks, @lower_bound(deadline), @essential)
}

fn Project.plan_of(self, picks: [Size], lower_bound: Int, essential: Links) -> Plan {
  days = @network.days_of(picks)
  starts = @network.earliest_starts(days)
  finish = finish_of(starts, days)
  latest_ends = @network.latest_ends(days, finish)
  var choices = List<Choice>(), cost = 0
  for index, task in @tasks {
    way = task.ways[picks[index]]
    start = starts[index]
    end = start + way.days
    choices.push(Choice { task: task.name, way, start, end, slack: latest_ends[index] - end })
    cost += way.cost
  }

  Plan { choices, finish, cost, lower_bound, essential }
}

// The choice for the task with this name. To see them all, loop over `choices`, which is faster.
pub fn Plan.choice(self, task: Str) -> read Choice? {
  @choices.first_where(choice => choice.task == task)
}

// Whether it's known that no plan meets the deadline for less.
pub fn Plan.is_cheapest(self) -> Bool { @cost == @lower_bound }

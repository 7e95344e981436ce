// Dates that rule out no plan.
import random

import sooner { Overdue, Project, Task, Tradeoffs }

import ./helpers { fit, numbered_chain, points, shell, signs, tight_limits }
import ./model { Flavor }

type Dating = start_day | handover_day | both

// A chain of 6,000 tasks. The start day is on the first `count` of them, and the handover day on
// the last `count`.
fn long_chain(dating: Dating, count: Int) -> Tradeoffs {
  var tasks = numbered_chain(6_000, n => [(10, 0), (6 - n % 3, 20 + 37 * n % 101)])
  for n in 0..count {
    if dating is not :handover_day { tasks[n].not_before = 1 }
    if dating is not :start_day { tasks[tasks.size - 1 - n].due = 50_000 }
  }

  Project(tasks).solve()
}

test "a day that every task of a long chain shares costs no more than on just one" {
  set_time_limit(120s)
  dating = each(Dating.all)
  shared = long_chain(dating, 6_000)
  expect shared.curve() == long_chain(dating, 1).curve()
  expect shared.plan(33_175).cost <= 338_739
  if dating is :start_day {
    expect points(shared).first() == (60_001, 0) and points(shared).last() == (30_001, 420_012)
  }
}

test "idle dates leave the curve alone, but still count for slack and chains" {
  tradeoffs = Project([
    Task { ..shell(), due: 20 },
    Task { ..fit(), not_before: 4 },
    Task { ..signs(), due: 4 },
  ]).solve()

  expect points(tradeoffs) == [(11, 120), (9, 130), (7, 160)]
  plan = tradeoffs.plan(7)
  expect plan.choice("signs")?.slack == 0
  expect plan.chains().list() == [["shell", "fit"], ["fit"]]
}

test "an idle due day that can't be kept is still listed in a refusal" {
  expect Project([
    Task { ..shell(), due: 3 },
    Task { ..fit(), due: 3 },
    signs(),
  ]) fails :impossible_dates([
    Overdue { task: "shell", due: 3, soonest: 4 },
    Overdue { task: "fit", due: 3, soonest: 7 },
  ])
}

// Gives most of the tasks idle dates of each kind, many of which are only just idle.
fn with_idle_dates(tasks: [Task], seed: Int) -> List<Task> {
  var rng = random.new(seed + 2), dated = copy tasks
  soonest = model.ends(tasks, model.fastest_ways(tasks))
  latest = model.ends(tasks, model.slowest_ways(tasks))
  for edit given in dated {
    ready = given.after.filter_map(need => soonest.get(need)).max() else 0
    if given.not_before == 0 and rng.chance(0.7) { given.not_before = ready - rng.below(2) }
    if given.due is not none or rng.chance(0.3) { continue }

    implied = model.waiting_for(tasks, given.name).filter_map(other => other.due).min()
    sure = latest.get(given.name)
    day = if rng.chance(0.7) { implied else sure } else { sure }
    given.due = day.map(due => due + rng.below(2))
  }

  dated
}

test "idle dates change no point, bound or plan, however tight the limits are" (
  seed: u32,
  flavor: Flavor,
  has_other_dates: Bool,
) {
  tasks = with_idle_dates(model.tasks_dated_or_not(seed, 16, flavor, has_other_dates), seed)
  limits = tight_limits(seed)
  dated = Project(tasks).solve(limits)
  plain = Project(model.without_idle_dates(tasks)).solve(limits)
  expect dated.curve() == plain.curve() and dated.is_exact() == plain.is_exact()

  deadlines = plain.curve().flat_map(point => [point.days, point.days + 1]) + [Int.max_value()]
  for deadline in deadlines {
    plan = dated.plan(deadline)
    other = plain.plan(deadline)
    expect plan.choices.map(choice => choice.way) == other.choices.map(choice => choice.way)
    expect plan.cost == other.cost and plan.lower_bound == other.lower_bound
  }
}

// `solve` isn't proved to return, so these look for a project on which it panics or never ends.
import random

import sooner { Effort, Limits, Project, Task, Tradeoffs, Way, max_total }

import ./model

// How a task's days, or its costs, are spread between 0 and its share of the most that's allowed.
type Spread = even | ends | near_the_top | powers_of_two | few_and_small

fn Spread.draw(self, most: Int, edit rng: random.Rng) -> Int {
  match self {
    :even => rng.between(0, most)
    :ends => [0, 1, most - 1, most][rng.below(4)]
    :near_the_top => most - rng.below(5)
    :powers_of_two => most >> rng.below(60)
    :few_and_small => rng.below(3)
  }
}

// Shares of `max_total` that use nearly all of it. A few are far larger than the rest.
fn random_shares(count: Size, edit rng: random.Rng) -> List<Int> {
  weights = List.filled_by(count, _ => if rng.chance(0.05) { 1_000_000 } else { 1 })
  weights.map(weight => max_total / weights.sum() * weight)
}

fn extreme_tasks(seed: Int, days: Spread, costs: Spread) -> List<Task> {
  var rng = random.new(seed)
  count = rng.between(4, 30)
  reach = rng.between(2, 12)
  most_days = random_shares(count, edit rng)
  most_costs = random_shares(count, edit rng)
  List.filled_by(count, n => {
    needs = List.filled_by(rng.between(1, 3), _ => n - rng.between(1, reach))
    ways = List.filled_by(rng.between(1, 8), _ => Way {
      days: days.draw(most_days[n], edit rng),
      cost: costs.draw(most_costs[n], edit rng) * if rng.chance(0.5) { 1 } else { -1 },
    })

    Task { name: "{n}", ways, after: needs.filter(need => need >= 0).map(need => "{need}") }
  })
}

// Gives half of the days to not-before days. The due days are kept by some random ways.
fn with_extreme_dates(take tasks: List<Task>, seed: Int, days: Spread) -> List<Task> {
  var rng = random.new(seed + 1)
  for edit task in tasks {
    for edit way in task.ways { way.days /= 2 }
    if rng.chance(0.2) { task.not_before = days.draw(max_total / 2, edit rng) }
  }

  ends = model.ends(tasks, model.random_ways(tasks, edit rng))
  for edit task in tasks {
    if rng.chance(0.3) { task.due = ends.get(task.name) }
    if rng.chance(0.05) { task.due = Int.max_value() }
  }

  tasks
}

type Brief = Effort where it <= 300_000
type Coarse = Int where 1 <= it <= 60

test "tangles at the largest totals are solved, with bounds that no plan beats" (
  seed: u32,
  days: Spread,
  costs: Spread,
  effort: Brief,
  resolution: Coarse,
) {
  project = Project(extreme_tasks(seed, days, costs))
  first = project.solve(Limits { effort, resolution })
  expect first.plan(Int.max_value()).is_cheapest()
  expect_no_plan_beats_a_bound(first)
}

test "tangles with dates at the largest totals are solved, with bounds that no plan beats" (
  seed: u32,
  days: Spread,
  costs: Spread,
  effort: Brief,
  resolution: Coarse,
) {
  project = Project(with_extreme_dates(extreme_tasks(seed, days, costs), seed, days))
  expect_no_plan_beats_a_bound(project.solve(Limits { effort, resolution }))
}

// The truth isn't known here, but each plan is proved to be real, and so limits the other's bound.
fn expect_no_plan_beats_a_bound(first: Tradeoffs) {
  second = first.project.solve(Limits { effort: 300_000, resolution: 25 })
  curve = first.curve() + second.curve()
  for n in 0..12 {
    deadline = curve[n * (curve.size - 1) / 11].days
    plans = [first.plan(deadline), second.plan(deadline)]
    expect max(plans[0].lower_bound, plans[1].lower_bound) <= min(plans[0].cost, plans[1].cost)
  }
}

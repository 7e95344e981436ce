import sooner { Limits, Point, Project, Task, max_total }

import ./helpers { first_answers_only, numbered_chain, points, task, tight_limits }
import ./model { Flavor }

test "a day is only saved once every longest branch is hurried" {
  tradeoffs =
    Project([task("long", [(5, 10), (4, 11), (2, 20)]), task("short", [(4, 10), (1, 40)])]).solve()

  expect tradeoffs.is_exact()
  expect tradeoffs.curve() == [
    Point { days: 5, cost: 20, lower_bound: 20, days_saved: 0, extra_cost: 0 },
    Point { days: 4, cost: 21, lower_bound: 21, days_saved: 1, extra_cost: 1 },
    Point { days: 2, cost: 60, lower_bound: 60, days_saved: 2, extra_cost: 39 },
  ]
}

test "a project with no tasks is free and takes no time" {
  expect points(Project([]).solve()) == [(0, 0)]
}

test "a tangle at the largest totals is solved exactly" {
  quarter = max_total / 4
  ways = [(quarter, -quarter), (1, 0), (0, quarter)]
  tasks = [task("a", ways), task("b", ways), task("c", ways, ["a", "b"]), task("d", ways, ["b"])]
  expect points(Project(tasks).solve()) == model.curve(tasks)
}

test "the curve is the one that trying every choice gives" (seed: u32, flavor: Flavor) {
  tasks = model.random_tasks(seed, Int(seed) % 8, flavor)
  tradeoffs = Project(tasks).solve()
  expect tradeoffs.is_exact()
  expect points(tradeoffs) == model.curve(tasks)
}

test "under tight limits, the truth lies between the bound and the cost" (
  seed: u32,
  flavor: Flavor,
) {
  tasks = model.random_tasks(seed, 7, flavor)
  tradeoffs = Project(tasks).solve(tight_limits(seed))
  truth = model.curve(tasks)
  for point in tradeoffs.curve() {
    expect truth.first_where(best => best.0 <= point.days) is some(best)
      and point.lower_bound <= best.1 <= point.cost
  }

  expect tradeoffs.curve().last()?.days == truth.last()?.0
  if tradeoffs.is_exact() { expect points(tradeoffs) == truth }
}

test "the curve starts at the least cost there is, however tight the limits are" (
  seed: u32,
  flavor: Flavor,
) {
  tasks = model.random_tasks(seed, 16, flavor)
  first = Project(tasks).solve(first_answers_only(seed)).curve()[0]
  least = tasks.filter_map(given => given.ways.map(way => way.cost).min()).sum()
  expect first.cost == least and first.lower_bound == least
}

test "a resolution of all the days that can be saved keeps close durations apart" {
  tasks =
    numbered_chain(21, n => if n == 1 { [(1000, 0), (0, 5000)] } else { [(2, 0), (1, n - 1)] })
  tradeoffs = Project(tasks).solve(Limits { resolution: 1020 })
  expect tradeoffs.is_exact() and tradeoffs.curve().size == 42
}

test "a chain with 2^50 tradeoffs gets a close curve, which doesn't claim to be exact" {
  tasks = numbered_chain(50, n => [(1 << (n - 1), 0), (0, 1 << (n - 1))])
  tradeoffs = Project(tasks).solve(Limits { resolution: 200 })
  expect not tradeoffs.is_exact()
  for point in tradeoffs.curve() {
    least = (1 << 50) - 1 - point.days
    expect point.lower_bound <= least <= point.cost
    expect point.cost - point.lower_bound < (1 << 50) / 20
  }
}

test "the widest limits don't make a few long tasks slow" (seed: u32) {
  tasks = model.random_tasks(seed, 6, :huge)
  tradeoffs = Project(tasks).solve(Limits { effort: Int.max_value(), resolution: Int.max_value() })
  expect tradeoffs.is_exact()
  expect points(tradeoffs) == model.curve(tasks)
}

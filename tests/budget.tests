import sooner { Limits, Project, Task, TooLittle, Tradeoffs, max_total }

import ./helpers {
  bounded_points, chain_in_minutes, days_taken, first_answers_only, fit, long_dated_chain, shell,
  signs, task, tight_limits,
}
import ./model { Flavor }

fn shop() -> Tradeoffs { Project([shell(), fit(), signs()]).solve() }

// The finish and the cost of a budget's plan.
fn bought(tradeoffs: Tradeoffs, budget: Int) -> (Int, Int) {
  plan = tradeoffs.plan_for_budget(budget)
  (plan.finish, plan.cost)
}

fn refusal(tradeoffs: Tradeoffs, budget: Int) -> TooLittle {
  _ = tradeoffs.plan_for_budget(budget) catch too_little { return too_little }
  panic("a budget of {budget} got a plan")
}

// The least cost has to be known for certain.
fn expect_refused(tradeoffs: Tradeoffs, budget: Int, least_cost: Int) {
  expect refusal(tradeoffs, budget) == TooLittle { budget, least_cost, lower_bound: least_cost }
}

test "money that buys no sooner point stays unspent" {
  plan = shop().plan_for_budget(each(130, 135, 159))
  expect days_taken(plan) == [6, 3, 4]
  expect plan.finish == 9 and plan.cost == 130 and plan.is_cheapest()
  expect bought(shop(), each(120, 129)) == (11, 120)
}

test "an ample budget gets the soonest finish, and hurries nothing needlessly" {
  plan = shop().plan_for_budget(each(160, Int.max_value()))
  expect plan.finish == 7 and plan.cost == 160 and days_taken(plan) == [4, 3, 4]
}

test "a budget below the first price is refused with the least cost" {
  expect_refused(shop(), each(119, Int.min_value()), 120)
  expect "{refusal(shop(), 119)}" == "can't be done for 119: the least it can cost is 120"
}

test "a budget has to pay for keeping the due days" {
  tradeoffs = Project([shell(), fit(), Task { ..signs(), due: 3 }]).solve()
  expect bought(tradeoffs, 164) == (9, 135)
  expect tradeoffs.plan_for_budget(164).choice("signs") is some(choice)
    and (choice.start, choice.end) == (0, 2)
  expect_refused(tradeoffs, 124, 125)
}

test "a budget isn't spent on days that a not-before day would waste" {
  plan = Project([shell(), Task { ..fit(), not_before: 6 }, signs()]).solve().plan_for_budget(1000)
  expect plan.finish == 9 and plan.cost == 130 and days_taken(plan) == [6, 3, 4]
}

test "rebates can meet a negative budget" {
  tradeoffs = Project([task("a", [(5, -20), (3, -5), (2, 4)])]).solve()
  expect bought(tradeoffs, each(0, -5)) == (3, -5)
  expect bought(tradeoffs, -6) == (5, -20)
  expect_refused(tradeoffs, -21, -20)
}

test "a project with no tasks needs a budget of 0" {
  tradeoffs = Project([]).solve()
  expect bought(tradeoffs, 0) == (0, 0)
  expect_refused(tradeoffs, -1, 0)
}

test "a chain of 300 tasks with three dates is planned by budget" {
  tradeoffs = Project(long_dated_chain()).solve()
  expect bought(tradeoffs, 5000) == (2766, 4971)
  expect bought(tradeoffs, 12_467) == (2621, 12_353)
  expect_refused(tradeoffs, 2667, 2668)
}

test "a budget is compared exactly at the largest totals" {
  tradeoffs = Project([task("a", [(max_total, -max_total), (0, max_total)])]).solve()
  expect bought(tradeoffs, each(max_total, Int.max_value())) == (0, max_total)
  expect bought(tradeoffs, each(-max_total, max_total - 1)) == (max_total, -max_total)
  expect_refused(tradeoffs, each(-max_total - 1, Int.min_value()), -max_total)
}

test "a budget buys the soonest finish that trying every choice gives" (
  seed: u32,
  flavor: Flavor,
  has_dates: Bool,
) {
  tasks = model.tasks_dated_or_not(seed, 6, flavor, has_dates)
  tradeoffs = Project(tasks).solve()
  truth = model.curve(tasks)
  for budget in truth.flat_map(((_, cost)) => [cost - 1, cost, cost + 1]) {
    match truth.filter(((_, cost)) => cost <= budget).min() {
      some(soonest) => expect bought(tradeoffs, budget) == soonest
      none => expect_refused(tradeoffs, budget, truth[0].1)
    }
  }
}

test "a budget gets the same plan as its point's day, however tight the limits are" (
  seed: u32,
  flavor: Flavor,
  has_dates: Bool,
) {
  tasks = model.tasks_dated_or_not(seed, 16, flavor, has_dates)
  tradeoffs = Project(tasks).solve(tight_limits(seed))
  curve = tradeoffs.curve()
  for n, point in curve {
    by_day = tradeoffs.plan(point.days)
    next_price = curve.get(n + 1)?.cost else Int.max_value()
    for budget in [point.cost, next_price - 1] {
      plan = tradeoffs.plan_for_budget(budget)
      expect plan.choices == by_day.choices and plan.lower_bound == by_day.lower_bound
      expect plan.cost <= budget and plan.finish <= point.days
    }
  }

  least = min(tradeoffs.plan(curve[0].days).cost, tradeoffs.plan(Int.max_value()).cost)
  expect refusal(tradeoffs, least - 1).least_cost == least
}

test "a refusal gives a range if its least cost isn't known to be the least" {
  project = Project([
    Task { ..task("a", [(11, 84), (9, 91)]), not_before: 9 },
    Task { ..task("b", [(12, 52), (7, 76)], ["a"]), due: 27 },
  ])

  expect_refused(project.solve(), 159, 160)

  // This curve misses the plan for 160, which ends later than its first point.
  coarse = project.solve(Limits { resolution: 1 })
  expect bounded_points(coarse) == [(25, 167, 167)]
  expect bought(coarse, 160) == (27, 160)
  expect refusal(coarse, 159) == TooLittle { budget: 159, least_cost: 160, lower_bound: 143 }
  expect "{refusal(coarse, 143)}"
    == "found no plan for 143: the least it can cost is between 143 and 160"
  expect "{refusal(coarse, 142)}"
    == "can't be done for 142: the least it can cost is between 143 and 160"
}

test "without due days, a refusal knows the least cost, however tight the limits are" (
  seed: u32,
  flavor: Flavor,
  has_dates: Bool,
) {
  tasks =
    model.tasks_dated_or_not(seed, 16, flavor, has_dates).map(given => Task { ..given, due: none })
  least = tasks.filter_map(given => given.ways.map(way => way.cost).min()).sum()
  expect_refused(Project(tasks).solve(first_answers_only(seed)), least - 1, least)
}

test "with due days and tight limits, the true least cost is within a refusal's range" {
  var missed_count = 0
  for seed in 0..200 {
    tasks = model.random_dated_tasks(seed, 5, Flavor.all[seed % 4])
    least = model.curve(tasks)[0].1
    for resolution in [1, 3, 10_000] {
      told = refusal(Project(tasks).solve(Limits { effort: 0, resolution }), Int.min_value())
      expect told.lower_bound <= least <= told.least_cost
      if least < told.least_cost { missed_count += 1 }
    }
  }

  expect missed_count > 0
}

test "a budget below the first price gets a long chain's plan that it pays for" {
  set_time_limit(120s)
  var tasks = chain_in_minutes()
  tasks[499].due = 2_110_000
  tradeoffs = Project(tasks).solve()
  expect tradeoffs.plan_for_budget(12_538).cost <= 12_538
  expect refusal(tradeoffs, 12_000).least_cost <= 12_538
}

// Two tasks side by side, of which the second has a due day, in the coarsest tables.
fn coarse_pair(days: Int, ways: [(Int, Int)], due: Int) -> Tradeoffs {
  Project([task("a", [(days, 0)]), Task { ..task("b", ways), due }]).solve(Limits { resolution: 1 })
}

test "a budget gets the first point's plan if that costs less than the point" {
  tradeoffs = coarse_pair(8, [(5, 0), (3, 1), (2, 5)], due: 4)
  expect bought(tradeoffs, each(1, 4)) == (8, 1)
  expect refusal(tradeoffs, 0).least_cost == 1
}

test "a budget too small for the first point's plan gets the one for the latest deadline" {
  tradeoffs = coarse_pair(4, [(9, 0), (7, 2), (4, 4)], due: 7)
  expect bought(tradeoffs, 4) == (4, 4)
  expect bought(tradeoffs, each(2, 3)) == (7, 2)
  expect refusal(tradeoffs, 1).least_cost == 2
}

test "a refusal quotes the cheaper of the plans at hand, and that budget gets it" {
  var first_count = 0, latest_count = 0
  for seed in 0..1_400 {
    tasks = model.random_dated_tasks(seed, 3 + seed % 10, Flavor.all[seed % 4])
    tradeoffs = Project(tasks).solve(first_answers_only(seed))
    point = tradeoffs.curve()[0]
    first = tradeoffs.plan(point.days)
    latest = tradeoffs.plan(Int.max_value())
    least = min(first.cost, latest.cost)
    expect refusal(tradeoffs, least - 1).least_cost == least
    expect tradeoffs.plan_for_budget(least).cost == least
    expect tradeoffs.plan_for_budget(first.cost).choices == first.choices
    if latest.cost < first.cost {
      expect tradeoffs.plan_for_budget(first.cost - 1).choices == latest.choices
    }

    first_count += Int(first.cost < point.cost)
    latest_count += Int(latest.cost < first.cost)
  }

  expect first_count > 0 and latest_count > 0
}

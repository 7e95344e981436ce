import random

import sooner { Limits, Plan, Point, Project, Task, TooSoon, Way }

import ./bounds
import ./helpers { chain_in_minutes, first_answers_only, points, task, tight_limits }
import ./model { Flavor }

fn shed() -> Project {
  Project([
    task("roof", [(4, 40), (2, 90)], ["walls"]),
    task("walls", [(6, 60), (5, 70)]),
    task("garden", [(8, 10), (1, 11)]),
  ])
}

test "only the tasks that set the finish are hurried" {
  plan = shed().solve().plan(9)
  expect plan.finish == 9 and plan.cost == 120 and plan.is_cheapest()
  expect plan.choices.map(choice => (choice.start, choice.end, choice.slack))
    == [(0, 5, 0), (5, 9, 0), (0, 8, 1)]
  expect plan.choice("garden")?.way.cost == 10 and plan.choice("pond") is none
}

test "a deadline that can't be met is refused, with the soonest that can" {
  tradeoffs = shed().solve()
  expect tradeoffs.plan(7).cost == 171
  expect tradeoffs.plan(6) fails TooSoon { deadline: 6, soonest: 7 }
  expect tradeoffs.plan(Int.min_value()) fails TooSoon { soonest: 7, .. }
  expect "{TooSoon { deadline: 6, soonest: 7 }}" == "can't finish by day 6: the soonest is day 7"
}

test "a distant deadline gets the cheapest ways" {
  plan = shed().solve().plan(Int.max_value())
  expect plan.finish == 10 and plan.cost == 110 and plan.is_cheapest()
}

test "a project with no tasks finishes on day 0" {
  tradeoffs = Project([]).solve()
  expect tradeoffs.plan(0).finish == 0 and tradeoffs.plan(0).choices.is_empty()
  expect tradeoffs.plan(-1) fails TooSoon { soonest: 0, .. }
}

test "of two ways at one price, the faster is chosen" {
  expect Project([task("a", [(5, 1), (3, 1), (4, 1)])]).solve().plan(9).finish == 3
}

test "of two equal ways, the first is chosen" {
  ways = ["first", "second"].map(name => Way { name, days: 3, cost: 1 })
  expect Project([Task { name: "a", ways }]).solve().plan(9).choices[0].way.name == "first"
}

// Checks a plan against the tasks as they were given, by the model alone.
fn expect_sound(tasks: [Task], plan: Plan, deadline: Int) {
  expect plan.choices.size == tasks.size
  choices = tasks.map(given => plan.choice(given.name) else panic("no choice for {given.name}"))
  ways = choices.map(choice => choice.way)
  ends = model.ends(tasks, ways)
  expect plan.finish == model.finish(tasks, ways) and plan.finish <= deadline
  expect model.meets(tasks, ways, plan.finish)
  expect plan.cost == ways.sum(way => way.cost) and plan.lower_bound <= plan.cost
  for index, choice in choices {
    expect tasks[index].ways.has(choice.way)
    expect ends.get(choice.task) == choice.end and choice.start == choice.end - choice.way.days

    var changed = copy ways
    changed[index].days += choice.slack
    expect choice.slack >= 0 and model.meets(tasks, changed, plan.finish)
    changed[index].days += 1
    expect not model.meets(tasks, changed, plan.finish)
    for way in tasks[index].ways {
      changed[index] = way
      if way.cost < choice.way.cost { expect not model.meets(tasks, changed, deadline) }
    }
  }
}

// Each pair of tests below makes one check, without dates and with them. They're two tests because
// the work allowed for generated inputs is per test, so one would try only half as many.

test "every deadline gets the cheapest plan that there is" (seed: u32, flavor: Flavor) {
  expect_cheapest_plans(model.random_tasks(seed, Int(seed) % 7, flavor))
}

test "every deadline gets the cheapest plan that keeps the dates" (seed: u32, flavor: Flavor) {
  expect_cheapest_plans(model.random_dated_tasks(seed, Int(seed) % 8, flavor))
}

fn expect_cheapest_plans(tasks: [Task]) {
  tradeoffs = Project(tasks).solve()
  truth = model.curve(tasks)
  expect tradeoffs.is_exact() and points(tradeoffs) == truth
  for deadline in truth.flat_map(((days, _)) => [days - 1, days, days + 1]) {
    (days, cost) = truth.first_where(best => best.0 <= deadline) else {
      expect tradeoffs.plan(deadline) fails TooSoon { .. }
      continue
    }

    plan = tradeoffs.plan(deadline)
    expect plan.finish == days and plan.cost == cost and plan.is_cheapest()
    expect_sound(tasks, plan, deadline)
  }
}

test "a plan is sound however tight the limits are" (seed: u32, flavor: Flavor) {
  expect_sound_plans(model.random_tasks(seed, 16, flavor), first_answers_only(seed))
}

test "a plan with dates is sound however tight the limits are" (seed: u32, flavor: Flavor) {
  expect_sound_plans(model.random_dated_tasks(seed, 16, flavor), first_answers_only(seed))
}

fn expect_sound_plans(tasks: [Task], limits: Limits) {
  tradeoffs = Project(tasks).solve(limits)
  expect_sound(tasks, tradeoffs.plan(Int.max_value()), Int.max_value())
  for point in tradeoffs.curve() {
    deadline = last_deadline_of(point)
    plan = tradeoffs.plan(deadline)
    expect plan.cost <= point.cost
    expect_sound(tasks, plan, deadline)
  }
}

// The day before the next cheaper point's, which leaves a plan the most time to spare.
fn last_deadline_of(point: Point) -> Int { point.days + max(0, point.days_saved - 1) }

test "under tight limits, a plan's own bound is true" (seed: u32, flavor: Flavor) {
  expect_true_bounds(model.random_tasks(seed, 7, flavor), tight_limits(seed))
}

test "under tight limits, a plan with dates has a true bound" (seed: u32, flavor: Flavor) {
  expect_true_bounds(model.random_dated_tasks(seed, 7, flavor), tight_limits(seed))
}

fn expect_true_bounds(tasks: [Task], limits: Limits) {
  _ = bounds.expect_honest(Project(tasks).solve(limits), bounds.at_each_step(model.curve(tasks)))
}

test "unless days were rounded, a plan costs just what the curve says" (seed: u32) {
  expect_plans_match_curve(model.random_tasks(seed, 40, :ordinary))
}

test "unless days were rounded, a plan with dates costs just what the curve says" (seed: u32) {
  expect_plans_match_curve(model.random_dated_tasks(seed, 40, :ordinary))
}

fn expect_plans_match_curve(tasks: [Task]) {
  tradeoffs = Project(tasks).solve(Limits { effort: 0 })
  expect tradeoffs.plan(Int.max_value()).cost == tradeoffs.curve()[0].cost
  for point in tradeoffs.curve() {
    expect tradeoffs.plan(point.days).finish == point.days
    expect tradeoffs.plan(last_deadline_of(point)).cost == point.cost
  }
}

test "tasks of wildly different sizes get sound plans" (seed: u32) {
  var tasks = model.random_tasks(seed, 24, :ordinary), rng = random.new(seed)
  for edit given in tasks {
    days_shift = rng.below(3) * 25
    cost_shift = rng.below(3) * 24
    for edit way in given.ways {
      way.days *= 1 << days_shift
      way.cost *= 1 << cost_shift
    }
  }

  tradeoffs = Project(tasks).solve(Limits { effort: 50_000, resolution: 30 })
  curve = tradeoffs.curve()
  for point in [curve[0], curve[curve.size / 2], curve[curve.size - 1]] {
    plan = tradeoffs.plan(point.days)
    expect plan.cost <= point.cost
    expect_sound(tasks, plan, point.days)
  }
}

test "more time can cost more on a rounded curve, but not at a fine enough resolution" {
  set_time_limit(120s)
  project = Project(chain_in_minutes())
  rounded = project.solve()
  expect rounded.plan(3_676_659).cost == 60_640 and rounded.plan(3_676_660).cost == 60_643
  expect rounded.plan_for_budget(5_249).finish == 4_751_620

  fine = project.solve(Limits { resolution: 10_000_000 })
  expect fine.plan(3_676_659).cost == 60_640 and fine.plan(3_676_660).cost == 60_640
  expect fine.plan_for_budget(5_249).finish == 4_751_620 - 228
}

test "a resolution of the time that could be saved makes every plan cost what the curve says" (
  seed: u32,
  has_dates: Bool,
) {
  tasks = model.tasks_dated_or_not(seed, 24, :ordinary, has_dates)
  savable =
    model.slowest_ways(tasks).sum(way => way.days) - model.fastest_ways(tasks).sum(way => way.days)
  tradeoffs = Project(tasks).solve(Limits { effort: 0, resolution: max(savable, 1) })
  for point in tradeoffs.curve() {
    for spare in 0..max(point.days_saved, 1) {
      expect tradeoffs.plan(point.days + spare).cost == point.cost
    }
  }
}

import random

import sooner { Limits, Overdue, Plan, Problem, Project, Task, TooSoon, Tradeoffs, max_total }

import ./helpers { days_taken, fit, long_dated_chain, points, problem_with, shell, signs, task }
import ./model { Flavor }

// Each task's start, end and slack.
fn times(plan: Plan) -> List<(Int, Int, Int)> {
  plan.choices.map(choice => (choice.start, choice.end, choice.slack))
}

expect points(Project([shell(), fit(), signs()]).solve()) == [(11, 120), (9, 130), (7, 160)]

test "a not-before day limits what hurrying can save, and begins a chain" {
  tradeoffs = Project([shell(), Task { ..fit(), not_before: 5 }, signs()]).solve()
  expect points(tradeoffs) == [(11, 120), (9, 130), (8, 160)]
  expect tradeoffs.plan(7) fails TooSoon { deadline: 7, soonest: 8 }
  plan = tradeoffs.plan(8)
  expect times(plan)[..2] == [(0, 4, 1), (5, 8, 0)]
  expect plan.chains().list() == [["fit"]]
}

test "a task that starts both on its date and as another ends is on two chains" {
  tradeoffs = Project([shell(), Task { ..fit(), not_before: 6 }, signs()]).solve()
  expect points(tradeoffs) == [(11, 120), (9, 130)]
  plan = tradeoffs.plan(11)
  expect plan.chains().list() == [["shell", "fit"], ["fit"]]
  expect plan.chains_to("fit")?.list() == [["shell", "fit"], ["fit"]]
}

test "a not-before day of 0 or less changes nothing" {
  not_before = each(0, -3, Int.min_value())
  expect times(Project([Task { ..task("a", [(1, 5)]), not_before }]).solve().plan(1)) == [(0, 1, 0)]

  second = Task { ..task("b", [(1, 5)], ["a"]), not_before }
  expect Project([task("a", [(0, 5)]), second]).solve().plan(1).chains().list() == [["a", "b"]]
  expect Project([Task { ..task("a", [(max_total + 1, 5)]), not_before }]) fails :too_many_days
}

test "the latest not-before day counts toward the limit on days" {
  only = task("a", [(1, 5)])
  latest = Project([Task { ..only, not_before: max_total - 1 }])
  expect latest.solve().plan(max_total).finish == max_total
  expect Project([Task { ..only, not_before: max_total }]) fails :too_many_days
  expect Project([Task { ..only, not_before: Int.max_value() }]) fails :too_many_days

  idle = Task { ..task("b", [(0, 0)]), not_before: max_total }
  expect Project([idle, Task { ..idle, name: "c" }]).tasks.size == 2
  expect Project([idle, only]) fails :too_many_days
}

test "a task is hurried just for its due day, from the first point on" {
  tradeoffs = Project([Task { ..shell(), due: 5 }, fit(), signs()]).solve()
  expect points(tradeoffs) == [(9, 150), (7, 160)] and tradeoffs.is_exact()
  plan = tradeoffs.plan(100)
  expect days_taken(plan) == [4, 5, 4]
  expect plan.finish == 9 and plan.cost == 150 and plan.is_cheapest()
}

test "a due day takes slack away, but doesn't put its task on a chain" {
  loose = Project([shell(), fit(), Task { ..signs(), due: 3 }]).solve().plan(11)
  expect loose.cost == 125 and times(loose)[2] == (0, 2, 1)

  tight = Project([shell(), fit(), Task { ..signs(), due: 2 }]).solve().plan(11)
  expect times(tight)[2] == (0, 2, 0)
  expect tight.chains().list() == [["shell", "fit"]]
  expect tight.chains_to("signs")?.list() == [["signs"]]
}

test "a refusal lists every task that can't end in time, in the order of the choices" {
  tasks = [Task { ..fit(), due: 6 }, Task { ..shell(), due: 3 }, Task { ..signs(), due: 2 }]
  late: List<Overdue> = [
    Overdue { task: "shell", due: 3, soonest: 4 },
    Overdue { task: "fit", due: 6, soonest: 7 },
  ]
  expect problem_with(tasks) == :impossible_dates(late)
  expect "{Problem.impossible_dates(late)}"
    == "'shell' is due on day 3, but can't end before day 4; 'fit' is due on day 6, but can't end before day 7"

  expect problem_with([shell(), fit(), Task { ..signs(), not_before: 4, due: 5 }])
    == :impossible_dates([Overdue { task: "signs", due: 5, soonest: 6 }])
}

test "a due day may be any whole number" {
  only = task("a", [(1, 5)])
  due = each(0, -1, Int.min_value())
  expect problem_with([Task { ..only, due }])
    == :impossible_dates([Overdue { task: "a", due, soonest: 1 }])
  expect times(Project([Task { ..only, due: Int.max_value() }]).solve().plan(1)) == [(0, 1, 0)]
}

test "any other problem is reported before impossible dates" {
  late = Task { ..shell(), due: 0 }
  expect problem_with([late, task("b", [])]) == :no_ways("b")
  expect problem_with([late, task("b", [(1, 1)], ["b"])]) == :cycle(["b"])
  expect problem_with([late, task("b", [(max_total, 1)])]) == :too_many_days
}

test "the overdue tasks are those that no choice of ways ends in time" (seed: u32, flavor: Flavor) {
  var tasks = model.random_dated_tasks(seed, 6, flavor), rng = random.new(seed)
  in_order = Project(tasks).tasks.map(given => given.name)
  for edit given in tasks {
    given.due = given.due.map(due => due - rng.below(flavor.most_days + 1))
  }

  late =
    model.overdue(tasks).sorted_by(overdue => in_order.find(overdue.task) else panic("no task"))
  expect problem_with(tasks)
    == if late.is_empty() { none } else { some(Problem.impossible_dates(late)) }
}

fn dated_tangle() -> Project {
  Project([
    task("a", [(4, 0), (2, 5)]),
    task("b", [(5, 0), (3, 4)]),
    Task { ..task("c", [(4, 0), (2, 3)], ["a", "b"]), due: 6 },
    Task { ..task("d", [(6, 0), (3, 7)], ["b"]), not_before: 4 },
  ])
}

test "a tangle keeps both kinds of date" {
  tradeoffs = dated_tangle().solve()
  expect points(tradeoffs) == [(10, 7), (7, 14)]
  plan = tradeoffs.plan(10)
  expect plan.choices.map(choice => (choice.way.days, choice.slack))
    == [(4, 0), (3, 1), (2, 0), (6, 0)]
  expect plan.chains().list() == [["d"]] and plan.chains_to("c")?.list() == [["a", "c"]]
}

test "a tangle keeps its dates under the tightest limits" {
  deadline = each(7..20)
  plan = dated_tangle().solve(Limits { effort: 0, resolution: 1 }).plan(deadline)
  expect plan.finish <= deadline and plan.choices[2].end <= 6 and plan.choices[3].start >= 4
}

test "a chain of 300 tasks with three dates gets its true curve" {
  tradeoffs = Project(long_dated_chain()).solve()
  curve = points(tradeoffs)
  expect curve.size == 257 and curve[0] == (2880, 2668) and curve[256] == (2620, 12_468)
  expect tradeoffs.plan(2800).cost == 4018 and tradeoffs.plan(2700).cost == 7328
  expect tradeoffs.is_exact()
}

import sooner { Plan, Project, Task, TooSoon, Tradeoffs, max_total }

import ./helpers { task }

fn shell() -> Task { task("shell", [(6, 60), (4, 90)]) }
fn fit() -> Task { task("fit", [(5, 50), (3, 60)], ["shell"]) }
fn signs() -> Task { task("signs", [(4, 10), (2, 15)]) }

fn points(tradeoffs: Tradeoffs) -> List<(Int, Int)> {
  tradeoffs.curve().map(point => (point.days, point.cost))
}

// Each task's start, end and slack.
fn times(plan: Plan) -> List<(Int, Int, Int)> {
  plan.choices.map(choice => (choice.start, choice.end, choice.slack))
}

expect points(Project([shell(), fit(), signs()]).solve()) == [(11, 120), (9, 130), (7, 160)]

test "a not-before day limits what hurrying can save, and begins a chain" {
  tradeoffs = Project([shell(), Task { ..fit(), not_before: 5 }, signs()]).solve()
  expect points(tradeoffs) == [(11, 120), (9, 130), (8, 160)]
  expect tradeoffs.plan(7) fails TooSoon { deadline: 7, soonest: 8 }
  plan = tradeoffs.plan(8)
  expect times(plan)[..2] == [(0, 4, 1), (5, 8, 0)]
  expect plan.chains().list() == [["fit"]]
}

test "a task that starts both on its date and as another ends is on two chains" {
  tradeoffs = Project([shell(), Task { ..fit(), not_before: 6 }, signs()]).solve()
  expect points(tradeoffs) == [(11, 120), (9, 130)]
  plan = tradeoffs.plan(11)
  expect plan.chains().list() == [["shell", "fit"], ["fit"]]
  expect plan.chains_to("fit")?.list() == [["shell", "fit"], ["fit"]]
}

test "a not-before day of 0 or less changes nothing" {
  not_before = each(0, -3, Int.min_value())
  expect times(Project([Task { ..task("a", [(1, 5)]), not_before }]).solve().plan(1)) == [(0, 1, 0)]

  second = Task { ..task("b", [(1, 5)], ["a"]), not_before }
  expect Project([task("a", [(0, 5)]), second]).solve().plan(1).chains().list() == [["a", "b"]]
  expect Project([Task { ..task("a", [(max_total + 1, 5)]), not_before }]) fails :too_many_days
}

test "the latest not-before day counts toward the limit on days" {
  only = task("a", [(1, 5)])
  latest = Project([Task { ..only, not_before: max_total - 1 }])
  expect latest.solve().plan(max_total).finish == max_total
  expect Project([Task { ..only, not_before: max_total }]) fails :too_many_days
  expect Project([Task { ..only, not_before: Int.max_value() }]) fails :too_many_days

  idle = Task { ..task("b", [(0, 0)]), not_before: max_total }
  expect Project([idle, Task { ..idle, name: "c" }]).tasks.size == 2
  expect Project([idle, only]) fails :too_many_days
}

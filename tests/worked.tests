// Small projects in which several rules meet, with their exact answers.
import sooner { Limits, Project, Task, TooLittle, TooSoon, Tradeoffs }

import ./helpers { bounded_points, days_taken, points, task }

test "a handover of no days, on a fixed day, is the only chain" {
  tradeoffs = Project([
    task("start", [(0, 0)]),
    task("build", [(5, 10), (3, 14)], ["start"]),
    Task { ..task("handover", [(0, 0)], ["start", "build"]), not_before: 4, due: 4 },
  ]).solve()

  expect points(tradeoffs) == [(4, 14)]
  plan = tradeoffs.plan(4)
  expect plan.choices.map(choice => choice.slack) == [1, 1, 0]
  expect plan.chains().list() == [["handover"]]
  expect tradeoffs.plan(3) fails TooSoon { deadline: 3, soonest: 4 }
  expect tradeoffs.plan_for_budget(13) fails TooLittle { least_cost: 14, .. }
}

// Each way is named by its place, from 1.
fn five_ways(due: Int) -> Tradeoffs {
  var only = Task { ..task("a", [(9, 50), (5, 10), (3, 20), (2, 20), (2, 20)]), due }
  for n, edit way in only.ways { way.name = "{n + 1}" }
  Project([only]).solve()
}

test "a due day that rules out only a pointless way leaves the real tradeoffs" {
  tradeoffs = five_ways(due: 7)
  expect points(tradeoffs) == [(5, 10), (2, 20)]
  expect tradeoffs.plan_for_budget(19).choices[0].way.name == "2"
  expect tradeoffs.plan_for_budget(20).choices[0].way.name == "4"
}

test "a due day that rules out the cheapest way gets the first of the fastest at the next price" {
  tradeoffs = five_ways(due: 4)
  expect points(tradeoffs) == [(2, 20)]
  expect tradeoffs.plan(100).choices[0].way.name == "4"
}

test "a dated tangle beside a dated chain is solved exactly" {
  tradeoffs = Project([
    task("a", [(4, 0), (2, 5)]),
    task("b", [(5, 0), (3, 4)]),
    Task { ..task("c", [(4, 0), (2, 3)], ["a", "b"]), due: 6 },
    task("d", [(6, 0), (3, 7)], ["b"]),
    task("x", [(6, 0), (3, 2)]),
    Task { ..task("y", [(6, 0), (3, 6)], ["x"]), not_before: 4 },
  ]).solve()

  expect tradeoffs.is_exact() and points(tradeoffs) == [(12, 7), (10, 9), (9, 13), (7, 22)]

  // The last two choices are for x and y.
  by_day = tradeoffs.plan(10)
  expect days_taken(by_day)[4..] == [3, 6] and by_day.chains().list() == [["y"]]

  by_budget = tradeoffs.plan_for_budget(21)
  expect by_budget.finish == 9 and by_budget.cost == 13 and days_taken(by_budget)[4..] == [6, 3]
  expect by_budget.chains().list() == [["b", "d"], ["x", "y"]]
}

// The chain is p, q and r.
fn chain_in_tangle(due: Int?) -> Project {
  Project([
    task("p", [(9, 0), (4, 7)]),
    task("q", [(7, 0), (4, 3)], ["p"]),
    task("r", [(5, 0), (3, 1)], ["q"]),
    task("b", [(16, 0), (10, 4)]),
    task("c", [(4, 0), (2, 6)], ["r", "b"]),
    Task { ..task("d", [(6, 0), (3, 2)], ["b"]), due },
  ])
}

// Its curve from day 20 on, exactly and at a resolution of 2. A due day of 19 changes neither.
const exact_tail: List<(Int, Int)> = [(20, 6), (18, 12), (17, 14), (16, 15), (15, 17), (13, 23)]

const rounded_tail: List<(Int, Int, Int)> = [
  (20, 6, 3),
  (19, 12, 8),
  (18, 14, 8),
  (16, 15, 14),
  (15, 17, 16),
  (13, 23, 23),
]

test "rounding a chain inside a tangle lowers the tangle's bounds" {
  project = chain_in_tangle(due: none)
  exact = project.solve()
  expect exact.is_exact() and points(exact) == [(25, 0), (23, 1), (22, 3)] + exact_tail

  rounded = project.solve(Limits { resolution: 2 })
  expect not rounded.is_exact()
  expect bounded_points(rounded) == [(25, 0, 0), (23, 1, 1), (22, 4, 1)] + rounded_tail
}

test "rounding a chain inside a tangle that has a due day lowers the tangle's bounds" {
  project = chain_in_tangle(due: 19)
  exact = project.solve()
  expect exact.is_exact() and points(exact) == [(25, 2), (23, 3), (22, 5)] + exact_tail

  rounded = project.solve(Limits { resolution: 2 })
  expect not rounded.is_exact()
  expect bounded_points(rounded) == [(25, 2, 2), (23, 3, 3)] + rounded_tail
}

// Dates that rule out no plan.
import sooner { Overdue, Project, Task, Tradeoffs }

import ./helpers { fit, shell, signs, task }

fn points(tradeoffs: Tradeoffs) -> List<(Int, Int)> {
  tradeoffs.curve().map(point => (point.days, point.cost))
}

type Dating = start_day | handover_day | both

// A chain of 6,000 tasks. The start day is on the first `count` of them, and the handover day on
// the last `count`.
fn long_chain(dating: Dating, count: Int) -> Tradeoffs {
  Project(List.filled_by(6_000, before => {
    n = before + 1
    ways = [(10, 0), (6 - n % 3, 20 + 37 * n % 101)]
    Task {
      ..task("{n}", ways, if n == 1 { [] } else { ["{before}"] }),
      not_before: if dating is not :handover_day and n <= count { 1 } else { 0 },
      due: if dating is not :start_day and n > 6_000 - count { 50_000 } else { none },
    }
  })).solve()
}

test "a day that every task of a long chain shares costs no more than on just one" {
  set_time_limit(120s)
  dating = each(Dating.all)
  shared = long_chain(dating, 6_000)
  expect shared.curve() == long_chain(dating, 1).curve()
  expect shared.plan(33_175).cost <= 338_739
  if dating is :start_day {
    expect points(shared).first() == (60_001, 0) and points(shared).last() == (30_001, 420_012)
  }
}

test "idle dates leave the curve alone, but still count for slack and chains" {
  tradeoffs = Project([
    Task { ..shell(), due: 20 },
    Task { ..fit(), not_before: 4 },
    Task { ..signs(), due: 4 },
  ]).solve()

  expect points(tradeoffs) == [(11, 120), (9, 130), (7, 160)]
  plan = tradeoffs.plan(7)
  expect plan.choice("signs")?.slack == 0
  expect plan.chains().list() == [["shell", "fit"], ["fit"]]
}

test "an idle due day that can't be kept is still listed in a refusal" {
  expect Project([
    Task { ..shell(), due: 3 },
    Task { ..fit(), due: 3 },
    signs(),
  ]) fails :impossible_dates([
    Overdue { task: "shell", due: 3, soonest: 4 },
    Overdue { task: "fit", due: 3, soonest: 7 },
  ])
}

// Projects that were accepted, but that once made `solve` panic.
import sooner { Limits, Project, Task, max_total }

import ./bounds
import ./helpers { numbered_chain, task }

// It's timed in minutes, and c only just keeps its due day if it's hurried.
fn tightly_due(not_before: Int) -> Project {
  var tasks: List<Task> = [
    Task { ..task("a", [(33_600, 0)]), not_before: 14_400 },
    Task { ..task("b", [(45_600, 0)], ["a"]), not_before },
    Task { ..task("c", [(33_600, 0), (26_400, 500)], ["b"]), due: 120_000 },
    Task { ..task("0", [(48_000, 0), (28_800, 19_000), (9_600, 38_000)], ["a"]), not_before },
  ]
  for n in 1..=20 {
    saved = 131 * n * n % 2_000
    tasks.push(task("{n}", [(2_400, 0), (2_400 - saved, saved)], ["{n - 1}"]))
  }

  Project(tasks)
}

test "a project whose due day leaves no room is solved, whatever the effort" {
  set_time_limit(120s)
  tradeoffs = tightly_due(7_200).solve(each(Limits {}, Limits { effort: 2_000_000_000 }))
  curve = tradeoffs.curve()
  expect (curve[0].days, curve[0].cost) == (144_000, 500) and curve.last()?.days == 120_000

  truth = Map.of_pairs([(130_000, 14_500), (120_000, 24_300)])
  _ = bounds.expect_honest(tradeoffs, truth)
  for deadline, least in truth { expect tradeoffs.plan(deadline).cost <= least + least / 1000 }
}

test "hundreds of due days on a chain of the longest tasks are kept" {
  length = max_total / 40
  var tasks = numbered_chain(40, n => [(length, 0), (0, 41 - n)])
  for saved in 1..=20 {
    for n in reverse saved + 1..41 {
      tasks.push(Task { ..task("{n} less {saved}", [(0, 0)], ["{n}"]), due: (n - saved) * length })
    }
  }

  // Only one of the first 21 tasks can be left unhurried, and task 1 saves the most.
  first = Project(tasks).solve().curve()[0]
  expect (first.days, first.cost) == (20 * length, 590)
}

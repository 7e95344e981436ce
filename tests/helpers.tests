import sooner { Task, Way }

// A task whose ways are given as (days, cost).
pub fn task(name: Str, ways: [(Int, Int)], after: [Str] = []) -> Task {
  Task {
    name,
    ways: ways.map(((days, cost)) => Way { days, cost }),
    after: after.map(need => "{need}"),
  }
}

// A shop's three tasks.
pub fn shell() -> Task { task("shell", [(6, 60), (4, 90)]) }
pub fn fit() -> Task { task("fit", [(5, 50), (3, 60)], ["shell"]) }
pub fn signs() -> Task { task("signs", [(4, 10), (2, 15)]) }

// A chain of 1,000 tasks that's timed in minutes, and so is rounded by the default resolution.
pub fn chain_in_minutes() -> List<Task> {
  List.filled_by(1_000, before => {
    n = before + 1
    ways = [(4_800 + 97 * n % 480, 0), (480 * (9 - n % 3) - 131 * n % 480, 20 + 37 * n % 101)]
    task("{n}", ways, if n == 1 { [] } else { ["{before}"] })
  })
}

// A chain of 300 tasks, with two due days and a not-before day.
pub fn long_dated_chain() -> List<Task> {
  var tasks = List<Task>()
  for n in 1..=300 {
    ways = [(10, 0), (9 - n % 3, 20 + 37 * n % 101)]
    tasks.push(task("{n}", ways, if n == 1 { [] } else { ["{n - 1}"] }))
  }

  tasks[99].due = 900
  tasks[199].due = 1880
  tasks[150].not_before = 1420
  tasks
}

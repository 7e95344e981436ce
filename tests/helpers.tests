// Projects that several tests share, and short ways to write tasks and to read answers.
import sooner { Limits, Plan, Problem, Project, Task, Tradeoffs, Way }

// A task whose ways are given as (days, cost).
pub fn task(name: Str, ways: [(Int, Int)], after: [Str] = []) -> Task {
  Task {
    name,
    ways: ways.map(((days, cost)) => Way { days, cost }),
    after: after.map(need => "{need}"),
  }
}

// A shop's three tasks.
pub fn shell() -> Task { task("shell", [(6, 60), (4, 90)]) }
pub fn fit() -> Task { task("fit", [(5, 50), (3, 60)], ["shell"]) }
pub fn signs() -> Task { task("signs", [(4, 10), (2, 15)]) }

// Tasks named 1 to `count`, each after the one before. `ways_of` gives the ways for each number.
pub fn numbered_chain(count: Size, ways_of: fn(Int) -> List<(Int, Int)>) -> List<Task> {
  List.filled_by(count, before => {
    task("{before + 1}", ways_of(before + 1), if before == 0 { [] } else { ["{before}"] })
  })
}

// A chain of 1,000 tasks that's timed in minutes, and so is rounded by the default resolution.
pub fn chain_in_minutes() -> List<Task> {
  numbered_chain(1_000, n => {
    [(4_800 + 97 * n % 480, 0), (480 * (9 - n % 3) - 131 * n % 480, 20 + 37 * n % 101)]
  })
}

// A chain of 300 tasks, with two due days and a not-before day.
pub fn long_dated_chain() -> List<Task> {
  var tasks = numbered_chain(300, n => [(10, 0), (9 - n % 3, 20 + 37 * n % 101)])
  tasks[99].due = 900
  tasks[199].due = 1880
  tasks[150].not_before = 1420
  tasks
}

// Limits that even a small project runs into. The search takes no branches or just a few, and the
// tables are rounded to between one and seven steps. The seeds cover every pairing of the two.
pub fn tight_limits(seed: Int) -> Limits {
  Limits { effort: [0, 500, 1_000][seed % 3], resolution: seed % 7 + 1 }
}

// The same rounding with no branching at all, for rules that even the first answers have to keep.
pub fn first_answers_only(seed: Int) -> Limits { Limits { ..tight_limits(seed), effort: 0 } }

// The curve's (days, cost), from the cheapest to the soonest.
pub fn points(tradeoffs: Tradeoffs) -> List<(Int, Int)> {
  tradeoffs.curve().map(point => (point.days, point.cost))
}

// The same, with each point's lower bound.
pub fn bounded_points(tradeoffs: Tradeoffs) -> List<(Int, Int, Int)> {
  tradeoffs.curve().map(point => (point.days, point.cost, point.lower_bound))
}

pub fn days_taken(plan: Plan) -> List<Int> { plan.choices.map(choice => choice.way.days) }

// Why the tasks are refused, or none if they're accepted.
pub fn problem_with(tasks: [Task]) -> Problem? {
  _ = Project(tasks) catch problem { return problem }
  none
}

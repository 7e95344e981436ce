import sooner { Task, Way }

// A task whose ways are given as (days, cost).
pub fn task(name: Str, ways: [(Int, Int)], after: [Str] = []) -> Task {
  Task {
    name,
    ways: ways.map(((days, cost)) => Way { days, cost }),
    after: after.map(need => "{need}"),
  }
}

import sooner { Problem, Project, Task, max_total }

import ./helpers { points, problem_with, task }

test "tasks keep their order, except that dependencies come first" {
  project = Project([
    task("plan", [(1, 1)]),
    task("paint", [(1, 1)], ["build"]),
    task("order", [(1, 1)]),
    task("build", [(1, 1)], ["plan"]),
  ])

  expect project.tasks.map(each_task => each_task.name) == ["plan", "build", "paint", "order"]
}

test "a task that can't be done is refused by name" {
  expect Project([task("a", [(1, 1)]), task("a", [(2, 2)])]) fails :repeated_name("a")
  expect Project([task("a", [])]) fails :no_ways("a")
  expect Project([task("a", [(1, 1), (-1, 2)])]) fails :negative_days("a")
  expect Project([task("a", [(1, 1)], ["b"])]) fails :unknown_task("a", "b")
}

test "a circle of dependencies is refused, with the tasks that are on it" {
  expect Project([task("a", [(1, 1)], ["a"])]) fails :cycle(["a"])
  expect Project([
    task("outside", [(1, 1)], ["a"]),
    task("a", [(1, 1)], ["b"]),
    task("b", [(1, 1)], ["c"]),
    task("c", [(1, 1)], ["a"]),
  ]) fails :cycle(["a", "b", "c"])
}

test "totals are accepted up to the limit and no further" {
  expect max_total == Int(10).pow(18)
  largest = task("a", [(max_total, 0), (0, max_total)])
  expect Project([largest]).tasks.size == 1
  expect Project([largest, task("b", [(1, 0)])]) fails :too_many_days
  expect Project([largest, task("b", [(0, -1)])]) fails :too_costly
  expect Project([task("a", [(0, Int.min_value())])]) fails :too_costly
}

expect "{Problem.unknown_task("roof", "wals")}" == "'roof' comes after 'wals', which isn't a task"

fn message_for(tasks: [Task]) -> Text? { problem_with(tasks).map(problem => "{problem}") }

test "a refused project's message says what's wrong" {
  expect message_for([task("a", [(1, 1)]), task("a", [(1, 1)])]) == "two tasks are named 'a'"
  expect message_for([task("a", [])]) == "there's no way to do 'a'"
  expect message_for([task("a", [(-1, 1)])]) == "a way to do 'a' takes less than 0 days"
  expect message_for([task("a", [(max_total + 1, 0)])])
    == "the tasks' days could add up to more than 1000000000000000000"
  expect message_for([task("a", [(1, -max_total - 1)])])
    == "the tasks' costs could add up to more than 1000000000000000000"

  circle = [task("a", [(1, 1)], ["b"]), task("b", [(1, 1)], ["c"]), task("c", [(1, 1)], ["a"])]
  expect message_for(circle) == "these tasks wait for each other in a circle: a, b, c"
}

test "names that differ only in case are different names" {
  roof = task("roof", [(2, 1)])
  expect points(Project([roof, task("Roof", [(3, 1)], ["roof"])]).solve()) == [(5, 2)]
  expect message_for([roof, task("Roof", [(3, 1)], ["ROOF"])])
    == "'Roof' comes after 'ROOF', which isn't a task"
}

import sooner { Problem, Project, max_total }

import ./helpers { task }

test "tasks keep their order, except that dependencies come first" {
  project = Project([
    task("plan", [(1, 1)]),
    task("paint", [(1, 1)], ["build"]),
    task("order", [(1, 1)]),
    task("build", [(1, 1)], ["plan"]),
  ])

  expect project.tasks.map(each_task => each_task.name) == ["plan", "build", "paint", "order"]
}

test "a task that can't be done is refused by name" {
  expect Project([task("a", [(1, 1)]), task("a", [(2, 2)])]) fails :repeated_name("a")
  expect Project([task("a", [])]) fails :no_ways("a")
  expect Project([task("a", [(1, 1), (-1, 2)])]) fails :negative_days("a")
  expect Project([task("a", [(1, 1)], ["b"])]) fails :unknown_task("a", "b")
}

test "a circle of dependencies is refused, with the tasks that are on it" {
  expect Project([task("a", [(1, 1)], ["a"])]) fails :cycle(["a"])
  expect Project([
    task("outside", [(1, 1)], ["a"]),
    task("a", [(1, 1)], ["b"]),
    task("b", [(1, 1)], ["c"]),
    task("c", [(1, 1)], ["a"]),
  ]) fails :cycle(["a", "b", "c"])
}

test "totals are accepted up to the limit and no further" {
  expect max_total == Int(10).pow(18)
  largest = task("a", [(max_total, 0), (0, max_total)])
  expect Project([largest]).tasks.size == 1
  expect Project([largest, task("b", [(1, 0)])]) fails :too_many_days
  expect Project([largest, task("b", [(0, -1)])]) fails :too_costly
  expect Project([task("a", [(0, Int.min_value())])]) fails :too_costly
}

expect "{Problem.unknown_task("roof", "wals")}" == "'roof' comes after 'wals', which isn't a task"

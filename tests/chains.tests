import sooner { Project, Task }

import ./helpers { task }
import ./model { Flavor }

test "hurrying one chain brings another level with it" {
  tradeoffs = Project([
    task("dig", [(2, 1)]),
    task("walls", [(6, 1), (4, 2)], ["dig"]),
    task("pipes", [(4, 1)], ["dig"]),
    task("floor", [(1, 1)], ["dig", "walls", "pipes", "walls"]),
  ]).solve()

  expect tradeoffs.plan(20).chains().list() == [["dig", "walls", "floor"]]
  expect tradeoffs.plan(7).chains().list() == [["dig", "walls", "floor"], ["dig", "pipes", "floor"]]
}

test "a task's end is set by chains that stop at it, and an unknown name gets none" {
  plan = Project([
    task("dig", [(2, 1)]),
    task("pipes", [(4, 1)], ["dig"]),
    task("sign off", [(0, 1)], ["pipes"]),
    task("walls", [(9, 1)], ["dig"]),
  ])
    .solve()
    .plan(20)

  expect plan.chains_to("pipes")?.list() == [["dig", "pipes"]]
  expect plan.chains_to("sign off")?.list() == [["dig", "pipes", "sign off"]]
  expect plan.chains_to("roof") is none
}

expect Project([]).solve().plan(0).chains().count() == 0

test "the first few of 2^100 chains come at once" {
  var tasks = List<Task>()
  for stage in 0..100 {
    for side in ["left", "right"] {
      before = if stage == 0 { List<Text>() } else { ["left {stage - 1}", "right {stage - 1}"] }
      tasks.push(Task { ..task("{side} {stage}", [(1, 1)]), after: before })
    }
  }

  plan = Project(tasks).solve().plan(100)
  expect plan.chains().get(1) is some(second)
    and second.size == 100
    and second[98..] == ["left 98", "right 99"]
  expect plan.chains_to("left 90")?.get(1) is some(second)
    and second[89..] == ["right 89", "left 90"]
}

test "the chains are those that trying every run of tasks gives" (seed: u32, flavor: Flavor) {
  expect_true_chains(model.random_tasks(seed, Int(seed) % 11, flavor), seed)
}

test "with dates, the chains are those that trying every run gives" (seed: u32, flavor: Flavor) {
  expect_true_chains(model.random_dated_tasks(seed, Int(seed) % 11, flavor), seed)
}

fn expect_true_chains(tasks: [Task], seed: u32) {
  tradeoffs = Project(tasks).solve()
  for point in tradeoffs.curve() {
    plan = tradeoffs.plan(point.days + Int(seed) % 2)
    ways = tasks.filter_map(given => plan.choice(given.name)?.way)
    expect plan.chains().list().sorted() == model.chains(tasks, ways).sorted()
    for given in tasks {
      expect plan.chains_to(given.name)?.list().sorted()
        == model.chains_to(tasks, ways, given.name).sorted()
    }
  }
}

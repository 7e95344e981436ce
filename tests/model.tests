// A slow, plain model of a project, which calls nothing of the package's.
import random

import sooner { Task, Way }

// When each task ends, by name, if task n is done in ways[n]. The tasks may be in any order.
pub fn ends(tasks: [Task], ways: [Way]) -> Map<Text, Int> {
  var found = Map<Text, Int>()
  while found.size < tasks.size {
    for index, task in tasks {
      if found.has(task.name) or not task.after.all(name => found.has(name)) { continue }
      start = task.after.filter_map(name => found.get(name)).max() else 0
      found[task.name] = start + ways[index].days
    }
  }

  found
}

pub fn finish(tasks: [Task], ways: [Way]) -> Int { ends(tasks, ways).values().max() else 0 }

// The (days, cost) of every choice of ways that no other beats, from the cheapest to the soonest.
pub fn curve(tasks: [Task]) -> List<(Int, Int)> {
  var choices: List<List<Way>> = [[]]
  for task in tasks {
    choices = choices.flat_map(ways => task.ways.map(way => ways + [way]))
  }

  var points = List<(Int, Int)>()
  outcomes = choices.map(ways => (ways.sum(way => way.cost), finish(tasks, ways)))
  for (cost, days) in outcomes.sorted() {
    if points.all(point => days < point.0) { points.push((days, cost)) }
  }

  points
}

// What the ways of a random project look like. Ties and tasks of no length are common in `tiny`.
pub table Flavor | most_days: Int | most_cost: Int | unit: Int {
  tiny           | 2              | 2              | 1
  ordinary       | 12             | 100            | 1
  weeks          | 6              | 9              | 7
  huge           | 1 << 54        | 1 << 54        | 1
}

// Tasks in no order, with repeated and implied dependencies, pointless ways and rebates.
pub fn random_tasks(seed: Int, count: Size, flavor: Flavor) -> List<Task> {
  var rng = random.new(seed), tasks = List<Task>()
  for index in 0..count {
    var after = List<Text>(), ways = List<Way>()
    for _ in 0..min(index, rng.between(1, 3)) {
      if index > 1 or rng.chance(0.3) { after.push("t{index - 1 - rng.below(min(index, 8))}") }
    }

    for _ in 0..rng.between(1, 4) {
      days = rng.between(0, flavor.most_days)
      cost = rng.between(-1, flavor.most_cost)
      ways.push(Way { days: days * flavor.unit, cost: cost * flavor.unit })
    }

    // Most tasks should have a real tradeoff, so pair their shortest days with their highest costs.
    if rng.chance(0.8) {
      costs = ways.map(way => way.cost).sorted().reversed()
      ways.sort_by(way => way.days)
      for at, cost in costs { ways[at].cost = cost }
    }

    rng.shuffle(edit ways)
    tasks.push(Task { name: "t{index}", ways, after })
  }

  rng.shuffle(edit tasks)
  tasks
}

// Every run of dependent tasks that takes the whole time, and that no other task could be added to.
pub fn chains(tasks: [Task], ways: [Way]) -> List<List<Text>> {
  whole_time = finish(tasks, ways)
  fullest(runs(tasks, ways).filter(run => run.1 == whole_time).map(run => run.0))
}

// The same for the runs that end with this task, and take until its end.
pub fn chains_to(tasks: [Task], ways: [Way], last: Str) -> List<List<Text>> {
  end = ends(tasks, ways).get(last) else panic("no task is named {last}")
  fullest(runs(tasks, ways).filter(run => run.0.last() == last and run.1 == end).map(run => run.0))
}

// Every run of dependent tasks, and when it would end if its tasks waited for no others.
fn runs(tasks: [Task], ways: [Way]) -> List<(List<Text>, Int)> {
  var found = List<(List<Text>, Int)>(), done = 0
  for index, task in tasks { found.push(([task.name], ways[index].days)) }
  while done < found.size {
    (names, days) = copy found[done]
    for index, task in tasks {
      if not task.after.has(names[names.size - 1]) { continue }
      found.push((names + [task.name], days + ways[index].days))
    }

    done += 1
  }

  found
}

fn fullest(all_runs: [List<Text>]) -> List<List<Text>> {
  all_runs.filter(names => {
    not all_runs.any(other => other.size > names.size and names.all(name => other.has(name)))
  })
}

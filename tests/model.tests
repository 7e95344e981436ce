// A slow, plain model of a project, which calls nothing of the package's.
import random

import sooner { Overdue, Task, Way }

// When each task ends, by name, if task n is done in ways[n]. The tasks may be in any order.
pub fn ends(tasks: [Task], ways: [Way]) -> Map<Text, Int> {
  var found = Map<Text, Int>()
  while found.size < tasks.size {
    for index, task in tasks {
      if found.has(task.name) or not task.after.all(name => found.has(name)) { continue }
      ready = task.after.filter_map(name => found.get(name)).max() else 0
      found[task.name] = max(ready, task.not_before) + ways[index].days
    }
  }

  found
}

pub fn finish(tasks: [Task], ways: [Way]) -> Int { ends(tasks, ways).values().max() else 0 }

pub fn meets(tasks: [Task], ways: [Way], deadline: Int) -> Bool {
  found = ends(tasks, ways)
  tasks.all(
    task => found.get(task.name) is some(end) and end <= deadline and end <= (task.due else end)
  )
}

fn all_choices(tasks: [Task]) -> List<List<Way>> {
  var choices: List<List<Way>> = [[]]
  for task in tasks {
    choices = choices.flat_map(ways => task.ways.map(way => ways + [way]))
  }

  choices
}

// The tasks that no choice of ways ends by their due days.
pub fn overdue(tasks: [Task]) -> List<Overdue> {
  all_ends = all_choices(tasks).map(ways => ends(tasks, ways))
  tasks.filter_map(task => {
    due = try task.due
    soonest = try all_ends.filter_map(found => found.get(task.name)).min()
    if due < soonest { Overdue { task: task.name, due, soonest } } else { none }
  })
}

// The (days, cost) of every choice of ways that keeps the dates and that no other beats, from the
// cheapest to the soonest.
pub fn curve(tasks: [Task]) -> List<(Int, Int)> {
  var points = List<(Int, Int)>()
  choices = all_choices(tasks).filter(ways => meets(tasks, ways, Int.max_value()))
  outcomes = choices.map(ways => (ways.sum(way => way.cost), finish(tasks, ways)))
  for (cost, days) in outcomes.sorted() {
    if points.all(point => days < point.0) { points.push((days, cost)) }
  }

  points
}

pub fn fastest_ways(tasks: [Task]) -> List<Way> {
  tasks.filter_map(task => task.ways.min_by(way => way.days))
}

pub fn slowest_ways(tasks: [Task]) -> List<Way> {
  tasks.filter_map(task => task.ways.max_by(way => way.days))
}

// Each date is judged by itself, with all of the others in place.
pub fn without_idle_dates(tasks: [Task]) -> List<Task> {
  var kept = copy tasks
  soonest = ends(tasks, fastest_ways(tasks))
  latest = ends(tasks, slowest_ways(tasks))
  for index, task in tasks {
    var freed = copy tasks
    freed[index].not_before = 0
    if ends(freed, fastest_ways(tasks)) == soonest { kept[index].not_before = 0 }

    due = task.due else continue
    is_sure = latest.get(task.name) is some(end) and end <= due
    is_implied = waiting_for(tasks, task.name).any(other => other.due is some(day) and day <= due)
    if is_sure or is_implied { kept[index].due = none }
  }

  kept
}

// The tasks that wait for this one, directly or through others.
pub fn waiting_for(tasks: [Task], name: Str) -> List<Task> {
  var names = Set.of(["{name}"])
  for _ in tasks {
    for task in tasks {
      if task.after.any(need => names.has(need)) { names.add(task.name) }
    }
  }

  tasks.filter(task => task.name != name and names.has(task.name))
}

// What the ways of a random project look like. Ties and tasks of no length are common in `tiny`.
pub table Flavor | most_days: Int | most_cost: Int | unit: Int {
  tiny           | 2              | 2              | 1
  ordinary       | 12             | 100            | 1
  weeks          | 6              | 9              | 7
  huge           | 1 << 54        | 1 << 54        | 1
}

// Tasks in no order, with repeated and implied dependencies, pointless ways and rebates.
pub fn random_tasks(seed: Int, count: Size, flavor: Flavor) -> List<Task> {
  var rng = random.new(seed), tasks = List<Task>()
  for index in 0..count {
    var after = List<Text>(), ways = List<Way>()
    for _ in 0..min(index, rng.between(1, 3)) {
      if index > 1 or rng.chance(0.3) { after.push("t{index - 1 - rng.below(min(index, 8))}") }
    }

    for _ in 0..rng.between(1, 4) {
      days = rng.between(0, flavor.most_days)
      cost = rng.between(-1, flavor.most_cost)
      ways.push(Way { days: days * flavor.unit, cost: cost * flavor.unit })
    }

    // Most tasks should have a real tradeoff, so pair their shortest days with their highest costs.
    if rng.chance(0.8) {
      costs = ways.map(way => way.cost).sorted().reversed()
      ways.sort_by(way => way.days)
      for at, cost in costs { ways[at].cost = cost }
    }

    rng.shuffle(edit ways)
    tasks.push(Task { name: "t{index}", ways, after })
  }

  rng.shuffle(edit tasks)
  tasks
}

// The same, with dates that can all be kept. Many fall just where a task could start or end.
pub fn random_dated_tasks(seed: Int, count: Size, flavor: Flavor) -> List<Task> {
  var rng = random.new(seed + 1), tasks = random_tasks(seed, count, flavor)
  some_ends = ends(tasks, random_ways(tasks, edit rng)).values()
  for edit task in tasks {
    if rng.chance(0.3) {
      task.not_before = some_ends[rng.below(count)] + rng.between(-2, 1)
    }
  }

  kept_ends = ends(tasks, random_ways(tasks, edit rng))
  for edit task in tasks {
    if rng.chance(0.3) {
      task.due = kept_ends.get(task.name).map(end => end + rng.below(3))
    }
  }

  tasks
}

pub fn tasks_dated_or_not(seed: Int, count: Size, flavor: Flavor, has_dates: Bool) -> List<Task> {
  if has_dates {
    random_dated_tasks(seed, count, flavor)
  } else {
    random_tasks(seed, count, flavor)
  }
}

pub fn random_ways(tasks: [Task], edit rng: random.Rng) -> List<Way> {
  tasks.map(task => task.ways[rng.below(task.ways.size)])
}

// Every run of dependent tasks that takes until the finish, and that no other task could be added
// to.
pub fn chains(tasks: [Task], ways: [Way]) -> List<List<Text>> {
  whole_time = finish(tasks, ways)
  fullest(runs(tasks, ways).filter(run => run.end == whole_time))
}

// The same for the runs that end with this task, and take until its end.
pub fn chains_to(tasks: [Task], ways: [Way], last: Str) -> List<List<Text>> {
  end = ends(tasks, ways).get(last) else panic("no task is named {last}")
  fullest(runs(tasks, ways).filter(run => run.names.last() == last and run.end == end))
}

// Dependent tasks, and when they'd end if they waited for nothing else. They begin on day 0, or on
// the not-before day of the first, whose name is then in `from_date_of`.
type Run { names: List<Text>, end: Int, from_date_of: Text? = none }

fn runs(tasks: [Task], ways: [Way]) -> List<Run> {
  var found = List<Run>(), done = 0
  for index, task in tasks {
    alone = Run { names: [task.name], end: ways[index].days }
    found.push(alone)
    if task.not_before > 0 {
      found.push(Run { ..alone, end: task.not_before + alone.end, from_date_of: task.name })
    }
  }

  while done < found.size {
    run = copy found[done]
    for index, task in tasks {
      if not task.after.has(run.names[run.names.size - 1]) { continue }
      found.push(Run { ..run, names: run.names + [task.name], end: run.end + ways[index].days })
    }

    done += 1
  }

  found
}

fn fullest(all_runs: [Run]) -> List<List<Text>> {
  all_runs.filter(run => not all_runs.any(other => other.extends(run))).map(run => run.names)
}

fn Run.extends(self, other: Run) -> Bool {
  @from_date_of == other.from_date_of
    and @names.size > other.names.size
    and other.names.all(name => @names.has(name))
}

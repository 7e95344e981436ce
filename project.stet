// The tasks that a caller gives, and the checks on them.
part of sooner

// The most that a project's days, or its costs, may add up to, taking each task's largest, and
// counting the days from its latest not-before day. It leaves room in an Int for the solver's sums
// and differences.
pub const max_total = network.max_total

// One way to do a task. Days and costs are whole numbers of any unit, such as hours and cents.
pub data Way { name: Text = "", days: Int, cost: Int }

pub data Task {
  name: Text,
  ways: List<Way>,

  // The names of the tasks that must finish before this one starts.
  after: List<Text> = [],

  // The first day on which it may start. A day of 0 or less changes nothing.
  not_before: Int = 0,

  // The last day on which it may end.
  due: Int? = none,
}

// A task that can't end by its due day, even with every task done its fastest way.
pub data Overdue { task: Text, due: Int, soonest: Int }

Overdue is Shown {
  fn text(self) -> Text {
    "'{@task}' is due on day {@due}, but can't end before day {@soonest}"
  }
}

pub type Problem =
  | repeated_name(Text)
  | no_ways(Text)
  | negative_days(Text)
  | unknown_task(Text, Text)  // A task, and the name in its `after` that no task has.
  | cycle(List<Text>)         // Each of these waits for the next, and the last for the first.
  | too_many_days
  | too_costly
  | impossible_dates(List<Overdue>)  // In the order of a plan's choices.

Problem is Shown {
  fn text(self) -> Text {
    match self {
      :repeated_name(name) => "two tasks are named '{name}'"
      :no_ways(name) => "there's no way to do '{name}'"
      :negative_days(name) => "a way to do '{name}' takes less than 0 days"
      :unknown_task(name, missing) => "'{name}' comes after '{missing}', which isn't a task"
      :cycle(names) => "these tasks wait for each other in a circle: {names.join(", ")}"
      :too_many_days => "the tasks' days could add up to more than {max_total}"
      :too_costly => "the tasks' costs could add up to more than {max_total}"
      :impossible_dates(late) => late.map(overdue => "{overdue}").join("; ")
    }
  }
}

// Tasks that can all be done. They keep the order that they were given in, except that a task is
// moved ahead of the first one that waits for it.
pub type Project { pub readonly tasks: List<Task>, network: Network }
  claim mirrors(@network, @tasks) and @network.is_valid() and @network.can_keep_dates()

pub fn Project.new(tasks: [Task]) -> Project fails Problem {
  claim never panics
  claim terminates

  // Tasks are refused exactly if they have a problem, and the one that's named is real.
  claim if fails problem { has_problem(tasks, problem) }
  claim if succeeds {
    every problem: Problem { not has_problem(tasks, problem) }
  }

  // Impossible dates are only named if nothing else is wrong.
  claim if fails named {
    if named is :impossible_dates(_) { has_only_date_problems(tasks) }
  }

  claim if succeeds {
    result.tasks.size == tasks.size and result.tasks.all(task => tasks.has(task))
  }

  claim if succeeds {
    every n in 0..tasks.size { result.tasks.has(tasks[n]) }
  }

  check_ways(tasks)
  sorted = in_order(tasks)
  proof stay_usable(tasks, sorted)
  proof has_no_other_problem(tasks, sorted)
  proof dates_are_small(sorted)
  network = Network {
    after: numbered_dependencies(sorted),
    ways: sorted.map(task => task.ways.map(way => Row { days: way.days, cost: way.cost })),
    dates: sorted.map(task => Dates { not_before: max(task.not_before, 0), due: task.due }),
  }

  proof mirror_is_valid(network, sorted)
  late = overdue_in(sorted, network)
  proof overdue_in_any_order(sorted, tasks, late)
  if not late.is_empty() { fail :impossible_dates(late) }
  proof has_no_problem(tasks, late)

  Project { tasks: sorted, network }
}

fn overdue_in(tasks: [Task], network: Network) -> List<Overdue> {
  proved require mirrors(network, tasks), network.is_valid()

  claim never panics
  claim are_all_overdue(tasks, result)
  claim if result.is_empty() { network.can_keep_dates() }

  ends = network.soonest_ends()
  proof ends_are_soonest(network, tasks, ends)
  var late = List<Overdue>()
  for index, task in tasks {
    if task.due is some(due) and due < ends[index] {
      late.push(Overdue { task: task.name, due, soonest: ends[index] })
    }
  }

  late
}

fn in_order(tasks: [Task]) -> List<Task> fails Problem {
  claim never panics
  claim if fails problem { has_problem(tasks, problem) }
  claim if succeeds {
    is_permutation(result, tasks) and has_unique_names(tasks) and are_in_order(result)
  }

  after = numbered_dependencies(tasks)
  positions = order.needs_first(after) catch cycle {
    names = cycle.nodes.map(task => tasks[task].name)
    proof cycle_is_real(tasks, after, cycle.nodes, names)
    fail Problem.cycle(names)
  }

  sorted = positions.map(task => tasks[task])
  proof positions_give_order(tasks, after, positions, sorted)
  sorted
}

fn check_ways(tasks: [Task]) fails Problem {
  claim never panics
  claim if fails problem { has_problem(tasks, problem) }
  claim if succeeds { has_usable_ways(tasks) }

  var total_days: i128 = 0, total_cost: i128 = 0, latest_date = 0
  for done, task in tasks {
    invariant has_usable_ways(tasks[..done])
    invariant 0 <= total_days and total_days == tasks[..done].sum(each_task => most_days(each_task))
    invariant 0 <= total_cost and total_cost == tasks[..done].sum(each_task => most_cost(each_task))
    invariant latest_date == latest_not_before(tasks[..done])

    if task.ways.is_empty() { fail :no_ways(task.name) }
    if task.ways.any(way => way.days < 0) { fail :negative_days(task.name) }
    var days: i128 = 0, cost: i128 = 0
    for at, way in task.ways {
      invariant days == largest(task.ways.map(each_way => each_way.days)[..at])
      invariant cost == largest(task.ways.map(each_way => max(each_way.cost, -each_way.cost))[..at])

      days = max(days, i128(way.days))
      cost = max(cost, i128(way.cost).abs())
    }

    total_days += days
    total_cost += cost
    latest_date = max(latest_date, task.not_before)
    if total_days + latest_date > max_total { fail :too_many_days }
    if total_cost > max_total { fail :too_costly }
  }
}

// For each task, the positions of those that it comes after.
fn numbered_dependencies(tasks: [Task]) -> List<List<Size>> fails Problem {
  claim if succeeds { has_same_links(result, tasks) }
  claim if fails problem {
    has_problem(tasks, problem) and problem is :repeated_name(_) | :unknown_task(_, _)
  }

  claim never panics

  var positions = Map<Text, Size>()
  for position, task in tasks {
    invariant every n in 0..position { positions.get(tasks[n].name) == n }
    invariant every name, n in positions { n < position and tasks[n].name == name }

    if positions.has(task.name) { fail :repeated_name(task.name) }
    positions[task.name] = position
  }

  var after = List<List<Size>>()
  for position, task in tasks {
    invariant after.size == position
      and every n in 0..position { names_match(after[n], tasks[n].after, tasks) }

    var needs = List<Size>()
    for at, name in task.after {
      invariant names_match(needs, task.after[..at], tasks)

      needs.push(positions.get(name) else fail :unknown_task(task.name, name))
    }

    after.push(needs)
  }

  after
}

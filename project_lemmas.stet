// Why `Project.new` accepts just the tasks that have no problem.
part of sooner

spec fn has_usable_ways(tasks: [Task]) -> Bool {
  (every task in tasks {
    task.ways.size > 0 and every way in task.ways { way.days >= 0 }
  })
    and latest_not_before(tasks) + tasks.sum(task => most_days(task)) <= max_total
    and tasks.sum(task => most_cost(task)) <= max_total
}

spec fn has_unique_names(tasks: [Task]) -> Bool { tasks.all_distinct(task => task.name) }

// Each task only comes after tasks that are earlier in the list.
spec fn are_in_order(tasks: [Task]) -> Bool {
  every n, task in tasks {
    every name in task.after {
      any earlier in 0..n { tasks[earlier].name == name }
    }
  }
}

// The network has the same ways and dates as the tasks, and its links are their names turned into
// positions.
spec fn mirrors(network: Network, tasks: [Task]) -> Bool {
  network.ways.size == tasks.size
    and has_same_links(network.after, tasks)
    and has_same_dates(network, tasks)
    and every n in 0..tasks.size {
      network.ways[n].size == tasks[n].ways.size and every k in 0..tasks[n].ways.size {
        network.ways[n][k].days == tasks[n].ways[k].days
          and network.ways[n][k].cost == tasks[n].ways[k].cost
      }
    }
}

spec fn has_same_dates(network: Network, tasks: [Task]) -> Bool {
  network.dates.size == tasks.size and every n, task in tasks {
    network.dates[n].not_before == max(task.not_before, 0) and network.dates[n].due == task.due
  }
}

spec fn has_same_links(after: [List<Size>], tasks: [Task]) -> Bool {
  after.size == tasks.size
    and has_unique_names(tasks)
    and every n in 0..tasks.size { names_match(after[n], tasks[n].after, tasks) }
}

spec fn names_match(needs: [Size], names: [Text], tasks: [Task]) -> Bool {
  needs.size == names.size
    and every k in 0..needs.size { needs[k] < tasks.size and tasks[needs[k]].name == names[k] }
}

proof fn cycle_is_real(tasks: [Task], after: [List<Size>], nodes: [Size], names: [Text]) {
  require has_same_links(after, tasks), order.is_cycle(after, nodes)
  require names.size == nodes.size, every n, node in nodes { names[n] == tasks[node].name }
  claim is_circle(tasks, names)

  prove every n in 1..names.size { waits_for(tasks, names[n - 1], names[n]) } by {
    link_is_real(tasks, after, nodes[n - 1], nodes[n])
  }
}

proof fn link_is_real(tasks: [Task], after: [List<Size>], task: Size, need: Size) {
  require has_same_links(after, tasks), task < tasks.size, after[task].has(need)
  claim need < tasks.size and waits_for(tasks, tasks[task].name, tasks[need].name)
}

proof fn positions_give_order(
  tasks: [Task],
  after: [List<Size>],
  positions: [Size],
  sorted: [Task],
) {
  require has_same_links(after, tasks), order.has_needs_first(after, positions)
  require is_permutation(positions.map(node => Int(node)), range_list(0, tasks.size))
  require sorted.size == positions.size,
    every n, position in positions { sorted[n] == tasks[position] }
  claim is_permutation(sorted, tasks) and are_in_order(sorted)

  if tasks.size > 0 {
    numbers = positions.map(node => Int(node))
    prove numbers.map(n => tasks.get(n) else tasks[0]) == sorted
    prove range_list(0, tasks.size).map(n => tasks.get(n) else tasks[0]) == tasks
  }
}

proof fn stay_usable(tasks: [Task], sorted: [Task]) {
  require is_permutation(sorted, tasks), has_usable_ways(tasks), has_unique_names(tasks)
  claim has_usable_ways(sorted) and has_unique_names(sorted)
}

proof fn has_no_other_problem(tasks: [Task], sorted: [Task]) {
  require is_permutation(sorted, tasks), are_in_order(sorted), has_unique_names(sorted)
  require has_usable_ways(tasks), has_unique_names(tasks)
  claim has_only_date_problems(tasks)

  prove every problem: Problem {
    problem is :impossible_dates(_) or not has_problem(tasks, problem)
  } by {
    if problem is :cycle(names) and is_circle(tasks, names) {
      none_is_on_circle(sorted, names, sorted.size)
    }
  }
}

// The first task that's on a circle would have to come after an earlier one that is.
proof fn none_is_on_circle(tasks: [Task], names: [Text], count: Int) {
  require are_in_order(tasks), has_unique_names(tasks), is_circle(tasks, names)
  require 0 <= count <= tasks.size
  claim every n in 0..count {
    every name in names { tasks[n].name != name }
  }

  decreases count

  if count > 0 { none_is_on_circle(tasks, names, count - 1) }
}

proof fn mirror_is_valid(network: Network, tasks: [Task]) {
  require mirrors(network, tasks), has_usable_ways(tasks), are_in_order(tasks)
  claim network.is_valid()

  prove every n, ways in network.ways {
    longest(ways) == most_days(tasks[n]) and dearest(ways) == most_cost(tasks[n])
  } by {
    prove ways.map(way => way.days) == tasks[n].ways.map(way => way.days)
  }

  prove network.ways.map(ways => longest(ways)) == tasks.map(task => most_days(task))
}

proof fn dates_are_small(tasks: [Task]) {
  require has_usable_ways(tasks)
  claim every task in tasks { task.not_before <= max_total }
}

proof fn networks_agree(network: Network, tasks: [Task]) {
  require mirrors(network, tasks)
  claim every days: List<Int> { are_offered(tasks, days) == network.can_take(days) }
  claim every days: List<Int>, starts: List<Int>, deadline: Int {
    waits_enough(tasks, days, starts, deadline) == network.waits_enough(days, starts, deadline)
  }
}

proof fn ends_are_soonest(network: Network, tasks: [Task], ends: [Int]) {
  require mirrors(network, tasks), network.are_soonest_ends(ends)
  claim every n in 0..tasks.size {
    every day: Int { can_end_by(tasks, tasks[n].name, day) == (ends[n] <= day) }
  }

  networks_agree(network, tasks)
}

proof fn overdue_in_any_order(sorted: [Task], tasks: [Task], late: [Overdue]) {
  require is_permutation(sorted, tasks), are_all_overdue(sorted, late)
  claim are_all_overdue(tasks, late)

  prove every overdue in late {
    can_end_by(tasks, overdue.task, overdue.soonest)
      and not can_end_by(tasks, overdue.task, overdue.soonest - 1)
  } by {
    ends_in_any_order(tasks, sorted, overdue.task, overdue.soonest - 1)
  }
}

// A schedule for the tasks can be put in any other order along with them.
proof fn ends_in_any_order(tasks: [Task], others: [Task], name: Str, day: Int) {
  require is_permutation(tasks, others)
  claim if can_end_by(tasks, name, day) { can_end_by(others, name, day) }

  places = others.map(task => tasks.find(task) else 0)
  prove every n, place in places { place < tasks.size and tasks[place] == others[n] }
  prove every days: List<Int>, starts: List<Int>, deadline: Int {
    if are_offered(tasks, days)
        and waits_enough(tasks, days, starts, deadline)
        and every n, task in tasks { task.name != name or starts[n] + days[n] <= day } {
      can_end_by(others, name, day)
    }
  } by {
    other_days = places.map(place => days.get(place) else 0)
    other_starts = places.map(place => starts.get(place) else 0)
    prove are_offered(others, other_days)
    prove waits_enough(others, other_days, other_starts, deadline)
    prove every n, task in others { task.name != name or other_starts[n] + other_days[n] <= day }
  }
}

proof fn has_no_problem(tasks: [Task], late: [Overdue]) {
  require has_only_date_problems(tasks), are_all_overdue(tasks, late), late.size == 0
  claim every problem: Problem { not has_problem(tasks, problem) }
}

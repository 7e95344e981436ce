// Why the chains that a plan gives are just those that set its finish, or a task's end.
part of sooner

spec fn Plan.opens_chain(self, task: Int) -> Bool { 0 <= task < @choices.size and @may_begin[task] }

spec fn Plan.holds_up(self, need: Int, task: Int) -> Bool {
  0 <= need < task < @choices.size
    and @essential[task].has(need)
    and @choices[need].end == @choices[task].start
}

spec fn Plan.has_run(self, chain: [Size]) -> Bool {
  chain.size > 0
    and @opens_chain(chain[0])
    and (every task in chain { task < @choices.size })
    and every place in 1..chain.size { @holds_up(chain[place - 1], chain[place]) }
}

// The run keeps to the marked tasks, and goes as far as they do.
spec fn Plan.has_chain_through(self, marks: [Bool], chain: [Size]) -> Bool {
  marks.size == @choices.size
    and @has_run(chain)
    and (every task in chain { marks[task] })
    and every task, is_marked in marks {
      not (is_marked and @holds_up(chain[chain.size - 1], task))
    }
}

spec fn are_descending(tasks: [Size]) -> Bool {
  every j in 0..tasks.size {
    every i in 0..j { tasks[i] > tasks[j] }
  }
}

// The next three cover the tasks from `first` on.
spec fn Plan.marks_leading_to(self, marks: [Bool], is_last: [Bool], first: Int) -> Bool {
  marks.size == @choices.size and is_last.size == marks.size and every need, is_marked in marks {
    is_marked
      == (is_last[need] or any task in first..marks.size { @holds_up(need, task) and marks[task] })
  }
}

spec fn Plan.lists_held_up(self, marks: [Bool], held_up: [List<Size>], first: Int) -> Bool {
  marks.size == @choices.size and held_up.size == marks.size and every need, followers in held_up {
    are_descending(followers)
      and (every task in followers { task >= first and @holds_up(need, task) and marks[task] })
      and every task in first..@choices.size {
        if @holds_up(need, task) and marks[task] { followers.has(task) }
      }
  }
}

spec fn Plan.lists_first_steps(self, marks: [Bool], steps: [(Size, Size)], first: Int) -> Bool {
  marks.size == @choices.size
    and is_walk([], steps, @choices.size)
    and (every step in steps { step.0 >= first and @opens_chain(step.0) and marks[step.0] })
    and every task in first..@choices.size {
      if @opens_chain(task) and marks[task] {
        any step in steps { step.0 == task }
      }
    }
}

// The pending steps branch off the path, and none is repeated or has been taken already.
spec fn is_walk(path: [Size], pending: [(Size, Size)], task_count: Int) -> Bool {
  (every task in path { task < task_count }) and every j in 0..pending.size {
    (task, place) = pending[j]
    task < task_count
      and (place == path.size or (place < path.size and path[place] < task))
      and every i in 0..j {
        pending[i].1 < place or (pending[i].1 == place and pending[i].0 > task)
      }
  }
}

// The chain leaves the path by this step, and then goes as far as it can.
spec fn Chains.branches_off(self, task: Size, place: Size, chain: [Size]) -> Bool {
  place < chain.size
    and place <= @path.size
    and (every k in 0..place { chain[k] == @path[k] })
    and chain[place] == task
    and every k in place..chain.size {
      chain[k] < @held_up.size
        and if k + 1 < chain.size {
          @held_up[chain[k]].has(chain[k + 1])
        } else {
          @held_up[chain[k]].size == 0
        }
    }
}

proof fn all_are_to_come(plan: Plan, marks: [Bool], chains: Chains, chain: [Size]) {
  require plan.lists_held_up(marks, chains.held_up, 0),
    plan.lists_first_steps(marks, chains.pending, 0)
  claim chains.is_to_come(chain) == plan.has_chain_through(marks, chain)

  if plan.has_chain_through(marks, chain) { prove chains.branches_off(chain[0], 0, chain) }
}

proof fn chains_reach_finish(plan: Plan, is_last: [Bool], marks: [Bool]) {
  require plan.marks_leading_to(marks, is_last, 0)
  require every task, choice in plan.choices { is_last[task] == (choice.end == plan.finish) }
  claim every chain: List<Size> {
    plan.has_chain_through(marks, chain) == plan.has_chain(chain)
  } by {
    if plan.has_chain(chain) { run_is_marked(plan, is_last, marks, chain, 0) }
  }
}

proof fn chains_reach_task(plan: Plan, last: Size, is_last: [Bool], marks: [Bool]) {
  require plan.marks_leading_to(marks, is_last, 0), last < marks.size
  require every task in 0..marks.size { is_last[task] == (task == last) }
  claim every chain: List<Size> {
    plan.has_chain_through(marks, chain) == plan.has_chain_to(last, chain)
  } by {
    none_later_is_marked(plan, is_last, marks, last + 1)
    if plan.has_chain_to(last, chain) { run_is_marked(plan, is_last, marks, chain, 0) }
  }
}

proof fn run_is_marked(plan: Plan, is_last: [Bool], marks: [Bool], chain: [Size], from: Int) {
  require plan.marks_leading_to(marks, is_last, 0),
    plan.has_run(chain),
    is_last[chain[chain.size - 1]]
  require 0 <= from < chain.size
  claim every place in from..chain.size { marks[chain[place]] }
  decreases chain.size - from

  if from + 1 < chain.size { run_is_marked(plan, is_last, marks, chain, from + 1) }
}

proof fn none_later_is_marked(plan: Plan, is_last: [Bool], marks: [Bool], from: Int) {
  require plan.marks_leading_to(marks, is_last, 0), 0 <= from <= marks.size
  require every task in from..marks.size { not is_last[task] }
  claim every task in from..marks.size { not marks[task] }
  decreases marks.size - from

  if from < marks.size { none_later_is_marked(plan, is_last, marks, from + 1) }
}

// What the chains need of the plan's times.
spec fn Plan.has_times_of(self, after: [List<Size>]) -> Bool {
  links.are_ordered(after)
    and links.are_essential(@essential, after)
    and every n, choice in @choices {
      every need in after[n] { @choices[need].end <= choice.start }
    }
}

spec fn Plan.begins_chains_for(self, tasks: [Task]) -> Bool {
  tasks.size == @choices.size and every n, task in tasks {
    @may_begin[n]
      == (@choices[n].start == max(task.not_before, 0)
        and (@essential[n].size == 0 or task.not_before > 0))
  }
}

proof fn chains_are_true(network: Network, tasks: [Task], plan: Plan) {
  require has_same_links(network.after, tasks),
    plan.has_times_of(network.after),
    plan.begins_chains_for(tasks)
  claim plan.has_true_chains(tasks)

  prove every last: Int, chain: List<Size> {
    plan.has_chain_to(last, chain) == plan.sets_end_of(tasks, last, chain)
  } by {
    runs_agree(network.after, tasks, plan, last, chain)
  }

  prove every chain: List<Size> { plan.has_chain(chain) == plan.is_set_by(tasks, chain) } by {
    if chain.last() is some(last) and last < tasks.size and plan.choices[last].end == plan.finish {
      last_tasks_agree(network.after, tasks, plan, last)
    }
  }
}

proof fn runs_agree(after: [List<Size>], tasks: [Task], plan: Plan, last: Int, chain: [Size]) {
  require has_same_links(after, tasks), plan.has_times_of(after), plan.begins_chains_for(tasks)
  claim plan.has_chain_to(last, chain) == plan.sets_end_of(tasks, last, chain)

  if chain.size > 0 and every task in chain { task < tasks.size } {
    prove (plan.essential[chain[0]].size == 0) == (after[chain[0]].size == 0) by {
      if after[chain[0]].size > 0 {
        highest = largest(after[chain[0]].map(need => Int(need)))
        prove links.is_essential(after, highest, chain[0])
      }
    }

    prove every place in 1..chain.size {
      directly_follows(tasks, chain[place], chain[place - 1])
        == links.is_essential(after, chain[place - 1], chain[place])
    } by {
      direct_links_agree(after, tasks, chain[place], chain[place - 1])
    }
  }
}

// A task that ends at the finish holds up another exactly if any comes after it.
proof fn last_tasks_agree(after: [List<Size>], tasks: [Task], plan: Plan, last: Size) {
  require has_same_links(after, tasks), plan.has_times_of(after)
  require last < tasks.size, plan.choices[last].end == plan.finish
  claim (every task in tasks { not task.after.has(tasks[last].name) })
    == every task in 0..tasks.size { not plan.holds_up(last, task) }

  prove every task in 0..tasks.size {
    if after[task].has(last) {
      any other in 0..after.size { plan.holds_up(last, other) }
    }
  } by {
    one_is_held_up(after, plan, last, task)
  }
}

// If a later task starts as this one ends, so does the next on the way to it.
proof fn one_is_held_up(after: [List<Size>], plan: Plan, need: Size, task: Size) {
  require plan.has_times_of(after), links.is_ancestor(after, need, task)
  require plan.choices[task].start <= plan.choices[need].end
  claim any other in 0..after.size { plan.holds_up(need, other) }
  decreases task

  if after[task].first_where(other => links.is_ancestor(after, need, other)) is some(between) {
    one_is_held_up(after, plan, need, between)
  }
}

proof fn links_agree(after: [List<Size>], tasks: [Task], task: Size, need: Size) {
  require has_same_links(after, tasks), task < tasks.size, need < tasks.size
  claim tasks[task].after.has(tasks[need].name) == after[task].has(need)
}

proof fn routes_agree(after: [List<Size>], tasks: [Task], task: Size, earlier: Size) {
  require has_same_links(after, tasks), task < tasks.size
  claim follows(tasks, task, earlier) == links.is_ancestor(after, earlier, task)
  decreases task

  prove every need in 0..task {
    follows(tasks, need, earlier) == links.is_ancestor(after, earlier, need)
      and tasks[task].after.has(tasks[need].name) == after[task].has(need)
  } by {
    routes_agree(after, tasks, need, earlier)
  }
}

proof fn direct_links_agree(after: [List<Size>], tasks: [Task], task: Size, need: Size) {
  require has_same_links(after, tasks),
    links.are_ordered(after),
    task < tasks.size,
    need < tasks.size
  claim directly_follows(tasks, task, need) == links.is_essential(after, need, task)

  prove every other in 0..tasks.size {
    follows(tasks, other, need) == links.is_ancestor(after, need, other)
      and tasks[task].after.has(tasks[other].name) == after[task].has(other)
  } by {
    routes_agree(after, tasks, other, need)
    links_agree(after, tasks, task, other)
  }
}

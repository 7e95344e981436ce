// Why the chains that a plan gives are just those that set its finish.
part of sooner

spec fn Plan.opens_chain(self, task: Int) -> Bool {
  0 <= task < @choices.size and @choices[task].slack == 0 and @essential[task].size == 0
}

spec fn Plan.holds_up(self, need: Int, task: Int) -> Bool {
  0 <= need < task < @choices.size
    and @essential[task].has(need)
    and @choices[task].slack == 0
    and @choices[need].end == @choices[task].start
}

spec fn are_descending(tasks: [Size]) -> Bool {
  every j in 0..tasks.size {
    every i in 0..j { tasks[i] > tasks[j] }
  }
}

// The next two cover the tasks from `first` on.
spec fn Plan.lists_held_up(self, held_up: [List<Size>], first: Int) -> Bool {
  held_up.size == @choices.size and every need, followers in held_up {
    are_descending(followers)
      and (every task in followers { task >= first and @holds_up(need, task) })
      and every task in first..@choices.size {
        if @holds_up(need, task) { followers.has(task) }
      }
  }
}

spec fn Plan.lists_first_steps(self, steps: [(Size, Size)], first: Int) -> Bool {
  is_walk([], steps, @choices.size)
    and (every step in steps { step.0 >= first and @opens_chain(step.0) })
    and every task in first..@choices.size {
      if @opens_chain(task) {
        any step in steps { step.0 == task }
      }
    }
}

// The pending steps branch off the path, and none is repeated or has been taken already.
spec fn is_walk(path: [Size], pending: [(Size, Size)], task_count: Int) -> Bool {
  (every task in path { task < task_count }) and every j in 0..pending.size {
    (task, place) = pending[j]
    task < task_count
      and (place == path.size or (place < path.size and path[place] < task))
      and every i in 0..j {
        pending[i].1 < place or (pending[i].1 == place and pending[i].0 > task)
      }
  }
}

// The chain leaves the path by this step, and then goes as far as it can.
spec fn Chains.leads_to(self, task: Size, place: Size, chain: [Size]) -> Bool {
  place < chain.size
    and place <= @path.size
    and (every k in 0..place { chain[k] == @path[k] })
    and chain[place] == task
    and every k in place..chain.size {
      chain[k] < @held_up.size
        and if k + 1 < chain.size {
          @held_up[chain[k]].has(chain[k + 1])
        } else {
          @held_up[chain[k]].size == 0
        }
    }
}

proof fn all_are_to_come(plan: Plan, chains: Chains, chain: [Size]) {
  require plan.lists_held_up(chains.held_up, 0), plan.lists_first_steps(chains.pending, 0)
  claim chains.is_to_come(chain) == plan.has_chain(chain)

  if plan.has_chain(chain) { prove chains.leads_to(chain[0], 0, chain) }
}

// The plan's times are the network's earliest starts and latest ends.
spec fn Plan.has_times_of(self, network: Network, ends: [Int]) -> Bool {
  links.are_essential(@essential, network.after)
    and network.never_idles(@days(), @starts())
    and network.is_schedule(@days(), @starts(), @finish)
    and network.are_latest_ends(@days(), ends, @finish)
    and every n, choice in @choices {
      choice.way.days >= 0
        and choice.end == choice.start + choice.way.days
        and choice.end + choice.slack == ends[n]
    }
}

// What the chains need of that, said of the choices alone.
spec fn Plan.has_tight_times(self, after: [List<Size>]) -> Bool {
  links.are_ordered(after)
    and links.are_essential(@essential, after)
    and every n, choice in @choices {
      choice.slack >= 0
        and choice.start <= choice.end <= @finish - choice.slack
        and (after[n].size > 0 or choice.start == 0)
        and (every need in after[n] {
          @choices[need].end <= choice.start
            and @choices[need].end + @choices[need].slack <= choice.start + choice.slack
        })
        and (choice.end + choice.slack == @finish or any later, other in @choices {
          after[later].has(n) and other.start + other.slack == choice.end + choice.slack
        })
    }
}

proof fn chains_are_true(network: Network, tasks: [Task], plan: Plan, ends: [Int]) {
  require has_same_links(network.after, tasks), plan.has_times_of(network, ends)
  claim every chain: List<Size> { plan.has_chain(chain) == plan.is_set_by(tasks, chain) }

  schedules_lie_between(network, plan.days(), plan.starts(), ends, plan.starts(), plan.finish)

  prove every chain: List<Size> { plan.has_chain(chain) == plan.is_set_by(tasks, chain) } by {
    if plan.has_chain(chain) { chain_sets_finish(network.after, tasks, plan, chain) }
    if plan.is_set_by(tasks, chain) { chain_is_found(network.after, tasks, plan, chain) }
  }
}

proof fn chain_sets_finish(after: [List<Size>], tasks: [Task], plan: Plan, chain: [Size]) {
  require has_same_links(after, tasks), plan.has_tight_times(after), plan.has_chain(chain)
  claim plan.is_set_by(tasks, chain)

  prove after[chain[0]].size == 0 by {
    if after[chain[0]].size > 0 {
      highest = largest(after[chain[0]].map(need => Int(need)))
      prove links.is_essential(after, highest, chain[0])
    }
  }

  prove every place in 1..chain.size {
    directly_follows(tasks, chain[place], chain[place - 1])
  } by {
    direct_links_agree(after, tasks, chain[place], chain[place - 1])
  }

  last = chain[chain.size - 1]
  prove every task, choice in plan.choices {
    if after[task].has(last) { choice.start + choice.slack > plan.choices[last].end }
  } by {
    one_is_held_up(after, plan, last, task)
  }
}

// If a later task can't start any later than this one ends, nor can the next on the way to it.
proof fn one_is_held_up(after: [List<Size>], plan: Plan, need: Size, task: Size) {
  require plan.has_tight_times(after), links.is_ancestor(after, need, task)
  require plan.choices[task].start + plan.choices[task].slack <= plan.choices[need].end
  claim any other in 0..after.size { plan.holds_up(need, other) }
  decreases task

  if after[task].first_where(other => links.is_ancestor(after, need, other)) is some(between) {
    one_is_held_up(after, plan, need, between)
  }
}

proof fn chain_is_found(after: [List<Size>], tasks: [Task], plan: Plan, chain: [Size]) {
  require has_same_links(after, tasks), plan.has_tight_times(after), plan.is_set_by(tasks, chain)
  claim plan.has_chain(chain)

  prove every place in 1..chain.size {
    links.is_essential(after, chain[place - 1], chain[place])
  } by {
    direct_links_agree(after, tasks, chain[place], chain[place - 1])
  }

  prove every place, task in chain { plan.choices[task].slack == 0 } by {
    back = chain.size - 1 - place
    prove plan.choices[chain[chain.size - 1 - back]].slack == 0
  }

  last = chain[chain.size - 1]
  prove every task in 0..tasks.size { not plan.holds_up(last, task) } by {
    links_agree(after, tasks, task, last)
  }
}

proof fn links_agree(after: [List<Size>], tasks: [Task], task: Size, need: Size) {
  require has_same_links(after, tasks), task < tasks.size, need < tasks.size
  claim tasks[task].after.has(tasks[need].name) == after[task].has(need)
}

proof fn routes_agree(after: [List<Size>], tasks: [Task], task: Size, earlier: Size) {
  require has_same_links(after, tasks), task < tasks.size
  claim follows(tasks, task, earlier) == links.is_ancestor(after, earlier, task)
  decreases task

  prove every need in 0..task {
    follows(tasks, need, earlier) == links.is_ancestor(after, earlier, need)
      and tasks[task].after.has(tasks[need].name) == after[task].has(need)
  } by {
    routes_agree(after, tasks, need, earlier)
  }
}

proof fn direct_links_agree(after: [List<Size>], tasks: [Task], task: Size, need: Size) {
  require has_same_links(after, tasks),
    links.are_ordered(after),
    task < tasks.size,
    need < tasks.size
  claim directly_follows(tasks, task, need) == links.is_essential(after, need, task)

  prove every other in 0..tasks.size {
    follows(tasks, other, need) == links.is_ancestor(after, need, other)
      and tasks[task].after.has(tasks[other].name) == after[task].has(other)
  } by {
    routes_agree(after, tasks, other, need)
    links_agree(after, tasks, task, other)
  }
}

// The chains of tasks that set a plan's finish, or the end of one task.
part of sooner

// Gives each chain as a list of task names. Chains can multiply at every fork, so they're only
// worked out as they're asked for.
pub type Chains {
  names: List<Text>,

  // For each task, those on a chain that start the moment that it ends.
  held_up: List<List<Size>>,

  // The chain so far, and the tasks that are still to try, each with the place that it would take.
  path: List<Size> = [],
  pending: List<(Size, Size)>,
}
  claim @held_up.size == @names.size and every task, followers in @held_up {
    are_descending(followers) and every follower in followers { task < follower < @names.size }
  }
  claim is_walk(@path, @pending, @names.size)

// Every run of tasks, each waiting for the one before, that takes from day 0, or from its first
// task's not-before day, to the finish. To finish sooner, each of them has to be shortened.
pub fn Plan.chains(self) -> Chains {
  claim never panics
  claim terminates
  claim result.task_names() == @choices.map(choice => choice.task)
  claim every chain: List<Size> { result.is_to_come(chain) == @has_chain(chain) }

  is_last = @choices.map(choice => choice.end == @finish)
  is_on_chain = @leading_to(is_last)
  proof chains_reach_finish(self, is_last, is_on_chain)
  @chains_through(is_on_chain)
}

// The chains that set the end of the task with this name, or none if there's no such task. Each
// ends with that task, and there's always at least one.
pub fn Plan.chains_to(self, task: Str) -> Chains? {
  claim never panics
  claim terminates
  claim (result is none) == every choice in @choices { choice.task != task }
  claim if result is some(chains) {
    chains.task_names() == @choices.map(choice => choice.task) and any last in 0..@choices.size {
      @choices[last].task == task
        and every chain: List<Size> { chains.is_to_come(chain) == @has_chain_to(last, chain) }
    }
  }

  last = try @choices.find_where(choice => choice.task == task)
  is_last = List.filled_by(@choices.size, other => other == last)
  is_on_chain = @leading_to(is_last)
  proof chains_reach_task(self, last, is_last, is_on_chain)
  @chains_through(is_on_chain)
}

// A chain begins where nothing holds a task up but the project's start, or where its own date does.
fn may_begin_chain(task: Task, needs: [Size], start: Int) -> Bool {
  if task.not_before > 0 { start == task.not_before } else { start == 0 and needs.is_empty() }
}

// Marks the last tasks, and each that ends the moment that a marked one starts. Slack can't tell
// which those are, since a due day can take it away.
fn Plan.leading_to(self, is_last: [Bool]) -> List<Bool> {
  proved require is_last.size == @choices.size

  claim never panics
  claim @marks_leading_to(result, is_last, 0)

  var marks = copy is_last
  for task, choice in reverse @choices {
    // A task's followers all come later, so its mark is settled by the time that it's reached.
    invariant @marks_leading_to(marks, is_last, task)

    if not marks[task] { continue }
    spec before = marks
    for at, need in @essential[task] {
      invariant every other, mark in marks {
        mark == (before[other] or (@essential[task][..at].has(other) and @holds_up(other, task)))
      }

      if @choices[need].end == choice.start { marks[need] = true }
    }
  }

  marks
}

fn Plan.chains_through(self, marks: [Bool]) -> Chains {
  proved require marks.size == @choices.size

  claim never panics
  claim result.task_names() == @choices.map(choice => choice.task)
  claim every chain: List<Size> { result.is_to_come(chain) == @has_chain_through(marks, chain) }

  chains = Chains {
    names: @choices.map(choice => choice.task),
    held_up: @held_up(marks),
    pending: @first_steps(marks),
  }

  prove every chain: List<Size> {
    chains.is_to_come(chain) == @has_chain_through(marks, chain)
  } by {
    all_are_to_come(self, marks, chains, chain)
  }

  chains
}

fn Plan.held_up(self, marks: [Bool]) -> List<List<Size>> {
  proved require marks.size == @choices.size

  claim never panics
  claim @lists_held_up(marks, result, 0)

  var held_up = List.filled(@choices.size, List<Size>())
  for task, choice in reverse @choices {
    invariant @lists_held_up(marks, held_up, task)

    if not marks[task] { continue }
    spec before = held_up
    for at, need in @essential[task] {
      invariant every other, followers in held_up {
        if @essential[task][..at].has(other) and @holds_up(other, task) {
          followers == before[other] + [task]
        } else {
          followers == before[other]
        }
      }

      if @choices[need].end == choice.start { held_up[need].push(task) }
    }
  }

  held_up
}

fn Plan.first_steps(self, marks: [Bool]) -> List<(Size, Size)> {
  proved require marks.size == @choices.size

  claim @lists_first_steps(marks, result, 0)

  var steps = List<(Size, Size)>()
  for task, is_marked in reverse marks {
    if is_marked and @may_begin[task] { steps.push((task, 0)) }
  }

  steps
}

pub Chains is Iterator {
  fn next(edit self) -> List<Text>? {
    claim never panics
    claim terminates

    // It gives one of the chains that are to come, and doesn't give that one again.
    claim if result is some(names) {
      (old self).is_to_come(@latest())
        and names.size == @latest().size
        and every place, task in @latest() { @task_names().get(task) == names[place] }
    }

    claim @task_names() == (old self).task_names() and every chain: List<Size> {
      if result is none {
        not (old self).is_to_come(chain) and not @is_to_come(chain)
      } else {
        @is_to_come(chain) == ((old self).is_to_come(chain) and chain != @latest())
      }
    }

    while not @pending.is_empty() {
      invariant every chain: List<Size> { @is_to_come(chain) == (old self).is_to_come(chain) }
      decreases @names.size - (@pending.last()?.0 else 0)

      if @step() { return @path.map(task => @names[task]) }
    }

    none
  }
}

// Puts the next pending task on the path, and returns whether that completes a chain. A task
// on a chain is either a last one or holds up another, so there are no dead ends.
fn Chains.step(edit self) -> Bool {
  require @pending.size > 0

  claim never panics
  claim if result {
    (old self).is_to_come(@path)
  } else {
    @pending.size > 0 and @pending[@pending.size - 1].0 > (old @pending)[old @pending.size - 1].0
  }

  claim every chain: List<Size> {
    @is_to_come(chain) == ((old self).is_to_come(chain) and not (result and chain == @path))
  }

  (task, place) = @pending.pop() else never
  @path.truncate(place)
  @path.push(task)
  @pending.append(@held_up[task].map(follower => (follower, Size(place + 1))))

  @held_up[task].is_empty()
}

// The claims above are written in terms of these definitions, in which a chain is a list of
// positions in the plan's choices.

pub spec fn Chains.task_names(self) -> [Text] { @names }

// The chain that was given last.
pub spec fn Chains.latest(self) -> [Size] { @path }

pub spec fn Chains.is_to_come(self, chain: [Size]) -> Bool {
  any step in @pending { @branches_off(step.0, step.1, chain) }
}

// `Tradeoffs.plan` claims that these are just the chains that set the finish.
pub spec fn Plan.has_chain(self, chain: [Size]) -> Bool {
  @has_run(chain)
    and @choices[chain[chain.size - 1]].end == @finish
    and every task in 0..@choices.size { not @holds_up(chain[chain.size - 1], task) }
}

// It claims that these are just the chains that set the end of the last task.
pub spec fn Plan.has_chain_to(self, last: Int, chain: [Size]) -> Bool {
  @has_run(chain) and chain[chain.size - 1] == last
}

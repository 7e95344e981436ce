// The chains of tasks that set a plan's finish.
part of sooner

// Gives each chain as a list of task names. Chains can multiply at every fork, so they're only
// worked out as they're asked for.
pub type Chains {
  names: List<Text>,

  // For each task, those without slack that start the moment that it ends.
  held_up: List<List<Size>>,

  // The chain so far, and the tasks that are still to try, each with the place that it would take.
  path: List<Size> = [],
  pending: List<(Size, Size)>,
}
  claim @held_up.size == @names.size and every task, followers in @held_up {
    are_descending(followers) and every follower in followers { task < follower < @names.size }
  }
  claim is_walk(@path, @pending, @names.size)

// Every run of tasks, each waiting for the one before, that takes from day 0 to the finish. To
// finish sooner, each of them has to be shortened.
pub fn Plan.chains(self) -> Chains {
  claim never panics
  claim terminates
  claim result.task_names() == @choices.map(choice => choice.task)
  claim every chain: List<Size> { result.is_to_come(chain) == @has_chain(chain) }

  chains = Chains {
    names: @choices.map(choice => choice.task),
    held_up: @held_up(),
    pending: @first_steps(),
  }

  prove every chain: List<Size> { chains.is_to_come(chain) == @has_chain(chain) } by {
    all_are_to_come(self, chains, chain)
  }

  chains
}

fn Plan.held_up(self) -> List<List<Size>> {
  claim never panics
  claim @lists_held_up(result, 0)

  var held_up = List.filled(@choices.size, List<Size>())
  for task, choice in reverse @choices {
    invariant @lists_held_up(held_up, task)

    if choice.slack != 0 { continue }
    spec before = held_up
    for at, need in @essential[task] {
      invariant every other, followers in held_up {
        if @essential[task][..at].has(other) and @holds_up(other, task) {
          followers == before[other] + [task]
        } else {
          followers == before[other]
        }
      }

      if @choices[need].end == choice.start { held_up[need].push(task) }
    }
  }

  held_up
}

fn Plan.first_steps(self) -> List<(Size, Size)> {
  claim @lists_first_steps(result, 0)

  var steps = List<(Size, Size)>()
  for task, choice in reverse @choices {
    if choice.slack == 0 and @essential[task].is_empty() { steps.push((task, 0)) }
  }

  steps
}

pub Chains is Iterator {
  fn next(edit self) -> List<Text>? {
    claim never panics
    claim terminates

    // It gives one of the chains that are to come, and doesn't give that one again.
    claim if result is some(names) {
      (old self).is_to_come(@latest())
        and names.size == @latest().size
        and every place, task in @latest() { @task_names().get(task) == names[place] }
    }

    claim @task_names() == (old self).task_names() and every chain: List<Size> {
      if result is none {
        not (old self).is_to_come(chain) and not @is_to_come(chain)
      } else {
        @is_to_come(chain) == ((old self).is_to_come(chain) and chain != @latest())
      }
    }

    while not @pending.is_empty() {
      invariant every chain: List<Size> { @is_to_come(chain) == (old self).is_to_come(chain) }
      decreases @names.size - (@pending.last()?.0 else 0)

      if @step() { return @path.map(task => @names[task]) }
    }

    none
  }
}

// Puts the next pending task on the path, and returns whether that completes a chain. A task
// without slack either ends the project or holds up another, so there are no dead ends.
fn Chains.step(edit self) -> Bool {
  require @pending.size > 0

  claim never panics
  claim if result {
    (old self).is_to_come(@path)
  } else {
    @pending.size > 0 and @pending[@pending.size - 1].0 > (old @pending)[old @pending.size - 1].0
  }

  claim every chain: List<Size> {
    @is_to_come(chain) == ((old self).is_to_come(chain) and not (result and chain == @path))
  }

  (task, place) = @pending.pop() else never
  @path.truncate(place)
  @path.push(task)
  @pending.append(@held_up[task].map(follower => (follower, Size(place + 1))))

  @held_up[task].is_empty()
}

// The claims above are written in terms of these definitions, in which a chain is a list of
// positions in the plan's choices.

pub spec fn Chains.task_names(self) -> [Text] { @names }

// The chain that was given last.
pub spec fn Chains.latest(self) -> [Size] { @path }

pub spec fn Chains.is_to_come(self, chain: [Size]) -> Bool {
  any step in @pending { @leads_to(step.0, step.1, chain) }
}

// `Tradeoffs.plan` claims that these are just the chains that set the finish.
pub spec fn Plan.has_chain(self, chain: [Size]) -> Bool {
  chain.size > 0
    and @opens_chain(chain[0])
    and (every place in 1..chain.size { @holds_up(chain[place - 1], chain[place]) })
    and every task in 0..@choices.size { not @holds_up(chain[chain.size - 1], task) }
}

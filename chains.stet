// The chains of tasks that set a plan's finish.
part of sooner

// Gives each chain as a list of task names. Chains can multiply at every fork, so they're only
// worked out as they're asked for.
pub type Chains {
  names: List<Text>,

  // For each task, those without slack that start the moment that it ends.
  held_up: List<List<Size>>,

  // The chain so far, and the tasks that are still to try, each with the place that it would take.
  path: List<Size> = [],
  pending: List<(Size, Size)>,
}

// Every run of tasks, each waiting for the one before, that takes from day 0 to the finish. To
// finish sooner, each of them has to be shortened.
pub fn Plan.chains(self) -> Chains {
  var held_up = List.filled(@choices.size, List<Size>()), pending = List<(Size, Size)>()
  for task, choice in reverse @choices {
    if choice.slack > 0 { continue }
    if @essential[task].is_empty() { pending.push((task, 0)) }
    for need in @essential[task] {
      if @choices[need].end == choice.start { held_up[need].push(task) }
    }
  }

  Chains { names: @choices.map(choice => choice.task), held_up, pending }
}

pub Chains is Iterator {
  fn next(edit self) -> List<Text>? {
    while @pending.pop() is some((task, place)) {
      @path.truncate(place)
      @path.push(task)

      // A task without slack either ends the project or holds up another, so there are no dead
      // ends.
      if @held_up[task].is_empty() { return @path.map(step => @names[step]) }
      for follower in @held_up[task] { @pending.push((follower, place + 1)) }
    }

    none
  }
}

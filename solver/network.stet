// Numbered tasks and their dependencies, and the times that follow from a choice of ways.

// One way to do a task, or a group of tasks.
pub data Row { days: Int, cost: Int }

// `after[task]` lists the tasks that must finish before it starts, which all have lower numbers.
// `ways[task]` lists the ways to do it. A list of "picks" has an index into each task's ways.
pub data Network { after: List<List<Size>>, ways: List<List<Row>> }

pub fn Network.days_of(self, picks: [Size]) -> List<Int> {
  List.filled_by(picks.size, task => @ways[task][picks[task]].days)
}

pub fn Network.cost_of(self, picks: [Size]) -> Int {
  var total = 0
  for task, pick in picks { total += @ways[task][pick].cost }
  total
}

// When each task starts if none waits longer than it has to. The project starts at 0.
pub fn Network.earliest_starts(self, days: [Int]) -> List<Int> {
  var starts = List<Int>()
  for needs in @after {
    var start = 0
    for need in needs { start = max(start, starts[need] + days[need]) }
    starts.push(start)
  }

  starts
}

// When the last task ends.
pub fn finish_of(starts: [Int], days: [Int]) -> Int {
  var finish = 0
  for task, start in starts { finish = max(finish, start + days[task]) }
  finish
}

// How long the whole network takes.
pub fn Network.length(self, days: [Int]) -> Int { finish_of(@earliest_starts(days), days) }

// The latest that each task can end without the network missing the deadline.
pub fn Network.latest_ends(self, days: [Int], deadline: Int) -> List<Int> {
  var ends = List.filled(days.size, deadline)
  for task in reverse 0..days.size {
    for need in @after[task] { ends[need] = min(ends[need], ends[task] - days[task]) }
  }

  ends
}

// Switches tasks to cheaper ways for as long as the deadline allows. The picks have to meet the
// deadline to begin with.
pub fn Network.ease(self, edit picks: List<Size>, deadline: Int) {
  while @ease_once(edit picks, deadline) {}
}

// Works back from the deadline, giving each task its cheapest way that fits between the tasks
// before it and those after it. Returns whether anything changed.
fn Network.ease_once(self, edit picks: List<Size>, deadline: Int) -> Bool {
  starts = @earliest_starts(@days_of(picks))
  var ends = List.filled(picks.size, deadline), has_changed = false
  for task in reverse 0..picks.size {
    pick = cheapest_within(@ways[task], ends[task] - starts[task], picks[task])
    if pick != picks[task] { has_changed = true }
    picks[task] = pick
    latest_start = ends[task] - @ways[task][pick].days
    for need in @after[task] { ends[need] = min(ends[need], latest_start) }
  }

  has_changed
}

// The cheapest way that takes at most `days`, or `current` if none of those is cheaper than it.
fn cheapest_within(ways: [Row], days: Int, current: Size) -> Size {
  var best = current
  for index, way in ways {
    if way.days <= days and way.cost < ways[best].cost { best = index }
  }

  best
}

// The least time that any picks take.
pub fn Network.shortest_length(self) -> Int {
  @length(List.filled_by(@ways.size, task => fewest_days(@ways[task])))
}

fn fewest_days(ways: [Row]) -> Int {
  var fewest = ways[0].days
  for way in ways { fewest = min(fewest, way.days) }
  fewest
}

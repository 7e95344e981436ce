// Numbered tasks and their dependencies, and the times that follow from a choice of ways.
part network_lemmas

import ./links
import ./partition { Partition }

// The most that a network's days, or its costs, may add up to.
pub const max_total = 1_000_000_000_000_000_000

// One way to do a task, or a group of tasks.
pub data Row { days: Int, cost: Int } where days >= 0

// The first day on which a task may start, and the last on which it may end.
pub data Dates { not_before: Int = 0, due: Int? = none } where 0 <= not_before <= max_total

// `after[task]` lists the tasks that must finish before it starts, which all have lower numbers.
// `ways[task]` lists the ways to do it. A list of "picks" has an index into each task's ways.
// `dates[task]` has its dates, which are blank if it has none.
pub data Network { after: List<List<Size>>, ways: List<List<Row>>, dates: List<Dates> }
  where dates.size == after.size,
    every task, needs in after {
      every need in needs { need < task }
    }

pub fn Network.undated(take after: List<List<Size>>, take ways: List<List<Row>>) -> Network {
  claim result.after == after and result.ways == ways and result.has_no_dates()

  dates = List.filled(after.size, Dates {})
  Network { after, ways, dates }
}

// The last day on which the task may end, if the network has this deadline.
pub fn Network.last_day(self, task: Size, deadline: Int) -> Int {
  min(deadline, @dates[task].due else deadline)
}

pub fn Network.latest_not_before(self) -> Int {
  claim result == @latest_date()

  @dates.map(dates => dates.not_before).max() else 0
}

// The network of just one set's tasks, which are numbered by their places in it.
pub fn Network.only(self, partition: Partition, set: Size) -> Network {
  require partition.set_of.size == @after.size, @ways.size == @after.size, set < partition.sets.size

  claim result.after.size == partition.sets[set].size and result.ways.size == result.after.size
  claim every place, task in partition.sets[set] {
    result.ways[place] == @ways[task] and every need in @after[task] {
      if partition.set_of[need] == set { result.after[place].has(partition.place_of[need]) }
    }
  }

  tasks = partition.sets[set]
  Network {
    after: tasks.map(task => partition.places_in(set, @after[task])),
    ways: tasks.map(task => @ways[task]),
    dates: tasks.map(task => @dates[task]),
  }
}

pub fn Network.days_of(self, picks: [Size]) -> List<Int> {
  require picks.size == @ways.size, every task, pick in picks { pick < @ways[task].size }

  claim never panics
  claim result.size == picks.size
  claim every task, pick in picks {
    task < @ways.size and pick < @ways[task].size and result[task] == @ways[task][pick].days
  }

  List.filled_by(picks.size, task => @ways[task][picks[task]].days)
}

pub fn Network.cost_of(self, picks: [Size]) -> Int {
  claim if @has_picks(picks) { result == @picked_costs(picks).sum() }

  var total = 0
  for task, pick in picks { total += @ways[task][pick].cost }

  total
}

// How long the picks take and what they cost, or none if they miss a due day.
pub fn Network.outcome(self, picks: [Size]) -> Row? {
  require picks.size == @ways.size

  claim if result is some(row) { @achieves(picks, row.days, row.cost) }

  days = @days_of(picks)
  starts = @earliest_starts(days)
  if not @is_on_time(days, starts) { return none }
  finish = finish_of(starts, days)
  prove days == @picked_days(picks) and @is_schedule(days, starts, finish)
  Row { days: finish, cost: @cost_of(picks) }
}

fn Network.is_on_time(self, days: [Int], starts: [Int]) -> Bool {
  require days.size == starts.size

  claim result == @keeps_due_days(days, starts)

  for task, start in starts {
    if @dates[task].due is some(due) and start + days[task] > due { return false }
  }

  true
}

// When each task starts if none waits longer than it has to. The project starts at 0.
pub fn Network.earliest_starts(self, days: [Int]) -> List<Int> {
  require days.size == @after.size, days.all(length => length >= 0)
  require days.sum() <= max_total - @latest_not_before()

  claim never panics
  claim @never_idles(days, result) and @waits_enough(days, result, max_total)

  var starts = List<Int>()
  for task, needs in @after {
    invariant every done in 0..task {
      starts[done] + days[done] <= @latest_date() + days[..task].sum()
    }

    var start = @dates[task].not_before
    for need in needs { start = max(start, starts[need] + days[need]) }

    starts.push(start)
  }

  starts
}

// When the last task ends.
pub fn finish_of(starts: [Int], days: [Int]) -> Int {
  require starts.size == days.size

  claim result >= 0 and every task in 0..starts.size { starts[task] + days[task] <= result }
  claim result == 0 or any task in 0..starts.size { starts[task] + days[task] == result }

  var finish = 0
  for task, start in starts { finish = max(finish, start + days[task]) }
  finish
}

// How long the whole network takes.
pub fn Network.length(self, days: [Int]) -> Int { finish_of(@earliest_starts(days), days) }

// The latest that each task can end without the network missing the deadline or a due day.
pub inline fn Network.latest_ends(self, days: [Int], deadline: Int) -> List<Int> {
  require days.size == @after.size

  spec is_small = are_small(days) and every task in 0..days.size { @is_in_time(task, 0, deadline) }

  claim @are_latest_ends(days, result, deadline)
  claim if is_small {
    every end in result { end >= -max_total }
  }

  var ends = List.filled_by(days.size, task => @last_day(task, deadline))
  for task in reverse 0..days.size {
    invariant if is_small {
      every end in ends { end >= days[..task].sum() - days.sum() }
    }

    invariant every other in 0..days.size {
      @is_in_time(other, ends[other], deadline)
        and @ends_last_moment(days, ends, deadline, other, task)
    }

    invariant every done in task..days.size {
      every need in @after[done] { ends[need] <= ends[done] - days[done] }
    }

    spec before = ends
    for at, need in @after[task] {
      invariant every other in 0..days.size {
        ends[other] == before[other]
          or (other < task
            and @after[task].has(other)
            and ends[other] == before[task] - days[task]
            and ends[other] < before[other])
      }

      invariant every k in 0..at { ends[@after[task][k]] <= before[task] - days[task] }

      ends[need] = min(ends[need], ends[task] - days[task])
    }
  }

  ends
}

// Switches tasks to cheaper ways for as long as the deadline and the due days allow. The picks have
// to meet those to begin with.
pub inline fn Network.ease(self, edit picks: List<Size>, deadline: Int) {
  claim terminates
  claim @has_picks(picks) and @is_unhurried(picks, deadline)
  claim @has_picks(old picks) and @achieves(picks, deadline, @picked_costs(old picks).sum())

  loop {
    invariant picks == old picks
      or (@has_picks(old picks) and @achieves(picks, deadline, @picked_costs(old picks).sum()))
    decreases @better_counts(picks).sum()

    days = @days_of(picks)
    prove days == @picked_days(picks)
    proof if @is_valid() { picks_are_small(self, picks) }
    starts = @earliest_starts(days)
    proof none_finishes_sooner(self, days, starts)
    if not @ease_once(edit picks, days, starts, deadline) { return }
  }
}

// Works back from the deadline, giving each task its cheapest way that fits between the tasks
// before it and those after it. Returns whether anything changed.
fn Network.ease_once(
  self,
  edit picks: List<Size>,
  days: [Int],
  starts: [Int],
  deadline: Int,
) -> Bool {
  require deadline >= 0,
    days.size == starts.size,
    every task in 0..days.size { starts[task] + days[task] <= @last_day(task, deadline) }
  proved require @has_picks(picks), days == @picked_days(picks)
  proved require @never_idles(days, starts),
    every task, start in starts {
      start >= @not_before(task)
        and every need in @after[task] { starts[need] + days[need] <= start }
    }

  claim never panics
  claim if not result { @has_picks(picks) and @is_unhurried(picks, deadline) }
  claim @achieves(picks, deadline, @picked_costs(old picks).sum())
  claim if result {
    0 <= @better_counts(picks).sum() < @better_counts(old picks).sum()
  }

  var ends = List.filled_by(picks.size, task => @last_day(task, deadline)), has_changed = false
  for task in reverse 0..picks.size {
    invariant @are_eased(picks, old picks)
      and every waiting in 0..task { picks[waiting] == (old picks)[waiting] }
    invariant if has_changed {
      any done in task..picks.size { picks[done] != (old picks)[done] }
    }

    invariant every other in 0..days.size {
      starts[other] + days[other] <= ends[other] and @is_in_time(other, ends[other], deadline)
    }

    invariant if not has_changed { picks == old picks }
    invariant if not has_changed {
      every each_task in 0..days.size { @ends_last_moment(days, ends, deadline, each_task, task) }
    }

    // The tasks that are done could all start as late as they may, so the deadline is kept.
    invariant every done in task..days.size {
      start = ends[done] - @ways[done][picks[done]].days
      start >= starts[done] and every need in @after[done] { ends[need] <= start }
    }

    // If none of them has changed, that's because none has room for a cheaper way.
    invariant if not has_changed {
      every done in task..days.size {
        every way in @ways[done] {
          if way.cost < @ways[done][picks[done]].cost { way.days > ends[done] - starts[done] }
        }
      }
    }

    pick = cheapest_within(@ways[task], ends[task] - starts[task], picks[task])
    if pick != picks[task] { has_changed = true }
    picks[task] = pick
    latest_start = ends[task] - @ways[task][pick].days
    spec before = ends
    for at, need in @after[task] {
      invariant every k in 0..at { ends[@after[task][k]] <= latest_start }
      invariant every other in 0..days.size { ends[other] <= before[other] }
      invariant every other in 0..days.size {
        ends[other] == before[other]
          or (other < task and @after[task].has(other) and ends[other] == latest_start)
      }

      ends[need] = min(ends[need], latest_start)
    }
  }

  prove if not has_changed { @is_unhurried(picks, deadline) } by {
    unhurried_if_none_fits(self, picks, days, starts, ends, deadline)
  }

  proof easing_adds_up(self, picks, old picks)
  proof latest_starts_will_do(self, picks, ends, deadline)
  has_changed
}

// The cheapest way that takes at most `days`, and the faster of two at one price. It's `current` if
// none of those is better.
fn cheapest_within(ways: [Row], days: Int, current: Size) -> Size {
  require current < ways.size

  claim result < ways.size
  claim result == current or (ways[result].days <= days and is_better(ways[result], ways[current]))
  claim every way in ways {
    if way.days <= days { ways[result].cost <= way.cost }
  }

  var best = current
  for index, way in ways {
    if way.days <= days and (way.cost, way.days) < (ways[best].cost, ways[best].days) {
      best = index
    }
  }

  best
}

// The first day on which each task could end, whatever is due.
pub fn Network.soonest_ends(self) -> List<Int> {
  proved require @is_valid()

  claim never panics
  claim @are_soonest_ends(result)

  fastest = List.filled_by(@ways.size, task => fastest_days(@ways[task]))
  proof offered_days_are_small(self, fastest)
  earliest = @earliest_starts(fastest)
  List.filled_by(fastest.size, task => earliest[task] + fastest[task])
}

// The least time that any picks take.
pub fn Network.shortest_length(self) -> Int {
  proved require @is_valid()

  claim every days: List<Int>, starts: List<Int>, deadline: Int {
    if @is_schedule(days, starts, deadline) and @can_take(days) { result <= deadline }
  }

  claim if @can_keep_dates() {
    any days: List<Int>, starts: List<Int> {
      @can_take(days) and @is_schedule(days, starts, result)
    }
  }

  @soonest_ends().max() else 0
}

// What the cheapest ways add up to, whatever is due.
pub fn Network.cost_of_cheapest_ways(self) -> Int {
  claim @costs_at_least(result)

  @ways.sum(ways => cheapest_cost(ways))
}

// The next three take a task's ways in any order, whether or not they're the rows of a table.

pub fn fastest_days(ways: [Row]) -> Int {
  claim every way in ways { result <= way.days }
  claim any way in ways { way.days == result }

  var fewest = ways[0].days
  for way in ways { fewest = min(fewest, way.days) }
  fewest
}

pub fn slowest_days(ways: [Row]) -> Int {
  ways.max_by(way => way.days)?.days else panic("a task has a way")
}

pub fn cheapest_cost(ways: [Row]) -> Int {
  ways.min_by(way => way.cost)?.cost else panic("a task has a way")
}

// The claims above are written in terms of these definitions.

// Every task can be done, and no picks add up to more than `max_total`.
pub spec fn Network.is_valid(self) -> Bool {
  @after.size == @ways.size
    and (every ways in @ways { ways.size > 0 })
    and @ways.sum(ways => longest(ways)) <= max_total - @latest_date()
    and @ways.sum(ways => dearest(ways)) <= max_total
}

pub spec fn Network.can_keep_dates(self) -> Bool {
  any days: List<Int>, starts: List<Int> {
    @can_take(days) and @is_schedule(days, starts, max_total)
  }
}

pub spec fn Network.not_before(self, task: Int) -> Int { @dates.get(task)?.not_before else 0 }
pub spec fn Network.due(self, task: Int) -> Int? { @dates.get(task)?.due }

pub spec fn Network.latest_date(self) -> Int { largest(@dates.map(dates => dates.not_before)) }

pub spec fn Network.has_no_dates(self) -> Bool {
  every dates in @dates { dates.not_before == 0 and dates.due is none }
}

// Keeping these dates keeps those of the task.
pub spec fn Dates.are_within(self, network: Network, task: Int) -> Bool {
  @not_before >= network.not_before(task)
    and if network.due(task) is some(due) { @due is some(own) and own <= due }
}

pub spec fn Network.is_in_time(self, task: Int, end: Int, deadline: Int) -> Bool {
  end <= deadline and if @due(task) is some(due) { end <= due }
}

// One choice of ways ends every task on just these days, and none ends any task sooner.
pub spec fn Network.are_soonest_ends(self, ends: [Int]) -> Bool {
  ends.size == @ways.size
    and (any days: List<Int>, starts: List<Int> {
      @can_take(days)
        and @waits_enough(days, starts, max_total)
        and every task, end in ends { starts[task] + days[task] == end }
    })
    and every days: List<Int>, starts: List<Int>, deadline: Int {
      if @can_take(days) and @waits_enough(days, starts, deadline) {
        every task, end in ends { end <= starts[task] + days[task] }
      }
    }
}

// No run of these days is negative, or longer than `max_total`.
pub spec fn are_small(days: [Int]) -> Bool {
  (every length in days { length >= 0 })
    and every count in 0..=days.size { 0 <= days[..count].sum() <= max_total }
}

pub spec fn longest(ways: [Row]) -> Int { largest(ways.map(way => way.days)) }

// The largest cost, ignoring sign.
pub spec fn dearest(ways: [Row]) -> Int { largest(ways.map(way => max(way.cost, -way.cost))) }

// Each task ends in time for the deadline, its due day and the tasks that wait for it, but only
// just.
pub spec fn Network.are_latest_ends(self, days: [Int], ends: [Int], deadline: Int) -> Bool {
  days.size == @after.size and ends.size == @after.size and every task in 0..ends.size {
    @is_in_time(task, ends[task], deadline)
      and @ends_last_moment(days, ends, deadline, task, 0)
      and every need in @after[task] { need < task and ends[need] <= ends[task] - days[task] }
  }
}

pub spec fn Network.is_schedule(self, days: [Int], starts: [Int], deadline: Int) -> Bool {
  @waits_enough(days, starts, deadline) and @keeps_due_days(days, starts)
}

// All that a schedule needs, apart from keeping the due days.
pub spec fn Network.waits_enough(self, days: [Int], starts: [Int], deadline: Int) -> Bool {
  links.is_schedule(@after, days, starts, deadline)
    and every task, start in starts { start >= @not_before(task) }
}

pub spec fn Network.keeps_due_days(self, days: [Int], starts: [Int]) -> Bool {
  days.size == starts.size and every task, start in starts {
    if @due(task) is some(due) { start + days[task] <= due }
  }
}

// Each task starts on its not-before day, or just as a task that it waits for ends.
pub spec fn Network.never_idles(self, days: [Int], starts: [Int]) -> Bool {
  days.size == @after.size and starts.size == @after.size and every task in 0..starts.size {
    starts[task] == @not_before(task)
      or any need in @after[task] { need < task and starts[need] + days[need] == starts[task] }
  }
}

// No task could be switched to a cheaper way, by itself, with any schedule meeting the deadline.
pub spec fn Network.is_unhurried(self, picks: [Size], deadline: Int) -> Bool {
  every task in 0..picks.size {
    every way in @ways[task] {
      every starts: List<Int> {
        if way.cost < @ways[task][picks[task]].cost {
          not @is_schedule(@picked_days(picks).with_item_at(task, way.days), starts, deadline)
        }
      }
    }
  }
}

pub spec fn Network.picked_days(self, picks: [Size]) -> [Int] {
  range_list(0, picks.size).map(task => @ways[task][picks[task]].days)
}

pub spec fn Network.picked_costs(self, picks: [Size]) -> [Int] {
  range_list(0, picks.size).map(task => @ways[task][picks[task]].cost)
}

// The picks can meet the deadline, and cost no more than this.
pub spec fn Network.achieves(self, picks: [Size], deadline: Int, cost: Int) -> Bool {
  @can_meet(picks, deadline) and @picked_costs(picks).sum() <= cost
}

pub spec fn Network.costs_at_least(self, cost: Int) -> Bool {
  every picks: List<Size> {
    if @has_picks(picks) { @picked_costs(picks).sum() >= cost }
  }
}

pub spec fn Network.can_meet(self, picks: [Size], deadline: Int) -> Bool {
  @has_picks(picks)
    and any starts: List<Int> { @is_schedule(@picked_days(picks), starts, deadline) }
}

pub spec fn Network.achieves_each(self, picks: [List<Size>], rows: [Row]) -> Bool {
  picks.size == rows.size and every n, row in rows { @achieves(picks[n], row.days, row.cost) }
}

pub spec fn Network.has_picks(self, picks: [Size]) -> Bool {
  picks.size == @ways.size and every task, pick in picks { pick < @ways[task].size }
}

// Each task has a way that takes its days.
pub spec fn Network.can_take(self, days: [Int]) -> Bool {
  days.size == @ways.size and every task in 0..days.size {
    any way in @ways[task] { way.days == days[task] }
  }
}

// The largest of the numbers, or 0 if that's more.
pub spec fn largest(numbers: [Int]) -> Int {
  claim result >= 0 and every number in numbers { number <= result }
  claim result == 0 or numbers.has(result)

  last = numbers.last() else return 0
  max(largest(numbers[..numbers.size - 1]), last)
}

// Why earliest starts and latest ends say all that there is to know about every schedule.
part of network

// A task ends at the deadline, on its due day, or just as a task that waits for it, numbered `from`
// or more, starts.
spec fn Network.ends_last_moment(
  self,
  days: [Int],
  ends: [Int],
  deadline: Int,
  task: Int,
  from: Int,
) -> Bool {
  ends[task] == deadline or @due(task) == ends[task] or any later in from..ends.size {
    later > task and @after[later].has(task) and ends[later] - days[later] == ends[task]
  }
}

// Up to the first task that takes fewer days, no schedule starts a task sooner than one that never
// idles.
proof fn none_starts_sooner(
  network: Network,
  days: [Int],
  earliest: [Int],
  other_days: [Int],
  starts: [Int],
  deadline: Int,
  count: Int,
) {
  require network.never_idles(days, earliest), network.waits_enough(other_days, starts, deadline)
  require 0 <= count <= days.size, every task in 0..count - 1 { days[task] <= other_days[task] }
  claim every task in 0..count { earliest[task] <= starts[task] }
  decreases count

  if count > 0 {
    none_starts_sooner(network, days, earliest, other_days, starts, deadline, count - 1)
  }
}

// Past the last task that takes fewer days, no schedule ends a task later than these ends do.
proof fn none_ends_later(
  network: Network,
  days: [Int],
  ends: [Int],
  other_days: [Int],
  starts: [Int],
  deadline: Int,
  from: Int,
) {
  require network.is_schedule(other_days, starts, deadline),
    days.size == starts.size,
    ends.size == starts.size
  require every task in 0..days.size { network.ends_last_moment(days, ends, deadline, task, 0) }
  require 0 <= from <= days.size,
    every task in from + 1..days.size { days[task] <= other_days[task] }
  claim every task in from..days.size { starts[task] + other_days[task] <= ends[task] }
  decreases days.size - from

  if from < days.size {
    none_ends_later(network, days, ends, other_days, starts, deadline, from + 1)
  }
}

// In any schedule, a task lies between its earliest start and its latest end, since neither depends
// on the task's own days. So a way that doesn't fit between them can't be taken.
proof fn unhurried_if_none_fits(
  network: Network,
  picks: [Size],
  days: [Int],
  earliest: [Int],
  ends: [Int],
  deadline: Int,
) {
  require network.has_picks(picks), days == network.picked_days(picks), ends.size == days.size
  require network.never_idles(days, earliest)
  require every task in 0..days.size { network.ends_last_moment(days, ends, deadline, task, 0) }
  require every task in 0..days.size {
    every way in network.ways[task] {
      if way.cost < network.ways[task][picks[task]].cost { way.days > ends[task] - earliest[task] }
    }
  }

  claim network.is_unhurried(picks, deadline)

  prove every task in 0..days.size {
    every taken: Int, starts: List<Int> {
      if network.is_schedule(days.with_item_at(task, taken), starts, deadline) {
        taken <= ends[task] - earliest[task]
      }
    }
  } by {
    fits_between(network, days, earliest, ends, deadline, task, taken, starts)
  }
}

proof fn fits_between(
  network: Network,
  days: [Int],
  earliest: [Int],
  ends: [Int],
  deadline: Int,
  task: Int,
  taken: Int,
  starts: [Int],
) {
  require 0 <= task < days.size, ends.size == days.size, network.never_idles(days, earliest)
  require every other in 0..days.size { network.ends_last_moment(days, ends, deadline, other, 0) }
  claim if network.is_schedule(days.with_item_at(task, taken), starts, deadline) {
    taken <= ends[task] - earliest[task]
  }

  changed = days.with_item_at(task, taken)
  if network.is_schedule(changed, starts, deadline) {
    none_starts_sooner(network, days, earliest, changed, starts, deadline, task + 1)
    none_ends_later(network, days, ends, changed, starts, deadline, task)
  }
}

// In every schedule, each task lies between its earliest start and its latest end.
pub proof fn schedules_lie_between(
  network: Network,
  days: [Int],
  earliest: [Int],
  ends: [Int],
  starts: [Int],
  deadline: Int,
) {
  require network.never_idles(days, earliest), network.are_latest_ends(days, ends, deadline)
  require network.is_schedule(days, starts, deadline)
  claim every task in 0..days.size { earliest[task] <= starts[task] <= ends[task] - days[task] }

  none_ends_later(network, days, ends, days, starts, deadline, 0)
}

pub proof fn none_finishes_sooner(network: Network, days: [Int], earliest: [Int]) {
  require network.never_idles(days, earliest)
  claim every starts: List<Int>, deadline: Int {
    if network.is_schedule(days, starts, deadline) {
      every task in 0..days.size {
        network.is_in_time(task, earliest[task] + days[task], deadline)
      }
    }
  } by {
    none_starts_sooner(network, days, earliest, days, starts, deadline, days.size)
  }
}

// No sum of a valid network's days or costs can overflow.
pub proof fn picks_are_small(network: Network, picks: [Size]) {
  require network.is_valid(), network.has_picks(picks)
  claim are_small(network.picked_days(picks))
  claim network.picked_days(picks).sum() <= max_total - network.latest_date()
  claim every count in 0..=picks.size {
    -max_total <= network.picked_costs(picks)[..count].sum() <= max_total
  }

  days = network.picked_days(picks)
  costs = network.picked_costs(picks)

  sums_stay_within(days, network.ways.map(ways => longest(ways)))
  sums_stay_within(costs, network.ways.map(ways => dearest(ways)))
}

proof fn offered_days_are_small(network: Network, days: [Int]) {
  require network.is_valid(), network.can_take(days)
  claim days.sum() <= max_total - network.latest_date()
}

proof fn sums_stay_within(amounts: [Int], limits: [Int]) {
  require amounts.size == limits.size, every n, limit in limits { -limit <= amounts[n] <= limit }
  claim every count in 0..=amounts.size { -limits.sum() <= amounts[..count].sum() <= limits.sum() }
}

spec fn is_better(way: Row, other: Row) -> Bool {
  way.cost < other.cost or (way.cost == other.cost and way.days < other.days)
}

spec fn Network.are_eased(self, picks: [Size], before: [Size]) -> Bool {
  @has_picks(picks) and @has_picks(before) and every task, pick in picks {
    pick == before[task] or is_better(@ways[task][pick], @ways[task][before[task]])
  }
}

// For each task, how many ways are better than its pick. Easing ends because these only fall.
spec fn Network.better_counts(self, picks: [Size]) -> [Int] {
  if not @has_picks(picks) { return [] }
  range_list(0, picks.size).map(task => better_count(@ways[task], @ways[task][picks[task]]))
}

spec fn better_count(ways: [Row], other: Row) -> Int {
  claim result >= 0

  ways.count(way => is_better(way, other))
}

proof fn fewer_are_better(ways: [Row], way: Row, other: Row) {
  require is_better(way, other)
  claim better_count(ways, way) + Int(ways.has(way)) <= better_count(ways, other)
}

proof fn easing_adds_up(network: Network, picks: [Size], before: [Size]) {
  require network.are_eased(picks, before)
  claim network.picked_costs(picks).sum() <= network.picked_costs(before).sum()
  claim if picks != before {
    0 <= network.better_counts(picks).sum() < network.better_counts(before).sum()
  }

  now = network.better_counts(picks)
  was = network.better_counts(before)
  prove every task, ways in network.ways {
    now[task] + Int(picks[task] != before[task]) <= was[task]
  } by {
    if picks[task] != before[task] {
      fewer_are_better(ways, ways[picks[task]], ways[before[task]])
    }
  }

  sum_falls(now, was)
  sum_falls(network.picked_costs(picks), network.picked_costs(before))
}

proof fn sum_falls(now: [Int], was: [Int]) {
  require now.size == was.size, every n in 0..now.size { now[n] <= was[n] }
  claim now == was or now.sum() < was.sum()
}

proof fn latest_starts_will_do(network: Network, picks: [Size], ends: [Int], deadline: Int) {
  require network.has_picks(picks), network.after.size == picks.size, ends.size == picks.size
  require 0 <= deadline <= Int.max_value()
  require every task, end in ends {
    start = end - network.ways[task][picks[task]].days
    start >= network.not_before(task)
      and network.is_in_time(task, end, deadline)
      and every need in network.after[task] { ends[need] <= start }
  }

  claim network.can_meet(picks, deadline)

  days = network.picked_days(picks)
  prove network.is_schedule(
    days,
    range_list(0, days.size).map(task => ends[task] - days[task]),
    deadline,
  )
}

// Why picks that keep the needed dates keep the idle ones too.
part of idle

// Each not-before day is needed, or the task waits for one that ends no sooner with these times.
spec fn reaches_dropped_starts(
  needed: Network,
  network: Network,
  days: [Int],
  starts: [Int],
) -> Bool {
  needed.after == network.after
    and network.never_idles(days, starts)
    and every task in 0..days.size {
      needed.not_before(task) == network.not_before(task) or any need in network.after[task] {
        need < task and starts[need] + days[need] >= network.not_before(task)
      }
    }
}

// Each due day is needed, or these times keep it, or one that follows it is no later.
spec fn keeps_dropped_dues(
  needed: Network,
  network: Network,
  days: [Int],
  starts: [Int],
  later_dues: [Int],
) -> Bool {
  network.waits_enough(days, starts, max_total)
    and are_followers_dues(network, later_dues)
    and every task in 0..days.size {
      if network.due(task) is some(due) {
        needed.due(task) == due or starts[task] + days[task] <= due or later_dues[task] <= due
      }
    }
}

// Each of these days comes from a task that waits for its own.
spec fn are_followers_dues(network: Network, dues: [Int]) -> Bool {
  dues.size == network.after.size and every task, due in dues {
    due == Int.max_value() or any later in task + 1..dues.size {
      network.after[later].has(task) and (dues[later] <= due or network.due(later) == due)
    }
  }
}

proof fn idle_dates_are_kept(
  needed: Network,
  network: Network,
  fastest: [Int],
  fastest_starts: [Int],
  slowest: [Int],
  slowest_starts: [Int],
  later_dues: [Int],
) {
  require needed.ways == network.ways, network.ways.size == network.after.size
  require reaches_dropped_starts(needed, network, fastest, fastest_starts)
  require keeps_dropped_dues(needed, network, slowest, slowest_starts, later_dues)
  require every task, ways in network.ways {
    every way in ways { fastest[task] <= way.days <= slowest[task] }
  }

  claim keeps_dates_of(needed, network)

  prove every picks: List<Size>, starts: List<Int>, deadline: Int {
    if needed.has_picks(picks) and needed.is_schedule(needed.picked_days(picks), starts, deadline) {
      network.can_meet(picks, deadline)
    }
  } by {
    days = network.picked_days(picks)
    none_starts_too_soon(
      needed, network, fastest, fastest_starts, days, starts, deadline, days.size,
    )

    // The schedule may wait for no reason, so no task is left to start later than the slowest do.
    prompt = range_list(0, days.size).map(task => min(starts[task], slowest_starts[task]))
    none_ends_too_late(
      needed,
      network,
      slowest,
      slowest_starts,
      later_dues,
      days,
      prompt,
      deadline,
      0,
    )
  }
}

proof fn none_starts_too_soon(
  needed: Network,
  network: Network,
  fastest: [Int],
  fastest_starts: [Int],
  days: [Int],
  starts: [Int],
  deadline: Int,
  count: Int,
) {
  require reaches_dropped_starts(needed, network, fastest, fastest_starts)
  require needed.waits_enough(days, starts, deadline), 0 <= count <= days.size
  require every task, length in days { fastest[task] <= length }
  claim every task in 0..count {
    starts[task] >= fastest_starts[task] and starts[task] >= network.not_before(task)
  }

  decreases count

  if count > 0 {
    none_starts_too_soon(
      needed,
      network,
      fastest,
      fastest_starts,
      days,
      starts,
      deadline,
      count - 1,
    )
  }
}

proof fn none_ends_too_late(
  needed: Network,
  network: Network,
  slowest: [Int],
  slowest_starts: [Int],
  later_dues: [Int],
  days: [Int],
  starts: [Int],
  deadline: Int,
  from: Int,
) {
  require keeps_dropped_dues(needed, network, slowest, slowest_starts, later_dues)
  require network.waits_enough(days, starts, deadline), needed.keeps_due_days(days, starts)
  require 0 <= from <= days.size
  require every task, length in days {
    0 <= length <= slowest[task] and starts[task] <= slowest_starts[task]
  }

  claim every task in from..days.size {
    network.is_in_time(task, starts[task] + days[task], later_dues[task])
  }

  decreases days.size - from

  if from < days.size {
    none_ends_too_late(
      needed,
      network,
      slowest,
      slowest_starts,
      later_dues,
      days,
      starts,
      deadline,
      from + 1,
    )
  }
}

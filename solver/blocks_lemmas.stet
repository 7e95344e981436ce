// Why picks for the outline, and for each block, are picks for the whole network.
part of blocks

// Each block has its own tasks' ways, and its table is a task of the outline.
spec fn Blocks.divides(self, ways: [List<Row>]) -> Bool {
  @partition.set_of.size == ways.size
    and @blocks.size == @partition.sets.size
    and @outline.ways.size == @blocks.size
    and every set, block in @blocks {
      block.breakdown.is_sound(block.network)
        and @outline.ways[set] == block.breakdown.rows()
        and block.network.ways.size == @partition.sets[set].size
        and every place, task in @partition.sets[set] { block.network.ways[place] == ways[task] }
    }
}

// Each link is within a block, or is a link of the outline.
spec fn Blocks.has_links(self) -> Bool {
  @after.size == @partition.set_of.size
    and @blocks.size == @partition.sets.size
    and @outline.after.size == @blocks.size
    and every task, set in @partition.set_of {
      inner = @blocks[set].network.after
      @partition.place_of[task] < inner.size and every need in @after[task] {
        need < task
          and if @partition.set_of[need] == set {
            inner[@partition.place_of[task]].has(@partition.place_of[need])
          } else {
            @outline.after[set].has(@partition.set_of[need])
          }
      }
    }
}

// `picks` is made of each block's `inner` picks, which achieve the row that's chosen for the block.
spec fn Blocks.are_combined(
  self,
  network: Network,
  rows: [Size],
  inner: [List<Size>],
  picks: [Size],
) -> Bool {
  @divides(network.ways)
    and @outline.has_picks(rows)
    and inner.size == @blocks.size
    and (every set, block in @blocks {
      block.network.achieves(
        inner[set],
        @outline.ways[set][rows[set]].days,
        @outline.ways[set][rows[set]].cost,
      )
    })
    and network.has_picks(picks)
    and every task, pick in picks {
      pick == inner[@partition.set_of[task]][@partition.place_of[task]]
    }
}

proof fn costs_add_up(
  solved: Blocks,
  network: Network,
  rows: [Size],
  inner: [List<Size>],
  picks: [Size],
) {
  require solved.are_combined(network, rows, inner, picks)
  claim network.picked_costs(picks).sum() <= solved.outline.picked_costs(rows).sum()

  costs = network.picked_costs(picks)
  totals = solved.outline.picked_costs(rows)
  prove every set, tasks in solved.partition.sets {
    amounts_of(tasks, costs).sum() <= totals[set]
  } by {
    prove amounts_of(tasks, costs) == solved.blocks[set].network.picked_costs(inner[set])
  }

  sets_add_up(solved.partition, costs, totals, totals.size)
}

spec fn amounts_of(tasks: [Size], amounts: [Int]) -> [Int] {
  tasks.map(task => amounts.get(task) else 0)
}

// The total for the tasks below `limit` that are in the first `count` sets.
spec fn total_in_sets(partition: Partition, amounts: [Int], count: Int, limit: Int) -> Int {
  range_list(0, limit).sum(task => {
    if (partition.set_of.get(task) else 0) < count { amounts.get(task) else 0 } else { 0 }
  })
}

proof fn sets_add_up(partition: Partition, amounts: [Int], totals: [Int], count: Int) {
  require partition.set_of.size == amounts.size,
    partition.sets.size == totals.size,
    0 <= count <= totals.size
  require every set, tasks in partition.sets { amounts_of(tasks, amounts).sum() <= totals[set] }
  claim total_in_sets(partition, amounts, count, amounts.size) <= totals[..count].sum()
  decreases count

  if count > 0 {
    sets_add_up(partition, amounts, totals, count - 1)
    one_set_adds_up(partition, amounts, count - 1, amounts.size, partition.sets[count - 1].size)
  }
}

// Of the tasks below `limit`, `place` are in the set.
proof fn one_set_adds_up(partition: Partition, amounts: [Int], set: Int, limit: Int, place: Int) {
  require partition.set_of.size == amounts.size, 0 <= set < partition.sets.size
  require 0 <= limit <= amounts.size, 0 <= place <= partition.sets[set].size
  require every k, task in partition.sets[set] { (k < place) == (task < limit) }
  claim total_in_sets(partition, amounts, set + 1, limit)
    == total_in_sets(partition, amounts, set, limit)
      + amounts_of(partition.sets[set], amounts)[..place].sum()
  decreases limit

  if limit > 0 {
    if partition.set_of[limit - 1] == set {
      one_set_adds_up(partition, amounts, set, limit - 1, place - 1)
    } else {
      one_set_adds_up(partition, amounts, set, limit - 1, place)
    }
  }
}

proof fn days_add_up(
  solved: Blocks,
  network: Network,
  rows: [Size],
  inner: [List<Size>],
  picks: [Size],
  deadline: Int,
) {
  require solved.is_sound(network), solved.are_combined(network, rows, inner, picks)
  require solved.outline.can_meet(rows, deadline), deadline <= Int.max_value()
  claim network.can_meet(picks, deadline)

  days = network.picked_days(picks)
  lengths = solved.outline.picked_days(rows)
  prove every set, block in solved.blocks {
    any starts: List<Int> {
      links.is_schedule(
        block.network.after,
        amounts_of(solved.partition.sets[set], days),
        starts,
        lengths[set],
      )
    }
  } by {
    prove amounts_of(solved.partition.sets[set], days) == block.network.picked_days(inner[set])
  }

  can_place(solved, days, lengths, lengths.size)
  prove every outer: List<Int>, offsets: List<Int> {
    if solved.outline.is_schedule(lengths, outer, deadline)
        and solved.are_placed(days, lengths, offsets, lengths.size) {
      any starts: List<Int> { network.is_schedule(days, starts, deadline) }
    }
  } by {
    placing_is_enough(solved, network, days, lengths, outer, offsets, deadline)
  }
}

// Each task of the first `count` blocks fits in its block, if it starts this long after the block
// does.
spec fn Blocks.are_placed(self, days: [Int], lengths: [Int], offsets: [Int], count: Int) -> Bool {
  offsets.size == days.size
    and days.size == @partition.set_of.size
    and @after.size == days.size
    and lengths.size == @partition.sets.size
    and every task, set in @partition.set_of {
      if set < count {
        0 <= offsets[task]
          and offsets[task] + days[task] <= lengths[set]
          and every need in @after[task] {
            need < task
              and (@partition.set_of[need] != set or offsets[need] + days[need] <= offsets[task])
          }
      }
    }
}

proof fn can_place(solved: Blocks, days: [Int], lengths: [Int], count: Int) {
  require solved.has_links(), days.size == solved.after.size, lengths.size == solved.blocks.size
  require 0 <= count <= lengths.size
  require every set, block in solved.blocks {
    any starts: List<Int> {
      links.is_schedule(
        block.network.after,
        amounts_of(solved.partition.sets[set], days),
        starts,
        lengths[set],
      )
    }
  }

  claim any offsets: List<Int> { solved.are_placed(days, lengths, offsets, count) }
  decreases count

  if count > 0 {
    set = count - 1
    can_place(solved, days, lengths, set)
    prove every offsets: List<Int>, starts: List<Int> {
      if solved.are_placed(days, lengths, offsets, set)
          and links.is_schedule(
            solved.blocks[set].network.after,
            amounts_of(solved.partition.sets[set], days),
            starts,
            lengths[set],
          ) {
        any next: List<Int> { solved.are_placed(days, lengths, next, count) }
      }
    } by {
      prove solved.are_placed(
        days,
        lengths,
        range_list(0, days.size).map(task => {
          if solved.partition.set_of[task] == set {
            starts[solved.partition.place_of[task]]
          } else {
            offsets[task]
          }
        }),
        count,
      )
    }
  }
}

proof fn placing_is_enough(
  solved: Blocks,
  network: Network,
  days: [Int],
  lengths: [Int],
  outer: [Int],
  offsets: [Int],
  deadline: Int,
) {
  require solved.is_sound(network), every length in days { length >= 0 }
  require solved.outline.is_schedule(lengths, outer, deadline), deadline <= Int.max_value()
  require solved.are_placed(days, lengths, offsets, lengths.size)
  claim any starts: List<Int> { network.is_schedule(days, starts, deadline) }

  starts =
    range_list(0, days.size).map(task => outer[solved.partition.set_of[task]] + offsets[task])
  times = Timetable {
    windows: range_list(0, days.size)
      .map(task => Window { start: starts[task], end: starts[task] + days[task] }),
  }

  prove times.keeps(solved.after)
  prove network.is_schedule(days, starts, deadline)
}

pub proof fn stays_sound(solved: Blocks, essential: Network, network: Network) {
  require solved.is_sound(essential), links.are_essential(essential.after, network.after)
  require essential.ways == network.ways, essential.dates == network.dates
  claim solved.is_sound(network)

  prove every times: Timetable {
    if times.keeps(essential.after) { times.keeps(network.after) }
  } by {
    links.essential_is_enough(essential.after, network.after, times)
  }
}

// Why every row of a breakdown leads back to picks that achieve it.
part of breakdown

// Each row of this piece's table is made of rows of its members' tables, or is a way of its task.
spec fn Breakdown.backs(self, network: Network, piece: Piece, own: Tables) -> Bool {
  (every member in piece.held() { @rows_at(member).size > 0 }) and match piece {
    :nothing => every row in own.found.rows { row.cost == 0 }
    :task(task) => task < network.ways.size
      and every row in own.found.rows { network.ways[task].has(row) }
    :chain(a, b) => every row in own.found.rows { table.is_in_turn(row, @rows_at(a), @rows_at(b)) }
    :branches(a, b) => every row in own.found.rows {
      table.is_side_by_side(row, @rows_at(a), @rows_at(b))
    }
    :tangle(group) => own.searched.after == group.after
      and own.searched.ways.size == group.members.size
      and (every k, member in group.members { own.searched.ways[k] == @rows_at(member) })
      and own.searched.achieves_each(own.picks, own.found.rows)
  }
}

spec fn Breakdown.is_built(self, network: Network, position: Int) -> Bool {
  opaque

  claim if result { @rows_at(position).size > 0 }

  0 <= position < min(@tables.size, @shape.pieces.size)
    and @tables[position] is some(own)
    and @backs(network, @shape.pieces[position], own)
}

// Just the pieces from this rank down have their tables.
spec fn Breakdown.is_built_from(self, network: Network, rank: Int) -> Bool {
  @tables.size == @shape.pieces.size and every position, own in @tables {
    if @shape.rank(position) >= rank { @is_built(network, position) } else { own is none }
  }
}

spec fn Breakdown.rows_at(self, position: Int) -> [Row] {
  if 0 <= position < @tables.size and @tables[position] is some(own) { own.found.rows } else { [] }
}

// Any tables that `before` had are still here, apart from their floors.
spec fn Breakdown.extends(self, before: Breakdown) -> Bool {
  identical(@shape, before.shape)
    and @tables.size == before.tables.size
    and every position, slot in before.tables {
      if slot is some(was) {
        @tables[position] is some(now)
          and now.found.rows == was.found.rows
          and now.picks == was.picks
          and identical(now.searched, was.searched)
      }
    }
}

proof fn stay_built(now: Breakdown, before: Breakdown, network: Network) {
  require now.extends(before)
  claim every position in 0..now.tables.size {
    if before.is_built(network, position) { now.is_built(network, position) }
  }
}

spec fn Breakdown.has_row(self, position: Int, days: Int) -> Bool {
  @rows_at(position).size > 0 and 0 <= @rows_at(position)[0].days <= days
}

spec fn Breakdown.price(self, position: Int, days: Int) -> Int {
  table.price(@rows_at(position), days)
}

// If the piece's members are allowed these shares, it's done within `days` at no more than its
// price.
spec fn Breakdown.is_fair(self, position: Int, days: Int, shares: [Int]) -> Bool {
  require 0 <= position < @shape.pieces.size

  piece = @shape.pieces[position]
  shares.size == piece.held().size
    and (every k, member in piece.held() { @has_row(member, shares[k]) })
    and piece.fits_in(shares, days)
    and (piece is :task(_)
      or range_list(0, shares.size).sum(k => @price(piece.held()[k], shares[k]))
        <= @price(position, days))
}

// The first `count` pieces from the top have shared out the days that they're allowed.
spec fn Breakdown.has_shared(self, allowed: [Int], count: Int) -> Bool {
  allowed.size == @shape.pieces.size and every position, piece in @shape.pieces {
    if @shape.rank(position) < count {
      @has_row(position, allowed[position])
        and @is_fair(position, allowed[position], piece.parts_of(allowed))
    }
  }
}

proof fn gets_enough_days(breakdown: Breakdown, task_count: Int, allowed: [Int], position: Size) {
  require breakdown.shape.is_tree(task_count),
    position < allowed.size,
    position != breakdown.shape.root
  require breakdown.has_shared(allowed, breakdown.shape.rank(position))
  claim breakdown.has_row(position, allowed[position])

  shape.has_holder(breakdown.shape, task_count, position)
}

proof fn one_more_has_shared(
  breakdown: Breakdown,
  task_count: Int,
  before: [Int],
  allowed: [Int],
  position: Size,
  shares: [Int],
) {
  require breakdown.shape.is_tree(task_count), position < before.size, allowed.size == before.size
  require breakdown.has_shared(before, breakdown.shape.rank(position))
  require breakdown.has_row(position, before[position]),
    breakdown.is_fair(position, before[position], shares)
  require breakdown.shape.pieces[position].parts_of(allowed) == shares
  require every other in 0..before.size {
    breakdown.shape.pieces[position].held().has(other) or allowed[other] == before[other]
  }

  claim breakdown.has_shared(allowed, breakdown.shape.rank(position) + 1)

  shape.owns_members(breakdown.shape, task_count, position)
  prove every other, piece in breakdown.shape.pieces {
    if breakdown.shape.rank(other) < breakdown.shape.rank(position) {
      allowed[other] == before[other] and piece.parts_of(allowed) == piece.parts_of(before)
    }
  }
}

proof fn picks_achieve(breakdown: Breakdown, network: Network, allowed: [Int], picks: [Size]) {
  require breakdown.is_sound(network),
    breakdown.has_shared(allowed, allowed.size),
    network.has_picks(picks)
  require allowed[breakdown.shape.root] <= Int.max_value()
  require every task, pick in picks {
    network.ways[task][pick].days <= allowed[task]
      and network.ways[task][pick].cost == breakdown.price(task, allowed[task])
  }

  claim network.achieves(
    picks,
    allowed[breakdown.shape.root],
    breakdown.price(breakdown.shape.root, allowed[breakdown.shape.root]),
  )

  deadline = allowed[breakdown.shape.root]
  costs = range_list(0, allowed.size).map(position => breakdown.price(position, allowed[position]))
  prove every position in picks.size..costs.size {
    breakdown.shape.pieces[position].parts_of(costs).sum() <= costs[position]
  } by {
    piece = breakdown.shape.pieces[position]
    prove breakdown.is_fair(position, allowed[position], piece.parts_of(allowed))
    prove piece.parts_of(costs) == range_list(0, piece.held().size)
      .map(k => breakdown.price(piece.held()[k], piece.parts_of(allowed)[k]))
  }

  shape.costs_add_up(breakdown.shape, picks.size, costs)
  prove costs[..picks.size] == network.picked_costs(picks)

  shape.days_add_up(breakdown.shape, network.after, allowed)
  prove every times: Timetable {
    if times.keeps(network.after) and times.gives(allowed[..picks.size], deadline) {
      any starts: List<Int> {
        network.is_schedule(network.picked_days(picks), starts, deadline)
      }
    }
  } by {
    prove network.is_schedule(
      network.picked_days(picks),
      range_list(0, picks.size).map(task => times.at(task).start),
      deadline,
    )
  }
}

// It's just as sound for a network that has more links, if they follow from the essential ones.
pub proof fn stays_sound(breakdown: Breakdown, essential: Network, network: Network) {
  require breakdown.is_sound(essential), essential.ways == network.ways, network.has_no_dates()
  require links.are_essential(essential.after, network.after)
  claim breakdown.is_sound(network)

  prove every times: Timetable {
    if times.keeps(essential.after) { times.keeps(network.after) }
  } by {
    links.essential_is_enough(essential.after, network.after, times)
  }
}

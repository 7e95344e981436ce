// Why days and money that are shared out fairly within each piece are enough for the whole.
part of shape

pub proof fn has_holder(shape: Shape, task_count: Int, member: Size) {
  require shape.is_tree(task_count), member < shape.pieces.size, member != shape.root
  claim any holder in 0..shape.pieces.size {
    shape.pieces[holder].held().has(member) and shape.rank(holder) < shape.rank(member)
  }
}

// A piece's members are all different, come after it, and belong to no other piece.
pub proof fn owns_members(shape: Shape, task_count: Int, holder: Size) {
  require shape.is_tree(task_count), holder < shape.pieces.size
  claim shape.pieces[holder].held().all_distinct(member => member)
  claim every member in shape.pieces[holder].held() {
    member < shape.pieces.size
      and shape.rank(holder) < shape.rank(member)
      and every other, piece in shape.pieces { other == holder or not piece.held().has(member) }
  }
}

// If no piece's members cost more than it does, the tasks cost no more than the root.
pub proof fn costs_add_up(shape: Shape, task_count: Int, costs: [Int]) {
  require task_count >= 0, shape.is_tree(task_count), costs.size == shape.pieces.size
  require every position in task_count..costs.size {
    shape.pieces[position].parts_of(costs).sum() <= costs[position]
  }

  claim costs[..task_count].sum() <= costs[shape.root]

  size = costs.size
  counted_by_holder(shape.pieces, costs)
  prove every position in 0..size {
    holder_count(shape.pieces, position) == Int(position != shape.root)
  }

  prove weighted(shape.pieces, costs) == costs.with_item_at(shape.root, 0)
  prove every count in 0..=size {
    shape.pieces[..count].sum(piece => piece.parts_of(costs).sum())
      <= costs[..count].sum() - costs[..min(count, task_count)].sum()
  }
}

// Each cost, times the number of times that its piece is held.
spec fn weighted(pieces: [Piece], costs: [Int]) -> [Int] {
  require costs.size <= 1 << 48

  range_list(0, costs.size).map(position => holder_count(pieces, position) * costs[position])
}

proof fn counted_by_holder(pieces: [Piece], costs: [Int]) {
  require costs.size <= 1 << 48
  claim pieces.sum(piece => piece.parts_of(costs).sum()) == weighted(pieces, costs).sum()
  decreases pieces.size

  if pieces.last() is some(last) {
    rest = pieces[..pieces.size - 1]
    counted_by_holder(rest, costs)
    counted_by_member(last.held(), costs)
    prove every position in 0..costs.size {
      holder_count(pieces, position) * costs[position]
        == holder_count(rest, position) * costs[position]
          + last.held().count_of(position) * costs[position]
    }
  }
}

proof fn counted_by_member(members: [Size], costs: [Int]) {
  require costs.size <= 1 << 48
  claim members.map(member => costs.get(member) else 0).sum()
    == range_list(0, costs.size).sum(position => members.count_of(position) * costs[position])
  decreases members.size

  if members.last() is some(last) {
    rest = members[..members.size - 1]
    counted_by_member(rest, costs)
    prove every position in 0..costs.size {
      members.count_of(position) == rest.count_of(position) + Int(position == last)
    }

    if last < costs.size {
      sum_differs_at(
        range_list(0, costs.size),
        last,
        position => members.count_of(position) * costs[position],
        position => rest.count_of(position) * costs[position],
      )
    }
  }
}

// If each piece's members fit in its days, the tasks fit in the root's.
pub proof fn days_add_up(shape: Shape, after: [List<Size>], days: [Int]) {
  require shape.is_tree(after.size), shape.implies(after), shape.shares_fairly(days)
  claim any times: Timetable {
    times.keeps(after) and times.gives(days[..after.size], days[shape.root])
  }

  can_lay_out(shape, after.size, days, days.size)
  prove every times: Timetable {
    if shape.is_laid_out(days, times, days.size) {
      times.keeps(after) and times.gives(days[..after.size], days[shape.root])
    }
  } by {
    prove every task in 0..after.size { has_window(times, task, days[task], days[shape.root]) } by {
      if task != shape.root { has_holder(shape, after.size, task) }
    }
  }
}

pub spec fn Shape.shares_fairly(self, days: [Int]) -> Bool {
  days.size == @pieces.size and every position, piece in @pieces {
    days[position] >= 0 and piece.fits_in(piece.parts_of(days), days[position])
  }
}

spec fn has_window(times: Timetable, position: Int, days: Int, deadline: Int) -> Bool {
  times.at(position).start >= 0
    and times.at(position).start + days == times.at(position).end
    and times.at(position).end <= deadline
}

// The root has its window, and so have the members of the first `count` pieces from the top.
spec fn Shape.is_laid_out(self, days: [Int], times: Timetable, count: Int) -> Bool {
  days.size == @pieces.size
    and @root < days.size
    and has_window(times, @root, days[@root], days[@root])
    and every position, piece in @pieces {
      if @rank(position) < count {
        piece.is_kept(times, times.at(position)) and every member in piece.held() {
          member < days.size and has_window(times, member, days[member], days[@root])
        }
      }
    }
}

proof fn can_lay_out(shape: Shape, task_count: Int, days: [Int], count: Int) {
  require shape.is_tree(task_count), shape.shares_fairly(days), 0 <= count <= days.size
  claim any times: Timetable { shape.is_laid_out(days, times, count) }
  decreases count

  if count == 0 {
    prove shape.is_laid_out(
      days,
      Timetable { windows: days.map(_ => Window { start: 0, end: days[shape.root] }) },
      0,
    )
  } else {
    can_lay_out(shape, task_count, days, count - 1)
    position = if shape.root + count <= days.size {
      shape.root + count - 1
    } else {
      days.size - count
    }

    piece = shape.pieces[position]
    prove every times: Timetable, starts: List<Int> {
      if shape.is_laid_out(days, times, count - 1)
          and links.is_schedule(piece.links(), piece.parts_of(days), starts, days[position]) {
        any next: Timetable { shape.is_laid_out(days, next, count) }
      }
    } by {
      can_lay_out_one(shape, task_count, days, position, times, starts)
    }
  }
}

proof fn can_lay_out_one(
  shape: Shape,
  task_count: Int,
  days: [Int],
  position: Size,
  times: Timetable,
  starts: [Int],
) {
  require shape.is_tree(task_count),
    position < shape.pieces.size,
    every share in days { share >= 0 }
  require shape.is_laid_out(days, times, shape.rank(position))
  require links.is_schedule(
    shape.pieces[position].links(),
    shape.pieces[position].parts_of(days),
    starts,
    days[position],
  )
  claim any next: Timetable { shape.is_laid_out(days, next, shape.rank(position) + 1) }

  members = shape.pieces[position].held()
  offset = times.at(position).start
  next = Timetable {
    windows: range_list(0, days.size)
      .map(other => if members.find_where(member => member == other) is some(k) {
        Window { start: offset + starts[k], end: offset + starts[k] + days[other] }
      } else {
        times.at(other)
      }),
  }

  if position != shape.root { has_holder(shape, task_count, position) }

  stays_laid_out(shape, task_count, days, position, times, next, starts)
}

proof fn stays_laid_out(
  shape: Shape,
  task_count: Int,
  days: [Int],
  position: Size,
  times: Timetable,
  next: Timetable,
  starts: [Int],
) {
  require shape.is_tree(task_count), position < shape.pieces.size
  require shape.is_laid_out(days, times, shape.rank(position))
  require has_window(times, position, days[position], days[shape.root])
  require links.is_schedule(
    shape.pieces[position].links(),
    shape.pieces[position].parts_of(days),
    starts,
    days[position],
  )
  require every k, member in shape.pieces[position].held() {
    next.at(member).start == times.at(position).start + starts[k]
      and next.at(member).end == next.at(member).start + days[member]
  }

  require every other in 0..days.size {
    shape.pieces[position].held().has(other) or next.at(other) == times.at(other)
  }

  claim shape.is_laid_out(days, next, shape.rank(position) + 1)

  owns_members(shape, task_count, position)
  own = shape.pieces[position]
  prove next.at(position) == times.at(position) and next.at(shape.root) == times.at(shape.root)
  prove every k, member in own.held() {
    own.parts_of(days)[k] == days[member] and next.at(position).holds(next.at(member))
  }

  prove every other, piece in shape.pieces {
    if shape.rank(other) < shape.rank(position) {
      piece.is_kept(next, next.at(other))
        and every member in piece.held() { next.at(member) == times.at(member) }
    }
  } by {
    only_members_matter(piece, times, next, times.at(other))
  }
}

proof fn only_members_matter(piece: Piece, times: Timetable, next: Timetable, window: Window) {
  require piece.is_kept(times, window),
    every member in piece.held() { next.at(member) == times.at(member) }
  claim piece.is_kept(next, window)
}

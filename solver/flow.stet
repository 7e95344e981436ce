// Finds the cheapest times for a set of events, where the cost of each arc between two events is a
// convex function of its length.
//
// This is the dual of a minimum-cost flow, and is solved by the out-of-kilter method. The flow on
// an arc is what a day saved there is worth. After a few arcs change, the old answer is a good
// start, which is what makes tracing a curve and branching affordable.
//
// headroom.stet says why the times and flows stay in range.
import ./headroom

// An arc's corners run from its longest to its shortest. It takes `days` once its flow passes
// `from_flow`, which is 0 for the first corner and then rises.
pub data Corner { days: Int, from_flow: i128 }

// Each arc is two moves: 2 * arc goes along it and adds flow, and 2 * arc + 1 goes back and takes
// flow away. While a move has room, its target has to be at least `gap` later than its origin.
type Move { target: Size, gap: Int = 0, room: i128 = 0 }

// Times are counted from this event.
pub const start_event = 0

const unreached = Int.max_value()

pub type Flow {
  pub readonly times: List<Int>,
  pub readonly flows: List<i128> = [],

  // No arc takes more flow than this.
  capacity: i128,

  // The work done so far, in moves that were looked at.
  pub readonly steps: Int = 0,
  corners: List<List<Corner>> = [],
  moves: List<Move> = [],
  moves_from: List<List<Size>>,

  // What `stretch` has reached. Between its calls, every distance is `unreached`.
  distances: List<Int>,
  reached_by: List<Size>,
  reached: List<Size> = [],
}

// The capacity has to be more than the sum of every arc's last `from_flow`. It then changes no
// answer: a full arc may be shorter than its last corner, but at a price that's never worth paying.
pub fn Flow.new(take times: List<Int>, capacity: i128) -> Flow {
  count = times.size
  Flow {
    times,
    capacity,
    moves_from: List.filled(count, List<Size>()),
    distances: List.filled(count, unreached),
    reached_by: List<Size>.filled(count, 0),
  }
}

// Adds an arc that takes at least `days`, and returns its number.
pub fn Flow.add_arc(edit self, tail: Size, head: Size, days: Int) -> Size {
  arc = @flows.size
  @flows.push(0)
  @corners.push([])
  @moves.extend([Move { target: head }, Move { target: tail }])
  @moves_from[tail].push(2 * arc)
  @moves_from[head].push(2 * arc + 1)
  @set_corners(arc, [Corner { days, from_flow: 0 }])
  arc
}

pub fn Flow.set_corners(edit self, arc: Size, take corners: List<Corner>) {
  @corners[arc] = corners
  @set_flow(arc, @flows[arc])
}

// The time from an arc's tail to its head.
pub fn Flow.length(self, arc: Size) -> Int {
  @times[@moves[2 * arc].target] - @times[@moves[2 * arc + 1].target]
}

// Goes back to the times and flows of an earlier answer.
pub fn Flow.restore(edit self, times: [Int], flows: [i128]) {
  @times = times
  for arc, flow in flows {
    if flow != @flows[arc] { @set_flow(arc, flow) }
  }
}

// Makes the times the cheapest that there are. Some times have to be possible with every arc at its
// shortest.
pub fn Flow.solve(edit self) {
  // Mending one move never makes another worse, so one pass is enough.
  for move in 0..@moves.size {
    while @moves[move].room > 0 and @slack(move) < 0 {
      @mend(move)
      if @times[start_event] > headroom.most_drift { @start_at_zero() }
    }
  }

  @start_at_zero()
  @steps += @moves.size
}

fn Flow.start_at_zero(edit self) {
  start = @times[start_event]
  for edit time in @times { time -= start }
}

fn Flow.origin(self, move: Size) -> Size { @moves[move ^ 1].target }

fn Flow.slack(self, move: Size) -> Int {
  @times[@moves[move].target] - @times[@origin(move)] - @moves[move].gap
}

// Whether the move goes along an arc that has reached its last corner.
fn Flow.is_along_shortest(self, move: Size) -> Bool {
  move % 2 == 0 and @corners[move / 2].last()?.days == @moves[move].gap
}

fn Flow.set_flow(edit self, arc: Size, flow: i128) {
  @flows[arc] = flow
  corners = @corners[arc]
  ahead = corners.partition_point(corner => corner.from_flow <= flow) - 1
  @moves[2 * arc].gap = corners[ahead].days
  @moves[2 * arc].room = (corners.get(ahead + 1)?.from_flow else @capacity) - flow

  behind = corners[if ahead > 0 and corners[ahead].from_flow == flow { ahead - 1 } else { ahead }]
  @moves[2 * arc + 1].gap = -behind.days
  @moves[2 * arc + 1].room = flow - behind.from_flow
}

// Delays the target of a move that is too short. If that would drag its origin along, the two are
// on a tight cycle, and flow goes round it until one of its arcs reaches a corner.
fn Flow.mend(edit self, move: Size) {
  if @stretch(move) { return }

  var cycle: List<Size> = [move], event = @origin(move)
  while event != @moves[move].target {
    cycle.push(@reached_by[event])
    event = @origin(@reached_by[event])
  }

  if cycle.all(step => @is_along_shortest(step)) {
    panic("no times are possible, though the caller checked that some are")
  }

  var amount = @capacity
  for step in cycle { amount = min(amount, @moves[step].room) }
  for step in cycle {
    @set_flow(step / 2, @flows[step / 2] + if step % 2 == 0 { amount } else { -amount })
  }
}

// Delays a move's target, and whatever that pushes, as far as is needed or until the move's origin
// would be pushed. Returns whether that was enough. This is Dijkstra's search over the slacks.
fn Flow.stretch(edit self, move: Size) -> Bool {
  needed = -@slack(move)
  origin = @origin(move)
  var delay = needed, waiting = Heap<(Int, Size)>()
  var level: List<Size> = [@moves[move].target], done = 0, distance = 0
  @distances[level[0]] = 0
  @reached.push(level[0])
  while distance < delay {
    // Most slacks are 0, so the events at the current distance skip the heap.
    if done == level.size {
      (further, event) = waiting.pop((a, b) => a.0 < b.0) else break
      if further > @distances[event] { continue }
      distance = further
      level.push(event)
      continue
    }

    event = level[done]
    done += 1
    time = @times[event]
    @steps += @moves_from[event].size
    for next in @moves_from[event] {
      Move { target, gap, room } = @moves[next]
      if room == 0 { continue }
      further = distance + max(0, @times[target] - time - gap)
      if further >= delay or further >= @distances[target] { continue }
      if @distances[target] == unreached { @reached.push(target) }
      @distances[target] = further
      @reached_by[target] = next
      if target == origin {
        delay = further
      } else if further == distance {
        level.push(target)
      } else {
        waiting.push((further, target), (a, b) => a.0 < b.0)
      }
    }
  }

  for event in @reached {
    @times[event] += max(0, delay - @distances[event])
    @distances[event] = unreached
  }

  @reached.clear()
  delay == needed
}

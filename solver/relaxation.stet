// An easier version of a tangle, in which a task may be done partly in one way and partly in
// another. Its least cost is a lower bound on the real one, and its times suggest real choices.
import ./flow { Corner, Flow }
import ./links
import ./network { Network, Row }

// The ways that a task may still take, by their positions. Both ends are included.
pub data Range { fastest: Size, slowest: Size }

// How many units it would cost to pay every task's steepest rate for all of a tangle's days. That's
// about as large as a charge gets, and leaves an i128 room for a thousand times more.
const most_units: i128 = 1 << 116

pub type Relaxation {
  pub readonly ranges: List<Range>,

  // Each task's arc has the task's number.
  flow: Flow,
  deadline_arc: Size,
  deadline: Int,

  // The arc that holds each date, and the days that it takes.
  date_arcs: List<(Size, Int)>,
  scale: Scale,

  // Each task's ways, with the grains that they cost beyond its cheapest.
  ways: List<List<Row>>,

  // The convex hull of each task's range, and the least that the answer charges for any way in it.
  hulls: List<List<Row>>,
  least_charges: List<i128> = [],
}

// Every plan costs `cheapest` and a whole number of grains. Flows are costs per day, and have to be
// whole numbers, so a grain is split into as many units as there's room for. A rate is rounded down
// to whole units, which can weaken a bound but never make it wrong.
type Scale { cheapest: Int, grain: Int, units_per_grain: i128 }

// An answer to go back to.
pub type Snapshot { times: List<Int>, flows: List<i128> }

// Each task's ways have to be the rows of a table.
pub fn Relaxation.new(network: Network) -> Relaxation {
  scale = Scale.of(network)
  (flow, deadline_arc, date_arcs) = event_network(network)
  var relaxation = Relaxation {
    ranges: List.filled(network.ways.size, Range { fastest: 0, slowest: 0 }),
    flow,
    deadline_arc,
    deadline: 0,
    date_arcs,
    scale,
    ways: network.ways.map(ways => ways.map(way => {
      Row { days: way.days, cost: (way.cost - ways[ways.size - 1].cost) / scale.grain }
    })),
    hulls: List.filled(network.ways.size, List<Row>()),
  }

  for task, range in all_ways(network) { relaxation.set_range(task, range) }
  relaxation
}

pub fn all_ways(network: Network) -> List<Range> {
  network.ways.map(ways => Range { fastest: 0, slowest: ways.size - 1 })
}

fn Scale.of(network: Network) -> Scale {
  var cheapest = 0, grain = 0, days = network.latest_not_before()
  for ways in network.ways {
    slowest = ways[ways.size - 1]
    cheapest += slowest.cost
    days += slowest.days
    for way in ways { grain = grain.gcd(way.cost - slowest.cost) }
  }

  if grain == 0 { return Scale { cheapest, grain: 1, units_per_grain: 1 } }
  most_grains = network.ways.sum(ways => at_steepest_rate(ways, days)) / grain
  Scale { cheapest, grain, units_per_grain: max(1, most_units / most_grains) }
}

// What these days would cost at the most that any of the ways asks for each day that it saves.
fn at_steepest_rate(ways: [Row], days: Int) -> i128 {
  var most: i128 = 0
  for n in 1..ways.size {
    extra_cost = ways[n - 1].cost - ways[n].cost
    most = max(most, i128(extra_cost) * days / (ways[n].days - ways[n - 1].days))
  }

  most
}

fn Scale.units(self, grains: Int) -> i128 { @units_per_grain * grains }

// The least that a plan can cost if it costs at least this many units.
fn Scale.least_cost(self, units: i128) -> Int {
  @cheapest + @grain * Int((max(units, 0) + @units_per_grain - 1) / @units_per_grain)
}

// Turns each task into an arc between events, and returns the arcs that hold the deadline and the
// dates too. Event 0 is the start, 1 is the finish, and 2 + n is the end of task n. Tasks that wait
// for the same tasks and the same day start at the same event.
fn event_network(network: Network) -> (Flow, Size, List<(Size, Int)>) {
  days = network.ways.map(ways => ways[ways.size - 1].days)
  starts = network.earliest_starts(days)
  var times: List<Int> = [0, network.length(days)]
  for task, start in starts { times.push(start + days[task]) }

  var junctions = Map<(List<Size>, Int), Size>(), start_events = List<Size>()
  for task, needs in network.after {
    not_before = network.dates_of(task).not_before
    start_events.push(match needs {
      [] if not_before == 0 => 0
      [need] if not_before == 0 => 2 + need
      else => junctions.get_or_insert((needs, not_before), times.size)
    })

    if start_events[task] == times.size { times.push(starts[task]) }
  }

  var flow = Flow(times), date_arcs = List<(Size, Int)>()
  for task, start in start_events { _ = flow.add_arc(start, 2 + task, days[task]) }
  for (needs, not_before), junction in junctions {
    for need in needs { _ = flow.add_arc(2 + need, junction, 0) }
    if not_before > 0 {
      date_arcs.push((flow.add_arc(0, junction, not_before), not_before))
    }
  }

  for task, dates in network.dates {
    if dates.due is some(due) { date_arcs.push((flow.add_arc(2 + task, 0, -due), -due)) }
  }

  for task, next in links.followers(network.after) {
    if next.is_empty() { _ = flow.add_arc(2 + task, 1, 0) }
  }

  deadline_arc = flow.add_arc(1, 0, 0)
  (flow, deadline_arc, date_arcs)
}

fn Relaxation.set_range(edit self, task: Size, range: Range) {
  @ranges[task] = range
  @hulls[task] = convex_hull(@ways[task][range.fastest..range.slowest + 1])
  @flow.set_corners(task, @scale.corners(@hulls[task]))
}

// The ways that are worth taking at some price for a day, from the slowest to the fastest.
fn convex_hull(ways: [Row]) -> List<Row> {
  var hull = List<Row>()
  for way in reverse ways {
    while hull is [.., slow, middle] and not rate_rises(slow, middle, way) { _ = hull.pop() }
    hull.push(way)
  }

  hull
}

// Whether each day saved costs more in the second step than in the first.
fn rate_rises(slow: Row, middle: Row, fast: Row) -> Bool {
  i128(middle.cost - slow.cost) * (middle.days - fast.days)
    < i128(fast.cost - middle.cost) * (slow.days - middle.days)
}

fn Scale.corners(self, hull: [Row]) -> List<Corner> {
  var corners: List<Corner> = [Corner { days: hull[0].days, from_flow: 0 }]
  for n in 1..hull.size {
    from_flow = @units(hull[n].cost - hull[n - 1].cost) / (hull[n - 1].days - hull[n].days)

    // Two rates can round to the same number.
    if corners.last()?.from_flow == from_flow { _ = corners.pop() }
    corners.push(Corner { days: hull[n].days, from_flow })
  }

  corners
}

// The deadline and the due days have to be possible with each task at the fastest end of its range.
pub fn Relaxation.solve(edit self, ranges: [Range], deadline: Int) {
  for task, range in ranges {
    if range != @ranges[task] { @set_range(task, range) }
  }

  @deadline = deadline
  @flow.set_corners(@deadline_arc, [Corner { days: -deadline, from_flow: 0 }])
  @flow.solve()
  @least_charges = List.filled_by(ranges.size, task => @least_charge(task))
}

pub fn Relaxation.steps(self) -> Int { @flow.steps }

pub fn Relaxation.snapshot(self) -> Snapshot { Snapshot { times: @flow.times, flows: @flow.flows } }

pub fn Relaxation.restore(edit self, snapshot: Snapshot) {
  @flow.restore(snapshot.times, snapshot.flows)
}

// The days that the answer allows for a task, which may fall between two of its ways.
pub fn Relaxation.days_for(self, task: Size) -> Int { @flow.length(task) }

// No plan that keeps to the ranges and meets the deadline costs less than this.
pub fn Relaxation.lower_bound(self) -> Int { @scale.least_cost(@bound_in_units()) }

// The flow runs along chains from the start to the finish, and no chain may pass the deadline. So
// charging each task its flow for every day that it takes, and refunding the whole flow for every
// day up to the deadline, can only make a plan cheaper. Each task can then choose its way alone.
// Chains that begin or end at a date are charged or refunded up to that day in the same way.
fn Relaxation.bound_in_units(self) -> i128 {
  for_dates = @date_arcs.sum(((arc, days)) => @flow.flows[arc] * days)
  @least_charges.sum() + for_dates - @flow.flows[@deadline_arc] * @deadline
}

fn Relaxation.charge(self, task: Size, way: Row) -> i128 {
  @flow.flows[task] * way.days + @scale.units(way.cost)
}

fn Relaxation.least_charge(self, task: Size) -> i128 {
  hull = @hulls[task]
  var least = @charge(task, hull[0])

  // Along a hull, charges fall and then rise.
  for way in hull[1..] {
    charge = @charge(task, way)
    if charge >= least { break }
    least = charge
  }

  least
}

// The ranges without the ways at their ends that no plan cheaper than `cost` can take. The lower
// bound has to be less than `cost`.
pub fn Relaxation.ranges_under(self, cost: Int) -> List<Range> {
  margin = @scale.units((cost - @scale.cheapest) / @scale.grain - 1) - @bound_in_units()
  List.filled_by(@ranges.size, task => {
    most = @least_charges[task] + margin
    var range = @ranges[task]
    while @charge(task, @ways[task][range.fastest]) > most { range.fastest += 1 }
    while @charge(task, @ways[task][range.slowest]) > most { range.slowest -= 1 }
    range
  })
}

// What the answer saves on a task by mixing two ways, in units, against really fitting its days.
pub fn Relaxation.saving_by_mixing(self, task: Size, fitting_way: Size) -> i128 {
  fitted = Row { ..@ways[task][fitting_way], days: @days_for(task) }
  @charge(task, fitted) - @least_charges[task]
}

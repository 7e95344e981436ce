// An easier version of a tangle, in which a task may be done partly in one way and partly in
// another. Its least cost is a lower bound on the real one, and its times suggest real choices.
import ./flow { Corner, Flow }
import ./links
import ./network { Network, Row }

// The ways that a task may still take, by their positions. Both ends are included.
pub data Range { fastest: Size, slowest: Size }

// Flows are costs per day, and have to be whole numbers. So costs are measured in units, of which
// there are this many between the cheapest plan and the dearest. They're rounded down, which can
// weaken a bound but never make it wrong.
const unit_count: i128 = 1 << 48

pub type Relaxation {
  pub readonly ranges: List<Range>,

  // Each task's arc has the task's number.
  flow: Flow,
  deadline_arc: Size,
  deadline: Int,

  // Each task's ways, with the units that they cost beyond its cheapest.
  ways: List<List<Row>>,
  scale: Scale,
}

// Every plan costs `cheapest` and a whole number of grains, up to `grain_count` of them.
type Scale { cheapest: Int, grain: Int, grain_count: Int }

// An answer to go back to.
pub type Snapshot { times: List<Int>, flows: List<Int> }

// Each task's ways have to be the rows of a table.
pub fn Relaxation.new(network: Network) -> Relaxation {
  scale = Scale.of(network.ways)
  (flow, deadline_arc) = event_network(network)
  var relaxation = Relaxation {
    ranges: List.filled(network.ways.size, Range { fastest: 0, slowest: 0 }),
    flow,
    deadline_arc,
    deadline: 0,
    ways: network.ways.map(ways => ways.map(way => {
      Row { days: way.days, cost: scale.units(way.cost - ways[ways.size - 1].cost) }
    })),
    scale,
  }

  for task, range in all_ways(network) { relaxation.set_range(task, range) }
  relaxation
}

pub fn all_ways(network: Network) -> List<Range> {
  network.ways.map(ways => Range { fastest: 0, slowest: ways.size - 1 })
}

fn Scale.of(tables: [List<Row>]) -> Scale {
  var cheapest = 0, spread = 0, grain = 0
  for ways in tables {
    least = ways[ways.size - 1].cost
    cheapest += least
    spread += ways[0].cost - least
    for way in ways { grain = grain.gcd(way.cost - least) }
  }

  if grain == 0 { return Scale { cheapest, grain: 1, grain_count: 1 } }
  Scale { cheapest, grain, grain_count: spread / grain }
}

fn Scale.units(self, extra_cost: Int) -> Int {
  Int(i128(extra_cost / @grain) * unit_count / @grain_count)
}

// The least that a plan can cost if it costs at least this many units.
fn Scale.least_cost(self, units: i128) -> Int {
  @cheapest + @grain * Int((max(units, 0) * @grain_count + unit_count - 1) / unit_count)
}

// Turns each task into an arc between events, and returns the arc that holds the deadline too.
// Event 0 is the start, 1 is the finish, and 2 + n is the end of task n. Tasks that wait for the
// same tasks start at the same event.
fn event_network(network: Network) -> (Flow, Size) {
  days = network.ways.map(ways => ways[ways.size - 1].days)
  starts = network.earliest_starts(days)
  var times: List<Int> = [0, network.length(days)]
  for task, start in starts { times.push(start + days[task]) }

  var junctions = Map<List<Size>, Size>(), start_events = List<Size>()
  for task, needs in network.after {
    start_events.push(match needs {
      [] => 0
      [need] => 2 + need
      else => junctions.get_or_insert(needs, times.size)
    })

    if start_events[task] == times.size { times.push(starts[task]) }
  }

  var flow = Flow(times)
  for task, start in start_events { _ = flow.add_arc(start, 2 + task, days[task]) }
  for needs, junction in junctions {
    for need in needs { _ = flow.add_arc(2 + need, junction, 0) }
  }

  for task, next in links.followers(network.after) {
    if next.is_empty() { _ = flow.add_arc(2 + task, 1, 0) }
  }

  deadline_arc = flow.add_arc(1, 0, 0)
  (flow, deadline_arc)
}

fn Relaxation.set_range(edit self, task: Size, range: Range) {
  @ranges[task] = range
  @flow.set_corners(task, convex_hull(@ways[task][range.fastest..range.slowest + 1]))
}

// The ways that are worth taking at some price for a day, from the slowest to the fastest.
fn convex_hull(ways: [Row]) -> List<Corner> {
  var corners = List<Corner>(), costs = List<Int>()
  for way in reverse ways {
    var from_flow = 0
    while corners.last() is some(corner) {
      from_flow = (way.cost - costs[costs.size - 1]) / (corner.days - way.days)
      if from_flow > corner.from_flow { break }
      _ = corners.pop()
      _ = costs.pop()
    }

    corners.push(Corner { days: way.days, from_flow })
    costs.push(way.cost)
  }

  corners
}

// The deadline has to be possible with each task at the fastest end of its range.
pub fn Relaxation.solve(edit self, ranges: [Range], deadline: Int) {
  for task, range in ranges {
    if range != @ranges[task] { @set_range(task, range) }
  }

  @deadline = deadline
  @flow.set_corners(@deadline_arc, [Corner { days: -deadline, from_flow: 0 }])
  @flow.solve()
}

pub fn Relaxation.steps(self) -> Int { @flow.steps }

pub fn Relaxation.snapshot(self) -> Snapshot { Snapshot { times: @flow.times, flows: @flow.flows } }

pub fn Relaxation.restore(edit self, snapshot: Snapshot) {
  @flow.restore(snapshot.times, snapshot.flows)
}

// The days that the answer allows for a task, which may fall between two of its ways.
pub fn Relaxation.days_for(self, task: Size) -> Int { @flow.length(task) }

// No plan that keeps to the ranges and meets the deadline costs less than this.
pub fn Relaxation.lower_bound(self) -> Int { @scale.least_cost(@bound_in_units()) }

// The flow runs along chains from the start to the finish, and no chain may pass the deadline. So
// charging each task its flow for every day that it takes, and refunding the whole flow for every
// day up to the deadline, can only make a plan cheaper. Each task can then choose its way alone.
fn Relaxation.bound_in_units(self) -> i128 {
  var total = -i128(@flow.flows[@deadline_arc]) * @deadline
  for task in 0..@ranges.size { total += @least_charge(task) }
  total
}

fn Relaxation.charge(self, task: Size, way: Size) -> i128 {
  i128(@flow.flows[task]) * @ways[task][way].days + @ways[task][way].cost
}

fn Relaxation.least_charge(self, task: Size) -> i128 {
  Range { fastest, slowest } = @ranges[task]
  var least = @charge(task, fastest)
  for way in fastest + 1..=slowest { least = min(least, @charge(task, way)) }
  least
}

// The ranges without the ways at their ends that no plan cheaper than `cost` can take. The lower
// bound has to be less than `cost`.
pub fn Relaxation.ranges_under(self, cost: Int) -> List<Range> {
  margin = @scale.units(cost - @scale.grain - @scale.cheapest) - @bound_in_units()
  List.filled_by(@ranges.size, task => {
    most = @least_charge(task) + margin
    var range = @ranges[task]
    while @charge(task, range.fastest) > most { range.fastest += 1 }
    while @charge(task, range.slowest) > most { range.slowest -= 1 }
    range
  })
}

// What the answer saves on a task by mixing two ways, in units, against really fitting its days.
pub fn Relaxation.saving_by_mixing(self, task: Size, fitting_way: Size) -> i128 {
  i128(@flow.flows[task]) * @days_for(task) + @ways[task][fitting_way].cost - @least_charge(task)
}

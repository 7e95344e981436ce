// An easier version of a tangle, in which a task may be done partly in one way and partly in
// another. Its least cost is a lower bound on the real one, and its times suggest real choices.
import ./events
import ./flow { Corner, Flow }
import ./headroom
import ./network { Network, Row, cheapest_cost }

// The ways that a task may still take, by their positions. Both ends are included.
pub data Range { fastest: Size, slowest: Size }

pub type Relaxation {
  pub readonly ranges: List<Range>,

  // Each task's arc has the task's number.
  flow: Flow,
  deadline_arc: Size,
  scale: Scale,

  // Each task's ways, with the coins that they cost beyond its cheapest.
  ways: List<List<Row>>,

  // The convex hull of each task's range, and the least that the answer charges for any way in it.
  hulls: List<List<Row>>,
  least_charges: List<i128> = [],
}

// A coin is the largest amount that divides every difference in cost between a task's ways, so
// every plan costs `cheapest` and a whole number of coins. Flows are costs per day, and have to be
// whole numbers, so a coin is split into as many units as there's room for. A rate is rounded down
// to whole units, which can weaken a bound but never make it wrong.
type Scale { cheapest: Int, coin: Int, units_per_coin: i128 }

// An answer to go back to.
pub type Snapshot { times: List<Int>, flows: List<i128> }

// Each task's ways have to be the rows of a table.
pub fn Relaxation.new(network: Network) -> Relaxation {
  scale = Scale.of(network)
  (flow, deadline_arc) = events.flow_for(network, headroom.capacity(network))
  var relaxation = Relaxation {
    ranges: List.filled(network.ways.size, Range { fastest: 0, slowest: 0 }),
    flow,
    deadline_arc,
    scale,
    ways: network.ways.map(ways => scale.in_coins(ways)),
    hulls: List.filled(network.ways.size, List<Row>()),
  }

  for task, range in all_ways(network) { relaxation.set_range(task, range) }
  relaxation
}

pub fn all_ways(network: Network) -> List<Range> {
  network.ways.map(ways => Range { fastest: 0, slowest: ways.size - 1 })
}

fn Scale.of(network: Network) -> Scale {
  var cheapest = 0, coin = 0
  for ways in network.ways {
    least = cheapest_cost(ways)
    cheapest += least
    for way in ways { coin = coin.gcd(way.cost - least) }
  }

  if coin == 0 { return Scale { cheapest, coin: 1, units_per_coin: 1 } }
  Scale { cheapest, coin, units_per_coin: headroom.units_per_coin(network, coin) }
}

fn Scale.in_coins(self, ways: [Row]) -> List<Row> {
  least = cheapest_cost(ways)
  ways.map(way => Row { days: way.days, cost: (way.cost - least) / @coin })
}

fn Scale.units(self, coins: Int) -> i128 { @units_per_coin * coins }

// The least that a plan can cost if it costs at least this many units.
fn Scale.least_cost(self, units: i128) -> Int {
  @cheapest + @coin * Int((max(units, 0) + @units_per_coin - 1) / @units_per_coin)
}

fn Relaxation.set_range(edit self, task: Size, range: Range) {
  @ranges[task] = range
  @hulls[task] = convex_hull(@ways[task][range.fastest..range.slowest + 1])
  @flow.set_corners(task, @scale.corners(@hulls[task]))
}

// The ways that are worth taking at some price for a day, from the slowest to the fastest.
fn convex_hull(ways: [Row]) -> List<Row> {
  var hull = List<Row>()
  for way in reverse ways {
    while hull is [.., slow, middle] and not rate_rises(slow, middle, way) { _ = hull.pop() }
    hull.push(way)
  }

  hull
}

// Whether each day saved costs more in the second step than in the first.
fn rate_rises(slow: Row, middle: Row, fast: Row) -> Bool {
  i128(middle.cost - slow.cost) * (middle.days - fast.days)
    < i128(fast.cost - middle.cost) * (slow.days - middle.days)
}

fn Scale.corners(self, hull: [Row]) -> List<Corner> {
  var corners: List<Corner> = [Corner { days: hull[0].days, from_flow: 0 }]
  for n in 1..hull.size {
    from_flow = @units(hull[n].cost - hull[n - 1].cost) / (hull[n - 1].days - hull[n].days)

    // Two rates can round to the same number.
    if corners.last()?.from_flow == from_flow { _ = corners.pop() }
    corners.push(Corner { days: hull[n].days, from_flow })
  }

  corners
}

// The deadline and the due days have to be possible with each task at the fastest end of its range.
pub fn Relaxation.solve(edit self, ranges: [Range], deadline: Int) {
  for task, range in ranges {
    if range != @ranges[task] { @set_range(task, range) }
  }

  @flow.set_corners(@deadline_arc, [Corner { days: -deadline, from_flow: 0 }])
  @flow.solve()
  @least_charges = List.filled_by(ranges.size, task => @least_charge(task))
}

pub fn Relaxation.steps(self) -> Int { @flow.steps }

pub fn Relaxation.snapshot(self) -> Snapshot { Snapshot { times: @flow.times, flows: @flow.flows } }

pub fn Relaxation.restore(edit self, snapshot: Snapshot) {
  @flow.restore(snapshot.times, snapshot.flows)
}

// The days that the answer allows for a task, which may fall between two of its ways.
pub fn Relaxation.days_for(self, task: Size) -> Int { @flow.length(task) }

// No plan that keeps to the ranges and meets the deadline costs less than this.
pub fn Relaxation.lower_bound(self) -> Int { @scale.least_cost(@bound_in_units()) }

// The flow runs along chains that have no slack, from the start or a not-before day to the deadline
// or a due day, so no plan takes longer over such a chain than the answer does. Charging each task
// its flow for every day that it takes, and refunding it for every day that the answer allows it,
// can therefore only make a plan cheaper. Each task can then choose its way alone.
fn Relaxation.bound_in_units(self) -> i128 { @least_charges.sum() }

fn Relaxation.charge(self, task: Size, way: Row) -> i128 {
  @flow.flows[task] * (way.days - @days_for(task)) + @scale.units(way.cost)
}

fn Relaxation.least_charge(self, task: Size) -> i128 {
  hull = @hulls[task]
  var least = @charge(task, hull[0])

  // Along a hull, charges fall and then rise.
  for way in hull[1..] {
    charge = @charge(task, way)
    if charge >= least { break }
    least = charge
  }

  least
}

// The ranges without the ways at their ends that no plan cheaper than `cost` can take. The lower
// bound has to be less than `cost`.
pub fn Relaxation.ranges_under(self, cost: Int) -> List<Range> {
  margin = @scale.units((cost - @scale.cheapest) / @scale.coin - 1) - @bound_in_units()
  List.filled_by(@ranges.size, task => {
    most = @least_charges[task] + margin
    var range = @ranges[task]
    while @charge(task, @ways[task][range.fastest]) > most { range.fastest += 1 }
    while @charge(task, @ways[task][range.slowest]) > most { range.slowest -= 1 }
    range
  })
}

// What the answer saves on a task by mixing two ways, in units, against really fitting its days.
pub fn Relaxation.saving_by_mixing(self, task: Size, fitting_way: Size) -> i128 {
  @scale.units(@ways[task][fitting_way].cost) - @least_charges[task]
}

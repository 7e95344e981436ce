// Traces a tangle's tradeoffs by branch and bound, one deadline at a time.
import ./frontier { Frontier }
import ./network { Dates, Network, Row, slowest_days }
import ./relaxation { Range, Relaxation, Snapshot }
import ./table { Table }

// `picks[n]` achieves row n of `found`. No picks at all do better than `floor`, which equals
// `found` if the search ran to its end.
pub data Traced { found: Table, picks: List<List<Size>>, floor: Table }

type Search {
  network: Network,
  relaxation: Relaxation,
  frontier: Frontier,

  // For each deadline that has been tried, a cost that no plan for it can beat.
  bounds: Map<Int, Int> = Map(),

  // Every duration and not-before day is a multiple of this.
  grain: Int,

  // No plan that keeps the due days takes longer than this.
  horizon: Int,

  // Work is counted and not timed, so that a project gets the same answer on every machine.
  visit_count: Int = 0,
  steps_per_visit: Int,

  // How many branches may wait in order of their bounds. Past that, the search goes depth first,
  // which needs little memory.
  most_waiting: Int,
}
  claim @network.achieves_each(@frontier.picks, @frontier.rows)

// Where to split some ranges that may hold a better plan, and a bound for both sides.
type Fork { bound: Int, task: Size, last_fast: Size }

// A part of the search that's still to do, and the answer that it was forked from.
type Branch { bound: Int, ranges: List<Range>, start: Snapshot }

// What a task takes in a visit's passes over the network, against a step of the flow.
const steps_per_task = 9

// A waiting branch takes about 90 bytes for each task, so this is about 120 MB.
const most_waiting_tasks = 1_350_000

// Each task's ways have to be the rows of a table, and the fastest have to keep the due days.
// `floors[task]` has the rows of that table's floor.
pub fn trace_with_floors(
  network: Network,
  floors: [List<Row>],
  effort: Int,
  resolution: Int,
) -> Traced {
  claim network.achieves_each(result.picks, result.found.rows)

  traced = trace_tradeoffs(network, effort, resolution)
  if floors == network.ways { return traced }

  // A search's floor only covers the rows that it was given. Those were rounded up, or may have
  // missed cheaper plans, so a true floor takes a second search, of the tasks' own floors.
  Traced {
    ..traced,
    floor: trace_tradeoffs(Network { ..network, ways: floors }, effort, resolution).floor,
  }
}

// Up to `resolution` deadlines get a first answer whatever the effort, which then limits the steps
// that go into improving on those.
fn trace_tradeoffs(network: Network, effort: Int, resolution: Int) -> Traced {
  claim network.achieves_each(result.picks, result.found.rows)

  var search = Search(network)
  search.run(effort, resolution)
  floor = search.floor()
  Traced.of(search.frontier, floor)
}

pub fn Traced.of(take frontier: Frontier, take floor: Table) -> Traced {
  claim result.picks == frontier.picks.reversed() and result.found.rows == frontier.rows.reversed()

  found = frontier.to_table()
  var picks = frontier.picks
  picks.reverse()
  Traced { found, picks, floor }
}

fn Search.new(network: Network) -> Search {
  var grain = 0
  for ways in network.ways {
    for way in ways { grain = grain.gcd(way.days) }
  }

  for dates in network.dates { grain = grain.gcd(dates.not_before) }
  grain = max(grain, 1)
  (dates, horizon) = tightened_dates(network, grain)
  Search {
    network,
    relaxation: Relaxation(Network { ..network, dates }),
    frontier: Frontier(network),
    grain,
    horizon,
    steps_per_visit: network.ways.sum(ways => steps_per_task + ways.size),
    most_waiting: most_waiting_tasks / network.ways.size,
  }
}

// Dates that allow just the same plans, and the latest that those could finish. A due day is
// dropped if it can't be missed, and otherwise moved back to a day on which its task could end.
//
// `idle.needed_dates` has already dropped the due days that the caller's slowest ways keep. More of
// them can't be missed here, since tables leave out ways that are both slow and dear, and an
// earlier due day limits how late the tasks after it can end. Each one that goes saves the flow an
// arc.
fn tightened_dates(network: Network, grain: Int) -> (List<Dates>, Int) {
  var tightened = List<Dates>(), ends = List<Int>()
  for task, needs in network.after {
    not_before = network.dates[task].not_before
    start = max(not_before, needs.map(need => ends[need]).max() else 0)
    slowest_end = start + slowest_days(network.ways[task])
    end = network.last_day(task, slowest_end) / grain * grain
    tightened.push(Dates { not_before, due: if end < slowest_end { end } else { none } })
    ends.push(end)
  }

  (tightened, ends.max() else 0)
}

fn Search.steps(self) -> Int {
  @relaxation.steps() + @frontier.steps + @visit_count * @steps_per_visit
}

fn Search.run(edit self, effort: Int, resolution: Int) {
  span = @horizon - @frontier.shortest()
  survey_stride = @grain * max(1, (span / @grain).ceil_div(resolution))
  var stride = survey_stride, open_count = @sweep(stride, 0, Int.max_value())

  // The first sweeps hold back most of the effort, so that what the easy deadlines don't need is
  // shared among the hard ones.
  limit = @steps().saturating_add(effort)
  var divisor = 16
  while @steps() < limit and (open_count > 0 or stride > @grain) {
    if open_count == 0 { stride = @grain }
    open_count = @sweep(stride, (limit - @steps()) / max(open_count, 1) / divisor, limit)
    divisor = max(1, divisor / 4)
  }

  @use_spare_days(survey_stride)
}

// Eases each plan for the last deadline that it serves, so that a plan for any deadline costs what
// the curve says, and not less.
fn Search.use_spare_days(edit self, stride: Int) {
  var days = @frontier.shortest()
  past_horizon = @horizon + stride
  while days <= @horizon {
    next = @frontier.next_days(days) else past_horizon
    if next - stride >= days { @offer_eased(@frontier.best_picks(days), next - stride) }
    if (@frontier.next_days(days) else past_horizon) == next { days = max(next, days + stride) }
  }
}

// Searches deadlines from the longest to the shortest, at least `stride` apart, for `allowance`
// steps each, and stops early once the steps reach `limit`. Returns how many are still unsettled.
fn Search.sweep(edit self, stride: Int, allowance: Int, limit: Int) -> Int {
  var deadline = @horizon, open_count = 0, bound = Int.min_value()
  loop {
    // A bound for a later deadline holds for this one too.
    if @bounds.get(deadline) is some(known) { bound = max(bound, known) }
    if bound < @frontier.best(deadline).cost {
      stop = @steps() + min(allowance, limit - @steps())
      bound = max(bound, @branch_and_bound(deadline, stop))
    }

    @bounds[deadline] = bound
    best = @frontier.best(deadline)
    if bound < best.cost { open_count += 1 }
    if best.days == @frontier.shortest() or @steps() >= limit { return open_count }
    deadline = max(@frontier.shortest(), min(best.days - @grain, deadline - stride))
  }
}

fn Search.floor(self) -> Table {
  deadlines = @bounds.keys().sorted()
  var rows = List<Row>(), bound = Int.min_value()
  for index, deadline in reverse deadlines {
    bound = max(bound, @bounds[deadline])
    days = if index == 0 { @frontier.shortest() } else { deadlines[index - 1] + @grain }
    rows.push(Row { days, cost: bound })
  }

  Table.of(rows)
}

// Looks for cheaper plans until the steps reach `stop`, and returns a cost that none can beat. It
// follows each branch to its end, and then takes up the waiting one with the lowest bound.
fn Search.branch_and_bound(edit self, deadline: Int, stop: Int) -> Int {
  var waiting = Heap<Branch>(), deeper = List<Branch>(), ranges = relaxation.all_ways(@network)
  loop {
    fork = @visit(ranges, deadline)
    if fork is some(open) and @steps() < stop {
      (likely, other) = @sides_of(open, @frontier.best(deadline).cost)
      branch = Branch { bound: open.bound, ranges: other, start: @relaxation.snapshot() }
      if waiting.size < @most_waiting {
        waiting.push(branch, is_lower)
      } else {
        deeper.push(branch)
      }

      ranges = likely
      continue
    }

    var bound = fork?.bound else @frontier.best(deadline).cost
    for branch in deeper { bound = min(bound, branch.bound) }
    if waiting.peek() is some(branch) { bound = min(bound, branch.bound) }
    if bound == @frontier.best(deadline).cost or @steps() >= stop { return bound }

    next = deeper.pop() else waiting.pop(is_lower) else panic("a branch had the lower bound")
    @relaxation.restore(next.start)
    ranges = next.ranges
  }
}

fn is_lower(a: Branch, b: Branch) -> Bool { a.bound < b.bound }

// Solves the relaxation and rounds its answer. Returns none if these ranges hold no better plan.
fn Search.visit(edit self, ranges: [Range], deadline: Int) -> Fork? {
  @visit_count += 1
  @relaxation.solve(try @ranges_that_fit(ranges, deadline), deadline)
  bound = @relaxation.lower_bound()
  if bound >= @frontier.best(deadline).cost { return none }

  fitting = List.filled_by(ranges.size, task => {
    table.position_within(@network.ways[task], @relaxation.days_for(task))
      else panic("the relaxation allows each task its fastest way")
  })

  @offer_eased(fitting, deadline)
  if bound >= @frontier.best(deadline).cost { return none }

  task = try @task_to_fork(fitting)
  Fork { bound, task, last_fast: min(fitting[task], @relaxation.ranges[task].slowest - 1) }
}

// Two sets of ranges that between them hold every plan of the last visit that's under `cost`. The
// likelier one is first.
fn Search.sides_of(self, fork: Fork, cost: Int) -> (List<Range>, List<Range>) {
  Fork { task, last_fast, .. } = fork
  var fast = @relaxation.ranges_under(cost), slow = copy fast
  fast[task].slowest = min(fast[task].slowest, last_fast)
  slow[task].fastest = max(slow[task].fastest, last_fast + 1)

  ways = @network.ways[task]
  if 2 * @relaxation.days_for(task) > ways[last_fast].days + ways[last_fast + 1].days {
    (slow, fast)
  } else {
    (fast, slow)
  }
}

fn Search.offer_eased(edit self, take picks: List<Size>, deadline: Int) {
  @network.ease(edit picks, deadline)
  @frontier.offer(@network, picks)
}

// The ranges without the ways that are too slow however fast the other tasks go, or none if that
// leaves a task with no way.
fn Search.ranges_that_fit(self, ranges: [Range], deadline: Int) -> List<Range>? {
  if ranges.any(range => range.fastest > range.slowest) { return none }
  days = @network.days_of(ranges.map(range => range.fastest))
  starts = @network.earliest_starts(days)
  ends = @network.latest_ends(days, deadline)
  var fitting = copy ranges
  for task, ways in @network.ways {
    room = ends[task] - starts[task]
    if days[task] > room { return none }
    while ways[fitting[task].slowest].days > room { fitting[task].slowest -= 1 }
  }

  fitting
}

// Of the tasks that still have a choice, the one on which the relaxation is furthest from real.
fn Search.task_to_fork(self, fitting: [Size]) -> Size? {
  var chosen: Size? = none, most: i128 = 0
  for task, range in @relaxation.ranges {
    if range.fastest == range.slowest { continue }
    saving = @relaxation.saving_by_mixing(task, fitting[task])
    if chosen is none or saving > most { (chosen, most) = (task, saving) }
  }

  chosen
}

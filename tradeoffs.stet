// Solving a project, and its curve of cost against deadline.
part of sooner

pub type Effort = Int where it >= 0
pub type Resolution = Int where it >= 1

// Finding the very cheapest plans can take exponential time, and these keep it from doing so. They
// never stop a possible deadline from being met, and what they cost shows in each `lower_bound`.
pub data Limits {
  // How many steps of branching each tangle may take. The default is a few seconds' worth.
  effort: Effort = 200_000_000,

  // How many even steps a chain or a tangle makes of the time that it could save. Durations that
  // are less than a step or two apart may be merged.
  resolution: Resolution = 10_000,
}

// A solved project, which can give a plan for any deadline without searching again.
pub type Tradeoffs {
  pub readonly project: Project,
  essential: Links,
  solution: Solution,
  soonest: Int,

  // What it would cost to do every task its cheapest way, whatever is due.
  cost_of_cheapest_ways: Int,

  // The network that the solution is for. It has all of the project's links.
  without_idle_dates: ProofOnly<Network>,
}
  claim links.are_essential(@essential, @project.network.after)
  claim @solution.is_sound(@without_idle_dates)
    and idle.keeps_dates_of(@without_idle_dates, @project.network)
  claim is_soonest(@project.tasks, @soonest)
    and @project.network.costs_at_least(@cost_of_cheapest_ways)
  claim @solution.rows().first()?.days == @soonest
    and @solution.floor_rows().first()?.days == @soonest

// The project can be done within `days` for `cost`, and can't for less than `lower_bound`.
// `days_saved` and `extra_cost` compare it with the point before, and are 0 for the first.
pub data Point { days: Int, cost: Int, lower_bound: Int, days_saved: Int, extra_cost: Int }

pub fn Project.solve(self, limits: Limits = Limits {}) -> Tradeoffs {
  claim result.project.tasks == @tasks

  // The solver is given only the dates that aren't idle, and the links that no others imply.
  essential = links.essential(@network.after)
  dates = idle.needed_dates(@network)
  spec without_idle_dates = Network { ..@network, dates }
  without_idle_dates_or_implied_links = Network { ..@network, after: essential, dates }
  solution = Solution(without_idle_dates_or_implied_links, limits.effort, limits.resolution)
  proof stays_sound(solution, without_idle_dates_or_implied_links, without_idle_dates)

  // It isn't proved that the shape adds no needless links, so this is checked.
  soonest = @soonest()
  if solution.found().fastest().days != soonest or solution.floor().fastest().days != soonest {
    panic("the tables don't reach the soonest finish")
  }

  Tradeoffs {
    project: self,
    essential,
    solution,
    soonest,
    cost_of_cheapest_ways: @network.cost_of_cheapest_ways(),
    without_idle_dates: proof_only(without_idle_dates),
  }
}

// The points at which the cost changes, from the cheapest to the soonest possible finish. They all
// keep the dates, so even the first may pay for some hurrying.
pub fn Tradeoffs.curve(self) -> List<Point> {
  claim never panics
  claim terminates
  claim result.size > 0 and is_soonest(@project.tasks, result[result.size - 1].days)
  claim every point in result { @offers(point.days, point.cost) }
  claim @has_curve(result)
  claim result[0].days_saved == 0 and result[0].extra_cost == 0
  claim every n in 1..result.size {
    result[n].days_saved == result[n - 1].days - result[n].days
      and result[n].days_saved > 0
      and result[n].extra_cost == result[n].cost - result[n - 1].cost
      and result[n].extra_cost > 0
  }

  proof table.rows_are_ordered(@solution.found())
  var points = List<Point>(), before = @solution.found().cheapest()
  spec rows = @solution.rows()
  for at, row in reverse @solution.found().rows {
    invariant points.size == rows.size - at and before == rows[min(at, rows.size - 1)]
    invariant every n, point in points {
      own = rows[rows.size - 1 - n]
      slower = rows[rows.size - max(n, 1)]
      point.days == own.days
        and point.cost == own.cost
        and point.days_saved == slower.days - own.days
        and point.extra_cost == own.cost - slower.cost
    }

    points.push(Point {
      days: row.days,
      cost: row.cost,
      lower_bound: @lower_bound(row.days),
      days_saved: before.days - row.days,
      extra_cost: row.cost - before.cost,
    })

    before = row
  }

  points
}

// Whether the curve is known to give the least cost for every deadline.
pub fn Tradeoffs.is_exact(self) -> Bool {
  claim never panics

  @solution.floor() == @solution.found()
}

fn Tradeoffs.lower_bound(self, deadline: Int) -> Int {
  proved require deadline >= @soonest

  claim never panics

  @solution.floor().within(deadline)?.cost else never
}

// The solver's table has this row.
pub spec fn Tradeoffs.offers(self, days: Int, cost: Int) -> Bool {
  any row in @solution.rows() { row.days == days and row.cost == cost }
}

// The points are all of that table's rows, from the last to the first.
pub spec fn Tradeoffs.has_curve(self, points: [Point]) -> Bool {
  rows = @solution.rows()
  points.size == rows.size and every n, point in points {
    point.days == rows[rows.size - 1 - n].days and point.cost == rows[rows.size - 1 - n].cost
  }
}

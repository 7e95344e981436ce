// Solves a generated project, and prints how long that took and how good the curve is. It takes a
// layout, a number of tasks, how many units make a day, and how many tasks have dates.
//
//     bench tangle 1000
//     bench tangle 2000 1 20
import random

import sooner { Point, Project, Task, Way }

type Layout =
  | chain
  | parallel
  | comb    // A chain with a loose task hanging from each link, so that branches nest deeply.
  | phases  // Tangles of 20 tasks, one after another.
  | tangle
  | layers    // A wide tangle: ten layers, with each task after a random half of the layer before.
  | strands   // Four long chains, tangled in the shape of an N.
  | flat      // A tangle in which every day saved costs the same, so that many plans nearly tie.
  | doubling  // A narrow tangle in which every choice of ways is a point of the curve.

fn dependencies(layout: Layout, task: Int, count: Int, edit rng: random.Rng) -> List<Int> {
  needs: List<Int> = match layout {
    :chain => [task - 1]
    :parallel => []
    :comb => [task - 2 + task % 2]
    :phases if task % 21 == 20 => List.filled_by(20, back => task - 1 - back)
    :phases => List.filled_by(2, _ => max(task - 1 - rng.below(8), task - task % 21 - 1))
    :tangle | :flat =>
      List.filled_by(rng.between(2, 3), _ => task - 1 - rng.below(2 * count.isqrt()))
    :layers => {
      width = count.ceil_div(10)
      List.filled_by(width, n => (task / width - 1) * width + n).filter(_ => rng.chance(0.5))
    }
    :strands => if task == count / 4 * 2 { [task - 1, task - 2] } else { [task - 2] }
    :doubling => [task - 2, task - 1 - task % 2]
  }

  needs.filter(need => need >= 0)
}

fn ways_for(layout: Layout, task: Int, units_per_day: Int, edit rng: random.Rng) -> List<Way> {
  match layout {
    :flat => random_ways(units_per_day, edit rng).map(way => Way { ..way, cost: -way.days })
    :doubling => {
      saved = if task % 2 == 0 { 1 << (task / 2 % 30) } else { 0 }
      [Way { days: (1 + saved) * units_per_day, cost: 0 }, Way { days: units_per_day, cost: saved }]
    }
    else => random_ways(units_per_day, edit rng)
  }
}

// Two to five ways, where each day saved tends to cost more than the last.
fn random_ways(units_per_day: Int, edit rng: random.Rng) -> List<Way> {
  var days = rng.between(8, 30), cost = rng.between(100, 1000), rate = rng.between(5, 60)
  var ways = List<Way>()
  for _ in 0..rng.between(2, 5) {
    if days <= 0 { break }
    ways.push(Way { days: days * units_per_day + rng.below(units_per_day), cost })
    saved = rng.between(1, 5)
    days -= saved
    cost += saved * rate + rng.below(60)
    rate += rng.below(30)
  }

  ways
}

// Spreads dates evenly over the tasks, due days and not-before days by turns. Each falls between
// the task's times with the fastest ways and with the slowest, so it can be kept, but it matters.
fn add_dates(edit tasks: List<Task>, date_count: Int) {
  count = tasks.size
  var fast_ends = Map<Text, Int>(), slow_ends = Map<Text, Int>(), added = 0
  for index, edit task in tasks {
    var fast = task.after.filter_map(need => fast_ends.get(need)).max() else 0
    var slow = task.after.filter_map(need => slow_ends.get(need)).max() else 0
    has_date = added < date_count and (index + 1) * (date_count + 1) > (added + 1) * count
    if has_date { added += 1 }
    if has_date and added % 2 == 0 {
      task.not_before = max(1, fast + (slow - fast) / 3)
      fast = task.not_before
      slow = max(slow, fast)
    }

    fast += task.ways[task.ways.size - 1].days
    slow += task.ways[0].days
    if has_date and added % 2 == 1 { task.due = fast + (slow - fast) * 2 / 3 }
    fast_ends[task.name] = fast
    slow_ends[task.name] = slow
  }
}

// How much of what the curve spends on hurrying might be needless, over all of its points.
fn percent_in_doubt(curve: [Point], unhurried_cost: Int) -> F64 {
  doubt = curve.sum(point => point.cost - point.lower_bound)
  if doubt == 0 { return 0.0 }
  100.0 * F64(doubt) / F64(curve.sum(point => point.cost - unhurried_cost))
}

fn usage() -> u8 {
  Log.line(
    "usage: bench chain|parallel|comb|phases|tangle|layers|strands|flat|doubling TASKS [UNITS [DATES]]"
  )
  2
}

fn main() -> u8 {
  args = Env.args()
  if not 2 <= args.size <= 4 { return usage() }
  layout = Layout.from_name(args[0]) else return usage()
  count = args[1].to_int() else return usage()
  units_per_day = if args.size >= 3 { args[2].to_int() else return usage() } else { 1 }
  date_count = if args.size == 4 { args[3].to_int() else return usage() } else { 0 }
  if count < 1 or units_per_day < 1 or date_count < 0 { return usage() }

  var rng = random.new(1)
  var tasks = List.filled_by(count, task => Task {
    name: "task {task}",
    ways: ways_for(layout, task, units_per_day, edit rng),
    after: dependencies(layout, task, count, edit rng).map(need => "task {need}"),
  })

  if date_count > 0 { add_dates(edit tasks, date_count) }
  unhurried_cost = tasks.sum(task => task.ways[0].cost)

  start = Clock.monotonic()
  tradeoffs = Project(tasks).solve()
  curve = tradeoffs.curve()
  solved = Clock.monotonic()
  point = curve[curve.size / 2]
  plan = tradeoffs.plan(point.days)
  planned = Clock.monotonic()
  by_budget = tradeoffs.plan_for_budget(point.cost)
  budgeted = Clock.monotonic()
  if plan.finish > point.days or plan.cost > point.cost or plan.chains().first() is none {
    Log.line("the plan doesn't match the curve")
    return 1
  }

  if by_budget.choices != plan.choices {
    Log.line("a point's price doesn't get the same plan as its day")
    return 1
  }

  quality = if tradeoffs.is_exact() {
    "exact"
  } else {
    "within {percent_in_doubt(curve, unhurried_cost).to_fixed(1)}%"
  }

  Console.print("{layout.name} of {count}: {curve.size} points, {quality}")
  Console.print("solved in {(solved - start).ms()} ms, and planned in {(planned - solved).ms()} ms")
  Console.print("planned by budget in {(budgeted - planned).ms()} ms")
  0
}

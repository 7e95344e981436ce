// Tangles that are too big to try every choice for, but narrow enough for a plain method of their
// own. These make the search branch far deeper than the small ones do.
import random

import sooner { Limits, Project, Task, Way }

import ./bounds
import ./helpers { points }
import ./model

// Two rails of tasks. Each task waits for the one before it on its rail, and may wait for the one
// before it on the other rail too.
type Rung {
  left: List<Way>,
  right: List<Way>,
  left_waits: Bool,
  right_waits: Bool,
  left_not_before: Int = 0,
  right_due: Int? = none,
}

fn random_ways(edit rng: random.Rng) -> List<Way> {
  var ways = List<Way>(), cost = 0
  for days in reverse 1..6 {
    cost += rng.between(1, 50)
    if ways.is_empty() or rng.chance(0.5) { ways.push(Way { days, cost }) }
  }

  ways
}

fn tasks_of(rungs: [Rung]) -> List<Task> {
  var tasks = List<Task>()
  for n, rung in rungs {
    var left = Task { name: "left {n}", ways: rung.left, not_before: rung.left_not_before }
    var right = Task { name: "right {n}", ways: rung.right, due: rung.right_due }
    if n > 0 {
      left.after.push("left {n - 1}")
      right.after.push("right {n - 1}")
      if rung.left_waits { left.after.push("right {n - 1}") }
      if rung.right_waits { right.after.push("left {n - 1}") }
    }

    tasks.append([left, right])
  }

  tasks
}

// Climbs the ladder, keeping the least cost for each pair of days that the rails can end on.
fn plain_curve(rungs: [Rung]) -> List<(Int, Int)> {
  var least = Map.of_pairs([((0, 0), 0)])
  for rung in rungs {
    var next = Map<(Int, Int), Int>()
    for (left, right), cost in least {
      left_ready = if rung.left_waits { max(left, right) } else { left }
      left_start = max(left_ready, rung.left_not_before)
      right_start = if rung.right_waits { max(left, right) } else { right }
      for a in rung.left {
        for b in rung.right {
          if rung.right_due is some(due) and right_start + b.days > due { continue }
          total = cost + a.cost + b.cost
          edit known = next.get_or_insert((left_start + a.days, right_start + b.days), total)
          known = min(known, total)
        }
      }
    }

    least = next
  }

  var points = List<(Int, Int)>()
  for (cost, days) in least.map((ends, cost) => (cost, max(ends.0, ends.1))).sorted() {
    if points.all(point => days < point.0) { points.push((days, cost)) }
  }

  points
}

fn random_rungs(seed: Int, count: Size) -> List<Rung> {
  var rng = random.new(seed)
  List.filled_by(count, _ => {
    side = rng.below(5)
    Rung {
      left: random_ways(edit rng),
      right: random_ways(edit rng),
      left_waits: side < 2,
      right_waits: side > 2,
    }
  })
}

// Its dates are near the times of some random ways, which keep them.
fn random_dated_rungs(seed: Int, count: Size) -> List<Rung> {
  var rng = random.new(seed + 1), rungs = random_rungs(seed, count)
  ways = model.random_ways(tasks_of(rungs), edit rng)
  for n in 0..count {
    if rng.chance(0.15) {
      rungs[n].left_not_before = end_of("left {n}", rungs, ways) - 4
    }

    if rng.chance(0.15) {
      rungs[n].right_due = end_of("right {n}", rungs, ways) + rng.below(3)
    }
  }

  rungs
}

fn end_of(name: Str, rungs: [Rung], ways: [Way]) -> Int {
  model.ends(tasks_of(rungs), ways).get(name) else panic("no task is named {name}")
}

fn in_finer_units(rungs: [Rung], units_per_day: Int) -> List<Rung> {
  rungs.map(rung => Rung {
    ..rung,
    left: rung.left.map(way => Way { ..way, days: way.days * units_per_day }),
    right: rung.right.map(way => Way { ..way, days: way.days * units_per_day }),
  })
}

fn expect_true_curve(rungs: [Rung]) {
  tradeoffs = Project(tasks_of(rungs)).solve()
  expect points(tradeoffs) == plain_curve(rungs)
  expect tradeoffs.is_exact()
}

test "ladders of 40 tasks get their true curves" {
  expect_true_curve(random_rungs(each(0..30), 20))
}

test "ladders of 40 tasks with dates get their true curves" {
  expect_true_curve(random_dated_rungs(each(0..30), 20))
}

test "a ladder that's timed in nanoseconds gets its true curve" {
  set_time_limit(120s)
  expect_true_curve(in_finer_units(random_rungs(0, 20), 86_400_000_000_000))
}

test "a last resort at a huge price doesn't spoil the rest of a ladder's curve" {
  set_time_limit(120s)
  var rungs = random_rungs(0, 20)
  rungs[10].left.push(Way { days: 0, cost: 100_000_000_000_000_000 })
  expect_true_curve(rungs)
}

// These reach as far as a ladder's totals may.
type TimeDigits = Int where 0 <= it <= 15
type PriceDigits = Int where 0 <= it <= 17

test "a ladder gets its true curve, whatever its unit of time and its highest price" (
  seed: u32,
  time_digits: TimeDigits,
  price_digits: PriceDigits,
) {
  set_time_limit(120s)
  var rungs = in_finer_units(random_rungs(seed, 14), Int(10).pow(time_digits))
  rungs[Int(seed) % 14].left.push(Way { days: 0, cost: Int(10).pow(price_digits) })
  expect_true_curve(rungs)
}

test "ladders of 60 tasks get true bounds for every deadline, wherever the search is cut short" {
  set_time_limit(120s)
  expect_true_bounds(random_rungs(each(0..8), 30))
}

test "ladders of 60 tasks with dates get true bounds, wherever the search is cut short" {
  set_time_limit(120s)
  expect_true_bounds(random_dated_rungs(each(0..8), 30))
}

fn expect_true_bounds(rungs: [Rung]) {
  project = Project(tasks_of(rungs))
  truth = bounds.every_deadline(plain_curve(rungs))
  var dearer_count = 0
  for effort in [0, 100_000, 400_000, 1_600_000] {
    for resolution in [2, 9, 10_000] {
      dearer_count += bounds.expect_honest(project.solve(Limits { effort, resolution }), truth)
    }
  }

  expect dearer_count > 0
}

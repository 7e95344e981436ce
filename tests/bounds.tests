// Compares all that a caller is told about the least cost with the truth, however that was found.
import sooner { TooLittle, Tradeoffs }

// `truth` has the least cost for some deadlines. Returns how many of their plans cost more than
// that, since a test in which none does can't catch a false `is_cheapest`.
pub fn expect_honest(tradeoffs: Tradeoffs, truth: Map<Int, Int>) -> Int {
  var dearer_count = 0
  for deadline, least in truth {
    plan = tradeoffs.plan(deadline)
    expect plan.lower_bound <= least <= plan.cost
    expect plan.is_cheapest() == (plan.lower_bound == least and plan.cost == least)
    expect plan.is_cheapest() or not tradeoffs.is_exact()
    if plan.cost > least { dearer_count += 1 }
  }

  for point in tradeoffs.curve() {
    least = truth.get(point.days) else continue
    expect point.lower_bound <= least <= point.cost
    expect point.lower_bound == tradeoffs.plan(point.days).lower_bound
  }

  // A refused budget's bound is for every deadline.
  expect tradeoffs.plan_for_budget(Int.min_value()) fails TooLittle { lower_bound, .. }
    and truth.values().all(least => lower_bound <= least)

  dearer_count
}

// The least cost for each deadline up to just past the slowest, given the true curve's (days, cost)
// from the cheapest to the soonest.
pub fn every_deadline(curve: [(Int, Int)]) -> Map<Int, Int> {
  var truth = Map<Int, Int>(), past = curve[0].0 + 2
  for (days, cost) in curve {
    for deadline in days..past { truth[deadline] = cost }
    past = days
  }

  truth
}

// The same for just the first and last deadline at each cost, where there are too many to try.
pub fn at_each_step(curve: [(Int, Int)]) -> Map<Int, Int> {
  var truth = Map<Int, Int>(), last = Int.max_value()
  for (days, cost) in curve {
    truth[days] = cost
    truth[last] = cost
    last = days - 1
  }

  truth
}

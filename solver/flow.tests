import random

type Arc { tail: Size, head: Size, corners: List<Corner> }

// What it costs to fit an arc into `length` days, or none if it can't be done.
fn Arc.cost(self, length: Int) -> i128? {
  if length < @corners[@corners.size - 1].days { return none }
  var cost: i128 = 0
  for i in 1..@corners.size {
    saved = @corners[i - 1].days - max(length, @corners[i].days)
    cost += max(0, saved) * @corners[i].from_flow
  }

  cost
}

fn total_cost(arcs: [Arc], times: [Int]) -> i128? {
  var total: i128 = 0
  for arc in arcs { total += try arc.cost(times[arc.head] - times[arc.tail]) }
  total
}

fn random_corners(edit rng: random.Rng) -> List<Corner> {
  var corners: List<Corner> = [Corner { days: rng.between(3, 5), from_flow: 0 }]
  while corners.last() is some(last) and last.days > 1 {
    days = rng.below(last.days)
    corners.push(Corner { days, from_flow: last.from_flow + rng.between(1, 9) })
  }

  corners
}

test "the times are the cheapest, however the arcs and the deadline change" (seed: u32) {
  // Each of the five arcs has its last corner at 45 or less.
  var rng = random.new(seed), flow = Flow([0, 0, 0, 0], 5 * 45 + 1), arcs = List<Arc>()
  for (tail, head) in [(0, 1), (0, 2), (1, 2), (1, 3), (2, 3)] {
    arcs.push(Arc { tail, head, corners: random_corners(edit rng) })
    arc = flow.add_arc(tail, head, 0)
    flow.set_corners(arc, arcs[arc].corners)
  }

  deadline_arc = flow.add_arc(3, 0, 0)
  for _ in 0..5 {
    changed = rng.below(arcs.size)
    arcs[changed].corners = random_corners(edit rng)
    flow.set_corners(changed, arcs[changed].corners)
    deadline = rng.between(3, 12)
    flow.set_corners(deadline_arc, [Corner { days: -deadline, from_flow: 0 }])
    flow.solve()

    var costs = List<i128>()
    for first in 0..=deadline {
      for second in 0..=deadline {
        if total_cost(arcs, [0, first, second, deadline]) is some(cost) { costs.push(cost) }
      }
    }

    expect flow.times[0] == 0 and flow.times[3] <= deadline
    expect total_cost(arcs, flow.times) == costs.min()

    // Every lower bound rests on this: no flow is negative, all that reaches an event leaves it,
    // and none takes an arc that has slack.
    expect flow.flows[deadline_arc] == 0 or flow.times[3] == deadline
    var balances = [flow.flows[deadline_arc], 0, 0, -flow.flows[deadline_arc]]
    for number, arc in arcs {
      expect flow.flows[number] == 0 or flow.length(number) <= arc.corners[0].days
      balances[arc.tail] -= flow.flows[number]
      balances[arc.head] += flow.flows[number]
    }

    expect balances == [0, 0, 0, 0] and flow.flows.all(amount => amount >= 0)
  }
}

// The soonest plan that a budget pays for.
part of sooner

// The budget is below `least_cost`, which is the least that gets a plan. No plan that keeps the
// dates costs less than `lower_bound`, however long it takes. If the two differ, the search may
// have missed a cheaper plan, and the true least cost is only known to lie between them.
pub data TooLittle { budget: Int, least_cost: Int, lower_bound: Int }

TooLittle is Shown {
  fn text(self) -> Text {
    verdict = if @budget < @lower_bound { "can't be done" } else { "found no plan" }
    least = if @lower_bound == @least_cost {
      "{@least_cost}"
    } else {
      "between {@lower_bound} and {@least_cost}"
    }

    "{verdict} for {@budget}: the least it can cost is {least}"
  }
}

const latest_deadline = Int.max_value()

// The claims below share this name with the code, so this one keeps it true.
claim every deadline: Int { deadline <= latest_deadline }

// The plan for the day of the curve's soonest point that costs at most `budget`. The budget is for
// the whole cost, and not only the hurrying. If it's below every point, it gets the plan for the
// first point's day, or else the one for the latest deadline, since those may cost less.
pub fn Tradeoffs.plan_for_budget(self, budget: Int) -> Plan fails TooLittle {
  spec points = @curve()

  claim never panics
  claim terminates

  // I never pay more than my budget, and I finish as soon as any point that it can pay for.
  claim if succeeds {
    result.cost <= budget and result.choices.sum(choice => choice.way.cost) <= budget
  }

  claim every point in points {
    if point.cost <= budget { succeeds and result.finish <= point.days }
  }

  // All that's claimed of a plan by deadline holds for this one too.
  claim if budget >= points[0].cost {
    succeeds and any point in points {
      point.cost <= budget
        and (every other in points { other.days >= point.days or other.cost > budget })
        and identical(result, @plan(point.days))
    }
  }

  claim if succeeds and budget < points[0].cost {
    first = @plan(points[0].days)
    identical(result, if first.cost <= budget { first } else { @plan(latest_deadline) })
  }

  // I'm not refused, or quoted too much, while I could ask for a cheaper plan by the first point's
  // day or by the latest deadline.
  claim if fails refusal { refusal.budget == budget and budget < refusal.least_cost }
  claim if fails refusal {
    if @plan(points[0].days) returns first and @plan(latest_deadline) returns last {
      refusal.least_cost == min(first.cost, last.cost)
    }
  }

  proof table.rows_are_ordered(@solution.found())
  if @solution.found().fastest_for(budget) is some(row) {
    prove any point in points { point.days == row.days and point.cost == row.cost }
    return @plan(row.days) catch _ { never }
  }

  @plan_below_first_price(budget)
}

// A plan can cost less than a rounded curve says, so two plans are tried before a budget is
// refused.
fn Tradeoffs.plan_below_first_price(self, budget: Int) -> Plan fails TooLittle {
  // No plan can beat a first price that pays for no hurrying, so then none has to be worked out.
  first_row = @solution.found().cheapest()
  if first_row.cost <= @cost_of_cheapest_ways { fail @too_little(budget, first_row.cost) }

  first = @plan(first_row.days) catch _ { never }
  if first.cost <= budget { return first }

  latest = @plan(latest_deadline) catch _ { never }
  if latest.cost <= budget { return latest }

  fail @too_little(budget, min(first.cost, latest.cost))
}

fn Tradeoffs.too_little(self, budget: Int, least_cost: Int) -> TooLittle {
  // The first point's own bound won't do, since a cheaper plan may finish after that point's day.
  TooLittle { budget, least_cost, lower_bound: @solution.floor().cheapest().cost }
}

// Asking again with the least cost that I was quoted gets me a plan for just that cost.
pub proof fn quote_is_honored(tradeoffs: Tradeoffs, budget: Int) {
  claim if tradeoffs.plan_for_budget(budget) fails refusal {
    tradeoffs.plan_for_budget(refusal.least_cost) returns plan and plan.cost == refusal.least_cost
  }
}

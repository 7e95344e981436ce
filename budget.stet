// The soonest plan that a budget pays for.
part of sooner

// The budget is below `least_cost`, which is the price of the curve's first point.
pub data TooLittle { budget: Int, least_cost: Int }

TooLittle is Shown {
  fn text(self) -> Text {
    "can't be done for {@budget}: the least it can cost is {@least_cost}"
  }
}

// The plan for the day of the curve's soonest point that costs at most `budget`. The budget is for
// the whole cost, and not only the hurrying.
pub fn Tradeoffs.plan_for_budget(self, budget: Int) -> Plan fails TooLittle {
  row = @solution.found().fastest_for(budget)
    else fail TooLittle { budget, least_cost: @solution.found().cheapest().cost }

  @plan(row.days) catch _ { never }
}

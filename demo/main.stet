// A café has to open in 24 days. Which jobs are worth hurrying, and what would sooner cost?
import sooner { Project, Task, Way }

fn usual(days: Int, cost: Int) -> Way { Way { name: "as usual", days, cost } }

fn jobs() -> List<Task> {
  [
    Task {
      name: "strip out",
      ways: [usual(5, 2000), Way { name: "two crews", days: 3, cost: 2900 }],
    },
    Task {
      name: "permit",
      ways: [usual(12, 300), Way { name: "fast track", days: 6, cost: 1100 }],
    },
    Task {
      name: "plumbing",
      ways: [usual(8, 5000), Way { name: "overtime", days: 6, cost: 5700 }],
      after: ["strip out", "permit"],
    },
    Task {
      name: "joinery",
      ways: [
        usual(14, 7000),
        Way { name: "overtime", days: 12, cost: 7500 },
        Way { name: "ready made", days: 7, cost: 9800 },
      ],
      after: ["strip out"],
    },
    Task {
      name: "fit out",
      ways: [usual(7, 3000), Way { name: "nights", days: 6, cost: 3650 }],
      after: ["plumbing", "joinery"],
    },
    Task { name: "signs", ways: [usual(10, 900), Way { name: "rush", days: 4, cost: 1500 }] },
  ]
}

fn main() {
  tradeoffs = Project(jobs()).solve()
  plan = tradeoffs.plan(24)
  Console.print("Open on day {plan.finish} for {plan.cost}.")
  if not plan.is_cheapest() {
    Console.print("A cheaper plan may exist, but not under {plan.lower_bound}.")
  }

  for choice in plan.choices {
    Console.print("  {choice.task}: {choice.way.name}, days {choice.start} to {choice.end}")
  }

  Console.print("What sets the finish:")
  for chain in plan.chains() { Console.print("  {chain.join(" > ")}") }

  Console.print("To open sooner:")
  for point in tradeoffs.curve() {
    if point.days >= plan.finish { continue }
    saved = point.days_saved.with_noun("day", "days")
    Console.print("  day {point.days}: another {point.extra_cost} saves {saved}")
  }
}

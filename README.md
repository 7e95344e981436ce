# sooner

Chooses a speed for each of many dependent tasks so that a deadline is met at low cost, and traces
what each further day saved would cost.

Add it to your project with `stet add PATH/TO/THIS/FOLDER plans/sooner`, and then:

```stet
import plans/sooner { Project, Task, Way }

fn main() {
  tradeoffs = Project([
    Task { name: "walls", ways: [Way { days: 6, cost: 60 }, Way { days: 5, cost: 70 }] },
    Task {
      name: "roof",
      ways: [Way { days: 4, cost: 40 }, Way { days: 2, cost: 90 }],
      after: ["walls"],
    },
    Task { name: "garden", ways: [Way { days: 8, cost: 10 }, Way { days: 1, cost: 11 }] },
  ]).solve()

  plan = tradeoffs.plan(9)
  Console.print("done on day {plan.finish} for {plan.cost}, and at best {plan.lower_bound}")
  for choice in plan.choices { Console.print("{choice.task} takes {choice.way.days} days") }
  if plan.chains().first() is some(chain) { Console.print("set by {chain.join(" > ")}") }
  for point in tradeoffs.curve() { Console.print("{point.days} days cost {point.cost}") }
}
```
```text
done on day 9 for 120, and at best 120
walls takes 5 days
roof takes 4 days
garden takes 8 days
set by walls > roof
10 days cost 110
9 days cost 120
8 days cost 160
7 days cost 171
```

demo/main.stet is a fuller example. `stet build demo/main.stet -o tmp/demo && tmp/demo` runs it.

## A fixed budget

If it's the money that's fixed, ask how soon it can get you done. With the project above:

```stet
for budget in [135, 109] {
  bought = tradeoffs.plan_for_budget(budget) catch refusal {
    Console.print("{refusal}")
    continue
  }

  Console.print("{budget} gets it done on day {bought.finish} for {bought.cost}")
}
```
```text
135 gets it done on day 9 for 120
can't be done for 109: the least it can cost is 110
```

The budget is for the whole cost, and may be negative. You get the plan for the day of the soonest
point of the curve that it can pay for, and the rest stays unspent. That doesn't search again. The
plan's `lower_bound` and `is_cheapest` are about that day, so unless the curve is exact, a sooner
plan may exist within the budget.

A budget below the curve's first price may still pay for a plan, since a plan can cost less than the
curve says. You get the plan for the first point's day if the budget pays for it, and otherwise the
one for the latest deadline, 2^63 − 1, if it pays for that.

If it pays for neither, the call fails with `TooLittle { budget, least_cost, lower_bound }`.
`least_cost` is the lower of those two plans' costs, and asking again with it gets a plan for just
that cost. No plan at all costs less than `lower_bound`. The two are equal unless there are due days
and the limits cut the search short, as the defaults may for a large or finely timed project. Then a
cheaper plan may have been missed, so the message gives a range, as in
`found no plan for 159: the least it can cost is between 143 and 160`. Raising the limits can narrow
it.

## Fixed dates

Any task may have a `not_before` day, a `due` day or both, counted from day 0 like the deadline.

```stet
tradeoffs = Project([
  Task { name: "shell", ways: [Way { days: 6, cost: 60 }, Way { days: 4, cost: 90 }] },
  Task {
    name: "fit",
    ways: [Way { days: 5, cost: 50 }, Way { days: 3, cost: 60 }],
    after: ["shell"],
    not_before: 6,
  },
  Task { name: "signs", ways: [Way { days: 4, cost: 10 }, Way { days: 2, cost: 15 }], due: 3 },
]).solve()

for point in tradeoffs.curve() { Console.print("{point.days} days cost {point.cost}") }
chains = tradeoffs.plan(11).chains_to("fit") else panic("no such task")
for chain in chains { Console.print("fit's end is set by {chain.join(" > ")}") }
```
```text
11 days cost 125
9 days cost 135
fit's end is set by shell > fit
fit's end is set by fit
```

Every plan keeps every date, so even the curve's first point may pay for hurrying, as this one does
for the signs. Bounds, "cheapest", "exact" and the soonest finish are all about such plans. A chain
may begin at a task that starts on its not-before day. Here fit also starts just as the shell ends,
so both chains are listed: hurrying the shell alone would save nothing.

If no choice of ways keeps the due days, `Project(tasks)` fails with `:impossible_dates(late)`. That
lists an `Overdue { task, due, soonest }` for each task that can't end in time, and prints as
`'signs' is due on day 1, but can't end before day 2`.

You can give every task the project's start day or its handover day, since idle dates cost nothing.
These are idle:
- A not-before day, if the task couldn't start sooner anyway, even with every task done its fastest
  way.
- A due day, if the task would end by then even with every task done its slowest way.
- A due day, if a task that waits for this one, directly or through others, is due on that day or
  sooner.

A project gets the same curve, bounds and plan costs as it would without them, in about the same
time and memory. Slack, chains and the reasons for refusing a project still count every date.

## The calls

| Call | What it does |
|-|-|
| `Project(tasks)` | Checks the tasks, which may be in any order. It fails with a `Problem`, such as an unknown name, a circle of dependencies or impossible dates. |
| `project.solve()` | Does the searching, once for all deadlines. It can take `Limits`. |
| `tradeoffs.plan(deadline)` | Gives a `Plan`, or fails with `TooSoon`, which has the soonest possible finish. |
| `tradeoffs.plan_for_budget(budget)` | Gives the `Plan` for the soonest point of the curve that costs at most the budget. Below the first price, it gives a cheaper plan that's at hand, or fails with `TooLittle`, which has the least budget that gets one. |
| `tradeoffs.curve()` | Lists the points at which the cost changes, from the cheapest to the soonest. Each has the `days_saved` and `extra_cost` against the one before. |
| `tradeoffs.is_exact()`, `plan.is_cheapest()` | Say whether it's known that nothing cheaper exists. If not, `lower_bound` says how much cheaper it could be. |
| `plan.choices`, `plan.choice(name)` | Each task's way, start, end and slack, which is how far it can slip without delaying the finish or making any task miss its due day. |
| `plan.chains()` | Yields the chains that set the finish, one at a time, since there can be exponentially many. The tasks on them have no slack. |
| `plan.chains_to(name)` | The same for the chains that set that task's end. It's none if there's no such task. |

Days and costs are whole numbers in any unit, such as hours and cents. Any number of tasks can run
at once, and each starts as soon as those in its `after` have ended and its `not_before` day has
come.

## How it works, and how large it goes

Chains and parallel branches collapse into tables of days against cost. What's left is split into
tangles that can be solved apart, and each is searched by branch and bound, with bounds from a
minimum-cost flow. The problem is NP-hard, so `solve` has two limits that you can raise, as in
`project.solve(Limits { effort: 2_000_000_000 })`:

- `effort` is how many steps of branching each tangle gets. The default is a few seconds' worth.
  A tangle's first answers don't count against it.
- `resolution` is how many even steps a chain or a tangle makes of the time that it could save by
  itself, 10,000 by default. It only matters if that's more units of time than there are steps.
  Then durations that are less than a step or two apart may be merged, however few there are.

Use the coarsest unit of time that will do. A tangle is much easier to solve exactly if all of its
durations are whole days than if even one of them isn't.

These are generated projects from bench/main.stet, with two to five ways for each task, on one core
and with the default limits. The doubt is how much of the money spent on hurrying might be needless,
over the whole curve.

| Layout | Tasks | Time | Memory | Doubt |
|-|-:|-:|-:|-:|
| One chain | 1,000 | 0.1 s | | none |
| One chain | 100,000 | 24 s | 280 MB | 0.2% |
| All in parallel | 100,000 | 0.8 s | 110 MB | none |
| All in parallel | 1,000,000 | 66 s | 1.1 GB | none |
| Tangles of 20, in turn | 10,000 | 2 s | 24 MB | 0.1% |
| One tangle | 80 | 0.2 s | | none |
| One tangle | 100 | 3 s | | 0.8% |
| One tangle | 1,000 | 4 s | | 2.6% |
| One tangle | 10,000 | 22 s | 190 MB | 3.3% |
| One tangle | 25,000 | 120 s | 640 MB | 3.3% |
| A wide tangle, in ten layers | 2,000 | 1.4 s | 60 MB | 52% |
| A tangle of four chains | 400 | 0.2 s | | none |
| The same, timed to the minute | 400 | 5 s | | 0.1% |
| Branches nested 1,000 deep | 2,000 | 0.6 s | 170 MB | none |
| Branches nested 5,000 deep | 10,000 | 14 s | 1.8 GB | 29% |

The last one can save far more than 10,000 days, and rounding adds up at each level of nesting.

**A wide tangle can leave half of the money spent on hurrying in doubt.** The few percent above are
for tangles in which a task waits for two or three others. The wide one is `bench layers 2000`,
timed on the faster machine of the next table. It has ten layers of 200 tasks, each after a random
half of the layer before. Even layers of 20 leave 15%. Some of that is really overspent: on one
project of ten layers of 200, a day's plan spent 75,624 on hurrying, where 51,494 would do. So
compare a plan's `cost` with its `lower_bound`, and if they're far apart, try these:
- **More `effort`** helps, but unevenly. Ten times the default took that project from 50% doubt to
  27%. It only took the benchmark's from 52% to 51%, and a hundred times left 45%, after 80 s.
- **Have each task wait for the whole layer before,** if your work allows it. The layers then
  collapse, and the benchmark's are solved exactly in 0.04 s. That plan also keeps your real
  dependencies, so you can take the cheaper of the two. Here day 290 costs 8,583 in hurrying, and
  not 9,750. But it rules some plans out: the soonest finish is day 282, and not 278, and its bounds
  don't hold for the real project.

Nothing limits the total time or memory of `solve`, and these grow whatever the effort:
- A tangle's first answers take time in about the square of its size, and longer if it holds long
  chains. A lower `resolution` helps.
- Nested branches take time in the square of their depth, and up to about 350 KB for each level.
- Past some 100,000 tasks, any layout takes time in the square of their number.

### More time can cost more

On the curve, more time never costs more. But it can for plans, if a chain or a tangle could save
more units of time than `resolution` has steps, as is usual for a large project that's timed in
minutes. The curve is then rounded. A plan uses up its spare time, so it may cost less than the
curve says, and one deadline can be luckier in that than the next. Two things follow, here seen on a
chain of 1,000 tasks in minutes:
- **A later deadline can get a dearer plan.** Minute 3,676,659 costs 60,640, and the next minute
  costs 60,643.
- **A budget can get a later plan than it could pay for,** since it goes by the curve. A budget of
  5,249 gets a plan that ends 228 minutes later than another for 5,249.

The cure for both is a `resolution` of at least the time that could be saved, which is each task's
slowest way less its fastest, added up. Every plan then costs just what the curve says. That chain
could save 1,437,360 minutes, so `Limits { resolution: 10_000_000 }` is ample, and takes 0.3 s. A
tangle can take far longer, since it gives every step a first answer, and then a coarser unit of
time is the better cure. More `effort` doesn't cure it.

### With dates

Idle dates are dropped, and the tasks between the others collapse as before. If what's left is a
chain, it's worked out directly. Otherwise each connected part of it is searched as one tangle, with
one share of `effort`.

The benchmark spreads twenty dates over the tasks, ten of each kind, and all within the times that
hurrying can change. This table is from a machine two to three times faster than the last one's.

| Layout | Tasks | Time without dates | Time | Memory | Doubt |
|-|-:|-:|-:|-:|-:|
| One chain | 1,000 | 0.04 s | 0.04 s | | none |
| One chain | 100,000 | 9 s | 13 s | 300 MB | 0.8% |
| All in parallel | 100,000 | 0.3 s | 0.3 s | 130 MB | none |
| Tangles of 20, in turn | 10,000 | 0.8 s | 1.5 s | 50 MB | 0.2% |
| One tangle | 80 | 0.1 s | 0.02 s | | none |
| One tangle | 2,000 | 1.7 s | 1.5 s | | 1.9% |
| One tangle | 10,000 | 13 s | 4 s | 80 MB | 3.6% |
| Branches nested 1,000 deep | 2,000 | 0.3 s | 1.6 s | 50 MB | 0.1% |

Thousands of dates that aren't idle are another matter, since a task with such a date can't be
collapsed, however little the date rules out. Time and memory grow with the number of those dates
times the curve's length, and rounding adds up at each. With one on every task, the tangle of 2,000
has 18% doubt. A chain of 6,000 in which each task is due a day before its slowest end takes 42 s
and 1.5 GB, with 12%. A start day and a handover day on every task of a chain of 100,000 add nothing
to its 5 s.

## What's proved

These rules are proved of the calls themselves, whatever the limits. rules.stet defines their terms.

**Three things are only tested:** that `solve` returns, that the curve's prices are low, and that
`lower_bound`, `is_cheapest` and `is_exact` are true. So it isn't proved that a deadline gets the
cheapest plan, that a budget gets the soonest, or that a refused budget is really too little. If the
limits cut the search short, a better plan may exist.

**A project**
- Tasks are refused only for a `Problem` that they really have, and accepted only if they have none.
- A refusal for impossible dates lists exactly the tasks that can't end by their due days, each with
  its true soonest end. It's only given if nothing else is wrong.
- A project holds exactly the tasks that it was given.

**A plan,** once `solve` has returned
- A deadline gets a plan if any choice of ways can meet it and keep the dates. Otherwise `TooSoon`
  has the true soonest day.
- The plan finishes by the deadline, picks one of each task's own ways, and costs exactly their sum.
- No task starts before its not-before day, or ends after its due day, even if that date is idle.
- It costs no more than any point of the curve that's within the deadline.
- If any one task is switched to a cheaper way, no schedule meets the deadline and every due day.
- Each task starts on day 0, on its not-before day, or just as the last that it depends on ends,
  whichever is latest. The finish is when the last task ends.
- Each slack is exactly how far the task can slip without delaying the finish or making any task
  miss its due day.
- `chains` gives every chain that sets the finish, once each, and nothing else. A chain is a run of
  dependent tasks with no gap and no task skipped, from day 0 or its first task's not-before day.
- `chains_to` does the same for the end of the named task. It's none exactly if the name is unknown.

**A plan by budget**
- It never costs more than the budget.
- If any point of the curve is within the budget, there's a plan, and it finishes by that point's
  day.
- It's the very plan that the soonest such point's day gets. Below the first price, it's the plan
  for the first point's day if the budget pays for that, and otherwise the one for the latest
  deadline. So all of the above holds for it.
- A budget is refused only if it pays for neither of those two. `TooLittle` has the budget, and the
  lower of their costs as its `least_cost`. With due days, that may be more than the true least
  cost.
- Asking again with that `least_cost` gets a plan for just that cost.

**The curve**
- Each point is sooner and dearer than the one before, by exactly its `days_saved` and `extra_cost`.
- The last point is the soonest possible finish.

`Project(tasks)`, `plan`, `plan_for_budget`, `curve`, `chains`, `chains_to` and each step through
the chains always end and never panic, unless memory runs out. `stet add` still counts their guards
and loops, as its count doesn't use these claims.

### Checked on every call of `solve`

The proofs above rely on `solve` checking its own work. It drops any choice of ways that misses a
due day. It would panic rather than return a curve that's out of order, passes 10^18 or stops short
of the soonest possible finish, or if it had grouped the tasks so that they wait in a circle.

### Only tested

- **That `solve` ends and doesn't panic.** This is tried on random tangles with days, dates and
  costs up to the largest totals, on long searches with due days that leave no room, on a thousand
  due days at the largest totals, and on projects of up to 100,000 tasks. Taking a project apart is
  proved to end, but grouping it by its dates, the tables' arithmetic and the search are not
  covered.
- **That idle dates change no point, bound or plan cost.** Random projects that are full of them are
  compared, under tight limits, with the same projects less the dates that a plain model calls idle.
- **That `lower_bound`, `is_cheapest` and `is_exact` are true,** of plans, of the curve and of a
  refused budget. Under limits that cut the search short too, they're compared with:
  - trying every choice, on small random projects, with and without dates
  - a separate plain method, on narrow tangles of 40 and 60 tasks, with and without dates
  - buildings of 20 floors and 15 trades, priced so that their least costs are known
- **That the costs are low.** The proofs would allow a curve with only its soonest point. Tests show
  that it's the true curve for small projects and narrow tangles, even with dates, a very fine unit
  of time or one huge price. Without due days, they show that it starts at the least cost whatever
  the limits, and that a refused budget says so. With due days, its first point is searched for like
  any other.
- That `effort` limits the time that a small tangle takes.
- That a plan costs no less than the curve says, and so that more time never costs more, if
  `resolution` is at least the time that could be saved.
- The order of the choices, the chains and the overdue tasks, that each of those tasks is listed
  once, and which of two equal ways is picked.

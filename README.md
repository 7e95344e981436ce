# sooner

Most tasks in a project can be hurried for a price, but hurrying the wrong one saves nothing. This
Stet package works out which ones to hurry. You give it your tasks, what each one waits for, and a
few ways of doing each, with a duration and a cost. It chooses a way for each task so that your
deadline is met at low cost, shows the chains of tasks that set the finish, and traces a curve of
what each further day saved would cost.

## Meeting a deadline

Add the package to your program with `stet add PATH/TO/THIS/FOLDER plans/sooner`. Then put this in
src/main.stet, and run it with `stet run src/main.stet`.

```stet
import plans/sooner { Project, Task, Way }

fn main() {
  tradeoffs = Project([
    Task { name: "walls", ways: [Way { days: 6, cost: 60 }, Way { days: 5, cost: 70 }] },
    Task {
      name: "roof",
      ways: [Way { days: 4, cost: 40 }, Way { days: 2, cost: 90 }],
      after: ["walls"],
    },
    Task { name: "garden", ways: [Way { days: 8, cost: 10 }, Way { days: 1, cost: 11 }] },
  ]).solve()

  plan = tradeoffs.plan(9)
  Console.print("done on day {plan.finish} for {plan.cost}, and at best {plan.lower_bound}")
  for choice in plan.choices { Console.print("{choice.task} takes {choice.way.days} days") }
  if plan.chains().first() is some(chain) { Console.print("set by {chain.join(" > ")}") }
  for point in tradeoffs.curve() { Console.print("{point.days} days cost {point.cost}") }
}
```
```text
done on day 9 for 120, and at best 120
walls takes 5 days
roof takes 4 days
garden takes 8 days
set by walls > roof
10 days cost 110
9 days cost 120
8 days cost 160
7 days cost 171
```

Days and costs are whole numbers in any unit, such as hours and cents. Any number of tasks can run
at once, and each starts as soon as those in its `after` have ended and its `not_before` day has
come.

A plan's cost is the lowest that the search found within [its limits](#large-projects), and no plan
for that deadline costs less than its `lower_bound`. Here the two are equal, so this plan is the
cheapest.

demo/main.stet is a fuller example. In this folder, `stet run demo/main.stet` runs it.

## The calls

| Call | What it does |
|-|-|
| `Project(tasks)` | Checks the tasks, which may be in any order. It fails with a `Problem`, such as an unknown name, a circle of dependencies or impossible dates. A later version may add cases. |
| `project.solve()` | Does the searching, once for all deadlines. It can take `Limits`. |
| `tradeoffs.plan(deadline)` | Gives a `Plan`, or fails with `TooSoon`, which has the soonest possible finish. |
| `tradeoffs.plan_for_budget(budget)` | Gives a `Plan` that costs at most the budget, or fails with `TooLittle`, which has the least budget that gets one. |
| `tradeoffs.curve()` | Lists the points at which the cost changes, from the cheapest to the soonest. Each has the `days_saved` and `extra_cost` against the one before. |
| `tradeoffs.is_exact()`, `plan.is_cheapest()` | Say whether it's known that nothing cheaper exists. If not, `lower_bound` says how much cheaper it could be. |
| `plan.choices`, `plan.choice(name)` | Give each task's way, start, end and slack, which is how far it can slip without delaying the plan's finish or making any task miss its due day. The finish may be before the deadline. |
| `plan.chains()` | Yields the chains that set the finish, one at a time, since there can be exponentially many. The tasks on them have no slack. |
| `plan.chains_to(name)` | Does the same for the chains that set that task's end. It's none if there's no such task. |

## A fixed budget

If it's the money that's fixed, ask how soon it can get you done. With the project above:

```stet
for budget in [135, 109] {
  bought = tradeoffs.plan_for_budget(budget) catch refusal {
    Console.print("{refusal}")
    continue
  }

  Console.print("{budget} gets it done on day {bought.finish} for {bought.cost}")
}
```
```text
135 gets it done on day 9 for 120
can't be done for 109: the least it can cost is 110
```

The budget is for the whole cost, and may be any whole number. You get the plan whose deadline is
the day of the soonest point of the curve that you can pay for, and the rest stays unspent. The
plan's `lower_bound` and `is_cheapest` are about that deadline, so unless the curve is exact, a
sooner plan may exist within the budget.

A budget below the curve's first price may still pay for a plan, since a plan can cost less than the
curve says. You get the plan for the first point's day if the budget pays for it, and otherwise the
one for the latest deadline, 2^63 − 1, if it pays for that. No other deadline is tried.

If it pays for neither, the call fails with `TooLittle { budget, least_cost, lower_bound }`.
`least_cost` is the lower of those two plans' costs, and asking again with it gets a plan for just
that cost. No plan at all costs less than `lower_bound`.

## Fixed dates

Any task may have a `not_before` day, a `due` day or both, counted from day 0 like the deadline.

```stet
tradeoffs = Project([
  Task { name: "shell", ways: [Way { days: 6, cost: 60 }, Way { days: 4, cost: 90 }] },
  Task {
    name: "fit",
    ways: [Way { days: 5, cost: 50 }, Way { days: 3, cost: 60 }],
    after: ["shell"],
    not_before: 6,
  },
  Task { name: "signs", ways: [Way { days: 4, cost: 10 }, Way { days: 2, cost: 15 }], due: 3 },
]).solve()

for point in tradeoffs.curve() { Console.print("{point.days} days cost {point.cost}") }
chains = tradeoffs.plan(11).chains_to("fit") else panic("no such task")
for chain in chains { Console.print("fit's end is set by {chain.join(" > ")}") }
```
```text
11 days cost 125
9 days cost 135
fit's end is set by shell > fit
fit's end is set by fit
```

Every plan keeps every date, so even the curve's first point may pay for hurrying, as this one does
for the signs. Bounds, "cheapest", "exact" and the soonest finish are all about such plans. A chain
may begin at a task that starts on its not-before day. Here fit also starts just as the shell ends,
so both chains are listed: hurrying the shell alone would save nothing.

If no choice of ways keeps the due days, `Project(tasks)` fails with `:impossible_dates(late)`. That
lists an `Overdue { task, due, soonest }` for each task that can't end in time, and prints as
`'signs' is due on day 1, but can't end before day 2`.

You can give every task the project's start day or its handover day, since idle dates cost nothing.
These are idle:
- A not-before day, if the task couldn't start sooner anyway, even with every task done its fastest
  way.
- A due day, if the task would end by then even with every task done its slowest way.
- A due day, if a task that waits for this one, directly or through others, is due on that day or
  sooner.

A project gets the same curve, bounds and plan costs as it would without them, in about the same
time and memory. Slack, chains and the reasons for refusing a project still count every date.

## What's proved, and what's only tested

It's proved that a plan keeps your deadline and your dates, and costs what it says. It isn't proved
that a deadline gets the cheapest plan, that a budget gets the soonest, or that a refused budget is
really too little. If the limits cut the search short, a better plan may exist.

### Proved

These rules are proved of the calls themselves, whatever the limits. rules.stet defines their terms.

**A project**
- Tasks are refused only for a `Problem` that they really have, and accepted only if they have none.
- A refusal for impossible dates lists exactly the tasks that can't end by their due days, each with
  its true soonest end. It's only given if nothing else is wrong.
- A project holds exactly the tasks that it was given.

**A plan,** once `solve` has returned
- A deadline gets a plan if any choice of ways can meet it and keep the dates. Otherwise `TooSoon`
  has the true soonest day.
- The plan finishes by the deadline, picks one of each task's own ways, and costs exactly their sum.
- No task starts before its not-before day, or ends after its due day, even if that date is idle.
- It costs no more than any point of the curve that's within the deadline.
- If any one task is switched to a cheaper way, no schedule meets the deadline and every due day.
- Each task starts on day 0, on its not-before day, or just as the last that it depends on ends,
  whichever is latest. The finish is when the last task ends.
- Each slack is exactly how far the task can slip without delaying the finish or making any task
  miss its due day.
- `chains` gives every chain that sets the finish, once each, and nothing else. A chain is a run of
  dependent tasks with no gap and no task skipped, from day 0 or its first task's not-before day.
- `chains_to` does the same for the end of the named task. It's none exactly if the name is unknown.

**A plan by budget**
- It never costs more than the budget.
- If any point of the curve is within the budget, there's a plan, and it finishes by that point's
  day.
- It's the very plan that the soonest such point's day gets. Below the first price, it's the plan
  for the first point's day if the budget pays for that, and otherwise the one for the latest
  deadline. So all of the above holds for it.
- A budget is refused only if it pays for neither of those two. `TooLittle` has the budget, and the
  lower of their costs as its `least_cost`. With due days, that may be more than the true least
  cost.
- Asking again with that `least_cost` gets a plan for just that cost.

**The curve**
- Each point is sooner and dearer than the one before, by exactly its `days_saved` and `extra_cost`.
- The last point is the soonest possible finish.

`Project(tasks)`, `plan`, `plan_for_budget`, `curve`, `chains`, `chains_to` and each step through
the chains always end and never panic, unless memory runs out. `stet add` still counts their guards
and loops, as its count doesn't use these claims.

### Checked on every call of `solve`

The proofs above rely on `solve` checking its own work. It drops any choice of ways that misses a
due day. It would panic rather than return a curve that's out of order, passes 10^18 or stops short
of the soonest possible finish, or if it had grouped the tasks so that they wait in a circle.

### Only tested

- **`solve` ends and doesn't panic.** This is tried on random tangles with days, dates and costs up
  to the largest totals, on long searches with due days that leave no room, and on projects of up to
  100,000 tasks. solver/headroom.stet argues why the search's numbers don't overflow.
- **`lower_bound`, `is_cheapest` and `is_exact` are true,** of plans, of the curve and of a refused
  budget. They're compared with trying every choice on small projects, with a separate method on
  narrow tangles of up to 60 tasks, and with projects of 300 tasks whose least costs are known.
- **The costs are low.** The proofs would allow a curve with only its soonest point. Tests show that
  it's the true curve for small projects and narrow tangles. Without due days, they show that it
  starts at the least cost whatever the limits, and that a refused budget says so.
- **Idle dates change no point, bound or plan cost.** Random projects that are full of them are
  compared with the same projects without them.
- **`effort` limits the time that a small tangle takes.**
- **A plan costs no less than the curve says,** and so more time never costs more, if `resolution`
  is at least the time that could be saved.
- **Answers come in a fixed order.** That covers the choices, the chains and the overdue tasks, that
  each overdue task is listed once, and which of two equal ways is picked.

## Large projects

Chains and parallel branches collapse into tables of days against cost. What's left is split into
tangles, which are groups of tasks whose dependencies cross, and each tangle is searched by branch
and bound. Finding the very cheapest plans can take exponential time, so `solve` has two limits. You
can raise them, as in `project.solve(Limits { effort: 2_000_000_000 })`.

- `effort` is how many steps of branching each tangle gets. The default is a few seconds' worth.
  A tangle's first answers don't count against it.
- `resolution` is how many even steps a chain or a tangle makes of the time that it could save by
  itself, 10,000 by default. It only matters if that's more units of time than there are steps.
  Then durations that are less than a step or two apart may be merged, however few there are.

Use the coarsest unit of time that will do. A tangle is much easier to solve exactly if all of its
durations are whole days than if even one of them isn't.

### A wide tangle leaves a lot of doubt

The doubt is how much of the money spent on hurrying might be needless, over the whole curve. It's a
few percent if each task waits for two or three others, but can be half if each waits for a hundred.
Some of that is really overspent. So compare a plan's `cost` with its `lower_bound`, and if they're
far apart, try these:
- **More `effort`** helps, but unevenly. Ten times the default took one user's project from 50%
  doubt to 27%, but the benchmark's only from 52% to 51%.
- **Have each task wait for the whole layer before it,** if your work comes in layers. They then
  collapse, and need no search. That plan also keeps your real dependencies, so you can take the
  cheaper of the two. But it rules some plans out, so its soonest finish may be later, and its
  bounds don't hold for the real project.

### More time can cost more

On the curve, more time never costs more, and a plan costs just what the curve says unless the curve
was rounded. That happens if a chain or a tangle could save more units of time than `resolution` has
steps, as is usual for a large project that's timed in minutes. A plan may then cost less than the
curve says, and one deadline can be luckier in that than the next. So a later deadline can get a
dearer plan, and a budget can get a later plan than it could pay for. On one chain of 1,000 tasks,
an extra minute raises the cost from 60,640 to 60,643.

The cure is a `resolution` of at least the time that could be saved, which is each task's slowest
way less its fastest, added up. That's quick for such a chain. A tangle can take far longer, and
then a coarser unit of time is the better cure. More `effort` doesn't help.

### A refused budget may get a range

If there are due days and the limits cut the search short, a refusal's `least_cost` and
`lower_bound` may differ. The defaults can do that to a large or finely timed project. A cheaper
plan may then have been missed, so the message gives a range, as in
`found no plan for 159: the least it can cost is between 143 and 160`. Raising the limits can narrow
it.

### Thousands of dates are slow

A task can't be collapsed if it has a date that isn't idle, however little that date rules out. Time
and memory grow with the number of those dates times the curve's length, and rounding adds up at
each. A chain of 6,000 tasks with such a due day on every one can take over a minute and gigabytes
of memory, and leave a third of its hurrying in doubt. So give dates only to the tasks that need
them. A few dozen cost little, and idle ones cost nothing.

### Nothing limits the total time or memory

Each tangle gets the whole `effort`, so lower it if you have many tangles. These grow whatever the
effort:
- A tangle's first answers take time in about the square of its size, and longer if it holds long
  chains. A lower `resolution` helps.
- Nested branches take time in the square of their depth, and up to about 370 KB for each level.
- Past some 100,000 tasks, any layout takes time in the square of their number.

### Measurements

bench/main.stet generates a project with two to five ways for each task, and solves it with the
default limits. It takes a layout and a number of tasks, and optionally how many units make a day
and how many tasks have dates. Build and run it in this folder:

```sh
stet build bench/main.stet -o tmp/bench
tmp/bench layers 2000
```

These were all measured on one core of the same machine.

| Project | Arguments | Time | Memory | Doubt |
|-|-|-:|-:|-:|
| A chain | `chain 1000` | 0.07 s | under 20 MB | none |
| A long chain | `chain 100000` | 13 s | 300 MB | 0.2% |
| The same, with 20 dates | `chain 100000 1 20` | 19 s | 320 MB | 0.8% |
| Tasks in parallel | `parallel 100000` | 0.4 s | 130 MB | none |
| A million in parallel | `parallel 1000000` | 38 s | 1.2 GB | none |
| Tangles of 20, in turn | `phases 10000` | 1.1 s | 26 MB | 0.1% |
| A small tangle | `tangle 80` | 0.15 s | under 20 MB | none |
| A large tangle | `tangle 2000` | 2.6 s | 20 MB | 3.0% |
| The same, with a date on every task | `tangle 2000 1 2000` | 2.3 s | 21 MB | 18% |
| A very large tangle | `tangle 25000` | 62 s | 660 MB | 3.3% |
| A wide tangle, in ten layers | `layers 2000` | 1.9 s | 60 MB | 52% |
| Branches nested 1,000 deep | `comb 2000` | 0.4 s | 180 MB | none |
| Branches nested 5,000 deep | `comb 10000` | 12 s | 1.9 GB | 29% |

The last one can save far more than 10,000 days, and rounding adds up at each level of nesting.

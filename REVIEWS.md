# Reviews

## 2027-01-08, at dab44ae

**No bug was found.** The package was added to a throwaway program with `stet add`, and tried on:
- 100,000 random projects of up to 16 tasks, against a separate exact method. They had chains,
  trees, nested tangles, ties, rebates, dates and totals up to 10^18, and each was solved under five
  sets of limits. No bound, `is_cheapest` or `is_exact` was false, and the defaults were always
  exact.
- 47,000 projects of up to 200 tasks with extreme days and costs, each solved under three sets of
  limits. None panicked, and no plan from one solve beat a bound from another.
- 16,000 projects of up to 60 tasks with due days that leave no room, equal prices for each day
  saved, or one very steep price. None panicked, or took over 5 s with the defaults.
- 130 larger or harder projects: up to 100,000 tasks, 1,000 due days, 3,000 ways for a task or two
  million dependencies, in days and in minutes. The slowest took 18 s.
- Days, costs and dates at the ends of Int, no tasks, no ways, and a task that waits for itself.

### For the owner to decide

These are gaps that README.md or NOTES.md names, as seen with the default limits. In each, the
bounds were true.

The first three use a chain timed in minutes. Tasks 1 to 1,000 each come after the one before, and
task n takes 4,800 + (97n mod 480) for 0, or 480 × (9 − n mod 3) − (131n mod 480) for
20 + (37n mod 101).

1. **A budget that's enough can be refused.** This is NOTES.md's open question.
   - With task 500 due at 2,110,000, a budget of 12,538 gets `found no plan for 12538`. Yet the same
     solved project's `plan(4629388)` costs 12,538. Should a budget get a plan that's so close at
     hand?
   - With it due at 2,000,000, `least_cost` is 18,472, but a `resolution` of 10,000,000 finds a plan
     for 18,469. A program that quotes `least_cost` without reading `lower_bound` quotes too much.
   - README.md expects a range "for a large project", but random projects of 60 tasks, timed in
     minutes and with 20 due days, got one too.
2. **A budget may not get the soonest plan that the package can give for it.** With no dates, a
   budget of 5,249 gets a point whose plan ends at 4,751,620, though `plan(4751404)` ends 228
   minutes sooner for 5,249. That follows the ticket, which goes by the curve.
3. **More time can cost more.** With no dates, `plan(3676659)` costs 60,640, and `plan(3676660)`
   costs 60,643. On a random tangle of 300 tasks, one more minute cost 103 more, of 220,260.
4. **Dates that change nothing cost time and money.** Take a chain of 6,000, where task n takes 10
   days for 0, or 6 − (n mod 3) for 20 + (37n mod 101). With `not_before: 1` on the first task, it's
   solved in 1 s, and day 33,175 costs 338,739. With that on every task, which allows the same
   plans, it takes 38 s and costs 341,934. README.md warns of this, but giving every task the
   project's start day is a natural thing to do.
5. **A wide tangle leaves far more doubt than README.md's table shows,** where a tangle has 3.3% at
   most. Ten layers of 200 tasks, each after a random half of the layer before, had 51%. How much of
   that is really overspent isn't known.

## 2027-01-08, at f9f6e6d

**One bug was found.** The last review relied on random projects, so this one tried, from a
throwaway caller:
- Small dated projects that were changed a step at a time to drive the search's numbers up, with a
  finely timed chain after them. That found the bug. Twelve like it that didn't panic were checked
  against a separate exact method, and their curves' bounds were true.
- Some 60 projects of up to 6,000 tasks, in days and in minutes: crews with links between them,
  grids, trees, nested tangles, many tangles in turn, identical tasks, and one tangle in three
  orders.
- 750 projects of 30 to 120 tasks, most with dates, under three low efforts. Each of 53,000 plans
  cost just what the curve said.
- README.md's examples, which print what it shows, and the demo.

### Bug: `solve` panics on a project of 24 tasks with a due day that leaves no room

It's timed in minutes, at 480 to a day, and takes 300 days at most. The limits are the defaults.

```stet
import sooner { Project, Task, Way }

fn way(days: Int, cost: Int) -> Way { Way { days, cost } }

fn main() {
  var tasks: List<Task> = [
    Task { name: "a", ways: [way(33_600, 0)], not_before: 14_400 },
    Task { name: "b", ways: [way(45_600, 0)], after: ["a"], not_before: 7_200 },
    Task { name: "c", ways: [way(33_600, 0), way(26_400, 500)], after: ["b"], due: 120_000 },
    Task {
      name: "0",
      ways: [way(48_000, 0), way(28_800, 19_000), way(9_600, 38_000)],
      after: ["a"],
      not_before: 7_200,
    },
  ]
  for n in 1..=20 {
    saved = 131 * n * n % 2_000
    ways: List<Way> = [way(2_400, 0), way(2_400 - saved, saved)]
    tasks.push(Task { name: "{n}", ways, after: ["{n - 1}"] })
  }

  Console.print("{Project(tasks).solve().plan(130_000).cost}")
}
```

**The right answer** is a plan for 14,500, or for a little more with a true lower bound. The project
is accepted, and c keeps its due day if it's hurried for 500. The chain then has to save 14,000
minutes, at 1 each. By a separate exact method, the curve runs from 144,000 for 500 to 120,000 for
24,300. Its days and costs are nowhere near the limit of 10^18.

**What it did:** after about a second, `solve` ended the program with exit code 101 and
`stopped: Overflow at solver/relaxation.stet:208`. So there's no curve, and no plan for any deadline
or budget.

- With c due one minute later, it's solved, and the curve has 14,500 for that deadline. Without the
  two not-before days of 7,200, which change nothing, it's solved too, for 14,506.
- Raising the effort, as README.md suggests, makes it likelier. Of 36 projects like this one, with
  other prices and chains, 5 panicked with the defaults and 23 with an `effort` of 2,000,000,000.
- A project of 20 tasks with other links, whose one due day also left no room, overflowed at line
  209.

### For the owner to decide

1. **Much of a wide tangle's doubt is really overspent.** This follows up the last review's fifth
   gap. Take ten layers of 200 tasks with ways like the benchmark's, each after a random half of the
   layer before. The curve spends 1,214 on hurrying for day 299, and 12,279 for day 290. With each
   task after the whole layer before, which only rules plans out, it spends 804 and 9,681.
2. **Many tangles take minutes, since each gets the whole `effort`.** A hundred random tangles of 50
   tasks in turn, timed in minutes, took 130 s and left 0.5% doubt. With an `effort` of 0 they took
   3 s and left 4.9%. README.md says that nothing limits the total time. Should something?

# Reviews

## 2027-01-08, at dab44ae

**No bug was found.** The package was added to a throwaway program with `stet add`, and tried on:
- 100,000 random projects of up to 16 tasks, against a separate exact method. They had chains,
  trees, nested tangles, ties, rebates, dates and totals up to 10^18, and each was solved under five
  sets of limits. No bound, `is_cheapest` or `is_exact` was false, and the defaults were always
  exact.
- 47,000 projects of up to 200 tasks with extreme days and costs, each solved under three sets of
  limits. None panicked, and no plan from one solve beat a bound from another.
- 16,000 projects of up to 60 tasks with due days that leave no room, equal prices for each day
  saved, or one very steep price. None panicked, or took over 5 s with the defaults.
- 130 larger or harder projects: up to 100,000 tasks, 1,000 due days, 3,000 ways for a task or two
  million dependencies, in days and in minutes. The slowest took 18 s.
- Days, costs and dates at the ends of Int, no tasks, no ways, and a task that waits for itself.

### For the owner to decide

These are gaps that README.md or NOTES.md names, as seen with the default limits. In each, the
bounds were true.

The first three use a chain timed in minutes. Tasks 1 to 1,000 each come after the one before, and
task n takes 4,800 + (97n mod 480) for 0, or 480 × (9 − n mod 3) − (131n mod 480) for
20 + (37n mod 101).

1. **A budget that's enough can be refused.** This is NOTES.md's open question.
   - With task 500 due at 2,110,000, a budget of 12,538 gets `found no plan for 12538`. Yet the same
     solved project's `plan(4629388)` costs 12,538. Should a budget get a plan that's so close at
     hand?
   - With it due at 2,000,000, `least_cost` is 18,472, but a `resolution` of 10,000,000 finds a plan
     for 18,469. A program that quotes `least_cost` without reading `lower_bound` quotes too much.
   - README.md expects a range "for a large project", but random projects of 60 tasks, timed in
     minutes and with 20 due days, got one too.
2. **A budget may not get the soonest plan that the package can give for it.** With no dates, a
   budget of 5,249 gets a point whose plan ends at 4,751,620, though `plan(4751404)` ends 228
   minutes sooner for 5,249. That follows the ticket, which goes by the curve.
3. **More time can cost more.** With no dates, `plan(3676659)` costs 60,640, and `plan(3676660)`
   costs 60,643. On a random tangle of 300 tasks, one more minute cost 103 more, of 220,260.
4. **Dates that change nothing cost time and money.** Take a chain of 6,000, where task n takes 10
   days for 0, or 6 − (n mod 3) for 20 + (37n mod 101). With `not_before: 1` on the first task, it's
   solved in 1 s, and day 33,175 costs 338,739. With that on every task, which allows the same
   plans, it takes 38 s and costs 341,934. README.md warns of this, but giving every task the
   project's start day is a natural thing to do.
5. **A wide tangle leaves far more doubt than README.md's table shows,** where a tangle has 3.3% at
   most. Ten layers of 200 tasks, each after a random half of the layer before, had 51%. How much of
   that is really overspent isn't known.

# Notes

## Open questions about the spec
- **Does "low cost" mean the lowest?** The problem is NP-hard, so that can't be promised for every
  project. The package looks for the lowest, within an effort that the caller sets, and every answer
  comes with a cost that no plan can beat.
- **Is a task's duration in whole days?** It's taken to be a whole number of any one unit, which the
  code calls days. There are no calendars, no lags and no limit on how many tasks run at once.
- **Must the curve show every single day saved?** No days are merged while a chain or a tangle can
  save at most `resolution` of them. Past that it's thinned evenly by days, so one task that can save
  millions hides the small savings beside it. Keeping those would slow down long chains.
- **Should `solve` give up on a project that's too large?** It has no limit on its total time or
  memory. README.md says which layouts are costly.

## Rules that must always hold
1. My plan meets my deadline, and no task starts before those that it depends on have finished.
2. The total that I'm told is exactly the sum of the costs of the ways that were chosen.
3. I never pay to hurry a task if a cheaper way of doing it would still meet the deadline with
   everything else unchanged.
4. I'm told that a deadline can't be met only if no choice of ways meets it.
5. I can have any point of the curve at its price, and more time never costs more on it.
6. If I'm told that a plan is the cheapest, or that none costs less than some amount, that's true.
7. The chains that I'm shown are exactly those that set the finish.

## Other rules
- A way may take 0 days, and may have a negative cost, such as a rebate. Negative days are refused.
- A project is refused if its tasks' longest days, or their largest costs ignoring sign, add up to
  more than 10^18.
- Names are compared exactly, and each task needs its own. A repeated dependency is harmless.
- If tasks have several problems, or several circles of dependencies, just one is named.
- A project with no tasks finishes on day 0 for nothing. A negative deadline is always too soon.
- Choices are listed in the order that the tasks were given, except that a task is moved ahead of the
  first one that waits for it.
- Of two ways at one price the faster is chosen, and of two equal ways the first.
- Slack and chains are measured against the plan's finish, which may be before the deadline.
- A chain is listed once, with every task that's on it, even those that take 0 days.
- A plan costs just what the curve says for its deadline. Where `resolution` made a table coarser, it
  may cost less, and so the plan for a later deadline may cost more than that for a sooner one.
- The same tasks and limits give the same answers on every machine.

# Notes

## Open questions about the spec
None.

## Rules that must always hold
1. My plan meets my deadline, and no task starts before those that it depends on have finished.
2. No plan starts a task before its not-before day, or ends one after its due day.
3. The total that I'm told is exactly the sum of the costs of the ways that were chosen.
4. I never pay to hurry a task if a cheaper way of doing it would still meet the deadline and every
   due day, with everything else unchanged.
5. I'm told that a due day or a deadline can't be met only if no choice of ways meets it.
6. I can have any point of the curve at its price with all dates kept, and more time never costs
   more on it.
7. If I'm told that a plan is the cheapest of those that keep all dates, or that none of them costs
   less than some amount, that's true.
8. The chains that I'm shown are exactly those that set the finish, or the end of the task that I
   asked about.
9. A plan that I ask for by budget never costs more than that budget.
10. If any point of the curve is within my budget, I get a plan that finishes by that point's day.
11. Solving a project that was accepted never crashes, whatever the limits, unless memory runs out.
12. An idle date never changes the curve, or what a plan costs.
13. If my budget is refused, asking again with the least cost that I was quoted gets me a plan for
    just that cost.

## Other rules
- "Low cost" is the lowest that's found within the effort, and comes with a true lower bound.
- A way may take 0 days, and may have a negative cost, such as a rebate. Negative days are refused.
- A project is refused if its latest not-before day plus its tasks' longest days, or its tasks'
  largest costs ignoring sign, add up to more than 10^18. A due day may be any whole number.
- A not-before day of 0 or less changes nothing: it makes no room under that limit, and no chain
  begins at it.
- If due days can't be kept, the refusal lists every task that can't end in time, in the order of
  the choices. A task's soonest end is with every task done its fastest way, whatever else is late.
- Whether a date is idle is judged with all the other dates in place. A task's slowest way is the
  one with the most days, even if it isn't the cheapest.
- Names are compared exactly, and each task needs its own. A repeated dependency is harmless.
- If tasks have several problems, or several circles of dependencies, just one is named. Impossible
  dates are only reported if there's no other problem.
- A program that names every reason for refusing a project may need one more case when a reason is
  added.
- A project with no tasks finishes on day 0 for nothing. A negative deadline is always too soon.
- Choices are listed in the order that the tasks were given, except that a task is moved ahead of
  the first one that waits for it.
- Of two ways at one price the faster is chosen, and of two equal ways the first.
- Slack is measured against the plan's finish, which may be before the deadline, and every due day.
  Chains take no notice of due days, so a task with no slack needn't be on one.
- A chain may begin at a task that starts on its not-before day. If that task also starts just as
  one that it depends on ends, the longer chain is listed too.
- A chain that sets a task's end stops at that task, even if tasks of 0 days follow it.
- A chain is listed once, with every task that's on it, even those that take 0 days.
- A plan costs just what the curve says for its deadline. Where `resolution` made a table coarser,
  it may cost less, and so the plan for a later deadline may cost more than that for a sooner one.
- A budget is for the whole cost, and may be any whole number. It gets the plan for the day of the
  soonest point that it can pay for, and that day is the plan's deadline in the rules above.
- A budget below the curve's first price gets the plan for that point's day or for day 2^63 − 1, and
  that day is then the plan's deadline. No other deadline is tried, even if its plan costs less.
- The same tasks and limits give the same answers on every machine.

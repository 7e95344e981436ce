# Notes

## Open questions about the spec
None.

## Rules that must always hold
1. My plan meets my deadline and every due day. No task starts before its not-before day, or before
   those that it depends on have finished.
2. The total that I'm told is exactly the sum of the costs of the ways that were chosen.
3. I never pay to hurry a task if a cheaper way of doing it would still meet the deadline and every
   due day, with everything else unchanged.
4. I'm told that a due day or a deadline can't be met only if no choice of ways meets it.
5. I can have any point of the curve at its price with all dates kept, and more time never costs
   more on it.
6. If I'm told that a plan is the cheapest of those that keep all dates, or that none of them costs
   less than some amount, that's true.
7. The chains that I'm shown are exactly those that set the finish, or the end of the task that I
   asked about.
8. A plan that I ask for by budget never costs more than that budget. If any point of the curve is
   within the budget, I get a plan that finishes by that point's day.
9. If my budget is refused, asking again with the least cost that I was quoted gets me a plan for
   just that cost.
10. Solving a project that was accepted never crashes, whatever the limits, unless memory runs out.
11. An idle date never changes the curve, or what a plan costs.

## Other rules
- A way may take 0 days, and may have a negative cost, such as a rebate. Negative days are refused.
- A project is refused if its latest not-before day plus its tasks' longest days, or its tasks'
  largest costs ignoring sign, add up to more than 10^18. A due day may be any whole number.
- A not-before day of 0 or less counts as none: it makes no room under that limit, and no chain
  begins at it.
- Names are compared exactly, and each task needs its own. A repeated dependency is harmless.
- If tasks have several problems, or several circles of dependencies, just one is named.
- An overdue task's soonest end is with every task done its fastest way, whatever else is late.
- Whether a date is idle is judged with all the other dates in place. A task's slowest way is the
  one with the most days, even if it isn't the cheapest.
- A project with no tasks finishes on day 0 for nothing. A negative deadline is always too soon.
- Choices and overdue tasks are listed in the order that the tasks were given, except that a task is
  moved ahead of the first one that waits for it.
- Of two ways at one price the faster is chosen, and of two equal ways the first.
- Chains take no notice of due days, so a task with no slack needn't be on one.
- A chain lists its tasks of 0 days too. One that sets a task's end stops at that task, even if
  tasks of 0 days follow it.
- The same tasks and limits give the same answers on every machine.

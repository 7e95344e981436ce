// Chooses a speed for each of many dependent tasks so that a deadline is met at low cost, and
// traces what each further day saved would cost.

pub module

part project, tradeoffs, plan, budget, chains, rules, project_lemmas, plan_lemmas, chains_lemmas

import ./solver/idle
import ./solver/links { Links }
import ./solver/network {
  Dates, Network, Row, are_small, dearest, finish_of, largest, longest, none_finishes_sooner,
  picks_are_small, schedules_lie_between,
}
import ./solver/order
import ./solver/solution { Solution, stays_sound }
import ./solver/table

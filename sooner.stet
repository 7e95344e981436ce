// Chooses a speed for each of many dependent tasks so that a deadline is met at low cost, and
// traces what each further day saved would cost.

pub module

part project, tradeoffs, plan, chains, rules, project_lemmas

import ./solver/breakdown { Breakdown }
import ./solver/links { Links }
import ./solver/network {
  Network, Row, dearest, finish_of, largest, longest, schedules_lie_between,
}
import ./solver/order

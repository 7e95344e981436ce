// Chooses a speed for each of many dependent tasks so that a deadline is met at low cost, and
// traces what each further day saved would cost.

pub module

part project, tradeoffs, plan, chains, rules

import ./solver/breakdown { Breakdown }
import ./solver/links { Links }
import ./solver/network { Network, Row, finish_of, schedules_lie_between }

// Why the search's numbers don't overflow, and the three limits that see to it. This argument isn't
// proved. It's tested in relaxation.tests, tests/extremes.tests and tests/crashes.tests, which has
// the two projects that broke earlier versions.
//
// It starts from `max_total`, by which a tangle's `all_days` are under 2^60, and all of its
// hurrying costs under 2^61. A rate is the units that a day saved costs, and a flow is a rate too.
//
// 1. Rates. Paying every task's steepest rate for all the days comes to about `most_units`, since
//    `units_per_coin` is chosen for that. If even whole coins come to more, it's still under
//    2^61 * 2^60 = 2^121. No plan's hurrying costs more units than that.
// 2. Flows. Flow can go round a cycle that has no slack at no cost, and so build up from one answer
//    to the next. That was the first crash, and `capacity` stops it. By step 1, the capacity is
//    over 2^5 times the sum of the steepest rates, so it changes no answer (see `Flow.new`).
// 3. Charges. A charge is a way's units, plus its task's flow times the days between that way and
//    the answer. An arc with any flow has no slack, so those days are at most the task's slowest.
//    So one charge for each task adds up to less than `most_charged` + 2^121 either side of 0,
//    which fits an i128. Every bound and margin is such a sum, however many dates there are.
// 4. Times. An answer's times are between 0 and `all_days`, as are the deadline and the due days,
//    once `tightened_dates` has been over them. But mending only ever delays events, and each due
//    day may delay them all again. That was the second crash, so they're all moved back whenever
//    the start passes `most_drift`. Mending makes no arc worse, so the events stay within
//    `all_days` of each other, and one mend delays them by at most twice that. So times stay under
//    2^62.
//
// Step 4 is the weakest. An arc that's full may be squeezed partway through an answer, and nothing
// here says how far that can spread the events. An Int has room for twice the times above.
import ./network { Network, Row, slowest_days }

const most_units: i128 = 1 << 116
const most_charged: i128 = 1 << 126
pub const most_drift = 1 << 60

// How finely a coin can be split. Some task has to have two ways that differ in cost.
pub fn units_per_coin(network: Network, coin: Int) -> i128 {
  days = all_days(network)
  most_coins = network.ways.sum(ways => at_steepest_rate(ways, days)) / coin
  max(1, most_units / most_coins)
}

// The most flow that any arc may take.
pub fn capacity(network: Network) -> i128 { most_charged / max(all_days(network), 1) }

// No chain of the tasks ends later than this.
fn all_days(network: Network) -> Int {
  network.latest_not_before() + network.ways.sum(ways => slowest_days(ways))
}

// What these days would cost at the most that any of a table's rows asks for each day that it
// saves.
fn at_steepest_rate(ways: [Row], days: Int) -> i128 {
  var most: i128 = 0
  for n in 1..ways.size {
    extra_cost = ways[n - 1].cost - ways[n].cost
    most = max(most, i128(extra_cost) * days / (ways[n].days - ways[n - 1].days))
  }

  most
}

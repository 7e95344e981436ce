import random

import ./samples

test "offering every choice, in any order, leaves the true table" (seed: u32) {
  network = samples.random_tangle(seed)
  var frontier = Frontier(network), choices = samples.all_picks(network), rng = random.new(seed)
  rng.shuffle(edit choices)
  for picks in choices { frontier.offer(network, picks) }
  expect frontier.to_table() == samples.true_table(network)
  expect frontier.picks.map(picks => samples.outcome(network, picks)) == frontier.rows
}

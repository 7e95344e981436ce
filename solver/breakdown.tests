import ./links
import ./samples

fn sample(seed: u32, most_days: Int) -> Network {
  network = samples.random_tangle(seed, most_days)
  Network { ..network, after: links.essential(network.after) }
}

test "the whole network's table is the true one, and each row leads back to picks" (seed: u32) {
  network = sample(seed, 9)
  breakdown = Breakdown(network, Int.max_value(), 100)
  expect breakdown.found() == samples.true_table(network)
  expect breakdown.floor() == breakdown.found()
  for row in breakdown.found().rows {
    expect samples.outcome(network, breakdown.picks(network.ways, proof_only(network), row.days))
      == row
  }
}

test "a coarse breakdown still gives picks for each row, and a true floor" (
  seed: u32,
  effort: u8,
  resolution: u8,
) {
  network = sample(seed, 100)
  breakdown = Breakdown(network, samples.low_effort(effort), samples.low_resolution(resolution))
  for row in breakdown.found().rows {
    outcome = samples.outcome(network, breakdown.picks(network.ways, proof_only(network), row.days))
    expect outcome.days <= row.days and outcome.cost <= row.cost
  }

  samples.expect_true_floor(breakdown.floor(), samples.true_table(network))
}

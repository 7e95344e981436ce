import ./links
import ./samples

fn sample(seed: u32, most_days: Int) -> Network {
  network = samples.with_dates(samples.random_tangle(seed, most_days), seed)
  Network { ..network, after: links.essential(network.after) }
}

test "the table is the true one, and each row leads back to picks that keep the dates" (seed: u32) {
  network = sample(seed, 9)
  blocks = Blocks(network, Int.max_value(), 100)
  expect blocks.found() == samples.true_table(network) and blocks.floor() == blocks.found()
  for row in blocks.found().rows {
    picks = blocks.picks(proof_only(network), row.days)
    expect samples.outcome(network, picks) == row and samples.keeps_due_days(network, picks)
  }
}

test "coarse blocks still give picks for each row, and a true floor" (
  seed: u32,
  effort: u8,
  resolution: u8,
) {
  network = sample(seed, 100)
  blocks = Blocks(network, samples.low_effort(effort), samples.low_resolution(resolution))
  for row in blocks.found().rows {
    picks = blocks.picks(proof_only(network), row.days)
    outcome = samples.outcome(network, picks)
    expect outcome.days <= row.days and outcome.cost <= row.cost
    expect samples.keeps_due_days(network, picks)
  }

  samples.expect_true_floor(blocks.floor(), samples.true_table(network))
}

// Solves a network that has dates. The tasks between the dates form blocks, each with a breakdown
// of its own, and the dates are kept in an outline that has one task for each block.
part blocks_lemmas

import ./breakdown { Breakdown }
import ./grouping
import ./links { Links, Timetable, Window }
import ./network { Dates, Network, Row }
import ./outline
import ./partition { Partition }
import ./search { Traced }
import ./table { Table }

// Some of the tasks, without their dates.
type Block { network: Network, breakdown: Breakdown }

pub type Blocks {
  partition: Partition,
  blocks: List<Block>,

  // Its picks are a row of each block's table.
  traced: Traced,

  // The network that those picks are for, and the links that the blocks were made from.
  outline: ProofOnly<Network>,
  after: ProofOnly<Links>,
}

// `network.after` has to hold only essential links, and the fastest ways have to keep the due days.
pub fn Blocks.new(network: Network, effort: Int, resolution: Int) -> Blocks {
  proved require network.after.size == network.ways.size

  claim result.is_sound(network)

  partition = grouping.between_dates(network)
  blocks = List.filled_by(partition.sets.size, set => {
    own = network.only(partition, set)
    undated = Network.undated(own.after, own.ways)
    Block { breakdown: Breakdown(undated, effort, resolution), network: undated }
  })

  outlined = Network {
    after: List.filled_by(blocks.size, set => needs_of(network, partition, set)),
    ways: blocks.map(block => block.breakdown.found().rows),
    dates: partition.sets.map(tasks => strictest_dates(network, tasks)),
  }

  floors = blocks.map(block => block.breakdown.floor().rows)
  traced = outline.trace_tradeoffs(outlined, floors, effort, resolution)
  Blocks {
    partition,
    blocks,
    traced,
    outline: proof_only(outlined),
    after: proof_only(network.after),
  }
}

// The other sets that any task of this one waits for.
fn needs_of(network: Network, partition: Partition, set: Size) -> List<Size> {
  proved require partition.set_of.size == network.after.size, set < partition.sets.size

  claim every task in partition.sets[set] {
    every need in network.after[task] {
      partition.set_of[need] == set or result.has(partition.set_of[need])
    }
  }

  needs = partition.sets[set].flat_map(task => network.after[task])
  partition.sets_of(needs).filter(other => other != set)
}

fn strictest_dates(network: Network, tasks: [Size]) -> Dates {
  claim every task in tasks { result.are_within(network, task) }

  var strictest = Dates {}
  for task in tasks {
    dates = network.dates[task]
    strictest.not_before = max(strictest.not_before, dates.not_before)
    if dates.due is some(due) { strictest.due = min(due, strictest.due else due) }
  }

  strictest
}

pub fn Blocks.found(self) -> read Table { @traced.found }
pub fn Blocks.floor(self) -> read Table { @traced.floor }

// A way for each task, at no more than `found` charges for the deadline.
pub fn Blocks.picks(self, network: ProofOnly<Network>, deadline: Int) -> List<Size> {
  proved require @is_sound(network), @found().rows[0].days <= deadline

  claim never panics
  claim terminates
  claim network.achieves(result, deadline, table.price(@found().rows, deadline))

  rows = @traced.picks[@traced.found.position_within(deadline) else never]
  inner = List.filled_by(@blocks.size, set => @blocks[set].picks(rows[set]))
  picks = List.filled_by(@partition.set_of.size, task => {
    inner[@partition.set_of[task]][@partition.place_of[task]]
  })

  proof costs_add_up(self, network, rows, inner, picks)
  proof days_add_up(self, network, rows, inner, picks, deadline)
  picks
}

fn Block.picks(self, row: Size) -> List<Size> {
  proved require @breakdown.is_sound(@network), row < @breakdown.rows().size

  claim never panics
  claim terminates
  claim @network.achieves(result, @breakdown.rows()[row].days, @breakdown.rows()[row].cost)

  proof table.rows_are_ordered(@breakdown.found())
  proof table.price_is_least(@breakdown.found(), @breakdown.rows()[row].days)
  @breakdown.picks(@network.ways, proof_only(@network), @breakdown.found().rows[row].days)
}

// The claims above are written in terms of these definitions.

// The blocks and the outline have all of the network's tasks, links and dates, and every row of
// every table can be had.
pub spec fn Blocks.is_sound(self, network: Network) -> Bool {
  network.after.size == network.ways.size
    and @divides(network.ways)
    and @has_links()
    and @outline.dates.size == @blocks.size
    and (every times: Timetable {
      if times.keeps(@after) { times.keeps(network.after) }
    })
    and (every task, set in @partition.set_of { @outline.dates[set].are_within(network, task) })
    and @outline.achieves_each(@traced.picks, @traced.found.rows)
}

// A solved network, with or without dates.
import ./blocks { Blocks }
import ./breakdown { Breakdown }
import ./links
import ./network { Dates, Network, Row }
import ./table { Table }

pub type Solution = undated(Breakdown) | dated(Blocks)

// `network.after` has to hold only essential links, and the fastest ways have to keep the due days.
pub fn Solution.new(network: Network, effort: Int, resolution: Int) -> Solution {
  proved require network.is_valid()

  claim result.is_sound(network)

  if network.dates.all(dates => dates == Dates {}) {
    :undated(Breakdown(network, effort, resolution))
  } else {
    :dated(Blocks(network, effort, resolution))
  }
}

// Every row of `found` can be had, and nothing does better than the floor.
pub fn Solution.found(self) -> read Table {
  match self {
    :undated(whole) => whole.found()
    :dated(in_blocks) => in_blocks.found()
  }
}

pub fn Solution.floor(self) -> read Table {
  match self {
    :undated(whole) => whole.floor()
    :dated(in_blocks) => in_blocks.floor()
  }
}

// A way for each task, at no more than `found` charges for the deadline.
pub fn Solution.picks(
  self,
  ways: [List<Row>],
  network: ProofOnly<Network>,
  deadline: Int,
) -> List<Size> {
  proved require ways == network.ways
  proved require @is_sound(network), @rows().size > 0 and @rows()[0].days <= deadline

  claim never panics
  claim terminates
  claim network.achieves(result, deadline, table.price(@rows(), deadline))

  match self {
    :undated(whole) => whole.picks(ways, network, deadline)
    :dated(in_blocks) => in_blocks.picks(network, deadline)
  }
}

// The claims above are written in terms of these definitions.

pub spec fn Solution.rows(self) -> [Row] {
  match self {
    :undated(whole) => whole.rows()
    :dated(in_blocks) => in_blocks.found().rows
  }
}

pub spec fn Solution.floor_rows(self) -> [Row] {
  match self {
    :undated(whole) => whole.floor_rows()
    :dated(in_blocks) => in_blocks.floor().rows
  }
}

pub spec fn Solution.is_sound(self, network: Network) -> Bool {
  match self {
    :undated(whole) => whole.is_sound(network)
    :dated(in_blocks) => in_blocks.is_sound(network)
  }
}

// It's just as sound for a network that has more links, if they follow from the essential ones.
pub proof fn stays_sound(solution: Solution, essential: Network, network: Network) {
  require solution.is_sound(essential), links.are_essential(essential.after, network.after)
  require essential.ways == network.ways, essential.dates == network.dates
  claim solution.is_sound(network)

  match solution {
    :undated(whole) => breakdown.stays_sound(whole, essential, network)
    :dated(in_blocks) => blocks.stays_sound(in_blocks, essential, network)
  }
}

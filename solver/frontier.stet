// The best picks that a search has found so far, for every deadline.
import ./network { Network, Row }
import ./table { Table }

// `picks[n]` achieves `rows[n]`. The rows run from the cheapest to the fastest, which is the order
// that a search finds most of them in, so that a new one has few others to move.
pub type Frontier {
  pub readonly rows: List<Row>,
  pub readonly picks: List<List<Size>>,

  // The work of moving rows so far, in the search's steps.
  pub readonly steps: Int = 0,
}

const rows_moved_per_step = 8

// Starts with the fastest picks, which have to keep the due days, and the cheapest if they do. Each
// task's ways have to be the rows of a table.
pub fn Frontier.new(network: Network) -> Frontier {
  claim network.achieves_each(result.picks, result.rows)

  var frontier = Frontier { rows: [], picks: [] }
  frontier.offer(network, List<Size>.filled(network.ways.size, 0))
  frontier.offer(network, network.ways.map(ways => Size(ways.size - 1)))
  frontier
}

pub fn Frontier.shortest(self) -> Int { @rows[@rows.size - 1].days }
pub fn Frontier.to_table(self) -> Table { Table.of_ordered(@rows.reversed()) }

pub fn Frontier.best(self, deadline: Int) -> Row { @rows[@position(deadline)] }
pub fn Frontier.best_picks(self, deadline: Int) -> [Size] { @picks[@position(deadline)] }

// The first deadline after this one that has a cheaper plan.
pub fn Frontier.next_days(self, deadline: Int) -> Int? { @rows.get(@position(deadline) - 1)?.days }

// The cheapest row that meets the deadline. It's past the last row if none does.
fn Frontier.position(self, deadline: Int) -> Size {
  @rows.partition_point(row => row.days > deadline)
}

// Keeps the picks unless they miss a due day or others are as good, and drops those that they beat.
pub fn Frontier.offer(edit self, network: Network, take picks: List<Size>) {
  claim if network.achieves_each(old @picks, old @rows) { network.achieves_each(@picks, @rows) }

  row = network.outcome(picks) else return
  if @rows.get(@position(row.days)) is some(rival) and rival.cost <= row.cost { return }

  first_beaten = @rows.partition_point(other => other.cost < row.cost)
  past_beaten = @rows.partition_point(other => other.days >= row.days)
  @steps += (@rows.size - past_beaten) / rows_moved_per_step
  @rows.remove_range(first_beaten, past_beaten)
  @picks.remove_range(first_beaten, past_beaten)
  @rows.insert(first_beaten, row)
  @picks.insert(first_beaten, picks)
}

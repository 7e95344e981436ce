// Traces the tradeoffs of a network that has dates. Its tables count days from the project's start,
// so they can't be nested in each other as a breakdown's are.
import ./frontier { Frontier }
import ./network { Network, Row }
import ./patterns
import ./search { Traced }
import ./table { Rounding, Table }

// Each task's ways have to be the rows of a table, and the fastest have to keep the due days.
// `floors[task]` has the rows of that table's floor.
pub fn trace_tradeoffs(
  network: Network,
  floors: [List<Row>],
  effort: Int,
  resolution: Int,
) -> Traced {
  claim network.achieves_each(result.picks, result.found.rows)

  components = patterns.components_in(network.after)
  parts = List.filled_by(components.sets.size, set => {
    own_floors = components.sets[set].map(task => floors[task])
    trace_component(network.only(components, set), own_floors, effort, resolution)
  })

  var found = Table.fixed(0), floor = Table.fixed(0)
  for part in parts {
    found = table.side_by_side(found, part.found)
    floor = table.side_by_side(floor, part.floor)
  }

  // The frontier works out what picks really achieve, so nothing above has to be trusted for that.
  var frontier = Frontier(network)
  for row in reverse found.rows {
    chosen = parts.map(part => position_in(part.found, row.days))
    picks = List.filled_by(network.ways.size, task => {
      set = components.set_of[task]
      parts[set].picks[chosen[set]][components.place_of[task]]
    })

    frontier.offer(network, picks)
  }

  Traced.of(frontier, floor)
}

fn trace_component(network: Network, floors: [List<Row>], effort: Int, resolution: Int) -> Traced {
  if patterns.chains_in(network.after).sets.size == 1 {
    chain = Chain(network, network.ways, resolution, :up)
    picks = chain.ends.rows.map(row => chain.picks(network, row.days))
    floor = Chain(network, floors, resolution, :down).ends
    return Traced { found: chain.ends, picks, floor }
  }

  search.trace_with_floors(network, floors, effort, resolution)
}

// Tasks in turn need no search. `starts[task]` has the days on which a task could start, against
// the cost of those before it, and `ends` has those on which the last could end.
type Chain { ways: List<Table>, starts: List<Table>, ends: Table }

// The network gives the dates, and `tables` has each task's rows.
fn Chain.new(network: Network, tables: [List<Row>], resolution: Int, rounding: Rounding) -> Chain {
  ways = tables.map(rows => Table.of_ordered(rows))
  var starts = List<Table>(), ends = Table.fixed(0)
  for task, own in ways {
    starts.push(table.side_by_side(ends, Table.fixed(network.dates[task].not_before)))
    any_ends = table.in_turn(starts[task], own, resolution, rounding)
    last_day = network.last_day(task, any_ends.cheapest().days)
    ends = Table.of_ordered(any_ends.rows[..position_in(any_ends, last_day) + 1])
  }

  Chain { ways, starts, ends }
}

// Works back from the deadline, sharing the days between each task and those before it.
fn Chain.picks(self, network: Network, deadline: Int) -> List<Size> {
  var picks = List<Size>.filled(@ways.size, 0), days = deadline
  for task, own in reverse @ways {
    (way, start) = table.share_days(own, @starts[task], network.last_day(task, days))
    picks[task] = position_in(own, way.days)
    days = start.days
  }

  picks
}

fn position_in(source: Table, days: Int) -> Size {
  source.position_within(days) else panic("a table keeps its fastest row, which is in time")
}

// Turns a tangle into a flow, in which each task is an arc between two events.
import ./flow { Flow, start_event }
import ./links
import ./network { Network, finish_of, slowest_days }

// Events are numbered in this order: the start, the finish, each task's end, and each junction.
const finish_event = start_event + 1

fn end_event(task: Size) -> Size { finish_event + 1 + task }
fn first_junction(network: Network) -> Size { end_event(0) + network.after.size }

// What a task waits for. Unless that's just the start or one task's end, it's an event of its own,
// which is shared by all the tasks that wait for the same.
type Junction { needs: List<Size>, not_before: Int }

type Events {
  // The event at which each task starts.
  starts: List<Size>,
  junctions: Map<Junction, Size>,
}

// The flow for a network with every task done its slowest way, and the arc that holds its deadline.
// Each task's arc has the task's number.
pub fn flow_for(network: Network, capacity: i128) -> (Flow, Size) {
  events = Events(network)
  days = network.ways.map(ways => slowest_days(ways))
  var flow = Flow(events.times(network, days), capacity)

  // The order of the arcs decides between equally cheap times, and so can change the answers.
  for task, start in events.starts { _ = flow.add_arc(start, end_event(task), days[task]) }
  add_waits(edit flow, events.junctions)
  add_due_days(edit flow, network)
  add_finish(edit flow, network)
  deadline_arc = add_limit(edit flow, finish_event, 0)
  (flow, deadline_arc)
}

fn Events.new(network: Network) -> Events {
  var starts = List<Size>(), junctions = Map<Junction, Size>()
  for task, needs in network.after {
    not_before = network.dates[task].not_before
    starts.push(match needs {
      [] if not_before == 0 => start_event
      [need] if not_before == 0 => end_event(need)
      else => junctions.get_or_insert(
        Junction { needs, not_before },
        first_junction(network) + junctions.size,
      )
    })
  }

  Events { starts, junctions }
}

// When each event happens, if the tasks take these days and none waits longer than it has to.
fn Events.times(self, network: Network, days: [Int]) -> List<Int> {
  starts = network.earliest_starts(days)
  var times = List.filled(first_junction(network) + @junctions.size, 0)
  times[finish_event] = finish_of(starts, days)
  for task, start in starts {
    times[@starts[task]] = start
    times[end_event(task)] = start + days[task]
  }

  times
}

fn add_waits(edit flow: Flow, junctions: Map<Junction, Size>) {
  for junction, event in junctions {
    for need in junction.needs { _ = flow.add_arc(end_event(need), event, 0) }
    if junction.not_before > 0 { _ = flow.add_arc(start_event, event, junction.not_before) }
  }
}

fn add_due_days(edit flow: Flow, network: Network) {
  for task, dates in network.dates {
    if dates.due is some(due) { _ = add_limit(edit flow, end_event(task), due) }
  }
}

// The finish waits for each task that no other waits for.
fn add_finish(edit flow: Flow, network: Network) {
  for task, next in links.followers(network.after) {
    if next.is_empty() { _ = flow.add_arc(end_event(task), finish_event, 0) }
  }
}

// Has the event happen by this day, with an arc that goes back in time to the start.
fn add_limit(edit flow: Flow, event: Size, day: Int) -> Size {
  flow.add_arc(event, start_event, -day)
}

fn way(days: Int, cost: Int) -> Row { Row { days, cost } }

// Task 0 comes first, 1 and 2 run side by side, and 3 waits for both.
fn diamond() -> Network {
  Network.undated(after: [[], [0], [0], [1, 2]], ways: [
    [way(2, 10)],
    [way(3, 50), way(5, 20)],
    [way(1, 90), way(2, 40), way(4, 30)],
    [way(1, 9), way(2, 5)],
  ])
}

test "a task starts when the last of its dependencies ends" {
  days = diamond().days_of([0, 1, 0, 0])
  expect diamond().earliest_starts(days) == [0, 2, 2, 7]
  expect diamond().length(days) == 8
  expect diamond().latest_ends(days, 10) == [4, 9, 9, 10]
  expect diamond().cost_of([0, 1, 0, 0]) == 129
}

test "easing slows only the tasks that have room" {
  var picks: List<Size> = [0, 0, 0, 0]
  diamond().ease(edit picks, 6)
  expect picks == [0, 0, 1, 0]
  diamond().ease(edit picks, 9)
  expect picks == [0, 1, 2, 1]
}

test "a way that is both cheaper and faster frees time for a later task" {
  network = Network.undated([[], [0]], [[way(5, 9), way(1, 1)], [way(1, 7), way(5, 2)]])
  var picks: List<Size> = [0, 0]
  network.ease(edit picks, 6)
  expect picks == [1, 1]
}

test "easing takes the faster of two ways at one price" {
  network = Network.undated([[]], [[way(1, 9), way(5, 2), way(3, 2)]])
  var picks: List<Size> = [0]
  network.ease(edit picks, 6)
  expect picks == [2]
}

// Task 1 is due on day 6, and task 2 can't start before day 4.
fn dated_diamond() -> Network {
  Network { ..diamond(), dates: [Dates {}, Dates { due: 6 }, Dates { not_before: 4 }, Dates {}] }
}

test "a task waits for its not-before day, and has to end by its due day" {
  days = diamond().days_of([0, 0, 1, 0])
  expect dated_diamond().earliest_starts(days) == [0, 2, 4, 6]
  expect dated_diamond().latest_ends(days, 10) == [3, 6, 9, 10]
  expect dated_diamond().soonest_ends() == [2, 5, 5, 6]
  expect dated_diamond().shortest_length() == 6
}

test "picks that miss a due day have no outcome" {
  expect dated_diamond().outcome([0, 0, 2, 0]) == way(9, 99)
  expect dated_diamond().outcome([0, 1, 2, 0]) is none
}

test "easing keeps the dates" {
  var picks: List<Size> = [0, 0, 0, 0]
  dated_diamond().ease(edit picks, 6)
  expect picks == [0, 0, 0, 0]
  dated_diamond().ease(edit picks, 100)
  expect picks == [0, 0, 2, 1]
}

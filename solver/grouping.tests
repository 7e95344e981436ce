import ./links { Links }
import ./network { Row }

// Each task takes a day, and those that are listed are due on this one.
fn sets(after: Links, dated: [Size], due: Int = 1) -> List<List<Size>> {
  between_dates(Network {
    after,
    ways: after.map(_ => [Row { days: 1, cost: 0 }]),
    dates: List.filled_by(after.size, task => if dated.has(task) {
      Dates { due }
    } else {
      Dates {}
    }),
  }).sets
}

fn chain(count: Size) -> Links {
  List.filled_by(count, task => if task == 0 { [] } else { [Size(task - 1)] })
}

test "a chain is cut at its dates and nowhere else" {
  expect sets(chain(11), [3, 9]) == [[0, 1, 2], [3], [4, 5, 6, 7, 8], [9], [10]]
}

test "all the branches without dates go together" {
  expect sets([[], [], [], [], [], []], [1, 4], due: 0) == [[0, 2, 3, 5], [1], [4]]
}

test "only the tangle that has a date is opened" {
  two_tangles: Links = [[], [], [0, 1], [1], [2, 3], [2, 3], [4, 5], [5]]
  expect sets(two_tangles, [6]) == [[0, 1, 2, 3], [4], [5], [6], [7]]
}

test "a chain and a branch inside an opened tangle stay collapsed" {
  expect sets([[], [0], [], [1, 2], [2], [2]], [3]) == [[0, 1], [2], [3], [4, 5]]
}

import ./network { Row }

// A chain of three tasks, each of which takes 1 or 2 days.
fn needed_in_chain(dates: [Dates]) -> List<Dates> {
  ways: List<Row> = [Row { days: 1, cost: 5 }, Row { days: 2, cost: 0 }]
  needed_dates(Network { after: [[], [0], [1]], ways: [ways, ways, ways], dates })
}

const undated: List<Dates> = [Dates {}, Dates {}, Dates {}]

test "a not-before day is idle if the fastest ways reach it, given the other dates" {
  expect needed_in_chain([Dates {}, Dates { not_before: 1 }, Dates { not_before: 2 }]) == undated
  expect needed_in_chain([Dates {}, Dates { not_before: 2 }, Dates { not_before: 3 }])
    == [Dates {}, Dates { not_before: 2 }, Dates {}]
}

test "a due day is idle if the slowest ways keep it, given the other dates" {
  expect needed_in_chain([Dates {}, Dates { due: each(4, 6) }, Dates {}]) == undated

  only_just: List<Dates> = [Dates { not_before: 1 }, Dates { due: 4 }, Dates {}]
  expect needed_in_chain(only_just) == only_just
}

test "a due day is idle if any later task is due no later" {
  expect needed_in_chain([Dates { not_before: 1 }, Dates { due: 4 }, Dates { due: 4 }])
    == [Dates { not_before: 1 }, Dates {}, Dates { due: 4 }]

  sooner_first: List<Dates> = [Dates {}, Dates { due: 3 }, Dates { due: 4 }]
  expect needed_in_chain(sooner_first) == sooner_first
}

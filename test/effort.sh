#!/bin/sh
# Checks that the default effort limits the time that a tangle takes.
set -e

. test/helpers.sh

# This tangle uses up all of its effort, so it shows how long that takes on this machine.
usual_ms=$("$bench" tangle 100 | sed -n 's/^solved in \([0-9]*\) ms.*/\1/p')
most_seconds=$((usual_ms * 5 / 1000 + 2))

expect_in_time() {
  timeout "$most_seconds" "$bench" "$@" || {
    echo "$* wasn't solved in $most_seconds s, though the effort usually takes $usual_ms ms"
    exit 1
  }
}

# Between them, these spend their time on deep branching, on many deadlines and on long curves.
for layout in tangle flat doubling; do
  expect_in_time $layout 40
  expect_in_time $layout 40 86400
  expect_in_time $layout 80 86400
done

# A few dates don't make a tangle much slower.
expect_in_time tangle 2000 1 20

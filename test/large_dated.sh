#!/bin/sh
# Runs large projects with dates through an optimized build, and checks how good the curves are.
set -e

mkdir -p tmp
stet build bench/main.stet -o tmp/large_dated

expect() {
  quality=$1
  shift
  report=$(tmp/large_dated "$@")
  echo "$report"
  echo "$report" | grep -Eq "points, $quality\$"
}

# The last number is how many of the tasks have dates.
expect exact chain 1000 1 20
expect exact parallel 100000 1 20
expect exact tangle 60 1 4
expect 'within 0\.[0-9]%' chain 100000 1 20
expect 'within 0\.[0-9]%' phases 10000 1 20
expect 'within 0\.[0-9]%' comb 2000 1 20
expect 'within [0-2]\.[0-9]%' tangle 2000 1 20

#!/bin/sh
# Runs large projects of each layout through an optimized build, and checks how good the curves are.
set -e

mkdir -p tmp
stet build bench/main.stet -o tmp/large

expect() {
  quality=$1
  shift
  report=$(tmp/large "$@")
  echo "$report"
  echo "$report" | grep -Eq "points, $quality\$"
}

expect exact chain 1000
expect exact parallel 100000
expect exact comb 2000
expect exact phases 1000
expect exact tangle 60
expect 'within 0\.[0-9]%' chain 100000
expect 'within 0\.[0-9]%' phases 10000
expect 'within 0\.[0-9]%' chain 1000 86400
expect 'within [01]\.[0-9]%' comb 1000 86400
expect 'within [0-3]\.[0-9]%' tangle 3000
expect 'within ([0-4]?[0-9]|5[01])\.[0-9]%' layers 2000
expect 'within 0\.[0-9]%' strands 400 1440

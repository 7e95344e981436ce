#!/bin/sh
# Runs large projects of each layout through an optimized build, and checks how good the curves are.
set -e

. test/helpers.sh

expect_quality exact chain 1000
expect_quality exact parallel 100000
expect_quality exact comb 2000
expect_quality exact phases 1000
expect_quality exact tangle 60
expect_quality 'within 0\.[0-9]%' chain 100000
expect_quality 'within 0\.[0-9]%' phases 10000
expect_quality 'within 0\.[0-9]%' chain 1000 86400
expect_quality 'within [01]\.[0-9]%' comb 1000 86400
expect_quality 'within [0-3]\.[0-9]%' tangle 3000
expect_quality 'within ([0-4]?[0-9]|5[01])\.[0-9]%' layers 2000
expect_quality 'within 0\.[0-9]%' strands 400 1440

#!/bin/sh
# Runs large projects with dates through an optimized build, and checks how good the curves are.
set -e

. test/helpers.sh

# The last number is how many of the tasks have dates.
expect_quality exact chain 1000 1 20
expect_quality exact parallel 100000 1 20
expect_quality exact tangle 60 1 4
expect_quality 'within 0\.[0-9]%' chain 100000 1 20
expect_quality 'within 0\.[0-9]%' phases 10000 1 20
expect_quality 'within 0\.[0-9]%' comb 2000 1 20
expect_quality 'within [0-2]\.[0-9]%' tangle 2000 1 20

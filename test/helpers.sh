# Builds the benchmark for the script that includes this file. The scripts run side by side, so each
# gets its own copy. This file has no #! line, so that it isn't run as a test itself.
bench=tmp/$(basename "$0" .sh)
mkdir -p tmp
stet build bench/main.stet -o "$bench"

# Takes a pattern for how good the curve has to be, and then the benchmark's arguments.
expect_quality() {
  quality=$1
  shift
  report=$("$bench" "$@")
  echo "$report"
  echo "$report" | grep -Eq "points, $quality\$"
}

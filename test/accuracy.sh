#!/bin/sh
# Measures the built program on volunteers whose true threshold is 0.6 mm, and checks that README.md
# gives those very figures under "How far to trust it".
set -eu
readme=$(dirname "$0")/../README.md

# Prints the trials of 1,000 volunteers, given their curve's steepness, the number of tiles and how
# many trials each has. The random numbers are worked out here, since each awk has a different rand.
simulate() {
  awk -v steepness="$1" -v tiles="$2" -v trials="$3" '
  function draw() { state = state * 16807 % 2147483647; return state / 2147483647 }
  BEGIN {
    state = 1
    split("0.1 0.2 0.3 0.5 0.8", heights)
    print "volunteer,material,height_mm,tiles,correct"
    for (v = 1; v <= 1000; v++) for (t = 0; t < trials; t++) {
      height = heights[t % 5 + 1]
      odds = 9 * (height / 0.6) ^ steepness
      print "v" v ",resin," height "," tiles "," (draw() < (0.98 * odds + 1 / tiles) / (odds + 1))
    }
  }'
}

# Counts the ranges on standard input that hold the true threshold.
count_held() {
  sed -n 's/.* Range //p' | awk '$1 <= 0.6 && ($4 == "not" || $4 >= 0.6) { n++ } END { print n + 0 }'
}

status=0
expect_in_readme() {
  grep -qF -- "$1" "$readme" || { echo "README.md should say: $1" >&2; status=1; }
}

for steepness in 1 1.5 3.5 8; do for trials in 30 150; do for tiles in 2 4; do
  simulate $steepness $tiles $trials | "$PROGRAM" - --heights 1 --share 50 > report
  figures=$(awk -v held="$(grep '^  Range' report | count_held)" '
    /^  The goal takes/ { median = $4 }
    /: not served/ { unserved++ }
    END {
      error = sprintf("%.0f", median / 0.6 * 100) - 100
      off = error < 0 ? (-error "% low") : error > 0 ? (error "% high") : "0%"
      printf "%s mm | %s | %d%% | %d%%", median, off, (unserved + 5) / 10, (held + 5) / 10
    }' report)
  expect_in_readme "| $steepness | $tiles | $trials | $figures |"
done; done; done

# A material's range, with the same volunteers in panels of ten.
for steepness in 1.5 3.5; do
  simulate $steepness 2 30 > trials.csv
  for panel in $(seq 0 99); do
    sed -n "1p; $((panel * 300 + 2)),$((panel * 300 + 301))p" trials.csv |
      "$PROGRAM" - --heights 1 --share 50
  done > reports
  held=$(grep -E '^  (The goal takes|Too few)' reports | count_held)
  expect_in_readme "in $held panels at steepness $steepness"
done

exit $status

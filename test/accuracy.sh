#!/bin/sh
# Measures the built program on volunteers whose true threshold is 0.6 mm, and checks that README.md
# gives those very figures under "How far to trust it".
set -eu
readme=$(dirname "$0")/../README.md

# Prints the trials of 1,000 volunteers, given their curve's steepness, the number of tiles and how
# many trials each has. The random numbers are worked out here, since each awk has a different rand.
simulate() {
  awk -v steepness="$1" -v tiles="$2" -v trials="$3" '
  function draw() { state = state * 16807 % 2147483647; return state / 2147483647 }
  BEGIN {
    state = 1
    split("0.1 0.2 0.3 0.5 0.8", heights)
    print "volunteer,material,height_mm,tiles,correct"
    for (v = 1; v <= 1000; v++) for (t = 0; t < trials; t++) {
      height = heights[t % 5 + 1]
      odds = 9 * (height / 0.6) ^ steepness
      print "v" v ",resin," height "," tiles "," (draw() < (0.98 * odds + 1 / tiles) / (odds + 1))
    }
  }'
}

expect_in_readme() {
  grep -qF -- "$1" "$readme" || { echo "README.md should say: $1" >&2; exit 1; }
}

simulate 1.5 2 30 | "$PROGRAM" - --heights 1 --share 50 > report
expect_in_readme "$(awk '/^  The goal takes/ { printf "%.0f%% low", 100 - $4 / 0.6 * 100 }' report)"

#!/bin/sh
# Runs the built program on a study far larger than a gallery's: 200 volunteers, 5 materials and
# 200,000 trials. Everyone's true threshold is 0.35 mm in m1, and half as much again in each later
# material, but for 20 volunteers who only guess.
set -eu

# The random numbers are worked out here, since each awk has a different rand.
awk 'function draw() { state = state * 16807 % 2147483647; return state / 2147483647 }
BEGIN {
  state = 1
  print "volunteer,material,height_mm,tiles,correct"
  for (v = 0; v < 200; v++) for (m = 1; m <= 5; m++) for (t = 0; t < 200; t++) {
    height = 0.05 * 1.6 ^ (t % 10)
    odds = v < 20 ? 0 : 9 * (height / (0.35 * 1.5 ^ (m - 1))) ^ 4
    print "v" v ",m" m "," height ",3," (draw() < (0.98 * odds + 1 / 3) / (odds + 1))
  }
}' > trials.csv

start=$(date +%s)
"$PROGRAM" trials.csv --heights 0.1,0.3,0.5,1,2,4 > report
echo "200,000 trials took $(( $(date +%s) - start )) s"

grep -q '^Recommendation: 0.5 mm in m1\. ' report
[ "$(grep -o '^m[1-5]:' report | tr -d '\n')" = m1:m2:m3:m4:m5: ]

# With so large a panel, a range misses its estimate, and the report has to say so.
grep -qxF '  The range misses the estimate, so treat both with caution.' report

# The guessers are a tenth of the panel, so no height serves 95% of it.
"$PROGRAM" trials.csv --heights 4 --share 95 --resamples 20 > report
grep -q '^Recommendation: none\. ' report

# With this wear, 1 mm ends up as 0.5 mm, and nothing is left of the lower lines.
"$PROGRAM" trials.csv --heights 0.1,0.3,0.5,1,2,4 --wear 0.5 --resamples 20 > report
grep -q '^Recommendation: 1 mm in m1\. ' report

# A list of 200,000 lines, in 20,000 materials, which leaves out the best one.
awk 'BEGIN {
  print "material,height_mm"
  for (mm = 10; mm >= 1; mm--) for (m = 2; m <= 20001; m++) print "M" m "," mm
}' | "$PROGRAM" trials.csv --workshop - --resamples 20 > report
grep -q '^Recommendation: 1 mm in m2\. ' report
[ "$(grep -o '^m[1-5]:' report | tr -d '\n')" = m2:m3:m4:m5:m1: ]
[ "$(grep -c '^Note: ' report)" = 19997 ]
[ "$(grep -c '^In ' report)" = 20000 ]

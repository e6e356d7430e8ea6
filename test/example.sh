#!/bin/sh
# Runs the README's examples on the built program.
set -eu
trials=$(dirname "$0")/../examples/trials.csv

run() { "$PROGRAM" "$1" --heights 0.2,0.3,0.4,0.5,0.6,0.8 --share 70; }

run "$trials" > report
head -n 2 report > answer
diff - answer <<'END'
Recommendation: 0.4 mm in resin. It serves 5 of 7 volunteers.
That meets the goal in 63% of resamples. To get to 95%, use 0.8 mm.
END

sed -n '10,12p;21,24p;27,28p' report > details
diff - details <<'END'
resin: 0.4 mm, which serves 5 of 7 volunteers.
  That meets the goal in 63% of resamples. To get to 95%, use 0.8 mm.
  The goal takes 0.347 mm. Range 0.22 mm to 0.612 mm.
Ben: 0.347 mm. Feels 0.179 mm half the time, and slips on 2% of trials.
  Range 0.195 mm to not reached. 23 of 30 right, from 0.1 mm to 0.8 mm.
Chen: 0.177 mm. Feels 0.112 mm half the time, and slips on 1% of trials.
  Range 0.121 mm to 0.236 mm. 27 of 30 right, from 0.1 mm to 0.8 mm.
Eli: not served, never reached reliable detection.
  Not reached in nearly all resamples. 8 of 30 right, from 0.1 mm to 0.8 mm.
END

# The same rows in another order give the same report.
{ head -n 1 "$trials"; tail -n +2 "$trials" | sort -r; } | run - | diff report -

"$PROGRAM" "$trials" --workshop "$(dirname "$trials")/workshop.csv" --share 70 > report
head -n 2 report > answer
diff - answer <<'END'
Recommendation: 0.6 mm in swell paper. It serves 6 of 7 volunteers.
That meets the goal in 84% of resamples. No available height in this material gets to 95%, but 0.8 mm in resin does.
END

"$PROGRAM" "$trials" --heights 0.2,0.3,0.4,0.5,0.6,0.8 --share 70 --wear 0.1 > report
sed -n '1,2p;6p' report > answer
diff - answer <<'END'
Recommendation: 0.5 mm in resin. It serves 5 of 7 volunteers.
That meets the goal in 63% of resamples. To get to 95%, use 0.8 mm.
The lines on offer allow for 0.1 mm of wear.
END

# A report that can't be written is a failure.
if [ -c /dev/full ]; then
  code=0
  run "$trials" > /dev/full 2> error || code=$?
  [ "$code" = 3 ]
fi

Recommendation: 0.4 mm in Resin. It serves 5 of 7 volunteers.
That meets the goal in 63% of resamples. To get to 95%, use 0.8 mm.

The goal is to serve 70% of the volunteers, which takes 5 of 7.
Served means feeling the line 90% of the time, apart from guesses and slips.
The workshop can make 0.2 mm, 0.3 mm, 0.4 mm, 0.5 mm, 0.6 mm, 0.8 mm.
A range is the middle 90% of 1000 resamples of the trials, with seed 1.

Materials, best first
Resin: 0.4 mm, which serves 5 of 7 volunteers.
  That meets the goal in 63% of resamples. To get to 95%, use 0.8 mm.
  The goal takes 0.347 mm. Range 0.22 mm to 0.612 mm.
swell paper: 0.6 mm, which serves 6 of 7 volunteers.
  That meets the goal in 84% of resamples. To get to 95%, use 0.8 mm.
  The goal takes 0.505 mm. Range 0.363 mm to 0.688 mm.
  Takes a taller line than Resin in 80% of resamples, and a lower one in 19%.

Lowest reliable height for each volunteer in Resin
Amara: 0.16 mm. Feels their lowest line at least half the time, and slips on 3% of trials.
  Range 0.1 mm to 0.463 mm. 27 of 30 right, from 0.1 mm to 0.8 mm.
Ben: 0.347 mm. Feels 0.179 mm half the time, and slips on 2% of trials.
  Range 0.195 mm to not reached. 23 of 30 right, from 0.1 mm to 0.8 mm.
Chen: 0.177 mm. Feels 0.112 mm half the time, and slips on 1% of trials.
  Range 0.121 mm to 0.236 mm. 27 of 30 right, from 0.1 mm to 0.8 mm.
dana: 0.544 mm. Feels 0.29 mm half the time, and slips on 2% of trials.
  Range 0.293 mm to not reached. 18 of 30 right, from 0.1 mm to 0.8 mm.
Eli: not served, never reached reliable detection.
  Not reached in nearly all resamples. 8 of 30 right, from 0.1 mm to 0.8 mm.
Farah: 0.191 mm. Feels 0.127 mm half the time, and slips on 1% of trials.
  Range 0.134 mm to 0.251 mm. 26 of 30 right, from 0.1 mm to 0.8 mm.
Gus: 0.18 mm. Feels 0.112 mm half the time, and slips on 3% of trials.
  Range 0.119 mm to 0.526 mm. 26 of 30 right, from 0.1 mm to 0.8 mm.

Lowest reliable height for each volunteer in swell paper
Amara: 0.393 mm. Feels 0.246 mm half the time, and slips on 2% of trials.
  Range 0.277 mm to 0.574 mm. 22 of 30 right, from 0.1 mm to 0.8 mm.
Ben: 0.387 mm. Feels 0.249 mm half the time, and slips on 2% of trials.
  Range 0.281 mm to 0.572 mm. 21 of 30 right, from 0.1 mm to 0.8 mm.
Chen: 0.566 mm. Feels 0.306 mm half the time, and slips on 2% of trials.
  Range 0.325 mm to not reached. 19 of 30 right, from 0.1 mm to 0.8 mm.
dana: 0.505 mm. Feels 0.31 mm half the time, and slips on 2% of trials.
  Range 0.301 mm to not reached. 17 of 30 right, from 0.1 mm to 0.8 mm.
Eli: not served, never reached reliable detection.
  Not reached in nearly all resamples. 4 of 30 right, from 0.1 mm to 0.8 mm.
Farah: 0.16 mm. Feels their lowest line at least half the time, and slips on 3% of trials.
  Range 0.1 mm to 0.474 mm. 27 of 30 right, from 0.1 mm to 0.8 mm.
Gus: 0.131 mm. Feels their lowest line at least half the time, and slips on 1% of trials.
  Range 0.1 mm to 0.193 mm. 29 of 30 right, from 0.1 mm to 0.8 mm.

Recommendation: 0.4 mm in resin. It serves 1 of 2 volunteers.
That meets the goal in 74% of resamples. To get to 95%, use 0.8 mm.

The goal is to serve 50% of the volunteers, which takes 1 of 2.
Served means feeling the line 90% of the time, apart from guesses and slips.
The workshop can make 0.4 mm, 0.8 mm.
A range is the middle 90% of 100 resamples of the trials, with seed 1.

Materials, best first
resin: 0.4 mm, which serves 1 of 2 volunteers.
  That meets the goal in 74% of resamples. To get to 95%, use 0.8 mm.
  The goal takes 0.365 mm. Range 0.284 mm to 0.47 mm.

Lowest reliable height for each volunteer in resin
Ann: 0.365 mm. Feels 0.244 mm half the time, and slips on 2% of trials.
  Range 0.284 mm to 0.47 mm. 21 of 32 right, from 0.1 mm to 0.8 mm.
Bo: not served, never reached reliable detection.
  Not reached in nearly all resamples. 3 of 16 right, from 0.4 mm to 0.8 mm.

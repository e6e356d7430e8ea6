Recommendation: 0.4 mm in RESIN. It serves 6 of 6 volunteers.
That meets the goal in 32% of resamples. To get to 95%, use 0.8 mm.

The goal is to serve 100% of the volunteers, which takes 6 of 6.
Served means feeling the line 90% of the time, apart from guesses and slips.
The workshop can make 0.4 mm, 0.8 mm.
A range is the middle 90% of 100 resamples of the trials, with seed 7.

Materials, best first
RESIN: 0.4 mm, which serves 6 of 6 volunteers.
  That meets the goal in 32% of resamples. To get to 95%, use 0.8 mm.
  The goal takes 0.3 mm. Range 0.315 mm to 0.752 mm.
  The range misses the estimate, so treat both with caution.

Lowest reliable height for each volunteer in RESIN
ANN: 0.3 mm. Feels 0.177 mm half the time, and slips on 2% of trials.
  Range 0.17 mm to 0.513 mm. 12 of 16 right, from 0.1 mm to 0.8 mm.
bo: 0.3 mm. Feels 0.177 mm half the time, and slips on 2% of trials.
  Range 0.192 mm to 0.486 mm. 12 of 16 right, from 0.1 mm to 0.8 mm.
Cy: 0.3 mm. Feels 0.177 mm half the time, and slips on 2% of trials.
  Range 0.19 mm to 0.544 mm. 12 of 16 right, from 0.1 mm to 0.8 mm.
DI: 0.3 mm. Feels 0.177 mm half the time, and slips on 2% of trials.
  Range 0.17 mm to 0.519 mm. 12 of 16 right, from 0.1 mm to 0.8 mm.
ed: 0.3 mm. Feels 0.177 mm half the time, and slips on 2% of trials.
  Range 0.183 mm to 0.539 mm. 12 of 16 right, from 0.1 mm to 0.8 mm.
Flo: 0.3 mm. Feels 0.177 mm half the time, and slips on 2% of trials.
  Range 0.179 mm to 0.487 mm. 12 of 16 right, from 0.1 mm to 0.8 mm.

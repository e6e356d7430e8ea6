Recommendation: 0.3 mm in resin. It serves 2 of 4 volunteers.
That meets the goal in 82% of resamples. To get to 95%, use 0.4 mm.

The goal is to serve 50% of the volunteers, which takes 2 of 4.
Served means feeling the line 75% of the time, apart from guesses and slips.
The workshop can make 0.2 mm, 0.3 mm, 0.4 mm, 0.6 mm.
A range is the middle 90% of 1000 resamples of the trials, with seed 1.

Materials, best first
resin: 0.3 mm, which serves 2 of 4 volunteers.
  That meets the goal in 82% of resamples. To get to 95%, use 0.4 mm.
  The goal takes 0.269 mm. Range 0.217 mm to 0.325 mm.

Lowest reliable height for each volunteer in resin
Ann: 0.191 mm. Feels 0.153 mm half the time, and slips on 1% of trials.
  Range 0.143 mm to 0.253 mm. 25 of 32 right, from 0.1 mm to 0.8 mm.
Ben: 0.269 mm. Feels 0.218 mm half the time, and slips on 2% of trials.
  Range 0.211 mm to 0.324 mm. 31 of 42 right, from 0.1 mm to 0.4 mm.
Cy: not served, too few right answers to rule out luck.
  Not reached in nearly all resamples. 7 of 7 right, at 0.4 mm.
Di: 0.4 mm, the lowest that they tried.
  Range 0.4 mm to 0.4 mm. 8 of 8 right, at 0.4 mm.

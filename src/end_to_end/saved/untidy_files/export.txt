Recommendation: 0.3 mm in resin. It serves 1 of 1 volunteer.
That meets the goal in 86% of resamples. To get to 95%, use 0.4 mm.

The goal is to serve 80% of the volunteers, which takes 1 of 1.
Served means feeling the line 90% of the time, apart from guesses and slips.
The workshop can make 0.2 mm, 0.3 mm, 0.4 mm.
A range is the middle 90% of 1000 resamples of the trials, with seed 1.

Materials, best first
resin: 0.3 mm, which serves 1 of 1 volunteer.
  That meets the goal in 86% of resamples. To get to 95%, use 0.4 mm.
  The goal takes 0.239 mm. Range 0.173 mm to 0.345 mm.

Lowest reliable height for each volunteer in resin
Ann: 0.239 mm. Feels 0.153 mm half the time, and slips on 1% of trials.
  Range 0.173 mm to 0.345 mm. 25 of 32 right, from 0.1 mm to 0.8 mm.

Recommendation: 0.3 mm in resin. It serves 1 of 1 volunteer.
That meets the goal in 100% of resamples.

The goal is to serve 80% of the volunteers, which takes 1 of 1.
Served means feeling the line 90% of the time, apart from guesses and slips.
The lines on offer allow for 0.1 mm of wear.
The workshop can make 0.2 mm, 0.3 mm, 0.4 mm.
A range is the middle 90% of 1000 resamples of the trials, with seed 1.

Materials, best first
resin: 0.3 mm, which serves 1 of 1 volunteer.
  That meets the goal in 100% of resamples.
  The goal takes 0.2 mm. Range 0.2 mm to 0.2 mm.

Lowest reliable height for each volunteer in resin
Ann: 0.2 mm, the lowest that they tried.
  Range 0.2 mm to 0.2 mm. 32 of 32 right, from 0.2 mm to 0.4 mm.

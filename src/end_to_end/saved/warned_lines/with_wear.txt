Recommendation: 0.3 mm in resin. It serves 1 of 1 volunteer.
That meets the goal in 83% of resamples. To get to 95%, use 0.4 mm.
Warning: Ann missed 3 of 6 trials at 0.25 mm in resin, a height that counts as serving them.

The goal is to serve 80% of the volunteers, which takes 1 of 1.
Served means feeling the line 90% of the time, apart from guesses and slips.
The lines on offer allow for 0.1 mm of wear.
The workshop can make 0.2 mm, 0.3 mm, 0.4 mm, 0.5 mm, 0.6 mm, 0.7 mm, 0.8 mm, 0.9 mm, 1 mm.
A range is the middle 90% of 1000 resamples of the trials, with seed 1.

Materials, best first
resin: 0.3 mm, which serves 1 of 1 volunteer.
  That meets the goal in 83% of resamples. To get to 95%, use 0.4 mm.
  The goal takes 0.2 mm. Range 0.2 mm to 0.243 mm.

Lowest reliable height for each volunteer in resin
Ann: 0.2 mm, the lowest that they tried.
  Range 0.2 mm to 0.243 mm. 59 of 62 right, from 0.2 mm to 0.4 mm.

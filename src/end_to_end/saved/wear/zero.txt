Recommendation: 0.4 mm in resin. It serves 2 of 2 volunteers.
That meets the goal in 89% of resamples. To get to 95%, use 0.5 mm.

The goal is to serve 80% of the volunteers, which takes 2 of 2.
Served means feeling the line 90% of the time, apart from guesses and slips.
The workshop can make 0.2 mm, 0.3 mm, 0.4 mm, 0.5 mm, 0.6 mm, 0.7 mm, 0.8 mm, 0.9 mm, 1 mm.
A range is the middle 90% of 1000 resamples of the trials, with seed 1.

Materials, best first
resin: 0.4 mm, which serves 2 of 2 volunteers.
  That meets the goal in 89% of resamples. To get to 95%, use 0.5 mm.
  The goal takes 0.317 mm. Range 0.239 mm to 0.446 mm.

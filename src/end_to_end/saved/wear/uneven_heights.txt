Recommendation: 0.7 mm in resin. It serves 2 of 2 volunteers.
That meets the goal in 99% of resamples.

The goal is to serve 80% of the volunteers, which takes 2 of 2.
Served means feeling the line 90% of the time, apart from guesses and slips.
The lines on offer allow for 0.1 mm of wear.
The workshop can make 0.35 mm, 0.4 mm, 0.7 mm, 1 mm.
A range is the middle 90% of 1000 resamples of the trials, with seed 1.

Materials, best first
resin: 0.7 mm, which serves 2 of 2 volunteers.
  That meets the goal in 99% of resamples.
  The goal takes 0.317 mm. Range 0.239 mm to 0.446 mm.
swell paper: 0.7 mm, which serves 2 of 2 volunteers.
  That meets the goal in 86% of resamples. To get to 95%, use 1 mm.
  The goal takes 0.467 mm. Range 0.335 mm to 0.705 mm.
  Takes a taller line than resin in 90% of resamples, and a lower one in 9%.

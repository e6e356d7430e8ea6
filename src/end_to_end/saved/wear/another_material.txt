Recommendation: 0.6 mm in swell paper. It serves 2 of 2 volunteers.
That meets the goal in 64% of resamples. No available height in this material gets to 95%, but 1 mm in resin does.

The goal is to serve 80% of the volunteers, which takes 2 of 2.
Served means feeling the line 90% of the time, apart from guesses and slips.
The lines on offer allow for 0.1 mm of wear.
In resin, the workshop can make 0.35 mm, 1 mm.
In swell paper, the workshop can make 0.6 mm.
A range is the middle 90% of 1000 resamples of the trials, with seed 1.

Materials, best first
swell paper: 0.6 mm, which serves 2 of 2 volunteers.
  That meets the goal in 64% of resamples. No available height in this material gets to 95%.
  The goal takes 0.467 mm. Range 0.335 mm to 0.705 mm.
resin: 1 mm, which serves 2 of 2 volunteers.
  That meets the goal in 100% of resamples.
  The goal takes 0.317 mm. Range 0.239 mm to 0.446 mm.
  Takes a taller line than swell paper in 9% of resamples, and a lower one in 90%.

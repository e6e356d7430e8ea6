Recommendation: 0.5 mm in swell paper. It serves 2 of 2 volunteers.
That meets the goal in 64% of resamples. No available height in this material gets to 95%, but 0.75 mm in resin does.

The goal is to serve 80% of the volunteers, which takes 2 of 2.
Served means feeling the line 90% of the time, apart from guesses and slips.
In resin, the workshop can make 0.25 mm, 0.75 mm.
In swell paper, the workshop can make 0.5 mm.
In vinyl, the workshop can make 0.55 mm, 1 mm.
A range is the middle 90% of 1000 resamples of the trials, with seed 1.

Materials, best first
swell paper: 0.5 mm, which serves 2 of 2 volunteers.
  That meets the goal in 64% of resamples. No available height in this material gets to 95%.
  The goal takes 0.467 mm. Range 0.335 mm to 0.705 mm.
vinyl: 0.55 mm, which serves 2 of 2 volunteers.
  That meets the goal in 60% of resamples. To get to 95%, use 1 mm.
  The goal takes 0.473 mm. Range 0.378 mm to 0.791 mm.
  Takes a taller line than swell paper in 64% of resamples, and a lower one in 34%.
resin: 0.75 mm, which serves 2 of 2 volunteers.
  That meets the goal in 100% of resamples.
  The goal takes 0.317 mm. Range 0.239 mm to 0.446 mm.
  Takes a taller line than swell paper in 9% of resamples, and a lower one in 90%.

Recommendation: 0.8 mm in resin. It serves 1 of 1 volunteer.
That meets the goal in 85% of resamples. No available height in this material gets to 95%.
Warning: Ann missed 6 of 8 trials at 0.8 mm in resin, a height that counts as serving them.

The goal is to serve 80% of the volunteers, which takes 1 of 1.
Served means feeling the line 90% of the time, apart from guesses and slips.
The workshop can make 0.8 mm.
A range is the middle 90% of 1000 resamples of the trials, with seed 1.

Materials, best first
resin: 0.8 mm, which serves 1 of 1 volunteer.
  That meets the goal in 85% of resamples. No available height in this material gets to 95%.
  The goal takes 0.1 mm. Range 0.1 mm to not reached.

Lowest reliable height for each volunteer in resin
Ann: 0.1 mm, the lowest that they tried.
  Range 0.1 mm to not reached. 62 of 68 right, from 0.1 mm to 0.8 mm.

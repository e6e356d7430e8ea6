Recommendation: 0.3 mm in resin. It serves 1 of 1 volunteer.
That meets the goal in 94% of resamples. No available height in this material gets to 95%.
Warning: Ann missed 3 of 5 trials at 0.6 mm in resin, a height that counts as serving them.

The goal is to serve 80% of the volunteers, which takes 1 of 1.
Served means feeling the line 90% of the time, apart from guesses and slips.
The workshop can make 0.3 mm, 0.5 mm.
A range is the middle 90% of 100 resamples of the trials, with seed 1.

Materials, best first
resin: 0.3 mm, which serves 1 of 1 volunteer.
  That meets the goal in 94% of resamples. No available height in this material gets to 95%.
  The goal takes 0.2 mm. Range 0.2 mm to not reached.

Lowest reliable height for each volunteer in resin
Ann: 0.2 mm, the lowest that they tried.
  Range 0.2 mm to not reached. 42 of 45 right, from 0.2 mm to 0.6 mm.

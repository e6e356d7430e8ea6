Recommendation: 0.2 mm in resin. It serves 3 of 3 volunteers.
That meets the goal in 88% of resamples. No available height in this material gets to 95%.
Warning: Ann missed 3 of 6 trials at 0.8 mm in resin, a height that counts as serving them.

The goal is to serve 80% of the volunteers, which takes 3 of 3.
Served means feeling the line 90% of the time, apart from guesses and slips.
The workshop can make 0.2 mm, 0.8 mm.
A range is the middle 90% of 100 resamples of the trials, with seed 1.

Materials, best first
resin: 0.2 mm, which serves 3 of 3 volunteers.
  That meets the goal in 88% of resamples. No available height in this material gets to 95%.
  The goal takes 0.2 mm. Range 0.2 mm to not reached.

Lowest reliable height for each volunteer in resin
Ann: 0.2 mm, the lowest that they tried.
  Range 0.2 mm to not reached. 43 of 46 right, from 0.2 mm to 0.8 mm.
Bo: 0.2 mm, the lowest that they tried.
  Range 0.2 mm to 0.2 mm. 42 of 44 right, from 0.2 mm to 0.8 mm.
Cy: 0.2 mm, the lowest that they tried.
  Range 0.2 mm to 0.2 mm. 44 of 47 right, from 0.2 mm to 0.8 mm.

Recommendation: 0.8 mm in resin. It serves 1 of 1 volunteer.
That meets the goal in 100% of resamples.

The goal is to serve 80% of the volunteers, which takes 1 of 1.
Served means feeling the line 90% of the time, apart from guesses and slips.
The workshop can make 0.2 mm, 0.3 mm, 0.4 mm, 0.5 mm, 0.6 mm, 0.8 mm.
A range is the middle 90% of 1000 resamples of the trials, with seed 1.

Materials, best first
resin: 0.8 mm, which serves 1 of 1 volunteer.
  That meets the goal in 100% of resamples.
  The goal takes 0.8 mm. Range 0.8 mm to 0.8 mm.

Lowest reliable height for each volunteer in resin
Ann: 0.8 mm, the lowest that they got right.
  Range 0.8 mm to 0.8 mm. 20 of 21 right, from 0.1 mm to 0.8 mm.

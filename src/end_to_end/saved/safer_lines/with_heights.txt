Recommendation: 0.3 mm in resin. It serves 1 of 1 volunteer.
That meets the goal in 43% of resamples. No available height in this material gets to 95%, but 0.6 mm in swell paper does.

The goal is to serve 80% of the volunteers, which takes 1 of 1.
Served means feeling the line 90% of the time, apart from guesses and slips.
The workshop can make 0.3 mm, 0.6 mm.
A range is the middle 90% of 1000 resamples of the trials, with seed 1.

Materials, best first
resin: 0.3 mm, which serves 1 of 1 volunteer.
  That meets the goal in 43% of resamples. No available height in this material gets to 95%.
  The goal takes 0.293 mm. Range 0.18 mm to not reached.
swell paper: 0.6 mm, which serves 1 of 1 volunteer.
  That meets the goal in 99% of resamples.
  The goal takes 0.345 mm. Range 0.245 mm to 0.469 mm.
  Takes a taller line than resin in 47% of resamples, and a lower one in 52%.

Lowest reliable height for each volunteer in resin
Ann: 0.293 mm. Feels 0.16 mm half the time, and slips on 3% of trials.
  Range 0.18 mm to not reached. 23 of 32 right, from 0.1 mm to 0.8 mm.

Lowest reliable height for each volunteer in swell paper
Ann: 0.345 mm. Feels 0.221 mm half the time, and slips on 2% of trials.
  Range 0.245 mm to 0.469 mm. 22 of 32 right, from 0.1 mm to 0.8 mm.

Recommendation: 0.8 mm in resin. It serves 4 of 5 volunteers.
That meets the goal in 58% of resamples. No available height in this material gets to 95%.

The goal is to serve 80% of the volunteers, which takes 4 of 5.
Served means feeling the line 90% of the time, apart from guesses and slips.
The workshop can make 0.2 mm, 0.3 mm, 0.4 mm, 0.5 mm, 0.6 mm, 0.8 mm.
A range is the middle 90% of 1000 resamples of the trials, with seed 1.

Materials, best first
resin: 0.8 mm, which serves 4 of 5 volunteers.
  That meets the goal in 58% of resamples. No available height in this material gets to 95%.
  The goal takes 0.8 mm. Range 0.502 mm to not reached.

Lowest reliable height for each volunteer in resin
Ann: not served, good answers, but their curve is reliable only above the tallest line that they got right.
  Range 0.382 mm to not reached. 31 of 50 right, from 0.1 mm to 0.5 mm.
Bo: 0.56 mm. Feels 0.288 mm half the time, and slips on 3% of trials.
  Range 0.389 mm to not reached. 32 of 52 right, from 0.1 mm to 0.8 mm.
Cy: 0.433 mm. Feels 0.256 mm half the time, and slips on 1% of trials.
  Range 0.163 mm to 0.8 mm. 21 of 24 right, from 0.1 mm to 0.8 mm.
Di: 0.312 mm. Feels 0.203 mm half the time, and slips on 3% of trials.
  Range 0.229 mm to not reached. 13 of 25 right, from 0.1 mm to 0.8 mm.
Ed: 0.8 mm, the lowest that they tried.
  Range 0.8 mm to 0.8 mm. 20 of 20 right, at 0.8 mm.

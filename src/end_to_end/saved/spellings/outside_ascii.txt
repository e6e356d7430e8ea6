Recommendation: 0.4 mm in WEISSBLECH. It serves 2 of 2 volunteers.
That meets the goal in 90% of resamples. To get to 95%, use 0.6 mm.

The goal is to serve 80% of the volunteers, which takes 2 of 2.
Served means feeling the line 90% of the time, apart from guesses and slips.
In WEISSBLECH, the workshop can make 0.4 mm, 0.6 mm.
A range is the middle 90% of 1000 resamples of the trials, with seed 1.

Materials, best first
WEISSBLECH: 0.4 mm, which serves 2 of 2 volunteers.
  That meets the goal in 90% of resamples. To get to 95%, use 0.6 mm.
  The goal takes 0.317 mm. Range 0.237 mm to 0.44 mm.

Lowest reliable height for each volunteer in WEISSBLECH
émile: 0.317 mm. Feels 0.197 mm half the time, and slips on 2% of trials.
  Range 0.217 mm to 0.429 mm. 23 of 32 right, from 0.1 mm to 0.8 mm.
ΝΊΚΟΣ: 0.239 mm. Feels 0.153 mm half the time, and slips on 1% of trials.
  Range 0.173 mm to 0.348 mm. 25 of 32 right, from 0.1 mm to 0.8 mm.

Recommendation: none. No height that the workshop can make serves enough volunteers.

The goal is to serve 80% of the volunteers, which takes 3 of 3.
Served means feeling the line 90% of the time, apart from guesses and slips.
The lines on offer allow for 0.1 mm of wear.
The workshop can make 0.3 mm, 0.4 mm.
A range is the middle 90% of 1000 resamples of the trials, with seed 1.

Materials, best first
resin: none. The tallest height, 0.4 mm, serves 1 of 3 volunteers.
  Too few reached reliable detection for any height to do. Not reached in nearly all resamples.

Lowest reliable height for each volunteer in resin
Ann: 0.239 mm. Feels 0.153 mm half the time, and slips on 1% of trials.
  Range 0.173 mm to 0.345 mm. 25 of 32 right, from 0.1 mm to 0.8 mm.
Ben: 0.317 mm. Feels 0.197 mm half the time, and slips on 2% of trials.
  Range 0.228 mm to 0.44 mm. 23 of 32 right, from 0.1 mm to 0.8 mm.
Cy: not served, never reached reliable detection.
  Not reached in nearly all resamples. 8 of 32 right, from 0.1 mm to 0.8 mm.

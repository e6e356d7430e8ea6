Recommendation: none. No height that the workshop can make serves enough volunteers.

The goal is to serve 80% of the volunteers, which takes 1 of 1.
Served means feeling the line 90% of the time, apart from guesses and slips.
The workshop can make 0.4 mm, 0.8 mm.
A range is the middle 90% of 20 resamples of the trials, with seed 36.

Materials, best first
resin: none. The tallest height, 0.8 mm, serves 0 of 1 volunteer.
  Too few reached reliable detection for any height to do. Range 0.173 mm to not reached.

Lowest reliable height for each volunteer in resin
Ann: not served, never reached reliable detection.
  Range 0.173 mm to not reached. 14 of 20 right, from 0.1 mm to 0.8 mm.

Recommendation: none. No height that the workshop can make serves enough volunteers.

The goal is to serve 80% of the volunteers, which takes 1 of 1.
Served means feeling the line 90% of the time, apart from guesses and slips.
The workshop can make 0.5 mm, 0.6 mm, 0.8 mm.
A range is the middle 90% of 1000 resamples of the trials, with seed 1.

Materials, best first
resin: none. The tallest height, 0.8 mm, serves 0 of 1 volunteer.
  Too few reached reliable detection for any height to do. Range 0.396 mm to not reached.

Lowest reliable height for each volunteer in resin
Ann: not served, good answers, but their curve is reliable only above the tallest line that they got right.
  Range 0.396 mm to not reached. 31 of 51 right, from 0.1 mm to 0.8 mm.

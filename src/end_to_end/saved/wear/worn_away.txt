Recommendation: none. No height that the workshop can make serves enough volunteers.

The goal is to serve 80% of the volunteers, which takes 2 of 2.
Served means feeling the line 90% of the time, apart from guesses and slips.
The lines on offer allow for 0.4 mm of wear.
The workshop can make 0.2 mm, 0.4 mm.
A range is the middle 90% of 1000 resamples of the trials, with seed 1.

Materials, best first
resin: none. The tallest height, 0.4 mm, serves 0 of 2 volunteers.
  The goal takes 0.317 mm. Range 0.239 mm to 0.446 mm.

Recommendation: none. No height that the workshop can make serves enough volunteers.
Note: swell paper was tried, but the workshop doesn't make it.
Note: the workshop makes swell-paper, but nobody tried it.

The goal is to serve 80% of the volunteers, which takes 2 of 2.
Served means feeling the line 90% of the time, apart from guesses and slips.
In swell-paper, the workshop can make 0.6 mm.
A range is the middle 90% of 1000 resamples of the trials, with seed 1.

Materials, best first
swell paper: none. The workshop doesn't make it.
  The goal takes 0.467 mm. Range 0.335 mm to 0.705 mm.

Recommendation: none. No height that the workshop can make serves enough volunteers.
Note: brass was tried, but the workshop doesn't make it.

The goal is to serve 80% of the volunteers, which takes 2 of 2.
Served means feeling the line 90% of the time, apart from guesses and slips.
In resin, the workshop can make 0.1 mm.
In swell paper, the workshop can make 0.3 mm, 0.4 mm.
In vinyl, the workshop can make 0.2 mm.
A range is the middle 90% of 1000 resamples of the trials, with seed 1.

Materials, best first
swell paper: none. The tallest height, 0.4 mm, serves 1 of 2 volunteers.
  The goal takes 0.467 mm. Range 0.335 mm to 0.705 mm.
resin: none. The tallest height, 0.1 mm, serves 0 of 2 volunteers.
  The goal takes 0.317 mm. Range 0.239 mm to 0.446 mm.
  Takes a taller line than swell paper in 9% of resamples, and a lower one in 90%.
vinyl: none. The tallest height, 0.2 mm, serves 0 of 2 volunteers.
  The goal takes 0.473 mm. Range 0.378 mm to 0.791 mm.
  Takes a taller line than swell paper in 64% of resamples, and a lower one in 34%.
brass: none. The workshop doesn't make it.
  The goal takes 0.1 mm. Range 0.1 mm to 0.1 mm.
  Takes a taller line than swell paper in 4% of resamples, and a lower one in 95%.

Lowest reliable height for each volunteer in swell paper
Ann: 0.345 mm. Feels 0.221 mm half the time, and slips on 2% of trials.
  Range 0.245 mm to 0.469 mm. 22 of 32 right, from 0.1 mm to 0.8 mm.
Ben: 0.467 mm. Feels 0.278 mm half the time, and slips on 2% of trials.
  Range 0.3 mm to 0.701 mm. 20 of 32 right, from 0.1 mm to 0.8 mm.

Lowest reliable height for each volunteer in resin
Ann: 0.239 mm. Feels 0.153 mm half the time, and slips on 1% of trials.
  Range 0.173 mm to 0.345 mm. 25 of 32 right, from 0.1 mm to 0.8 mm.
Ben: 0.317 mm. Feels 0.197 mm half the time, and slips on 2% of trials.
  Range 0.228 mm to 0.44 mm. 23 of 32 right, from 0.1 mm to 0.8 mm.

Lowest reliable height for each volunteer in vinyl
Ann: 0.467 mm. Feels 0.278 mm half the time, and slips on 2% of trials.
  Range 0.303 mm to 0.694 mm. 20 of 32 right, from 0.1 mm to 0.8 mm.
Ben: 0.473 mm. Feels 0.303 mm half the time, and slips on 2% of trials.
  Range 0.333 mm to 0.712 mm. 19 of 32 right, from 0.1 mm to 0.8 mm.

Lowest reliable height for each volunteer in brass
Ann: 0.1 mm, the lowest that they tried.
  Range 0.1 mm to 0.1 mm. 8 of 8 right, at 0.1 mm.
Ben: 0.1 mm, the lowest that they tried.
  Range 0.1 mm to 0.1 mm. 8 of 8 right, at 0.1 mm.

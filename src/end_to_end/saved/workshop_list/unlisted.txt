Recommendation: 0.5 mm in resin. It serves 2 of 3 volunteers.
That meets the goal in 98% of resamples.
Note: zinc was tried, but the workshop doesn't make it.
Note: the workshop makes acrylic, but nobody tried it.
Warning: Ann missed 6 of 8 trials at 0.8 mm in zinc, a height that counts as serving them.

The goal is to serve 60% of the volunteers, which takes 2 of 3.
Served means feeling the line 90% of the time, apart from guesses and slips.
In acrylic, the workshop can make 0.1 mm.
In resin, the workshop can make 0.25 mm, 0.5 mm.
A range is the middle 90% of 1000 resamples of the trials, with seed 1.

Materials, best first
resin: 0.5 mm, which serves 2 of 3 volunteers.
  That meets the goal in 98% of resamples.
  The goal takes 0.317 mm. Range 0.239 mm to 0.446 mm.
  Counted as not served because they didn't try it: 1.
zinc: none. The workshop doesn't make it.
  The goal takes 0.189 mm. Range 0.155 mm to not reached.
  Counted as not served because they didn't try it: 1.
  Takes a taller line than resin in 17% of resamples, and a lower one in 82%.

Lowest reliable height for each volunteer in resin
Ann: 0.239 mm. Feels 0.153 mm half the time, and slips on 1% of trials.
  Range 0.173 mm to 0.345 mm. 25 of 32 right, from 0.1 mm to 0.8 mm.
Ben: 0.317 mm. Feels 0.197 mm half the time, and slips on 2% of trials.
  Range 0.228 mm to 0.44 mm. 23 of 32 right, from 0.1 mm to 0.8 mm.
Cy: not served, didn't try it.

Lowest reliable height for each volunteer in zinc
Ann: 0.1 mm, the lowest that they tried.
  Range 0.1 mm to not reached. 62 of 68 right, from 0.1 mm to 0.8 mm.
Ben: not served, didn't try it.
Cy: 0.189 mm. Feels 0.133 mm half the time, and slips on 2% of trials.
  Range 0.153 mm to 0.251 mm. 18 of 24 right, from 0.1 mm to 0.4 mm.

Recommendation: none. No height that the workshop can make serves enough volunteers.
Warning: Ann missed 3 of 3 trials at 0.6 mm in resin, a height that counts as serving them.
Warning: Ann missed 3 of 4 trials at 0.8 mm in resin, a height that counts as serving them.
Warning: Bo missed 3 of 3 trials at 0.4 mm in resin, a height that counts as serving them.
Warning: Ann missed 3 of 4 trials at 0.5 mm in paper, a height that counts as serving them.

The goal is to serve 100% of the volunteers, which takes 3 of 3.
Served means feeling the line 90% of the time, apart from guesses and slips.
The workshop can make 0.4 mm, 0.8 mm.
A range is the middle 90% of 100 resamples of the trials, with seed 1.

Materials, best first
resin: none. The tallest height, 0.8 mm, serves 2 of 3 volunteers.
  Too few reached reliable detection for any height to do. Not reached in nearly all resamples.
paper: none. The tallest height, 0.8 mm, serves 1 of 3 volunteers.
  Too few reached reliable detection for any height to do. Not reached in nearly all resamples.
  Counted as not served because they didn't try it: 2.
  Takes a taller line than resin in 0% of resamples, and a lower one in 0%.

Lowest reliable height for each volunteer in resin
Ann: 0.2 mm, the lowest that they tried.
  Range 0.2 mm to not reached. 61 of 67 right, from 0.2 mm to 0.8 mm.
Bo: 0.2 mm, the lowest that they tried.
  Range 0.2 mm to not reached. 40 of 43 right, from 0.2 mm to 0.4 mm.
Cy: not served, never reached reliable detection.
  Not reached in nearly all resamples. 2 of 8 right, at 0.8 mm.

Lowest reliable height for each volunteer in paper
Ann: 0.3 mm, the lowest that they tried.
  Range 0.3 mm to not reached. 41 of 44 right, from 0.3 mm to 0.5 mm.
Bo: not served, didn't try it.
Cy: not served, didn't try it.

Recommendation: 0.2 mm in resin. It serves 1 of 3 volunteers.
That meets the goal in 100% of resamples.

The goal is to serve 33% of the volunteers, which takes 1 of 3.
Served means feeling the line 85% of the time, apart from guesses and slips.
The workshop can make 0.2 mm, 0.6 mm, 0.8 mm.
A range is the middle 90% of 50 resamples of the trials, with seed 7.

Materials, best first
resin: 0.2 mm, which serves 1 of 3 volunteers.
  That meets the goal in 100% of resamples.
  The goal takes 0.2 mm. Range 0.2 mm to 0.2 mm.
wood: 0.6 mm, which serves 1 of 3 volunteers.
  That meets the goal in 64% of resamples. No available height in this material gets to 95%.
  The goal takes 0.6 mm. Range 0.6 mm to not reached.
  Counted as not served because they didn't try it: 2.
  Takes a taller line than resin in 100% of resamples, and a lower one in 0%.
paper: 0.8 mm, which serves 1 of 3 volunteers.
  That meets the goal in 100% of resamples.
  The goal takes 0.8 mm. Range 0.8 mm to 0.8 mm.
  Counted as not served because they didn't try it: 2.
  Takes a taller line than resin in 100% of resamples, and a lower one in 0%.

Lowest reliable height for each volunteer in resin
Ann: 0.2 mm, the lowest that they tried.
  Range 0.2 mm to 0.2 mm. 20 of 20 right, at 0.2 mm.
B�ob: not served, never reached reliable detection.
  Not reached in nearly all resamples. 10 of 20 right, at 1 mm.
Cy: not served, never reached reliable detection.
  Not reached in nearly all resamples. 10 of 20 right, at 1 mm.

Lowest reliable height for each volunteer in wood
Ann: 0.6 mm, the lowest that they tried.
  Range 0.6 mm to not reached. 18 of 20 right, at 0.6 mm.
B�ob: not served, didn't try it.
Cy: not served, didn't try it.

Lowest reliable height for each volunteer in paper
Ann: 0.8 mm, the lowest that they tried.
  Range 0.8 mm to 0.8 mm. 20 of 20 right, at 0.8 mm.
B�ob: not served, didn't try it.
Cy: not served, didn't try it.

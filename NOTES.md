# Notes

## Open questions about the spec
- **What is "reliably"?** The spec gives no number. Here it means feeling the line 90% of the time,
  once lucky guesses and slips are taken out, so that it means the same for any number of tiles.
  `--reliability` changes it.
- **Does a volunteer who never tried a material count in its share?** Here they do, as not served,
  and the report says so. Otherwise a material that only the keenest fingers tried would win. If
  separate groups tried separate materials, give each group its own file.
- **Should uncertainty raise the recommendation?** Here it doesn't: the recommendation comes from
  the trials as they were. The report says how often it held in the resamples, and names a safer
  height when it's shaky.
- **What if two very different curves fit about equally well?** Here the better one gives the
  threshold, however narrowly it wins, and the range and the resamples show the doubt. With a few
  lucky answers on low lines, that can be 0.103 mm where the other curve gives 0.486 mm. Taking the
  taller of two near ties would be more cautious, but needs a limit for "near".
- **Should answers that don't fit the curve count against it?** Here they don't. Someone with 60 of 60
  at 0.1 mm and 2 of 8 at 0.8 mm (four tiles) gets 0.1 mm, so 0.8 mm is said to serve them. The
  report could warn of that, or count them as not served at a height that they clearly failed.
- **Must luck be ruled out at the threshold itself?** Here it's ruled out from some height up, and
  the curve decides the rest. With two tiles, 4 of 4 at 0.1 mm and 20 of 20 at 1 mm give 0.117 mm,
  though one guesser in 16 gets those four. The stricter rule would take more trials on low lines.
- **Do sessions stop at the first long run of right answers?** Here they're taken to have a set
  length. If they don't, more guessers pass (README.md has figures), and the odds should be raised.
- **Does the workshop work finer than 0.001 mm?** Here thresholds are rounded up to that before
  they're compared, so a fitted 0.3172 mm isn't served by 0.3175 mm. Comparing them unrounded would
  mean printing more places.
- **Can the workshop make the same heights in every material?** Here it can.

## Rules that must always hold
1. The recommendation is a height that the workshop can make, or none.
2. At least the chosen share of the volunteers can reliably feel the recommended height, and no
   lower height that the workshop can make would do, in any material. It's none only if no height
   would do.
3. A volunteer who never reached reliable detection counts in the share, as not served.
4. Luck isn't taken for touch: the guessing rate is one in the number of tiles, and is never fitted.
   Answers that fall short of the reliable rate, or that could be luck, give no threshold.
5. Nobody is said to feel a line lower than any that they tried, or to have reached reliable
   detection only at a height above all that they tried.
6. Every trial counts once. A row that can't be understood stops the run, and is never skipped.
7. The same trials and options give the same report, in whatever order the rows come.
8. The resamples are judged by the same options as the estimate.
9. Asking for less reliability never loses a volunteer, or takes a taller line.

## Other rules
- Materials with the same height are ranked by how many volunteers it serves, then by the exact
  height that the share needs, and then by name. Those with no height come last, ranked in the same
  way at the tallest available height.
- A line that's taller than someone's threshold serves them, even if it's taller than any they tried.
- Answers that only tie with the reliable rate fall short of it.
- A high `--reliability` takes many trials. At 99, even 20 right out of 20 may give no threshold.
  The report then says that the answers were good, and the curve is reliable only above them.
- A fitted threshold is rounded up to 0.001 mm, but never past the tallest line that was tried. So is
  the height that's felt half the time.
- Heights in the file are rounded to six places, and must then be above 0, so a trial with no line is
  refused. The workshop's heights are never rounded: one with more than six places is refused.
- Names and column headings ignore case and the spaces around them. The report uses the spelling
  that sorts first.
- `correct` is yes or no, y or n, true or false, or 1 or 0. Empty rows are ignored, even above the
  headings. Any other row needs as many cells as there are headings.
- Cells may be separated by commas, semicolons, tabs or bars, whichever the headings use. The
  decimal mark is always a point.
- A file that names one of the five columns twice is refused. Other columns may share a name.
- A percentage of resamples is rounded down, so 100% means all of them.
- The safer height is looked for only in the same material.
- An option that's given twice is refused.

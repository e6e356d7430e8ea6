# Notes

## Open questions about the spec
None.

## Rules that must always hold
1. Every line that the report offers, as the recommendation, a material's height or a safer choice,
   is one that the workshop makes in that very material, and serves the share after losing `--wear`.
2. No line that's lower than the recommendation, and that the workshop makes, would serve the share
   once worn, in any material. The recommendation is none only if no line would.
3. A volunteer who never reached reliable detection counts in the share, as not served.
4. Luck isn't taken for touch: the guessing rate is one in the number of tiles, and is never fitted.
   Answers that fall short of the reliable rate, or that could be luck, give no threshold.
5. Nobody's threshold is below, or above, every line that they got right in that material. A resample
   goes by the answers that it drew. Nobody is said to feel a line lower than any that they tried.
6. Every trial counts once. A row that can't be understood stops the run, and is never skipped.
7. The same trials and options give the same report, in whatever order either file's rows come.
8. The resamples are judged by the same options as the estimate.
9. Asking for less reliability never loses a volunteer, or takes a taller line.
10. The report warns, just once, whenever someone missed at least 3 and at least half of their trials
    at a height that counts as serving them, and never otherwise. Its counts are those in the file.
11. Answers that don't fit the curve get that warning, and nothing more. It changes no threshold,
    count, resample, recommendation or exit code.
12. The workshop's list never changes who counts in the share, or any threshold, range or resample.
13. Allowing for more wear never gives a lower recommendation, or one where there was none.
14. Wear never changes a threshold, a range or who is warned of.
15. The case of a name changes no figure in the report.
16. A cell that could hide a row stops the run, in either file.

## Other rules
- "Reliably" is 90% of the time by default, apart from guesses and slips.
- Someone who didn't try a material counts in its share, as not served. If separate groups tried
  separate materials, each group needs its own file.
- Uncertainty doesn't raise the recommendation, which comes from the trials as they were.
- Of two curves that nearly tie, the better one gives the threshold, however narrowly it wins.
- Luck is ruled out from some height up, and need not be at the threshold itself.
- Sessions have a length that's set beforehand, and the odds against luck are 100 to 1.
- Answers that pass at a higher reliability pass at a lower one.
- `--heights` applies to every material, and `--workshop` gives each its own heights. Exactly one of
  them is required. The trials and the workshop's list can't both come from standard input.
- Every count of volunteers that a line serves, and every percentage of resamples in which it meets
  the goal, is of that line once worn. A line that's worn down to nothing serves nobody.
- "The goal takes" and "Takes a taller line than" have no wear added. Wear can change the ranking,
  and so which material the others are compared with, and the order of the warnings.
- `--wear` is read like a workshop's height, but may be 0. Zeros after the sixth place are allowed in
  both, and a number too large to hold, which is over 9 million km, is refused.
- The workshop's list is read by the same rules as the trials, and before them. If it's unreadable,
  empty or wrong, even in a material that nobody tried, the exit code is 2. Repeats count once.
- Materials with the same height are ranked by how many volunteers it serves once worn, then by the
  exact height that the share needs, and then by name. Those with no height come next, ranked in the
  same way, each at its own tallest height. Those that the workshop doesn't make come last, ranked by
  the exact height and then by name.
- A material that's only in the trials, or only in the workshop's list, gets a note.
- A line that's taller than someone's threshold serves them, even if it's taller than any they tried.
- Someone whose touch levels off a little below the reliability is served if their answers pass.
- A right answer in place of a miss can make a curve shallower, and so take away a threshold.
- Misses at different heights don't add up to a warning. Nor is there one for a tile that's bad enough
  to cost someone their threshold.
- Materials are compared even if they were tried at different heights.
- There's no note for a volunteer with very few trials, as a mistyped name makes, or for a safer line
  that another seed would change.
- Answers that only tie with the reliable rate fall short of it.
- A high `--reliability` takes many trials. At 99, even 20 right out of 20 may give no threshold.
  The report then says that the answers were good, and the curve is reliable only above them.
- A fitted threshold is rounded up to 0.001 mm before it's compared with any height, but never past
  the tallest line that they got right. The height that's felt half the time is rounded in the same
  way, but never past the threshold. It may be below every line that they got right.
- A threshold at the lowest line that they got right is called "the lowest that they got right" if
  they tried a lower one, and otherwise "the lowest that they tried".
- Heights in the file are rounded to six places, and must then be above 0, so a trial with no line is
  refused. The workshop's heights are never rounded: one with more than six places is refused.
- Names and column headings ignore case and the spaces around them. The report uses the spelling
  that sorts first, which for a tried material is among those in the trials. Case follows Unicode's
  default rules and not Turkish ones, so "Işık" and "IŞIK" are two names.
- Every spelling of a name gets the draws of its lower-case one. Where it has several, they share one
  set of draws: "weiß", "weiss" and "WEISS" all get those of "weiss".
- `correct` is yes or no, y or n, true or false, or 1 or 0. Empty rows are ignored, even above the
  headings. Any other row needs as many cells as there are headings.
- A cell that could hide a row is refused even in an empty row, and before any other mistake in its
  row's cells. A carriage return on its own counts as a line break there.
- Cells may be separated by commas, semicolons, tabs or bars, whichever the headings use. The
  decimal mark is always a point.
- A file that names one of its required columns twice is refused. Other columns may share a name.
- A percentage of resamples is rounded down, so 100% means all of them.
- The safer height is looked for in the same material. Only if the recommended material has none
  does the opening paragraph look in the others, even when one of those has a lower safe line. It
  names the lowest that serves the share and meets the goal in 95% of its material's resamples. A tie
  goes to the better ranked material.
- An option that's given twice is refused.

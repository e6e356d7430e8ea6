# Notes

## Open questions about the spec
None.

## Rules that must always hold
1. Every line that the report offers, as the recommendation, a material's height or a safer choice,
   is one that the workshop makes in that very material, and serves the share after losing `--wear`.
   The recommendation is the lowest such line in any material, and is none only if there's no such line.
2. A volunteer who never reached reliable detection counts in the share, as not served.
3. Luck isn't taken for touch: the guessing rate is one in the number of tiles, and is never fitted.
   Answers that don't beat the reliable rate, or that could be luck, give no threshold.
4. Nobody's threshold is below, or above, every line that they got right in that material. Nobody is
   said to feel a line lower than any that they tried.
5. Every trial counts once. In either file, a row that can't be understood or a cell that could hide a
   row stops the run, and is never skipped.
6. The same trials and options give the same report, in whatever order either file's rows come. The
   case of a name changes no figure in it.
7. A resample is judged by the same options as the estimate, on the answers that it drew.
8. Asking for less reliability never loses a volunteer, or takes a taller line.
9. The report warns, just once, whenever someone missed at least 3 and at least half of their trials
   at a height that counts as serving them, and never otherwise. Its counts are those in the file. A
   warning changes no threshold, count, resample, recommendation or exit code.
10. Neither the workshop's list nor wear changes who counts in the share, who is warned of, or any
    threshold, range or resample.
11. Allowing for more wear never gives a lower recommendation, or one where there was none.

## Other rules
- A fitted threshold is rounded up to 0.001 mm before it's compared with any height. The height that's
  felt half the time is rounded in the same way, but never past the threshold. It may be below every
  line that they got right.
- A threshold at the lowest line that they got right is called "the lowest that they got right" if
  they tried a lower one, and otherwise "the lowest that they tried".
- At `--reliability 99`, even 20 right out of 20 may give no threshold. The report then says that the
  answers were good, and the curve is reliable only above them.
- Materials that tie on height and on how many they serve are ranked by what the goal takes, and then
  by name.
- Warnings go by material, best first, then by volunteer, and then by height, lowest first.
- A percentage of resamples is rounded down, so 100% means all of them.
- Heights in the trials are rounded to six places, and must then be above 0. A workshop's height or a
  `--wear` is refused if it has anything but zeros after the sixth place, or is over 9 million km and
  so too large to hold.
- The workshop's list is read before the trials. If it's empty or wrong, even in a material that nobody
  tried, the exit code is 2.
- Names and column headings ignore case and the spaces around them. The report uses the spelling that
  sorts first, which for a tried material is among those in the trials.
- Every spelling of a name gets the draws of its lower-case one. Where it has several, they share one
  set of draws: "weiß", "weiss" and "WEISS" all get those of "weiss".
- `correct` is yes or no, y or n, true or false, or 1 or 0.
- Cells may be separated by commas, semicolons, tabs or bars, whichever the headings use. The decimal
  mark is always a point.
- Empty rows are ignored, even above the headings. Any other row needs a cell for each heading.
- A cell could hide a row if it has a line break, even a lone carriage return, and at least as many of
  the file's separators as the headings less one. It's refused even in a heading or an empty row, by
  the line where its row starts, and before any other mistake in that row's cells.
- An option that's given twice is refused, and so is a required column that's named twice. Other
  columns may share a name.

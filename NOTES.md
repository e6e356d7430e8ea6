# Notes

## Open questions about the spec
- **What is "reliably"?** The spec gives no number. Here it means feeling the line 90% of the time,
  once lucky guesses and slips are taken out, so that it means the same for any number of tiles.
  `--reliability` changes it.
- **Does a volunteer who never tried a material count in its share?** Here they do, as not served,
  and the report says so. Otherwise a material that only the keenest fingers tried would win. If
  separate groups tried separate materials, give each group its own file.
- **Should uncertainty raise the recommendation?** Here it doesn't: the recommendation comes from
  the trials as they were. The report says how often it held in the resamples, and names a safer
  height when it's shaky.
- **Can the workshop make the same heights in every material?** Here it can.

## Rules that must always hold
1. The recommendation is a height that the workshop can make, or none.
2. At least the chosen share of the volunteers can reliably feel the recommended height, and no
   lower height that the workshop can make would do, in any material. It's none only if no height
   would do.
3. A volunteer who never reached reliable detection counts in the share, as not served.
4. Luck isn't taken for touch: the guessing rate is one in the number of tiles, and is never fitted.
5. Nobody is said to feel a line lower than any that they tried, or to have reached reliable
   detection only at a height above all that they tried.
6. Every trial counts once. A row that can't be understood stops the run, and is never skipped.
7. The same trials and options give the same report, in whatever order the rows come.

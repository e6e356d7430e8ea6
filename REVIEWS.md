# Reviews

## 2027-01-08, at f56a8b8

One bug, which changes the safer line and not the recommendation. None was found in `--wear`.
"The example" below is examples/trials.csv with `--heights 0.2,0.3,0.4,0.5,0.6,0.8 --share 70`.

### Bug: a capital letter in a name changes the safer line

**Input.** The example, with Dana's name in lower case:

    sed s/Dana/dana/ examples/trials.csv | tmp/main - --heights 0.2,0.3,0.4,0.5,0.6,0.8 --share 70

**The right answer** is the same report under either spelling, apart from the name itself. NOTES.md
says that names ignore case, and that the same trials and options give the same report (rule 7).

**What it did.** The report's second line gives another height to order:

| Name | `--wear` | "That meets the goal in…" |
|-|-|-|
| Dana | 0 | 65% of resamples. To get to 95%, use 0.8 mm. |
| dana | 0 | 64% of resamples. To get to 95%, use 0.6 mm. |
| Dana | 0.2 | 65% of resamples. No available height in this material gets to 95%. |
| dana | 0.2 | 64% of resamples. To get to 95%, use 0.8 mm. |

A material's name does it too: "Resin" in just one of the 420 rows turns 65% into 67%.

### For the owner to decide

These aren't counted as bugs, but each could mislead. Ann is the only volunteer, with four tiles.

1. **Should misses at several heights add up to a warning?** Ann gets 40 of 40 at each of 0.1, 0.2 and
   0.3 mm, and 0 of 2 at each of 0.5, 0.6 and 0.8 mm. With `--heights 0.5,0.6,0.8`, the report
   recommends 0.5 mm, "in 100% of resamples", with no warning. She missed every trial on every line
   that's on offer, but the rule takes 3 misses at one height.
2. **Should a wrong answer be able to make someone served?** Ann gets 3, 5, 5, 8 and 10 of 10 at 0.1,
   0.2, 0.3, 0.4 and 0.5 mm. With `--heights 0.5,0.6,0.8`, the answer is none. Add one trial at 0.8 mm,
   which she misses, and it's 0.6 mm, since a line counts as tried even if she never got it right.
   One such miss gave a threshold to 154 of 1,446 simulated volunteers who had none.
3. **Should a volunteer with very few trials get a note?** In the example, "Amra" for "Amara" in the
   first trial makes an eighth volunteer, and 0.4 mm becomes 0.6 mm. The opening shows it only by
   "6 of 8". An invisible zero-width space does the same, and so do the Turkish capitals of i and ı:
   "Işık" and "IŞIK" count as two people, though NOTES.md says that names ignore case.
4. **Should the report say when the safer line is a close call?** Of seeds 1 to 40, 31 give the example
   0.8 mm and 9 give it 0.6 mm. README.md says only that the seed never changes the recommendation.
5. **Should a cell that runs over several lines get a note?** In a hand-typed file with a column of
   notes, a ditto mark (`"`) on two rows running loses the second trial. In the example, the notes
   `"faint` on the 3rd trial and `tile 2"` on the 200th lose 197 trials, and the answer becomes none,
   with exit code 0. That's valid CSV for one long note. A single stray quote is refused.

### What was tried

- 600 random studies, each with a workshop's list and most with wear, against a separate model with
  its own search for the curve. They agreed on all 3,961 sessions' thresholds (to about 0.001 mm plus
  0.4%), and on every height, count, ranking and warning. Safer lines agreed with the printed ranges.
  Shuffling the trials changed nothing, and wear changed no threshold, range or warning.
- Wear that leaves just the height that's needed, a millionth more, nothing of the line, the largest
  number, and numbers that are malformed.
- Links, pipes, a file cut short, a file twice over, the report as input, line endings, separators, a
  byte-order mark, and names that have accents or line breaks or look like headings.
- 6,000 sessions with extreme heights and numbers of tiles, with no panic. 20,000 trials at random
  heights took 3 s, and a million resamples of the example took 28 s.
- Gaps that the owner has settled, such as luck at the threshold itself and a line that's taller than
  any that was tried. They behave as NOTES.md says.

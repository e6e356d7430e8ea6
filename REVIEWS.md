# Reviews

## 2027-01-08, at f56a8b8

One bug, which changes the safer line and not the recommendation. None was found in `--wear`.
"The example" below is examples/trials.csv with `--heights 0.2,0.3,0.4,0.5,0.6,0.8 --share 70`.

### Bug: a capital letter in a name changes the safer line

**Input.** The example, with Dana's name in lower case:

    sed s/Dana/dana/ examples/trials.csv | tmp/main - --heights 0.2,0.3,0.4,0.5,0.6,0.8 --share 70

**The right answer** is the same report under either spelling, apart from the name itself. NOTES.md
says that names ignore case, and that the same trials and options give the same report (rule 7).

**What it did.** The report's second line gives another height to order:

| Name | `--wear` | "That meets the goal in…" |
|-|-|-|
| Dana | 0 | 65% of resamples. To get to 95%, use 0.8 mm. |
| dana | 0 | 64% of resamples. To get to 95%, use 0.6 mm. |
| Dana | 0.2 | 65% of resamples. No available height in this material gets to 95%. |
| dana | 0.2 | 64% of resamples. To get to 95%, use 0.8 mm. |

A material's name does it too: "Resin" in just one of the 420 rows turns 65% into 67%.

### For the owner to decide

These aren't counted as bugs, but each could mislead. Ann is the only volunteer, with four tiles.

1. **Should misses at several heights add up to a warning?** Ann gets 40 of 40 at each of 0.1, 0.2 and
   0.3 mm, and 0 of 2 at each of 0.5, 0.6 and 0.8 mm. With `--heights 0.5,0.6,0.8`, the report
   recommends 0.5 mm, "in 100% of resamples", with no warning. She missed every trial on every line
   that's on offer, but the rule takes 3 misses at one height.
2. **Should a wrong answer be able to make someone served?** Ann gets 3, 5, 5, 8 and 10 of 10 at 0.1,
   0.2, 0.3, 0.4 and 0.5 mm. With `--heights 0.5,0.6,0.8`, the answer is none. Add one trial at 0.8 mm,
   which she misses, and it's 0.6 mm, since a line counts as tried even if she never got it right.
   One such miss gave a threshold to 154 of 1,446 simulated volunteers who had none.
3. **Should a volunteer with very few trials get a note?** In the example, "Amra" for "Amara" in the
   first trial makes an eighth volunteer, and 0.4 mm becomes 0.6 mm. The opening shows it only by
   "6 of 8". An invisible zero-width space does the same, and so do the Turkish capitals of i and ı:
   "Işık" and "IŞIK" count as two people, though NOTES.md says that names ignore case.
4. **Should the report say when the safer line is a close call?** Of seeds 1 to 40, 31 give the example
   0.8 mm and 9 give it 0.6 mm. README.md says only that the seed never changes the recommendation.
5. **Should a cell that runs over several lines get a note?** In a hand-typed file with a column of
   notes, a ditto mark (`"`) on two rows running loses the second trial. In the example, the notes
   `"faint` on the 3rd trial and `tile 2"` on the 200th lose 197 trials, and the answer becomes none,
   with exit code 0. That's valid CSV for one long note. A single stray quote is refused.

### What was tried

- 600 random studies, each with a workshop's list and most with wear, against a separate model with
  its own search for the curve. They agreed on all 3,961 sessions' thresholds (to about 0.001 mm plus
  0.4%), and on every height, count, ranking and warning. Safer lines agreed with the printed ranges.
  Shuffling the trials changed nothing, and wear changed no threshold, range or warning.
- Wear that leaves just the height that's needed, a millionth more, nothing of the line, the largest
  number, and numbers that are malformed.
- Links, pipes, a file cut short, a file twice over, the report as input, line endings, separators, a
  byte-order mark, and names that have accents or line breaks or look like headings.
- 6,000 sessions with extreme heights and numbers of tiles, with no panic. 20,000 trials at random
  heights took 3 s, and a million resamples of the example took 28 s.
- Gaps that the owner has settled, such as luck at the threshold itself and a line that's taller than
  any that was tried. They behave as NOTES.md says.

## 2027-01-08, at b7dcf27

A second review of the same code, which looked mostly at whether the model's answers make sense. It
found one bug: thresholds can come out lower than README.md says. The bug above is still open.

### Bug: a shallow curve's threshold comes out low by more than README.md's "up to a quarter"

**Input.** Volunteers who follow README.md's own curve. Each feels 0.14 mm half the time and 0.6 mm 90%
of the time, and slips on 2% of trials. Each has 30 trials with two tiles, at the example's heights:

    awk -v n=30 -v k=2 -v s=1 'BEGIN {
      print "volunteer,material,height_mm,tiles,correct"; split("0.1 0.2 0.3 0.5 0.8", mm)
      for (v = 1; v <= 1000; v++) for (t = 0; t < n; t++) {
        h = mm[t % 5 + 1]; odds = 9 * (h / 0.6) ^ 1.5; s = s * 16807 % 2147483647
        print "v" v ",resin," h "," k "," (s / 2147483647 < (0.98 * odds + 1 / k) / (odds + 1))
      }
    }' | tmp/main - --heights 0.3,0.4,0.5,0.6,0.8 --share 50

**The right answer** is 0.6 mm for everyone. README.md says that with a few dozen trials, such a
threshold "tends to come out low, by up to a quarter". So the median, which is what "The goal takes"
gives at this share, should be at least 0.45 mm. An owner could well set a margin by that figure.

**What it did.** It recommended 0.4 mm, which "meets the goal in 99% of resamples", and which truly
serves nobody. Further down, it does say that the range (0.35 to 0.382 mm) misses the estimate.

| Tiles (`k`) | Trials (`n`) | "The goal takes" | Low by |
|-|-|-|-|
| 2 | 30 | 0.384 mm | 36% |
| 4 | 30 | 0.415 mm | 31% |
| 4 | 3,000 | 0.58 mm | 3% |

It doesn't take so large a panel. Of 100 panels of 20, with two tiles, 57 were given 0.4 mm or less. At
the default share, 13 were given 0.5 mm. With a shallower curve (1.25 for 1.5), 40 trials on a staircase
and two tiles, the median was low by half, and the ranges held the truth 65% of the time.

### For the owner to decide

These aren't counted as bugs, but each could mislead. Ann is the only volunteer, with four tiles and
`--heights 0.2,0.3,0.4,0.5,0.6,0.8`.

6. **Should one miss be able to lower the recommendation?** Ann gets 20 of 20 at 0.8 mm, and the answer
   is 0.8 mm. Add one trial at 0.1 mm, which she misses, and it's 0.5 mm, and she "feels 0.264 mm half
   the time". She never got a line below 0.8 mm right. The safer line does stay at 0.8 mm.
7. **Should a tile that's bad enough to cost someone their threshold get a warning?** Ann gets 10 of 10
   at each of 0.2, 0.4 and 0.6 mm. With 5 of 10 at 0.8 mm, the answer is 0.2 mm, with a warning. With 4
   of 10 it's none, with no warning, and she "never reached reliable detection". In the example, if
   everyone gets 1 of 6 at 0.8 mm in resin, resin serves nobody and swell paper wins. Nothing points to
   that tile.
8. **Should someone who levels off below the reliability be served so often?** Simulated volunteers
   felt every line just 70% of the time, and never slipped. With 5 trials at each of six heights, 37%
   were served at `--reliability 90` with four tiles, and 52% with two. With 20 at each, it was 9% and
   34%. README.md gives only the rate for those who feel nothing, about 1%.
9. **Should materials be compared when they were tried at different heights?** In resin, Ann gets 6, 17,
   19, 19 and 20 of 20 at 0.1, 0.2, 0.3, 0.5 and 0.8 mm. She tries zinc only at 0.5 and 0.8 mm, and gets
   20 of 20 at each. Zinc "takes a taller line than resin in 100% of resamples", though she did at least
   as well in it wherever she tried both. Only her own line says "the lowest that they tried".
10. **Should a right answer in place of a miss be able to lose a volunteer?** Ann gets 1, 3, 3, 4 and 5
    of 5 at 0.1, 0.2, 0.3, 0.4 and 0.5 mm, and the answer is 0.5 mm. With 2 of 5 at 0.1 mm, it's none.

### What was tried

- Every possible outcome of four kinds of session, 46,319 in all, each compared with having one more
  right answer. There was no panic, and 213 of those changes lost the threshold, as in 10.
- Known curves, from steep to shallow, on even sessions, staircases, narrow spans and just two heights.
  Curves of middling steepness came out within about a tenth, except with two heights.
- 1,500 uneven sessions of up to 300 trials at a height, where no volunteer's range missed the estimate.
  On 300 of them, at every reliability, asking for less never raised a threshold or an end of a range.
- Sessions with no miss, from 1 to 200 trials at a height. They need as many answers as README.md says.
- A misplaced decimal point in each of the example's 420 rows. It moved the answer by one height in 3
  rows when it was ten times too large or too small, and in 21 when it was in micrometers.
- A full disk, closed input and output, a folder, odd file names, `..` after a link, the two files
  swapped, and other ways to write the options. One core gave the same report as four.
- Inch marks, a decimal comma, control characters, rows of odd spaces, and line numbers after a cell of
  several lines. 500 volunteers with a material each took 3 s.

// Resamples the trials, to see how far each threshold could have come out differently.
import fnv
import parallel
import random
import ./curve { Prior }
import ./evidence { Reliability }
import ./panel { Threshold }
import ./threshold
import ./trials { Series, Tally }

// It takes 20 resamples to leave 5% out at each end of a range. The upper limit keeps a mistyped
// number from using up the memory.
pub type Resamples = Int where 20 <= it <= 1_000_000

pub data Plan { resamples: Resamples, seed: Int }

// Draws as many trials as there were, with replacement. They're drawn from the whole series, since
// a staircase may try each height just once, and drawing within heights would then change nothing.
// A height that isn't drawn keeps an empty tally, so that the fit sees the same span of heights.
fn resample(series: Series, edit rng: random.Rng) -> Series {
  claim trials.trial_count(result) == trials.trial_count(series)
  claim result.size == series.size and every i, tally in result {
    tally.height == series[i].height and tally.tiles == series[i].tiles
  }

  var ends = List<Int>(), total = 0
  for tally in series {
    total += tally.right + tally.wrong
    ends.push(total)
  }

  var drawn = series.map(tally => Tally { ..tally, right: 0, wrong: 0 })
  for count in 0..total {
    invariant drawn.sum(tally => tally.right + tally.wrong) == count

    trial = rng.below(total)
    at = ends.partition_point(end => end <= trial)
    if ends[at] - trial <= series[at].right { drawn[at].right += 1 } else { drawn[at].wrong += 1 }
  }

  Series.of(drawn) else panic("it has the same heights as the series")
}

fn resampled_threshold(
  series: Series,
  reliability: Reliability,
  seed: u64,
  index: Int,
) -> Threshold {
  claim before threshold.find(_, used, _, _) { used == reliability }

  var rng = random.stream(seed, index)
  drawn = resample(series, edit rng)

  // If every resample leaned on the same prior, they'd agree on whatever the trials leave open,
  // and the fewer the trials, the more falsely sure the range would be.
  threshold.find(drawn, reliability, Prior.draw(edit rng), :quick).threshold()
}

fn seed_for(seed: Int, label: Str) -> u64 { fnv.hash_64("{seed} {label}") }

// Returns the threshold in each resample. The draws depend only on the seed and on `label`, which
// names the series, so they don't change with the rest of the file or the number of cores.
pub fn thresholds(
  series: Series,
  label: Str,
  reliability: Reliability,
  plan: Plan,
) -> List<Threshold> {
  claim result.size == plan.resamples
  claim every index, found in result {
    found == resampled_threshold(series, reliability, seed_for(plan.seed, label), index)
  }

  seed = seed_for(plan.seed, label)
  parallel.filled_by(plan.resamples, index => resampled_threshold(series, reliability, seed, index))
}

// The middle 90% of the resamples. An end is none if it falls among those with no threshold.
pub data Range { low: Threshold, high: Threshold }

pub fn Range.has(self, estimate: Threshold) -> Bool {
  not panel.is_lower(estimate, @low) and not panel.is_lower(@high, estimate)
}

pub fn range_of(resampled: [Threshold]) -> Range {
  left_out = resampled.size / 20
  Range {
    low: panel.height_serving(resampled, left_out + 1),
    high: panel.height_serving(resampled, resampled.size - left_out),
  }
}

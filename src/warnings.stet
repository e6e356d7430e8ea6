// Finds the lines that someone failed, though their threshold says that those lines serve them.
import ./height { Height }
import ./panel { Threshold }
import ./trials { Series, Tally }

// All of one volunteer's trials on one material at one height, whatever the number of tiles.
pub data Score { height: Height, missed: Size = 0, total: Size = 0 }

const min_misses = 3

fn Score.is_failed(self) -> Bool { @missed >= min_misses and @missed * 2 >= @total }

// Returns a score for each height that was tried, lowest first.
fn scores_of(series: Series) -> List<Score> {
  claim every score in result { is_counted_from(score, series) }
  claim every tally in series {
    any score in result { score.height == tally.height }
  }

  claim is_rising(result)

  var scores = List<Score>()
  for at, tally in series {
    invariant every score in scores { is_counted_from(score, series[..at]) }
    invariant every done in series[..at] {
      any score in scores { score.height == done.height }
    }

    invariant every score in scores { at > 0 and score.height <= series[at - 1].height }
    invariant is_rising(scores)

    if scores.last()?.height != tally.height { scores.push(Score { height: tally.height }) }
    edit latest = scores[scores.size - 1]
    latest.missed += tally.wrong
    latest.total += tally.right + tally.wrong
  }

  scores
}

// Returns the scores to warn of, lowest first.
pub fn failed_lines(series: Series, threshold: Threshold) -> List<Score> {
  claim every height: Height {
    result.any(score => score.height == height) == needs_warning(series, threshold, height)
  }

  claim every score in result { is_counted_from(score, series) }
  claim is_rising(result)

  // A line that someone only guessed at never counts as serving them without a warning.
  claim every height: Height {
    if panel.is_served(threshold, height) and only_guessed(series, height) {
      result.any(score => score.height == height)
    }
  }

  scores_of(series).filter(score => panel.is_served(threshold, score.height) and score.is_failed())
}

// The rule, as README.md gives it.

spec fn wrong_at(tallies: [Tally], height: Height) -> Int {
  tallies.sum(tally => if tally.height == height { tally.wrong } else { 0 })
}

spec fn right_at(tallies: [Tally], height: Height) -> Int {
  tallies.sum(tally => if tally.height == height { tally.right } else { 0 })
}

spec fn needs_warning(tallies: [Tally], threshold: Threshold, height: Height) -> Bool {
  threshold is some(lowest)
    and height >= lowest
    and wrong_at(tallies, height) >= 3
    and wrong_at(tallies, height) >= right_at(tallies, height)
}

spec fn is_counted_from(score: Score, tallies: [Tally]) -> Bool {
  score.missed == wrong_at(tallies, score.height)
    and score.total == score.missed + right_at(tallies, score.height)
}

// The lowest comes first, and no height comes twice.
spec fn is_rising(scores: [Score]) -> Bool {
  every j in 0..scores.size {
    every i in 0..j { scores[i].height < scores[j].height }
  }
}

// The harm, which is worded without the rule: in five trials or more at this height, they did no
// better than guessing.
spec fn only_guessed(tallies: [Tally], height: Height) -> Bool {
  right_at(tallies, height) + wrong_at(tallies, height) >= 5 and every tally in tallies {
    if tally.height == height { tally.right * tally.tiles <= tally.right + tally.wrong }
  }
}

import random
import ./height { Height }
import ./simulated { answers, series_of }

test "answers that only tie with the reliable rate fall short" {
  // With two tiles and a reliability of 50, the rate is 72%. Floats once let this tie pass.
  expect weigh(answers(2, [(0.5, 36, 14)]), 50) == :falls_short
  expect weigh(answers(2, [(0.5, 37, 14)]), 50) == :convincing

  // With three tiles and a reliability of 70, it's 75.8%.
  expect weigh(answers(3, [(0.5, 379, 121)]), 70) == :falls_short
  expect weigh(answers(3, [(0.5, 380, 121)]), 70) == :convincing
}

// The README's rule in plain arithmetic, with no logarithms, for up to 6 tiles.
fn plain_verdict(tallies: [Tally], reliability: Int) -> Verdict {
  for higher in reliability..=99 {
    if plain_verdict_at(tallies, higher) is :convincing { return :convincing }
  }

  plain_verdict_at(tallies, reliability)
}

fn plain_verdict_at(tallies: [Tally], reliability: Int) -> Verdict {
  var verdict = Verdict.falls_short
  for cut in tallies {
    var right = 0, expected = 0, odds = 1.0
    for tally in tallies.filter(tally => tally.height >= cut.height) {
      // These are out of 600,000.
      guess = 600_000 / tally.tiles
      reliable = (564_000 * reliability + guess * (100 - reliability)) / 100
      right += 600_000 * tally.right
      expected += reliable * (tally.right + tally.wrong)
      for _ in 0..tally.right { odds *= F64(reliable) / F64(guess) }
      for _ in 0..tally.wrong { odds *= F64(600_000 - reliable) / F64(600_000 - guess) }
    }

    if right > expected and odds >= 100.0 { return :convincing }
    if right > expected { verdict = :could_be_luck }
  }

  verdict
}

test "the verdict is the one that plain arithmetic gives" {
  heights: List<Height> = [0.1, 0.2, 0.4]
  var rng = random.new(1), seen = [0; 3]
  for _ in 0..20_000 {
    tallies = List.filled_by(rng.between(1, 5), _ => Tally {
      height: heights[rng.below(3)],
      tiles: rng.between(2, 6),
      right: rng.below(12),
      wrong: rng.below(4),
    })

    reliability: Reliability = rng.between(50, 99)
    verdict = weigh(series_of(tallies.sorted_by(tally => tally.height)), reliability)
    expect verdict == plain_verdict(tallies, reliability)
    seen[Int(verdict)] += 1
  }

  expect seen.all(count => count > 1000)
}

// The chance of guessing right just so many times.
fn chance_of_guessing(right: Int, trials: Int, tiles: Tiles) -> F64 {
  var chance = (1.0 - 1.0 / F64(tiles)).powi(trials - right)
  for i in 0..right { chance *= F64(trials - i) / F64(i + 1) / F64(tiles) }
  chance
}

test "of all the ways that a guesser's session can go, at most 1% are convincing" {
  tiles: Tiles = each(2, 3, 10, 200)
  reliability: Reliability = each(50, 90, 99)
  repeats: Size = each(1, 4, 12)
  var credited = 0.0
  for a in 0..=repeats {
    for b in 0..=repeats {
      for c in 0..=repeats {
        counts: List<(Height, Size, Size)> = [
          (0.1, a, repeats - a),
          (0.2, b, repeats - b),
          (0.4, c, repeats - c),
        ]
        if weigh(answers(tiles, counts), reliability) is not :convincing { continue }
        credited += chance_of_guessing(a, repeats, tiles) * chance_of_guessing(b, repeats, tiles)
          * chance_of_guessing(c, repeats, tiles)
      }
    }
  }

  expect credited <= 0.01
  if repeats == 12 { expect credited > 0.0 }
}

// The chance that a guesser is convincing after any of `trials` guesses. That's their chance in a
// session where every trial has its own height, which gives the most heights to judge from.
fn chance_of_ever_convincing(tiles: Tiles, reliability: Reliability, trials: Size) -> F64 {
  var by_right: List<F64> = [1.0], credited = 0.0  // for those who haven't been convincing yet
  for done in 1..=trials {
    var next = List.filled(done + 1, 0.0)
    for right, chance in by_right {
      next[right] += chance * (1.0 - 1.0 / F64(tiles))
      next[right + 1] += chance / F64(tiles)
    }

    for right in 0..=done {
      if weigh(answers(tiles, [(1, right, done - right)]), reliability) is :convincing {
        credited += replace(edit next[right], 0.0)
      }
    }

    by_right = next
  }

  credited
}

test "with a height for each of 100 trials, a guesser is still seldom convincing" {
  tiles: Tiles = each(2, 3, 4, 5, 11)
  (reliability, limit) = each<(Reliability, F64)>((50, 0.0121), (70, 0.01), (90, 0.01))
  expect 0.0 < chance_of_ever_convincing(tiles, reliability, 100) <= limit
}

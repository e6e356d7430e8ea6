// A curve can be drawn through any answers, so this looks at the answers themselves. From some
// height up, they have to be right more often than reliable detection would make them with the
// most slips that are allowed, and too often for luck.
import ./curve
import ./guessing { GuessRate }
import ./trials { Series, Tally, Tiles }

// How often a line must be felt, as a percentage, once lucky guesses and slips are taken out.
// No S-shaped curve gets to 100.
pub type Reliability = Int where 50 <= it <= 99

pub type Verdict = falls_short | could_be_luck | convincing

// Rates of right answers are counted in whole parts, so that rounding can't turn a tie into a pass.
// This many makes them exact for up to 16 tiles.
const parts = 10_000 * 720_720

// How often someone is right if they feel the line just reliably, and slip as often as is allowed.
fn reliable_rate(tiles: Tiles, reliability: Reliability) -> Int {
  claim result == rate_to_beat(tiles, reliability)

  by_touch = parts / 10_000 * reliability * (100 - curve.max_slip_percent)
  by_luck = (parts / 100 * (100 - reliability)).ceil_div(tiles)
  by_touch + by_luck
}

// Detection has to explain the answers this many times better than guessing does. README.md says
// how often someone who only guesses then passes.
const odds_against_luck = 100.0

fn log_odds_of(tally: Tally, reliability: Reliability) -> F64 {
  guess = GuessRate(tally.tiles)
  reliable = curve.chance_right(guess, curve.max_slip, F64(reliability) / 100.0)
  F64(tally.right) * (reliable / guess.chance).ln()
    + F64(tally.wrong) * ((1.0 - reliable) / (1.0 - guess.chance)).ln()
}

// A low reliability explains very good answers poorly. So answers that show a higher one count too.
pub fn weigh(series: Series, reliability: Reliability) -> Verdict {
  claim (result is :falls_short) == not is_good_enough(series, reliability)
  claim (result is :convincing) == is_convincing(series, reliability)

  prove every higher: Reliability {
    if higher >= reliability and is_good_enough(series, higher) {
      is_good_enough(series, reliability)
    }
  } by {
    good_enough_for_less(series, reliability, higher)
  }

  if weigh_at(series, reliability) is :falls_short { return :falls_short }
  for higher in reliability..100 {
    invariant every tried: Reliability {
      if reliability <= tried < higher { not shows(series, tried) }
    }

    if weigh_at(series, higher) is :convincing { return :convincing }
  }

  :could_be_luck
}

// Weighs guessing against feeling the line with just this reliability.
fn weigh_at(series: Series, reliability: Reliability) -> Verdict {
  claim (result is :falls_short) == not is_good_enough(series, reliability)
  claim (result is :convincing) == shows(series, reliability)

  var verdict = Verdict.falls_short, surplus: i128 = 0, log_odds = 0.0
  for at, tally in reverse series {
    invariant surplus == series[at..].sum(each => surplus_of(each, reliability))
    invariant identical(log_odds, total_log_odds(series[at..], reliability))
    invariant (verdict is :could_be_luck)
      == any from in at..series.size { is_good_from(series, from, reliability) }
    invariant every from in at..series.size {
      not (is_good_from(series, from, reliability) and rules_out_luck(series[from..], reliability))
    }

    rate = i128(reliable_rate(tally.tiles, reliability))
    surplus += i128(tally.right) * (parts - rate) - i128(tally.wrong) * rate
    log_odds += log_odds_of(tally, reliability)

    // A height that was tried with different numbers of tiles is judged as a whole.
    if at > 0 and series[at - 1].height == tally.height { continue }
    if surplus > 0 {
      prove is_good_from(series, at, reliability)
      prove identical(log_odds, total_log_odds(series[at..], reliability))
      if log_odds >= odds_against_luck.ln() { return :convincing }
      verdict = :could_be_luck
    }
  }

  verdict
}

// The rules, as README.md gives them. Their numbers are written out again, so that a slip in a
// constant above breaks a proof.

// It's 94% when the line is felt, and one in `tiles` when it isn't, rounded up to a whole part.
spec fn rate_to_beat(tiles: Tiles, reliability: Reliability) -> Int {
  (parts / 100 * (100 - reliability)).ceil_div(tiles) + parts / 10_000 * 94 * reliability
}

spec fn surplus_of(tally: Tally, reliability: Reliability) -> Int {
  tally.right * parts - (tally.right + tally.wrong) * rate_to_beat(tally.tiles, reliability)
}

// Whether `from` is the first tally at its height, and the answers from there up beat the rate.
spec fn is_good_from(tallies: [Tally], from: Int, reliability: Reliability) -> Bool {
  0 <= from < tallies.size
    and (from == 0 or tallies[from - 1].height != tallies[from].height)
    and tallies[from..].sum(each => surplus_of(each, reliability)) > 0
}

spec fn total_log_odds(tallies: [Tally], reliability: Reliability) -> F64 {
  first = tallies.first() else return 0.0
  total_log_odds(tallies[1..], reliability) + log_odds_of(first, reliability)
}

spec fn rules_out_luck(tallies: [Tally], reliability: Reliability) -> Bool {
  total_log_odds(tallies, reliability) >= (100.0).ln()
}

pub spec fn is_good_enough(tallies: [Tally], reliability: Reliability) -> Bool {
  any from in 0..tallies.size { is_good_from(tallies, from, reliability) }
}

spec fn shows(tallies: [Tally], reliability: Reliability) -> Bool {
  any from in 0..tallies.size {
    is_good_from(tallies, from, reliability) and rules_out_luck(tallies[from..], reliability)
  }
}

pub spec fn is_convincing(tallies: [Tally], reliability: Reliability) -> Bool {
  any higher: Reliability { higher >= reliability and shows(tallies, higher) }
}

proof fn good_enough_for_less(tallies: [Tally], less: Reliability, more: Reliability) {
  require less <= more

  claim if is_good_enough(tallies, more) { is_good_enough(tallies, less) }

  prove every tally in tallies { surplus_of(tally, more) <= surplus_of(tally, less) }
}

// Harms, which are worded without the rules above.

// Someone who did no better than guessing at any height is never credited, however many trials
// they had, and nor is someone who did worse at every height than slips can explain.
pub proof fn poor_answers_fall_short(series: Series, reliability: Reliability) {
  require every tally in series {
    tally.right * tally.tiles <= tally.right + tally.wrong
      or tally.right * 10_000 <= (tally.right + tally.wrong) * 94 * reliability
  }

  claim weigh(series, reliability) is :falls_short

  prove every tally in series { surplus_of(tally, reliability) <= 0 }
}

// Someone who never missed the tallest line is never said to have missed too often.
pub proof fn no_miss_is_good_enough(series: Series, from: Size, reliability: Reliability) {
  require from < series.size, from == 0 or series[from - 1].height < series[from].height
  require every tally in series[from..] { tally.right > 0 and tally.wrong == 0 }

  claim weigh(series, reliability) is not :falls_short

  prove every tally in series[from..] { surplus_of(tally, reliability) > 0 }
}

// Asking for less reliability never turns touch into luck, or into too many misses.
pub proof fn asking_less_loses_nobody(series: Series, less: Reliability, more: Reliability) {
  require less <= more

  claim if weigh(series, more) is :convincing { weigh(series, less) is :convincing }
  claim if weigh(series, less) is :falls_short { weigh(series, more) is :falls_short }

  good_enough_for_less(series, less, more)
}

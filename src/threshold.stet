// Turns one volunteer's trials on one material into the lowest height that they feel reliably.
import ./curve { Curve, Prior, Search }
import ./guessing { GuessRate }
import ./height { Height, Millimeters }
import ./panel { Threshold }
import ./trials { Series, Tally }

// How often a line must be felt, as a percentage, once lucky guesses and slips are taken out.
// No S-shaped curve gets to 100.
pub type Reliability = Int where 50 <= it <= 99

// Why a volunteer has no threshold.
pub type Shortfall =
  | not_tried
  | too_many_misses  // Their answers, or their curve, never got to the reliable rate.
  | could_be_luck    // Their answers got there, but in too few trials to rule out guessing.

pub type Finding = reached(Height, Curve) | not_reached(Shortfall)

pub fn Finding.threshold(self) -> Threshold {
  claim (result is none) == (self is :not_reached(_))
  claim if self is :reached(height, _) { result == height }

  match self {
    :reached(height, _) => height
    :not_reached(_) => none
  }
}

// Reliable detection has to explain the answers this many times better than guessing does. By
// Ville's inequality, someone who only guesses then passes at most once in this many sessions.
const odds_against_luck = 100.0

// A curve can be drawn through any answers, so this looks at the answers themselves. From some
// height up, they have to be right more often than reliable detection would make them with the
// most slips that are allowed, and too often for luck. Returns none if they are.
fn shortfall_in(tallies: [Tally], felt: F64) -> Shortfall? {
  var shortfall = Shortfall.too_many_misses, surplus = 0.0, log_odds = 0.0
  for at, tally in reverse tallies {
    guess = GuessRate(tally.tiles)
    reliable = curve.chance_right(guess, curve.max_slip, felt)
    (right, wrong) = (F64(tally.right), F64(tally.wrong))
    surplus += right * (1.0 - reliable) - wrong * reliable
    log_odds += right * (reliable / guess.chance).ln()
      + wrong * ((1.0 - reliable) / (1.0 - guess.chance)).ln()

    // A height that was tried with different numbers of tiles is judged as a whole.
    if at > 0 and tallies[at - 1].height == tally.height { continue }
    if surplus > 0.0 {
      if log_odds >= odds_against_luck.ln() { return none }
      shortfall = :could_be_luck
    }
  }

  shortfall
}

// Rounds a fitted height up to a micrometer, and keeps it among the heights that were tried, since
// the trials say nothing about others. Returns none if it's above them all.
fn within_tried(fitted_mm: F64, lowest: Height, tallest: Height) -> Threshold {
  claim if result is some(height) { min(lowest, tallest) <= height <= tallest }

  fitted = try Millimeters.from_float(fitted_mm, :ceiling)
  if fitted > tallest { return none }
  rounded = fitted.round(3, :ceiling) else tallest
  Height.of(min(max(rounded, lowest), tallest))
}

pub fn find(
  series: Series,
  reliability: Reliability,
  prior: Prior = Prior {},
  search: Search = :thorough,
) -> Finding {
  claim if result is :reached(height, _) {
    series.any(tally => tally.height <= height) and series.any(tally => tally.height >= height)
  }

  felt = F64(reliability) / 100.0
  if shortfall_in(series, felt) is some(shortfall) { return :not_reached(shortfall) }

  fitted = curve.fit(series, prior, search)
  height = within_tried(fitted.height_felt(felt), series[0].height, series[series.size - 1].height)
    else return :not_reached(:too_many_misses)
  :reached(height, fitted)
}

// Turns one volunteer's trials on one material into the lowest height that they feel reliably.
import ./curve { Prior, Search }
import ./evidence { Reliability }
import ./height { Height, Millimeters }
import ./panel { Threshold }
import ./trials { Series, Tally }

// Why a volunteer has no threshold.
pub type Shortfall =
  | not_tried
  | too_many_misses          // Their answers never got to the reliable rate.
  | could_be_luck            // Their answers got there, but in too few trials to rule out luck.
  | curve_needs_taller_line  // Their curve gets there only above every line that they got right.

// What else a volunteer's curve says. Its height is from their lowest line up to their threshold.
pub data Shape { half_felt: Height, slip: F64 }

pub type Finding = reached(Height, Shape) | not_reached(Shortfall)

pub fn Finding.threshold(self) -> Threshold {
  claim (result is none) == (self is :not_reached(_))
  claim if self is :reached(height, _) { result == height }

  match self {
    :reached(height, _) => height
    :not_reached(_) => none
  }
}

// They got a line right that's no taller than this, and one that's no lower.
pub spec fn is_among_right_answers(height: Height, tallies: [Tally]) -> Bool {
  tallies.any(tally => tally.right > 0 and tally.height <= height)
    and tallies.any(tally => tally.right > 0 and tally.height >= height)
}

// Whether `threshold` is the one for a curve that gets to the reliability at `fitted_mm`. It's none
// only if that's above `tallest`. Otherwise it's `lowest` or the fitted height, whichever is
// taller, or under a micrometer more.
spec fn follows_curve(
  threshold: Threshold,
  fitted_mm: F64,
  lowest: Height,
  tallest: Height,
) -> Bool {
  fitted = Millimeters.from_float(fitted_mm, :ceiling) else return threshold is none
  height = threshold else return fitted > tallest
  max(fitted, lowest) <= height <= tallest
    and (height == lowest or height.units - fitted.units < 1000)
}

// Rounds a fitted height up to a micrometer, and keeps it between two lines. Returns none if it's
// above them both.
fn kept_between(fitted_mm: F64, lowest: Height, tallest: Height) -> Threshold {
  claim if result is some(height) { min(lowest, tallest) <= height <= tallest }
  claim if lowest <= tallest { follows_curve(result, fitted_mm, lowest, tallest) }

  fitted = try Millimeters.from_float(fitted_mm, :ceiling)
  if fitted > tallest { return none }
  rounded = fitted.round(3, :ceiling) else tallest
  Height.of(min(max(rounded, lowest), tallest))
}

pub fn find(
  series: Series,
  reliability: Reliability,
  prior: Prior = Prior {},
  search: Search = :thorough,
) -> Finding {
  claim if result is :reached(height, _) { is_among_right_answers(height, series) }

  // The height that's felt half the time may be below every line that they got right.
  claim if result is :reached(height, shape) {
    follows_curve(
      shape.half_felt,
      curve.fit(series, prior, search).height_felt(0.5),
      trials.lowest_tried(series),
      height,
    )
  }

  // Unconvincing answers give no threshold, for one of these two reasons.
  claim (result is :not_reached(:too_many_misses))
    == not evidence.is_good_enough(series, reliability)

  claim (result is :not_reached(:could_be_luck))
    == (evidence.is_good_enough(series, reliability)
      and not evidence.is_convincing(series, reliability))

  // Convincing answers always give a threshold, unless their curve gets there too late.
  claim if evidence.is_convincing(series, reliability) {
    trials.span_got_right(series) is some((low, high))
      and follows_curve(
        result.threshold(),
        curve.fit(series, prior, search).height_felt(F64(reliability) / 100.0),
        low,
        high,
      )
  }

  claim result is not :not_reached(:not_tried)

  match evidence.weigh(series, reliability) {
    :falls_short => return :not_reached(:too_many_misses)
    :could_be_luck => return :not_reached(:could_be_luck)
    :convincing => {}
  }

  (lowest, tallest) =
    trials.span_got_right(series) else panic("convincing answers include a right one")
  fitted = curve.fit(series, prior, search)
  height = kept_between(fitted.height_felt(F64(reliability) / 100.0), lowest, tallest)
    else return :not_reached(:curve_needs_taller_line)
  half_felt = kept_between(fitted.height_felt(0.5), trials.lowest_tried(series), height)
    else panic("a line that's felt reliably is felt at least half the time")
  :reached(height, Shape { half_felt, slip: fitted.slip })
}

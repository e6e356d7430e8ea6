import ./height { Height }
import ./simulated { Person, answers }

test "a resample has as many trials, and each kind in its old proportion on average" {
  series = answers(3, [(0.1, 0, 4), (0.2, 3, 2), (0.4, 1, 0)])
  var rng = random.new(1), totals = [0; 6]
  for _ in 0..5000 {
    drawn = resample(series, edit rng)
    expect trials.trial_count(drawn) == 10
    for i, tally in drawn {
      expect (tally.height, tally.tiles) == (series[i].height, series[i].tiles)
      totals[2 * i] += tally.right
      totals[2 * i + 1] += tally.wrong
    }
  }

  expect totals[0] == 0 and totals[5] == 0
  for i, count in [0, 4, 3, 2, 1, 0] { expect (F64(totals[i]) / 5000.0).is_near(F64(count), 0.08) }
}

test "the draws are repeated by the same seed and label, and by no others" {
  series = answers(3, [(0.1, 4, 6), (0.2, 7, 3), (0.4, 10, 0), (0.8, 10, 0)])
  plan = Plan { resamples: 20, seed: 1 }
  first = thresholds(series, "Ann", 90, plan)
  expect thresholds(series, "Ann", 90, plan) == first
  expect thresholds(series, "Bob", 90, plan) != first
  expect thresholds(series, "Ann", 90, Plan { ..plan, seed: 2 }) != first
}

// The heights 1 to `reached`, and then resamples with no threshold, to make 100.
fn hundred(reached: Int) -> List<Threshold> {
  List.filled_by(100, i => if i < reached {
    Height.of(height.Millimeters(reached - i))
  } else {
    none
  })
}

test "a range leaves out 5% at each end, and resamples with no threshold count as the tallest" {
  expect range_of(hundred(each(95, 100))) == Range { low: 6, high: 95 }
  expect range_of(hundred(each(6, 94))) == Range { low: 6, high: none }
  expect range_of(hundred(5)) == Range { low: none, high: none }
}

test "a range includes its ends" {
  expect Range { low: 1, high: 2 }.has(each<Threshold>(1, 2))
  expect not Range { low: 1, high: 2 }.has(each<Threshold>(0.9, 2.1, none))
  expect Range { low: 1, high: none }.has(none)
}

test "the range holds the true threshold in at least 80% of sessions" {
  var rng = random.new(3), held = 0
  person = Person { half_mm: 0.2, steepness: each(2.5, 3.5, 6.0) }
  repeats: Size = each(10, 40)
  for session in 0..200 {
    series = person.session(3, repeats, edit rng)
    range = range_of(thresholds(series, "", 90, Plan { resamples: 100, seed: session }))
    truth = person.threshold_mm()
    is_below = range.high is some(high) and F64(high) < truth
    if range.low is some(low) and F64(low) <= truth and not is_below { held += 1 }
  }

  expect held >= 160
}

test "a resample's threshold is among the right answers that it drew" {
  var rng = random.new(4), reached = 0
  for index in 0..500 {
    // With a trial or two at each end, a resample often draws no right answer there.
    series = answers(4, [
      (0.1, rng.between(0, 1), 1),
      (0.4, rng.between(5, 20), rng.between(0, 6)),
      (0.5, rng.between(5, 20), 0),
      (0.8, rng.between(0, 1), 1),
    ])
    found = resampled_threshold(series, rng.between(50, 95), 1, index) else continue
    var same_draws = random.stream(1, index)
    got_right = resample(series, edit same_draws).filter(tally => tally.right > 0)
    expect got_right.any(tally => tally.height <= found)
    expect got_right.any(tally => tally.height >= found)
    reached += 1
  }

  expect reached > 300
}

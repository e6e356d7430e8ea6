import random
import ./height { Height }
import ./simulated { Person, answers, ladder, series_of }
import ./trials { Tiles }

fn expect_recovered(person: Person, series: Series) {
  curve = fit(series)
  expect curve.height_felt(0.5).is_near(person.half_mm, 0.001)
  expect curve.height_felt(0.9).is_near(person.threshold_mm(), 0.001)
  expect curve.slip.is_near(person.slip, 0.001)
}

test "plenty of trials give back the true curve, with any number of tiles" {
  person = Person { half_mm: each(0.12, 0.3), steepness: each(2.5, 6.0), slip: each(0.005, 0.05) }
  tiles: Tiles = each(2, 3, 8)
  expect_recovered(person, series_of(ladder.map(height => person.ideal_tally(height, tiles))))
}

test "each trial's guessing rate comes from its own tiles" {
  person = Person { half_mm: 0.25 }
  tallies = ladder.map(height => person.ideal_tally(height, if height < 0.25 { 2 } else { 6 }))
  expect_recovered(person, series_of(tallies))
}

test "the same answers show a keener touch when there are more tiles" {
  counts: List<(Height, Size, Size)> = [(0.1, 10, 10), (0.2, 14, 6), (0.4, 19, 1), (0.8, 20, 0)]
  expect fit(answers(6, counts)).height_felt(0.5) < 0.14
  expect fit(answers(2, counts)).height_felt(0.5) > 0.19
}

test "a slip on the tallest line barely moves the curve" {
  lower: List<(Height, Size, Size)> = [(0.1, 5, 15), (0.2, 13, 7), (0.4, 20, 0), (0.8, 20, 0)]
  careful = fit(answers(4, lower + [(1.6, 20, 0)]))
  slipped = fit(answers(4, lower + [(1.6, 19, 1)]))
  expect slipped.slip > careful.slip
  expect (slipped.height_felt(0.9) / careful.height_felt(0.9)).is_near(1.0, 0.02)
}

test "one lucky answer on a low line doesn't drag the curve down to it" {
  expect fit(answers(2, [(0.1, 1, 0), (1, 20, 0)])).height_felt(0.9) > 0.5
}

// The best score on a fine grid, which no local peak can mislead.
fn best_on_grid(objective: Objective) -> F64 {
  var best = -F64.infinity()
  for midpoint in -35..10 {
    for spread in -10..3 {
      for slip in -1..3 {
        score = objective.score([F64(midpoint) / 10.0, F64(spread) / 4.0, F64(slip)])
        if score > best { best = score }
      }
    }
  }

  best
}

fn draw_person(edit rng: random.Rng) -> Person {
  Person { half_mm: 0.04 * (3.5 * rng.float()).exp(), steepness: 1.0 + 7.0 * rng.float() }
}

test "the search does as well as trying every curve on a grid" {
  var rng = random.new(1)
  for _ in 0..300 {
    person = draw_person(edit rng)
    objective = Objective(person.session(rng.between(2, 5), rng.between(1, 30), edit rng), Prior {})
    best = best_on_grid(objective)
    for search in Search.all { expect objective.peak(search).score >= best - 0.01 }
  }
}

// The best peak that a climb gets to from anywhere on a coarse grid. It's wider than the fine one,
// since a resample's prior can put a peak far from the heights that were tried.
fn best_climb(objective: Objective) -> F64 {
  var best = -F64.infinity()
  for midpoint in -8..5 {
    for spread in -3..1 {
      start = objective.candidate([F64(midpoint) / 2.0, F64(spread), 0.0])
      best = max(best, (objective.climb(start) else start).score)
    }
  }

  best
}

fn draw_uneven(distracted: F64, edit rng: random.Rng) -> Series {
  draw_person(edit rng).uneven_session(rng.between(2, 5), distracted, edit rng)
}

test "on uneven sessions, the search does as well as a grid, and as climbing from all over" {
  set_time_limit(120s)
  var rng = random.new(1)
  distracted = each(0.0, 0.3)
  has_moved_prior = each(false, true)
  for session in 0..1000 {
    series = draw_uneven(distracted, edit rng)
    objective = Objective(series, if has_moved_prior { Prior.draw(edit rng) } else { Prior {} })
    found = objective.peak().score
    expect found >= best_climb(objective) - 0.01
    if session % 10 == 0 { expect found >= best_on_grid(objective) - 0.01 }
  }
}

test "a resample's quick search seldom stops at a lower peak" {
  set_time_limit(120s)
  var rng = random.new(2), misses = 0
  (distracted, allowed) = each((0.0, 2), (0.3, 10))
  for _ in 0..2000 {
    objective = Objective(draw_uneven(distracted, edit rng), Prior.draw(edit rng))
    if objective.peak(:quick).score < objective.peak().score - 0.01 { misses += 1 }
  }

  expect misses <= allowed
}

test "the highest peak is found when it's below the lowest line" {
  series = answers(2, [
    (0.1, 5, 0),
    (0.15, 1, 0),
    (0.2, 1, 0),
    (0.3, 1, 0),
    (0.4, 3, 0),
    (0.5, 16, 4),
    (0.6, 20, 0),
  ])

  // There's a lower peak at 0.486 mm, which scores -16.97.
  search = each(Search.all)
  expect Objective(series, Prior {}).peak(search).score.is_near(-16.74, 0.01)
  expect fit(series, search: search).height_felt(0.9).is_near(0.103, 0.001)
}

test "the highest peak is found when it's a steep curve with many slips" {
  series = answers(5, [
    (0.05, 0, 1),
    (0.1, 3, 15),
    (0.2, 33, 0),
    (0.3, 1, 3),
    (0.45, 1, 4),
    (0.7, 28, 2),
    (1, 15, 1),
  ])

  // A shallow curve has a lower peak, which scores -49.14.
  expect Objective(series, Prior { shift: [-1.091, 0.713, -0.1] })
    .peak().score
    .is_near(-47.43, 0.01)
}

test "the highest peak is found when a resample's prior puts it far above the tallest line" {
  prior = Prior { shift: [2.5, -1.5, 0.0] }
  objective = Objective(answers(2, [(0.1, 5, 5), (0.2, 8, 2)]), prior)
  expect objective.peak(each(Search.all)).score >= objective.score(objective.prior_center)
}

test "any answers at all give a valid curve" (
  first: (Height, Tiles, u32, u32),
  rest: List<(Height, Tiles, u32, u32)>,
) {
  tallies =
    (rest + [first]).map(((height, tiles, right, wrong)) => Tally { height, tiles, right, wrong })
  expect_valid(fit(series_of(tallies.sorted_by(tally => tally.height)), search: each(Search.all)))
}

fn expect_valid(curve: Curve) {
  expect curve.midpoint.is_finite() and curve.spread.is_finite() and curve.spread > 0.0
  expect 0.0 <= curve.slip <= max_slip
}

test "millions of answers that contradict each other give a valid curve" {
  series = series_of([
    Tally { height: 0.000001, tiles: 2 },
    Tally { height: 0.000017, tiles: 2, wrong: 19_141_739 },
    Tally { height: 0.000079, tiles: 2, right: 397 },
    Tally { height: 11221654708.963020, tiles: 2, wrong: 53_991_915 },
    Tally { height: 18155113117.434134, tiles: 3, wrong: 37_252_296 },
  ])
  expect_valid(fit(series, search: each(Search.all)))
}

// Huge counts make the search take its longest steps. Every climb is looked at, since one that
// goes wrong seldom wins.
test "however lopsided the answers, every climb ends on a valid curve" {
  var rng = random.new(1)
  for _ in 0..300 {
    tallies = List.filled_by(rng.between(2, 5), _ => {
      mm = height.read_rounded("{(20.0 * rng.float() - 10.0).exp()}") else panic("it's a height")
      count: Size = (10).pow(rng.between(0, 9))
      tally = Tally { height: mm, tiles: rng.between(2, 4) }
      if rng.chance(0.5) {
        Tally { ..tally, right: count }
      } else {
        Tally { ..tally, wrong: count }
      }
    })

    objective = Objective(series_of(tallies.sorted_by(tally => tally.height)), Prior.draw(edit rng))
    for start in objective.starts(:thorough) {
      peak = objective.climb(start) else panic("no peak is known")
      expect_valid(curve_at(peak.point))
    }
  }
}

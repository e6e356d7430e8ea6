import random
import ./simulated { Person, answers, guesser, ladder, series_of }
import ./trials { Tally, Tiles }

test "the threshold is where the true curve gets to the chosen reliability, rounded up" {
  person = Person { half_mm: 0.2004 }
  series = series_of(ladder.map(height => person.ideal_tally(height, 3)))
  expect find(series, 50).threshold() == 0.201
  expect find(series, 90).threshold() == 0.376  // 0.2004 * 9 ^ (1 / 3.5) = 0.37544
}

test "someone who never misses is credited with the lowest line that they tried, and no lower" {
  expect find(answers(3, [(0.2, 50, 0), (0.4, 50, 0)]), 90).threshold() == 0.2
}

test "a curve that would get there only above the tallest line isn't extended" {
  expect find(answers(3, [(0.2, 35, 65), (0.4, 55, 45), (0.6, 80, 20)]), 90)
    is :not_reached(:too_many_misses)
  expect find(answers(2, [(0.4, 10, 10), (0.5, 12, 0)]), 90)
    is :not_reached(:curve_needs_taller_line)
}

test "answers that level off below the reliable rate don't pass as slips" {
  series = answers(2, [(0.1, 50, 50), (0.2, 85, 15), (0.4, 85, 15), (0.8, 85, 15), (1.6, 85, 15)])
  expect find(series, 90) is :not_reached(:too_many_misses)
}

test "a short run of right answers could be luck, and fewer tiles need a longer one" {
  expect find(answers(2, [(0.5, each(1..8), 0)]), 90) is :not_reached(:could_be_luck)
  expect find(answers(2, [(0.5, 8, 0)]), 90).threshold() == 0.5
  expect find(answers(4, [(0.5, 3, 0)]), 90) is :not_reached(:could_be_luck)
  expect find(answers(4, [(0.5, 4, 0)]), 90).threshold() == 0.5
}

test "misses with one number of tiles count against hits with another at the same height" {
  series = series_of([
    Tally { height: 0.5, tiles: 2, right: 5, wrong: 5 },
    Tally { height: 0.5, tiles: 4, right: 5 },
  ])
  expect evidence.weigh(series, 90) == :falls_short
}

test "rounding up never passes the tallest line" {
  expect kept_between(0.0622, 0.01, 0.0625) == 0.0625
  expect kept_between(each(0.0626, 1e300, F64.infinity()), 0.01, 0.0625) is none
  expect kept_between(0.0, 0.01, 0.0625) == 0.01
}

test "a line counts as got right with any number of tiles" {
  misses = Tally { height: 0.1, tiles: 2, wrong: 3 }
  tall = Tally { height: 0.8, tiles: 4, right: 20 }
  hit = Tally { height: 0.1, tiles: 4, right: 1 }
  expect find(series_of([misses, tall]), 90).threshold() == 0.8
  expect panel.is_lower(find(series_of([misses, hit, tall]), 90).threshold(), 0.8)
}

test "the height that's felt half the time may be below every right answer" {
  expect find(answers(4, [(0.1, 0, 1), (0.8, 20, 0)]), 90) is :reached(height, shape)
    and height == 0.8
    and shape.half_felt == 0.264
}

test "rounding up doesn't take the height that's felt half the time past the threshold" {
  expect find(answers(4, [(0.0005, 60, 0), (0.8, 0, 1)]), 90) is :reached(height, shape)
    and height == 0.0005
    and shape.half_felt == 0.0005
}

test "someone who only guesses is credited in under 1% of sessions" {
  var rng = random.new(1)
  tiles: Tiles = each(2, 4)
  repeats: Size = each(1, 3, 10)
  reliability: Reliability = each(50, 90)
  var credited = 0
  for _ in 0..2000 {
    if find(guesser.session(tiles, repeats, edit rng), reliability) is :reached(_, _) {
      credited += 1
    }
  }

  expect credited < 20
}

test "sessions of 70 trials find the true threshold on average" {
  var rng = random.new(2), ratios = List<F64>()
  person = Person { half_mm: 0.2, steepness: each(2.5, 3.5, 6.0) }
  for _ in 0..400 {
    if find(person.session(3, 10, edit rng), 90) is :reached(height, _) {
      ratios.push(F64(height) / person.threshold_mm())
    }
  }

  ratios.sort_by(ratio => ratio)
  expect ratios.size >= 360
  expect 0.85 < ratios[ratios.size / 2] < 1.15
}

test "of two peaks, the threshold comes from the higher" {
  series = answers(2, [
    (0.1, 5, 0),
    (0.15, 1, 0),
    (0.2, 1, 0),
    (0.3, 1, 0),
    (0.4, 3, 0),
    (0.5, 16, 4),
    (0.6, 20, 0),
  ])
  expect find(series, 90).threshold() == 0.103
}

// The claims can't say this, since they take the fitted curve as it comes.
test "someone who never misses in plenty of trials is always served" {
  tiles: Tiles = each(2, 3, 8)
  (reliability, right) =
    each<(Reliability, Size)>((50, 20), (75, 20), (90, 20), (95, 20), (99, 200))
  tried = ladder.last_items(each(1, 2, 7))
  series = series_of(tried.map(height => Tally { height, tiles, right }))
  expect find(series, reliability) is :reached(_, _)
}

test "twenty right answers rule out luck, but can't show that a line is felt 99% of the time" {
  series = answers(2, [(1, 20, 0)])
  expect evidence.weigh(series, 99) == :convincing
  expect find(series, 99) is :not_reached(:curve_needs_taller_line)
}

test "asking for less reliability never takes a taller line, or loses a threshold" {
  var rng = random.new(3), served = 0
  for _ in 0..200 {
    person = Person { half_mm: 0.04 + 0.6 * rng.float(), steepness: 1.0 + 7.0 * rng.float() }
    series = person.session(rng.between(2, 6), rng.between(1, 8), edit rng)
    asked: List<Reliability> = [50, 60, 75, 89, 90, 95, 99]
    found = asked.map(reliability => find(series, reliability).threshold())
    for i in 1..found.size { expect not panel.is_lower(found[i], found[i - 1]) }
    if found[0] is not none { served += 1 }
  }

  expect served > 100
}

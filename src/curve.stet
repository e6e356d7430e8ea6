// Fits an S-shaped success curve to one volunteer's trials on one material:
//
//     chance of a right answer = guess + (1 - guess - slip) * chance of feeling the line
//
// The chance of feeling the line is logistic in the logarithm of its height.
import random
import ./guessing { GuessRate }
import ./trials { Series, Tally }

// The usual limit in psychophysics. With no limit, failing to feel a line could pass for slipping.
pub const max_slip_percent = 6
pub const max_slip = F64(max_slip_percent) / 100.0

// `midpoint` is the logarithm of the height, in millimeters, that's felt half the time. `spread` is
// on the same scale, and is larger for a shallower curve. `slip` is the chance of a wrong answer
// when the line is plain to feel.
pub data Curve { midpoint: F64, spread: F64, slip: F64 }

pub fn chance_right(guess: GuessRate, slip: F64, felt: F64) -> F64 {
  // Someone who feels nothing is right as often as a guess, whatever their curve.
  claim if felt == 0.0 and 0.0 <= slip <= max_slip { result == guess.chance }

  // Someone who always feels the line is wrong only when they slip.
  claim if felt == 1.0 and 0.0 <= slip <= max_slip { (result - (1.0 - slip)).abs() <= 1e-12 }

  guess.chance + (1.0 - guess.chance - slip) * felt
}

fn logistic(x: F64) -> F64 { 1.0 / (1.0 + (-x).exp()) }

// The height, in millimeters, at which the line is felt with this chance.
pub fn Curve.height_felt(self, chance: F64) -> F64 {
  (@midpoint + @spread * (chance / (1.0 - chance)).ln()).exp()
}

// A curve's midpoint, spread and slip, on scales where any three numbers make a valid curve.
type Point = [F64; 3]

fn curve_at(point: Point) -> Curve {
  Curve { midpoint: point[0], spread: point[1].exp(), slip: max_slip * logistic(point[2]) }
}

// A few dozen trials often fit a sheer step best, or fit many curves equally well. So a weak normal
// prior settles what they leave open. It prefers a spread near 0.3, slips near 2%, and a midpoint
// near the tallest line that was tried, so that a lack of evidence never reads as a keen touch.
const typical_spread = 0.3
const typical_slip = 0.02
const prior_deviations: Point = [1.5, 0.6, 1.5]

// How far the prior's center is moved from those values, in its own deviations.
pub data Prior { shift: [F64; 3] = [0.0; 3] }

// Another center that's as plausible as the usual one.
pub fn Prior.draw(edit rng: random.Rng) -> Prior {
  Prior { shift: [rng.normal(), rng.normal(), rng.normal()] }
}

fn Prior.center(self, tallest: F64) -> Point {
  var center = [tallest, typical_spread.ln(), (typical_slip / (max_slip - typical_slip)).ln()]
  for i in 0..3 { center[i] += @shift[i] * prior_deviations[i] }
  center
}

// A tally in the form that the search uses.
data Level { log_height: F64, guess: GuessRate, right: F64, wrong: F64 }

fn level_of(tally: Tally) -> Level {
  claim result.guess.tiles == tally.tiles

  Level {
    log_height: F64(tally.height).ln(),
    guess: GuessRate(tally.tiles),
    right: F64(tally.right),
    wrong: F64(tally.wrong),
  }
}

// What a fit maximizes: the likelihood of the trials, times the prior.
type Objective { levels: List<Level>, lowest: F64, tallest: F64, prior_center: Point }

fn Objective.new(series: Series, prior: Prior) -> Objective {
  // The fit uses every tally that has a trial, with the guessing rate of its own tiles.
  claim result.levels.map(level => level.guess.tiles)
    == series.filter(tally => F64(tally.right) + F64(tally.wrong) > 0.0).map(tally => tally.tiles)

  levels = series.map(level_of)
  tallest = levels[levels.size - 1].log_height
  Objective {
    levels: levels.filter(level => level.right + level.wrong > 0.0),
    lowest: levels[0].log_height,
    tallest,
    prior_center: prior.center(tallest),
  }
}

// The objective's logarithm. Higher is better.
fn Objective.score(self, point: Point) -> F64 {
  curve = curve_at(point)
  var score = 0.0
  for i in 0..3 {
    score -= 0.5 * ((point[i] - @prior_center[i]) / prior_deviations[i]).powi(2)
  }

  for level in @levels {
    felt = logistic((level.log_height - curve.midpoint) / curve.spread)
    chance = chance_right(level.guess, curve.slip, felt)
    if level.right > 0.0 { score += level.right * chance.ln() }
    if level.wrong > 0.0 { score += level.wrong * (1.0 - chance).ln() }
  }

  score
}

// The step that Fisher scoring proposes: the score's gradient, divided by its expected curvature.
fn Objective.step(self, point: Point) -> Point {
  curve = curve_at(point)
  var gradient = [0.0; 3], curvature = [[0.0; 3]; 3]
  for i in 0..3 {
    curvature[i][i] = 1.0 / prior_deviations[i].powi(2)
    gradient[i] = (@prior_center[i] - point[i]) * curvature[i][i]
  }

  for level in @levels {
    distance = (level.log_height - curve.midpoint) / curve.spread
    felt = logistic(distance)
    chance = chance_right(level.guess, curve.slip, felt)
    steepness = (1.0 - level.guess.chance - curve.slip) * felt * (1.0 - felt)

    // How the chance of a right answer changes with each of the point's numbers.
    slopes = [
      -steepness / curve.spread,
      -steepness * distance,
      -felt * curve.slip * (1.0 - curve.slip / max_slip),
    ]

    pull = level.right / chance - level.wrong / (1.0 - chance)
    weight = (level.right + level.wrong) / (chance * (1.0 - chance))
    for i in 0..3 {
      gradient[i] += pull * slopes[i]
      for j in 0..3 { curvature[i][j] += weight * slopes[i] * slopes[j] }
    }
  }

  solve(curvature, gradient)
}

// Gaussian elimination. The prior makes the matrix positive definite, so it needs no pivoting.
fn solve(take matrix: [[F64; 3]; 3], take values: Point) -> Point {
  for pivot in 0..3 {
    for row in pivot + 1..3 {
      factor = matrix[row][pivot] / matrix[pivot][pivot]
      for column in pivot..3 { matrix[row][column] -= factor * matrix[pivot][column] }
      values[row] -= factor * values[pivot]
    }
  }

  for row in reverse 0..3 {
    for column in row + 1..3 { values[row] -= matrix[row][column] * values[column] }
    values[row] /= matrix[row][row]
  }

  values
}

data Candidate { point: Point, score: F64 }

fn Objective.candidate(self, point: Point) -> Candidate {
  Candidate { point, score: @score(point) }
}

const max_steps = 200
const max_halvings = 20
const negligible_gain = 1e-6

// A long step can leap to a spread that rounds to 0 or infinity, and no step leads back from there.
// Short of that, the prior draws the climb back.
const max_log_spread = 100.0

// Takes a step uphill, halving it until it's an improvement. Returns none at a peak.
fn Objective.improve(self, from: Candidate) -> Candidate? {
  step = @step(from.point)
  var length = 1.0
  for _ in 0..max_halvings {
    var point = from.point
    for i in 0..3 { point[i] += length * step[i] }
    next = @candidate(point)
    if next.score > from.score and point[1].abs() <= max_log_spread { return next }
    length /= 2.0
  }

  none
}

// Whether a climb is just below a peak that was already found, and so would end there too.
fn Candidate.leads_to(self, peak: Candidate) -> Bool {
  near = 0.3
  @score <= peak.score
    and (@point[1] - peak.point[1]).abs() < near
    and (@point[0] - peak.point[0]).abs() < near * peak.point[1].exp()
}

// Returns the peak above `start`, or none if it's one of those that are `known`.
fn Objective.climb(self, start: Candidate, known: [Candidate] = []) -> Candidate? {
  var best = start
  for _ in 0..max_steps {
    if known.any(peak => best.leads_to(peak)) { return none }
    next = @improve(best) else break
    gain = next.score - best.score
    best = next
    if gain < negligible_gain { break }
  }

  best
}

// How far apart a scan's midpoints are, and how far it goes past the heights tried, in spreads.
const scan_stride = 3.0
const max_scan_steps = 100

// Curves whose spread is `factor` times the prior's, and whose midpoints run from below the heights
// that were tried to above them.
fn Objective.scan(self, factor: F64) -> List<Candidate> {
  log_spread = @prior_center[1] + factor.ln()
  stride = scan_stride * log_spread.exp()
  (first, last) = (@lowest - stride, @tallest + stride)
  steps = ((last - first) / stride).ceil().to_int_clamped(1, max_scan_steps)
  List.filled_by(steps + 1, i => {
    @candidate([first + (last - first) * F64(i) / F64(steps), log_spread, @prior_center[2]])
  })
}

fn better_than_neighbors(scan: [Candidate]) -> List<Candidate> {
  var kept = List<Candidate>()
  for i, candidate in scan {
    if i > 0 and scan[i - 1].score > candidate.score { continue }
    if i + 1 < scan.size and scan[i + 1].score >= candidate.score { continue }
    kept.push(candidate)
  }

  kept
}

// The recommendation rests on one fit for each series, which can afford to be thorough. Each of its
// resamples needs a fit too, and a rare lower peak among those hardly moves a range.
pub type Search = thorough | quick

// A miss on a tall line may be a slip on a steep curve, or a sign of a shallow one, and right
// answers on low lines may be touch or luck. Each reading can have its own peak, and the start that
// scores best needn't lead to the highest.
fn Objective.starts(self, search: Search) -> List<Candidate> {
  var starts = match search {
    :thorough => [0.16, 0.4, 1.0, 2.5].flat_map(factor => @scan(factor))
    :quick => [0.4, 2.5].flat_map(factor => better_than_neighbors(@scan(factor)))
  }

  // If every right answer was luck, there's a peak at the prior's center, which a resample can move
  // far above the scans.
  if @prior_center[0] > @tallest { starts.push(@candidate(@prior_center)) }

  starts
}

fn Objective.peak(self, search: Search = :thorough) -> Candidate {
  var peaks = List<Candidate>()
  for start in @starts(search) {
    climbed = match search {
      :thorough => @climb(start)
      :quick => @climb(start, known: peaks)
    }

    if climbed is some(peak) { peaks.push(peak) }
  }

  peaks.max_by(peak => peak.score) else panic("the first climb always finds a peak")
}

pub fn fit(series: Series, prior: Prior = Prior {}, search: Search = :thorough) -> Curve {
  curve_at(Objective(series, prior).peak(search).point)
}

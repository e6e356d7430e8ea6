// The trials and the heights that tests of several subjects share.
import random
import /src/analysis
import /src/bootstrap
import /src/height { Height }
import /src/simulated { Person, answers }
import /src/test_files { rows_answering, trials_header }
import /src/trials
import /src/uncertainty

pub const tenths = "0.2,0.3,0.4,0.5,0.6,0.7,0.8,0.9,1"
pub const six_heights = "0.2,0.3,0.4,0.5,0.6,0.8"

pub fn from_tenths(count: Int) -> F64 { F64(count) / 10.0 }

// Eight trials with four tiles at each height from 0.1 mm up, of which so many were right.
pub fn out_of_eight(volunteer: Str, material: Str, right: [Size]) -> Text {
  tried: List<Height> = [0.1, 0.2, 0.4, 0.8]
  var counts = List<(Height, Size, Size)>()
  for i, count in right { counts.push((tried[i], count, 8 - count)) }
  rows_answering(volunteer, material, answers(4, counts))
}

// Ann's answers fall just short of a threshold, so she has one in some resamples.
pub const nearly_served_rows =
  rows_answering("Ann", "resin", answers(4, [(0.1, 1, 4), (0.2, 5, 0), (0.4, 4, 1), (0.8, 4, 1)]))

// A rare seed, with which she has one in at least 19 of 20 resamples. If the draws change, this
// prints another:
//
//     stet eval src/end_to_end/studies.tests 'next_lucky_seed(from: 0)' --for 5m
pub const lucky_seed = 69996

fn next_lucky_seed(from: Int) -> Int {
  study = trials.read_study(trials_header + nearly_served_rows)
  goal = analysis.Goal { share: 100, reliability: 90, wear: 0 }
  var plan = bootstrap.Plan { resamples: 20, seed: from }
  loop {
    measured = uncertainty.measure(study.volunteers, study.materials[0], goal, plan)
    if measured.needed.count(needed => needed is not none) >= 19 { return plan.seed }
    plan.seed += 1
  }
}

expect next_lucky_seed(from: lucky_seed) == lucky_seed

// Ann and Ben's trials in three materials. Each is followed by its paragraph of the report, which
// no list or wear changes.
pub const resin_rows =
  out_of_eight("Ann", "resin", [2, 7, 8, 8]) + out_of_eight("Ben", "resin", [2, 5, 8, 8])

pub const resin_results = """

  Lowest reliable height for each volunteer in resin
  Ann: 0.239 mm. Feels 0.153 mm half the time, and slips on 1% of trials.
    Range 0.173 mm to 0.345 mm. 25 of 32 right, from 0.1 mm to 0.8 mm.
  Ben: 0.317 mm. Feels 0.197 mm half the time, and slips on 2% of trials.
    Range 0.228 mm to 0.44 mm. 23 of 32 right, from 0.1 mm to 0.8 mm.

  """

pub const paper_rows = out_of_eight("Ann", "swell paper", [2, 4, 8, 8])
  + out_of_eight("Ben", "swell paper", [2, 3, 7, 8])

pub const paper_results = """

  Lowest reliable height for each volunteer in swell paper
  Ann: 0.345 mm. Feels 0.221 mm half the time, and slips on 2% of trials.
    Range 0.245 mm to 0.469 mm. 22 of 32 right, from 0.1 mm to 0.8 mm.
  Ben: 0.467 mm. Feels 0.278 mm half the time, and slips on 2% of trials.
    Range 0.3 mm to 0.701 mm. 20 of 32 right, from 0.1 mm to 0.8 mm.

  """

pub const vinyl_rows =
  out_of_eight("Ann", "vinyl", [2, 3, 7, 8]) + out_of_eight("Ben", "vinyl", [2, 2, 7, 8])

pub const vinyl_results = """

  Lowest reliable height for each volunteer in vinyl
  Ann: 0.467 mm. Feels 0.278 mm half the time, and slips on 2% of trials.
    Range 0.303 mm to 0.694 mm. 20 of 32 right, from 0.1 mm to 0.8 mm.
  Ben: 0.473 mm. Feels 0.303 mm half the time, and slips on 2% of trials.
    Range 0.333 mm to 0.712 mm. 19 of 32 right, from 0.1 mm to 0.8 mm.

  """

// Random sessions for Ann and Ben, in each material.
pub fn drawn_study(materials: [Text], edit rng: random.Rng) -> Text {
  var study: Text = trials_header
  for material in materials {
    for name in ["Ann", "Ben"] {
      person = Person { half_mm: 0.1 + 0.15 * rng.float() }
      study.add(rows_answering(name, material, person.session(4, rng.between(3, 8), edit rng)))
    }
  }

  study
}

pub const example: Str = embed "../../examples/trials.csv"

// Judges each material on the whole panel, and ranks them.
import parallel
import ./evidence { Reliability }
import ./height { Height, Wear }
import ./panel { Share, Threshold, is_lower }
import ./threshold { Finding }
import ./trials { Material, Series, Study }
import ./workshop { Workshop }

pub data Goal { share: Share, reliability: Reliability, wear: Wear }

pub data Outcome {
  material: Material,
  findings: List<Finding>,  // one for each volunteer in the study
  available: List<Height>,  // what the workshop makes in this material, which may be nothing
  height: Height?,          // the lowest available height that serves the share once worn
  served: Size,             // how many that serves, or the tallest available height if there's none
  needed: Threshold,        // the height that the share needs to feel, whether or not it's made
}

pub fn thresholds_of(findings: [Finding]) -> List<Threshold> {
  findings.map(finding => finding.threshold())
}

// Returns none if the workshop doesn't make the material.
pub fn Outcome.tallest(self) -> Height? {
  claim (result is none) == @available.is_empty()
  claim if result is some(top) {
    @available.has(top) and every other in @available { other <= top }
  }

  @available.max()
}

pub fn Goal.height_needed(self, thresholds: [Threshold]) -> Threshold {
  claim every height: Height {
    panel.is_served(result, height) == panel.serves_share(thresholds, height, @share)
  }

  panel.height_serving(thresholds, panel.quorum(thresholds.size, @share))
}

fn finding_for(tried: Series?, reliability: Reliability) -> Finding {
  series = tried else return :not_reached(:not_tried)
  threshold.find(series, reliability)
}

// The claims here are about one outcome, and those on `rank` are about the whole ranking. Each
// comment begins with the name of the promise in README.md that its claims carry.
fn judge(material: Material, workshop: Workshop, goal: Goal) -> Outcome {
  claim identical(result.material, material)

  // "Thresholds": none is dropped, or found with another reliability or a resample's search. Nor
  // does one depend on the workshop or the wear.
  claim every i, tried in material.series {
    if tried is some(series) {
      result.findings[i].threshold() == threshold.find(series, goal.reliability).threshold()
    }
  }

  // "The height": it's the lowest that would do, and wear never takes it from the share.
  claim is_judged(result, workshop, goal)
  claim result.has_wear_to_spare(goal)

  // "The count": it's the worn line's.
  claim result.served == result.served_once_worn(goal.wear)

  // "What the goal takes": it counts everyone too, and has no wear added.
  claim every height: Height {
    panel.is_served(result.needed, height)
      == panel.serves_share(result.thresholds(), height, goal.share)
  }

  findings = parallel.filled_by(material.series.size, i => {
    finding_for(material.series[i], goal.reliability)
  })

  thresholds = thresholds_of(findings)
  available = workshop.heights_in(material.name)
  height = panel.lowest_serving(thresholds, available, goal.share, goal.wear)
  counted_at = height else available.max()

  // The code counts thresholds and the claims count findings. Saying so keeps the proof quick.
  prove if counted_at is some(line) {
    panel.count_served(thresholds, line - goal.wear)
      == findings.count(finding => finding is :reached(needed, _) and needed <= line - goal.wear)
  }

  Outcome {
    material,
    findings,
    available,
    height,
    served: if counted_at is some(line) {
      panel.count_served(thresholds, line - goal.wear)
    } else {
      0
    },
    needed: goal.height_needed(thresholds),
  }
}

// The lower height wins, then the one that serves more people, then the one with more to spare. A
// material that the workshop doesn't make serves nobody, and loses to any that it does make.
fn Outcome.beats(self, other: Outcome) -> Bool {
  if @available.is_empty() != other.available.is_empty() { return other.available.is_empty() }
  if @height != other.height { return is_lower(@height, other.height) }
  if @served != other.served { return @served > other.served }
  is_lower(@needed, other.needed)
}

// Returns an outcome for each material, best first. The first one's height is the recommendation.
pub fn rank(study: Study, workshop: Workshop, goal: Goal) -> List<Outcome> {
  // "The ranking": it has every tried material, just as `judge` judged it.
  claim result.size == study.materials.size
  claim every material in study.materials {
    any outcome in result { identical(outcome.material, material) }
  }

  claim every outcome in result {
    any material in study.materials { identical(outcome, judge(material, workshop, goal)) }
  }

  claim every i in 1..result.size { result[i].may_follow(result[i - 1]) }

  // "The share": it's of every volunteer in the study.
  claim every outcome in result { outcome.findings.size == study.volunteers.size }

  // "The recommendation": no line that would do is passed over for a taller one, or for none.
  claim every outcome in result {
    every line: Height {
      if outcome.would_do(line, workshop, goal) { result[0].height is some(best) and best <= line }
    }
  }

  var outcomes = study.materials.map(material => judge(material, workshop, goal))
  outcomes.sort_with((a, b) => a.beats(b))
  outcomes
}

// The terms that the claims use.

spec fn Outcome.thresholds(self) -> [Threshold] { @findings.map(finding => finding.threshold()) }

// Only someone who tried the material and gave convincing answers has a threshold, and it's among
// the heights that they got right.
spec fn is_supported(finding: Finding, tried: Series?, reliability: Reliability) -> Bool {
  :reached(height, _) = finding else return true
  series = tried else return false
  evidence.is_convincing(series, reliability) and threshold.is_among_right_answers(height, series)
}

// The outcome is about every volunteer, and its height is the right one for their thresholds,
// among those that the workshop makes in its material.
pub spec fn is_judged(outcome: Outcome, workshop: Workshop, goal: Goal) -> Bool {
  outcome.findings.size == outcome.material.series.size
    and every i, finding in outcome.findings {
      is_supported(finding, outcome.material.series[i], goal.reliability)
    }
    and every line: Height {
      outcome.available.has(line) == workshop.makes(outcome.material.name, line)
    }
    and panel.is_lowest_serving(
      outcome.height,
      outcome.thresholds(),
      outcome.available,
      goal.share,
      goal.wear,
    )
}

// The workshop makes this line in the outcome's very material, and it serves the share once worn.
pub spec fn Outcome.would_do(self, line: Height, workshop: Workshop, goal: Goal) -> Bool {
  workshop.makes(@material.name, line)
    and panel.serves_share(@thresholds(), line - goal.wear, goal.share)
}

// At least the share of the volunteers could lose the wear from the height, and still feel it.
spec fn Outcome.has_wear_to_spare(self, goal: Goal) -> Bool {
  height = @height else return true
  @findings.count(finding => finding is :reached(needed, _) and height - needed >= goal.wear) * 100
    >= @findings.size * goal.share
}

// With no height, this counts at the tallest line. A material that isn't made serves nobody.
spec fn Outcome.served_once_worn(self, wear: Wear) -> Int {
  line = (@height else @tallest()) else return 0
  @findings.count(finding => finding is :reached(needed, _) and needed <= line - wear)
}

// The order is by height, with none last, and then by how many are served. Materials that aren't
// made come after all others, in order of exact need.
spec fn Outcome.may_follow(self, earlier: Outcome) -> Bool {
  not is_lower(@height, earlier.height)
    and (if @height == earlier.height { @served <= earlier.served })
    and if earlier.available.is_empty() {
      @available.is_empty() and not is_lower(@needed, earlier.needed)
    }
}

// "Wear": nothing calls this. It's here for its claim, in which none is above every height.
pub fn more_wear_is_never_lower(study: Study, workshop: Workshop, goal: Goal, more: Wear) -> Bool {
  require more >= goal.wear and study.materials.size > 0

  claim result

  with_less = rank(study, workshop, goal)
  best = rank(study, workshop, Goal { ..goal, wear: more })[0]
  prove any outcome in with_less { identical(outcome.material, best.material) }
  prove every outcome in with_less {
    if identical(outcome.material, best.material) { outcome.thresholds() == best.thresholds() }
  }

  prove if best.height is some(line) {
    any outcome in with_less { outcome.would_do(line, workshop, goal) }
  }

  not is_lower(best.height, with_less[0].height)
}

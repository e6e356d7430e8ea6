// Words the results. They may well be heard through a screen reader, so the answer comes first,
// and each line is whole sentences, with no columns or symbols to keep track of.
import printf
import ./analysis { Goal, Outcome }
import ./height { Height, with_unit }
import ./panel
import ./threshold { Finding, Shortfall }
import ./trials { Series, Study }

// Names come from the file, and mustn't be able to add lines or control the terminal.
fn safe(name: Str) -> Text { printf.replace_control_chars(name) }

fn serves(outcome: Outcome) -> Text {
  "serves {outcome.served} of {outcome.findings.size.with_noun("volunteer", "volunteers")}"
}

fn recommendation(best: Outcome) -> Text {
  height = best.height
    else return "Recommendation: none. No height that the workshop can make serves enough volunteers."

  "Recommendation: {with_unit(height)} in {safe(best.material.name)}. It {serves(best)}."
}

fn goal_lines(goal: Goal, panel_size: Size) -> List<Text> {
  quorum = panel.quorum(panel_size, goal.share)
  [
    "The goal is to serve {goal.share}% of the volunteers, which takes {quorum} of {panel_size}.",
    "Served means feeling the line {goal.reliability}% of the time, apart from guesses and slips.",
    "The workshop can make {goal.available.map(with_unit).join(", ")}.",
  ]
}

fn material_lines(outcome: Outcome, goal: Goal) -> List<Text> {
  name = safe(outcome.material.name)
  var lines = List<Text>()
  lines.push(
    if outcome.height is some(height) {
      "{name}: {with_unit(height)}, which {serves(outcome)}."
    } else {
      "{name}: none. The tallest height, {with_unit(goal.tallest())}, {serves(outcome)}."
    }
  )

  lines.push(
    if outcome.needed is some(needed) {
      "  The goal takes {with_unit(needed)}."
    } else {
      "  Too few volunteers reached reliable detection to meet the goal at any height."
    }
  )

  untried = outcome.material.series.count(series => series is none)
  if untried > 0 {
    lines.push("  Counted as not served because they didn't try it: {untried}.")
  }

  lines
}

table explain(shortfall: Shortfall) -> Str {
  :not_tried       => "didn't try it"
  :too_many_misses => "never reached reliable detection"
  :could_be_luck   => "too few right answers to rule out luck"
}

fn describe_trials(series: Series) -> Text {
  (lowest, tallest) = (series[0].height, series[series.size - 1].height)
  span = if lowest == tallest {
    "at {with_unit(lowest)}"
  } else {
    "from {with_unit(lowest)} to {with_unit(tallest)}"
  }

  "{series.sum(tally => tally.right)} of {trials.trial_count(series)} right, {span}."
}

fn describe_finding(finding: Finding, tried: Series?) -> Text {
  match finding {
    :not_reached(shortfall) => "not served, {explain(shortfall)}."
    :reached(height, _) if tried is some(series) and height == series[0].height => {
      "{with_unit(height)}, the lowest that they tried."
    }
    :reached(height, curve) => {
      "{with_unit(height)}. Feels {curve.height_felt(0.5).to_fixed(3)} mm half the time, "
        + "and slips on {(curve.slip * 100.0).to_fixed(0)}% of trials."
    }
  }
}

fn volunteer_lines(volunteers: [Text], outcome: Outcome) -> List<Text> {
  var lines = List<Text>()
  for i, name in volunteers {
    tried = outcome.material.series[i]
    lines.push("{safe(name)}: {describe_finding(outcome.findings[i], tried)}")
    if tried is some(series) { lines.push("  {describe_trials(series)}") }
  }

  lines
}

// `outcomes` is best first.
pub fn write(study: Study, goal: Goal, outcomes: [Outcome]) -> Text {
  require outcomes.size > 0

  var lines: List<Text> = [recommendation(outcomes[0]), ""]
  lines.append(goal_lines(goal, study.volunteers.size))
  lines.extend(["", "Materials, best first"])
  for outcome in outcomes { lines.append(material_lines(outcome, goal)) }

  for outcome in outcomes {
    lines.extend(["", "Lowest reliable height for each volunteer in {safe(outcome.material.name)}"])
    lines.append(volunteer_lines(study.volunteers, outcome))
  }

  lines.join("\n") + "\n"
}

// Words the results. They may well be heard through a screen reader, so the answer comes first,
// and each line is whole sentences, with no columns or symbols to keep track of.
import printf
import ./analysis { Goal, Outcome }
import ./bootstrap { Plan, Range }
import ./height { Height, Wear, with_unit }
import ./names { Name }
import ./panel
import ./section { Section, lowest_safe_line }
import ./threshold { Finding, Shape, Shortfall }
import ./trials { Series, Study }
import ./uncertainty { safe_percent }
import ./warnings { Score }
import ./workshop { Workshop }

// Names come from the file, and mustn't be able to add lines or control the terminal.
fn printable(name: Name) -> Text { printf.replace_control_chars(name.spelling) }

fn serves(outcome: Outcome) -> Text {
  "serves {outcome.served} of {outcome.findings.size.with_noun("volunteer", "volunteers")}"
}

fn recommendation(best: Outcome) -> Text {
  height = best.height
    else return "Recommendation: none. No height that the workshop can make serves enough volunteers."

  "Recommendation: {with_unit(height)} in {printable(best.material.name)}. It {serves(best)}."
}

fn how_often_met(height: Height, wear: Wear, section: Section) -> Text {
  "That meets the goal in {section.uncertainty.percent_meeting_goal(height, wear)}% of resamples."
}

const no_safe_height = "No available height in this material gets to {safe_percent}%"

fn describe_confidence(height: Height, wear: Wear, section: Section) -> Text {
  met = how_often_met(height, wear, section)
  safe = section.safe_height(wear) else return "{met} {no_safe_height}."
  if safe == height { met } else { "{met} To get to {safe_percent}%, use {with_unit(safe)}." }
}

// Only the opening paragraph looks for a safe line in the other materials.
fn opening_confidence(height: Height, wear: Wear, best: Section, others: [Section]) -> Text {
  if best.safe_height(wear) is none and lowest_safe_line(others, wear) is some(line) {
    material = printable(others[line.place].outcome.material.name)
    return "{how_often_met(height, wear, best)} {no_safe_height}, "
      + "but {with_unit(line.height)} in {material} does."
  }

  describe_confidence(height, wear, best)
}

// A material that's in only one of the two files may be misspelled there.
fn note_lines(study: Study, workshop: Workshop) -> List<Text> {
  :listed(listings) = workshop else return []
  tried = study.material_names()
  var lines = List<Text>()
  for key, name in tried {
    if not listings.has(key) {
      lines.push("Note: {printable(name)} was tried, but the workshop doesn't make it.")
    }
  }

  for key, listing in listings {
    if not tried.has(key) {
      lines.push("Note: the workshop makes {printable(listing.material)}, but nobody tried it.")
    }
  }

  lines
}

fn warning(volunteer: Name, material: Name, score: Score) -> Text {
  "Warning: {printable(volunteer)} missed {score.missed} of {score.total} trials "
    + "at {with_unit(score.height)} in {printable(material)}, a height that counts as serving them."
}

fn warning_lines(volunteers: [Name], outcome: Outcome) -> List<Text> {
  var lines = List<Text>()
  for i, name in volunteers {
    series = outcome.material.series[i] else continue
    for score in warnings.failed_lines(series, outcome.findings[i].threshold()) {
      lines.push(warning(name, outcome.material.name, score))
    }
  }

  lines
}

fn describe_range(range: Range) -> Text {
  low = range.low else return "Not reached in nearly all resamples."
  high = range.high else return "Range {with_unit(low)} to not reached."
  "Range {with_unit(low)} to {with_unit(high)}."
}

fn list_heights(heights: [Height]) -> Text { heights.map(with_unit).join(", ") }

fn workshop_lines(study: Study, workshop: Workshop) -> List<Text> {
  match workshop {
    :any_material(heights) => ["The workshop can make {list_heights(heights)}."]
    :listed(listings) => {
      tried = study.material_names()
      listings.map((key, listing) => {
        name = tried.get(key) else listing.material
        "In {printable(name)}, the workshop can make {list_heights(listing.heights)}."
      })
    }
  }
}

fn setting_lines(study: Study, workshop: Workshop, goal: Goal, plan: Plan) -> List<Text> {
  panel_size = study.volunteers.size
  quorum = panel.quorum(panel_size, goal.share)
  var lines: List<Text> = [
    "The goal is to serve {goal.share}% of the volunteers, which takes {quorum} of {panel_size}.",
    "Served means feeling the line {goal.reliability}% of the time, apart from guesses and slips.",
  ]
  if goal.wear > 0 {
    lines.push("The lines on offer allow for {with_unit(goal.wear)} of wear.")
  }

  lines.append(workshop_lines(study, workshop))
  lines.push(
    "A range is the middle 90% of {plan.resamples} resamples of the trials, with seed {plan.seed}."
  )
  lines
}

fn material_lines(section: Section, wear: Wear) -> List<Text> {
  outcome = section.outcome
  name = printable(outcome.material.name)
  var lines = List<Text>()
  if outcome.height is some(height) {
    lines.push("{name}: {with_unit(height)}, which {serves(outcome)}.")
    lines.push("  {describe_confidence(height, wear, section)}")
  } else if outcome.tallest() is some(tallest) {
    lines.push("{name}: none. The tallest height, {with_unit(tallest)}, {serves(outcome)}.")
  } else {
    lines.push("{name}: none. The workshop doesn't make it.")
  }

  need = if outcome.needed is some(needed) {
    "The goal takes {with_unit(needed)}."
  } else {
    "Too few reached reliable detection for any height to do."
  }

  range = bootstrap.range_of(section.uncertainty.needed)
  lines.push("  {need} {describe_range(range)}")
  if not range.has(outcome.needed) {
    lines.push("  The range misses the estimate, so treat both with caution.")
  }

  untried = outcome.material.series.count(series => series is none)
  if untried > 0 {
    lines.push("  Counted as not served because they didn't try it: {untried}.")
  }

  lines
}

fn comparison(section: Section, best: Section) -> Text {
  lower = section.uncertainty.percent_needing_less(best.uncertainty)
  taller = best.uncertainty.percent_needing_less(section.uncertainty)
  "Takes a taller line than {printable(best.outcome.material.name)} in {taller}% of resamples, "
    + "and a lower one in {lower}%."
}

fn not_served(shortfall: Shortfall) -> Text {
  reason = match shortfall {
    :not_tried => "didn't try it"
    :too_many_misses => "never reached reliable detection"
    :could_be_luck => "too few right answers to rule out luck"
    :curve_needs_taller_line => {
      "good answers, but their curve is reliable only above the tallest line that they got right"
    }
  }

  "not served, {reason}."
}

fn describe_trials(series: Series) -> Text {
  (lowest, tallest) = (trials.lowest_tried(series), trials.tallest_tried(series))
  span = if lowest == tallest {
    "at {with_unit(lowest)}"
  } else {
    "from {with_unit(lowest)} to {with_unit(tallest)}"
  }

  "{series.sum(tally => tally.right)} of {trials.trial_count(series)} right, {span}."
}

fn is_lowest_right(height: Height, series: Series) -> Bool {
  trials.span_got_right(series) is some((lowest, _)) and height == lowest
}

fn describe_threshold(height: Height, shape: Shape, series: Series) -> Text {
  lowest_tried = trials.lowest_tried(series)
  mm = with_unit(height)
  if height == lowest_tried { return "{mm}, the lowest that they tried." }
  if is_lowest_right(height, series) { return "{mm}, the lowest that they got right." }

  half = if shape.half_felt == lowest_tried {
    "their lowest line at least"
  } else {
    with_unit(shape.half_felt)
  }

  "{mm}. Feels {half} half the time, and slips on {(shape.slip * 100.0).to_fixed(0)}% of trials."
}

fn describe_finding(finding: Finding, series: Series) -> Text {
  match finding {
    :reached(height, shape) => describe_threshold(height, shape, series)
    :not_reached(shortfall) => not_served(shortfall)
  }
}

fn volunteer_lines(volunteers: [Name], section: Section) -> List<Text> {
  var lines = List<Text>()
  for i, name in volunteers {
    if section.outcome.material.series[i] is some(series) {
      lines.push("{printable(name)}: {describe_finding(section.outcome.findings[i], series)}")
      lines.push("  {describe_range(section.uncertainty.ranges[i])} {describe_trials(series)}")
    } else {
      lines.push("{printable(name)}: {not_served(:not_tried)}")
    }
  }

  lines
}

// `sections` is best first.
pub fn write(
  study: Study,
  workshop: Workshop,
  goal: Goal,
  plan: Plan,
  sections: [Section],
) -> Text {
  require sections.size > 0

  best = sections[0]
  var lines: List<Text> = [recommendation(best.outcome)]
  if best.outcome.height is some(height) {
    lines.push(opening_confidence(height, goal.wear, best, others: sections[1..]))
  }

  lines.append(note_lines(study, workshop))
  for section in sections {
    lines.append(warning_lines(study.volunteers, section.outcome))
  }

  lines.push("")
  lines.append(setting_lines(study, workshop, goal, plan))

  lines.extend(["", "Materials, best first"])
  for place, section in sections {
    lines.append(material_lines(section, goal.wear))
    if place > 0 { lines.push("  {comparison(section, best)}") }
  }

  for section in sections {
    name = printable(section.outcome.material.name)
    lines.extend(["", "Lowest reliable height for each volunteer in {name}"])
    lines.append(volunteer_lines(study.volunteers, section))
  }

  lines.join("\n") + "\n"
}

// Puts a material's estimate beside its resamples, to find the lines that are safe by both.
import ./analysis { Goal, Outcome }
import ./height { Height, Wear }
import ./panel
import ./uncertainty { Uncertainty }
import ./workshop { Workshop }

// All that's known of one material.
pub data Section { outcome: Outcome, uncertainty: Uncertainty }

// The lowest available height that, once worn, serves the share and meets the goal in nearly every
// resample. The resamples alone won't do, since they can all need less than the trials did.
pub fn Section.safe_height(self, wear: Wear) -> Height? {
  max(try @outcome.height, try @uncertainty.safe_height(@outcome.available, wear))
}

// A height in the material that has this place among the sections.
pub data Line { place: Size, height: Height }

// A tie goes to the earlier section.
pub fn lowest_safe_line(sections: [Section], wear: Wear) -> Line? {
  claim if result is some(line) {
    line.place < sections.size and sections[line.place].safe_height(wear) == line.height
  }

  claim every place, section in sections {
    if section.safe_height(wear) is some(height) {
      result is some(line) and (line.height, line.place) <= (height, place)
    }
  }

  var lowest: Line? = none
  for place, section in sections {
    height = section.safe_height(wear) else continue
    if lowest is some(line) and line.height <= height { continue }
    lowest = Line { place, height }
  }

  lowest
}

// The workshop makes this line in the section's material. Once worn, it serves the share on the
// trials as they were, and it meets the goal in at least 95% of the resamples.
spec fn Section.is_safe(self, line: Height, workshop: Workshop, goal: Goal) -> Bool {
  @outcome.would_do(line, workshop, goal)
    and panel.serves_share(@uncertainty.needed, line - goal.wear, 95)
}

pub proof fn safe_height_is_the_lowest(section: Section, workshop: Workshop, goal: Goal) {
  require analysis.is_judged(section.outcome, workshop, goal)

  claim if section.safe_height(goal.wear) is some(found) { section.is_safe(found, workshop, goal) }
  claim every line: Height {
    if section.is_safe(line, workshop, goal) {
      section.safe_height(goal.wear) is some(found) and found <= line
    }
  }
}

pub proof fn safe_line_is_the_lowest(sections: [Section], workshop: Workshop, goal: Goal) {
  require every section in sections { analysis.is_judged(section.outcome, workshop, goal) }

  claim if lowest_safe_line(sections, goal.wear) is some(found) {
    sections[found.place].is_safe(found.height, workshop, goal)
  }

  claim every place, section in sections {
    every line: Height {
      if section.is_safe(line, workshop, goal) {
        lowest_safe_line(sections, goal.wear) is some(found)
          and (found.height, found.place) <= (line, place)
      }
    }
  }
}

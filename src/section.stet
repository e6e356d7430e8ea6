// Puts a material's estimate beside its resamples, to find the lines that are safe by both.
import ./analysis { Outcome }
import ./height { Height }
import ./uncertainty { Uncertainty }

// All that's known of one material.
pub data Section { outcome: Outcome, uncertainty: Uncertainty }

// The lowest available height that serves the share, and meets the goal in nearly every resample.
// The resamples alone won't do, since they can all need less than the trials as they were.
pub fn Section.safe_height(self) -> Height? {
  max(try @outcome.height, try @uncertainty.safe_height(@outcome.available))
}

// A height in the material that has this place among the sections.
pub data Line { place: Size, height: Height }

// A tie goes to the earlier section.
pub fn lowest_safe_line(sections: [Section]) -> Line? {
  var lowest: Line? = none
  for place, section in sections {
    height = section.safe_height() else continue
    if lowest is some(line) and line.height <= height { continue }
    lowest = Line { place, height }
  }

  lowest
}

// Helpers that write the two CSV files for a test, and say why one is refused.
import ./height { Height }
import ./sheet { Problem }
import ./trials { Tally }

pub const trials_header = "volunteer,material,height_mm,tiles,correct\n"
pub const list_header = "material,height_mm\n"

// Rows for someone who tried only this height and never missed it, so that it's their threshold.
pub fn rows_never_missing(volunteer: Str, material: Str, height: Height) -> Text {
  "{volunteer},{material},{height},4,yes\n".repeat(20)
}

// Rows for someone who is right only as often as chance.
pub fn rows_guessing(volunteer: Str, material: Str) -> Text {
  "{volunteer},{material},1,2,yes\n{volunteer},{material},1,2,no\n".repeat(10)
}

// A row for each of the trials.
pub fn rows_answering(volunteer: Str, material: Str, tallies: [Tally]) -> Text {
  var rows = ""
  for tally in tallies {
    start = "{volunteer},{material},{tally.height},{tally.tiles}"
    rows.add("{start},yes\n".repeat(tally.right) + "{start},no\n".repeat(tally.wrong))
  }

  rows
}

// The message that `read_file` refuses the text with, or "none" if it's read.
pub fn complaint<T>(read_file: fn(Str) -> T fails Problem, text: Str) -> Text {
  _ = read_file(text) catch problem { return problem.message() }
  "none"
}

pub fn hidden_row_at(line: Int) -> Text {
  "line {line}: a cell runs over several lines and could hide a row, so look for a stray quote mark"
}

// Helpers that read a printed report, and the saved reports that it's compared with.

const saved = embed "saved/"

// A test first spells out the lines that it's about, and then compares the whole report with its
// file in saved/. A file leaves off the closing paragraphs that studies.tests has, such as
// `resin_results`, and the test adds them.
pub fn saved_report(name: Str) -> Text {
  file = saved.first_where(((path, _)) => path == "{name}.txt") else panic("{name} isn't saved")
  file.1.utf8() else panic("{name} isn't UTF-8")
}

pub const no_recommendation =
  "Recommendation: none. No height that the workshop can make serves enough volunteers."

// The first paragraph, which has the answer, and then any notes and warnings.
pub fn opening_of(printed: Str) -> List<Text> {
  printed.cut_text("\n\n").0.lines().map(line => "{line}")
}

pub fn lines_starting(printed: Str, start: Str) -> List<Text> {
  printed.lines().filter(line => line.starts_with(start)).map(line => "{line}")
}

pub fn best_material(printed: Str) -> Text {
  ranking = printed.cut_text("Materials, best first\n").1 else panic("there's a ranking")
  ranking.cut(':').0
}

// Every number in the text that's followed by "mm".
pub fn printed_heights(text: Str) -> List<F64> {
  words = text.words().list()
  var heights = List<F64>()
  for i in 1..words.size {
    if words[i].starts_with("mm") { heights.push(words[i - 1].to_float() else panic("{text}")) }
  }

  heights
}

// The lines that give the share, a threshold or a range, without their order.
pub fn measurements_in(printed: Str) -> List<Text> {
  starts: List<Text> = [
    "The goal", "  The goal", "  Too few", "  Counted", "Ann", "Ben", "  Range", "  Not reached",
  ]
  printed.lines()
    .filter(line => starts.any(start => line.starts_with(start)))
    .map(line => "{line}")
    .sorted()
}

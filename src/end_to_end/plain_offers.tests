// A plain model of the ranking and the safer lines. It works out what a workshop's list should be
// offered from reports on one height at a time, and shares no code with the program.
import ./reports { no_recommendation, printed_heights }

// What's said of a line when its height is the only one on offer. `percent` is how often it meets
// the goal, or none if it doesn't serve the share.
pub data Offer { material: Text, mm: F64, served: Int, percent: Int?, need_mm: F64 }

fn number_after(line: Str, start: Str) -> Int? {
  rest = try line.cut_text(start).1
  rest.cut(' ').0.trim_suffix("%").to_int()
}

pub fn printed_offer(printed: Str, material: Str, mm: F64) -> Offer {
  lines = (printed.cut_text("\n{material}: ").1 else panic("it's ranked")).lines()
  percent = number_after(lines[1], "the goal in ")
  need = lines[if percent is none { 1 } else { 2 }].cut_text(". ").0
  Offer {
    material,
    mm,
    served: number_after(lines[0], "serves ") else panic("{lines[0]}"),
    percent,
    need_mm: printed_heights(need).first() else F64.infinity(),
  }
}

fn Offer.is_safe(self) -> Bool { @percent is some(percent) and percent >= 95 }

// Each listed material's lowest line that serves the share, or else its tallest, best first.
// `made` is in order of height.
fn plain_ranking(made: [Offer]) -> List<Offer> {
  var ranked = List<Offer>()
  for _, own in made.group_by(line => line.material) {
    ranked.push(own.first_where(line => line.percent is not none) else own[own.size - 1])
  }

  ranked.sorted_by(line => {
    mm = if line.percent is none { F64.infinity() } else { line.mm }
    (mm, -line.served, line.need_mm, line.material[..])
  })
}

fn plain_confidence(chosen: Offer, made: [Offer], elsewhere: [Offer]) -> Text {
  held = "That meets the goal in {chosen.percent else panic("it serves")}% of resamples."
  if chosen.is_safe() { return held }

  safe = made.filter(line => line.is_safe())
  if safe.first_where(line => line.material == chosen.material) is some(own) {
    return "{held} To get to 95%, use {own.mm} mm."
  }

  short = "{held} No available height in this material gets to 95%"
  for other in elsewhere {
    if safe.any(line => line.material == other.material and line.mm == safe[0].mm) {
      return "{short}, but {safe[0].mm} mm in {other.material} does."
    }
  }

  "{short}."
}

pub fn expect_plain_offers(printed: Str, made: [Offer]) {
  ranked = plain_ranking(made)
  best = ranked[0]
  opening = if best.percent is none {
    "{no_recommendation}\n"
  } else {
    "Recommendation: {best.mm} mm in {best.material}. It serves {best.served} of 2 volunteers.\n"
      + "{plain_confidence(best, made, elsewhere: ranked)}\n"
  }

  expect printed.starts_with(opening)

  places = ranked.map(line => {
    serves = "serves {line.served} of 2 volunteers."
    about = if line.percent is none {
      "none. The tallest height, {line.mm} mm, {serves}"
    } else {
      "{line.mm} mm, which {serves}\n  {plain_confidence(line, made, elsewhere: [])}"
    }

    printed.find_bytes("\n{line.material}: {about}\n") else panic("{about} isn't in {printed}")
  })

  expect places.is_sorted()
}

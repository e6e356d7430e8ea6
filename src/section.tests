import ./names { Name }
import ./panel { Threshold }
import ./trials { Material }

// One volunteer, who needs `needed` in the trials, and `resampled` in just 95% of the resamples.
fn section_of(
  available: List<Height>,
  needed: Threshold,
  resampled: Threshold,
  wear: Wear = 0,
) -> Section {
  height = panel.lowest_serving([needed], available, 100, wear)
  material = Material { name: Name("a"), series: [] }
  Section {
    outcome: Outcome { material, findings: [], available, height, served: 0, needed },
    uncertainty: Uncertainty { ranges: [], needed: List.filled(19, resampled) + [none] },
  }
}

test "a safe height has to serve the share in the trials as well as in the resamples" {
  expect section_of([0.2, 0.4, 0.6], 0.1, 0.3).safe_height(wear: 0) == 0.4
  expect section_of([0.2, 0.4, 0.6], 0.3, 0.1).safe_height(wear: 0) == 0.4
  expect section_of([0.2, 0.4, 0.6], 0.7, 0.1).safe_height(wear: 0) is none
  expect section_of([0.2, 0.4, 0.6], none, 0.1).safe_height(wear: 0) is none
  expect section_of([0.2, 0.4, 0.6], 0.1, 0.7).safe_height(wear: 0) is none
  expect section_of([], 0.1, 0.1).safe_height(wear: 0) is none
}

test "the lowest safe line is taken, and a tie goes to the better ranked material" {
  sections = [
    section_of([0.1], 0.1, none),
    section_of([0.2, 0.8], 0.2, 0.3),
    section_of([0.3, 0.6], 0.3, 0.5),
    section_of([0.6], 0.1, 0.1),
  ]
  expect lowest_safe_line(sections, wear: 0) == Line { place: 2, height: 0.6 }
  expect lowest_safe_line(sections[..each(0, 1)], wear: 0) is none
}

test "a safe line in another material has to be safe once worn" {
  wear: Wear = 0.1
  sections = [section_of([0.4, 0.8], 0.2, 0.35, wear), section_of([0.5], 0.2, 0.4, wear)]
  expect lowest_safe_line(sections, wear) == Line { place: 1, height: 0.5 }
}

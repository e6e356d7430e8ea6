import ./simulated { header, rows_from, rows_guessing }

fn ranking(rows: [Text], share: Share) -> List<(Text, Height?, Size)> {
  goal = Goal { available: [0.6, 0.2, 0.4], share, reliability: 90 }
  rank(trials.read_study(header + rows.join("")), goal)
    .map(outcome => (outcome.material.name, outcome.height, outcome.served))
}

test "the material with the lowest height comes first, and one with none comes last" {
  rows = [rows_from("Ann", "a", 0.7), rows_from("Ann", "b", 0.5), rows_from("Ann", "c", 0.3)]
  expect ranking(rows, 100) == [("c", 0.4, 1), ("b", 0.6, 1), ("a", none, 0)]
}

test "at one height, the material that serves more people wins" {
  rows = [
    rows_from("Ann", "a", 0.25),
    rows_from("Bob", "a", 0.5),
    rows_from("Ann", "b", 0.35),
    rows_from("Bob", "b", 0.4),
  ]
  expect ranking(rows, 50) == [("b", 0.4, 2), ("a", 0.4, 1)]
}

test "then the one that needs less wins, and then the first by name" {
  rows = [rows_from("Ann", "a", 0.35), rows_from("Ann", "c", 0.3), rows_from("Ann", "b", 0.3)]
  expect ranking(rows, 100).map(entry => entry.0) == ["b", "c", "a"]
}

test "a volunteer who only guessed still counts" {
  rows = [rows_from("Ann", "a", 0.1), rows_guessing("Bob", "a")]
  expect ranking(rows, 50) == [("a", 0.2, 1)]
  expect ranking(rows, 51) == [("a", none, 1)]
}

test "a material doesn't win by being tried only by the keenest volunteer" {
  rows = [rows_from("Ann", "a", 0.1), rows_from("Ann", "b", 0.3), rows_from("Bob", "b", 0.5)]
  expect ranking(rows, 100) == [("b", 0.6, 2), ("a", none, 1)]
}

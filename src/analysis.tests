import ./test_files { list_header, rows_guessing, rows_never_missing, trials_header }

fn ranking_in(
  made: Workshop,
  rows: [Text],
  share: Share,
  wear: Wear = 0,
) -> List<(Text, Height?, Size)> {
  rank(trials.read_study(trials_header + rows.join("")), made, Goal {
    share,
    reliability: 90,
    wear,
  }).map(outcome => (outcome.material.name.spelling, outcome.height, outcome.served))
}

fn ranking(rows: [Text], share: Share, wear: Wear = 0) -> List<(Text, Height?, Size)> {
  ranking_in(:any_material([0.6, 0.2, 0.4]), rows, share, wear)
}

fn making(lines: Str) -> Workshop { workshop.read_list(list_header + lines) }

test "the material with the lowest height comes first, and one with none comes last" {
  rows = [
    rows_never_missing("Ann", "a", 0.7),
    rows_never_missing("Ann", "b", 0.5),
    rows_never_missing("Ann", "c", 0.3),
  ]
  expect ranking(rows, 100) == [("c", 0.4, 1), ("b", 0.6, 1), ("a", none, 0)]
}

test "at one height, the material that serves more people wins" {
  rows = [
    rows_never_missing("Ann", "a", 0.25),
    rows_never_missing("Bob", "a", 0.5),
    rows_never_missing("Ann", "b", 0.35),
    rows_never_missing("Bob", "b", 0.4),
  ]
  expect ranking(rows, 50) == [("b", 0.4, 2), ("a", 0.4, 1)]
}

test "then the one that needs less wins, and then the first by name" {
  rows = [
    rows_never_missing("Ann", "a", 0.35),
    rows_never_missing("Ann", "c", 0.3),
    rows_never_missing("Ann", "b", 0.3),
  ]
  expect ranking(rows, 100).map(entry => entry.0) == ["b", "c", "a"]
}

test "a volunteer who only guessed still counts" {
  rows = [rows_never_missing("Ann", "a", 0.1), rows_guessing("Bob", "a")]
  expect ranking(rows, 50) == [("a", 0.2, 1)]
  expect ranking(rows, 51) == [("a", none, 1)]
}

test "a material doesn't win by being tried only by the keenest volunteer" {
  rows = [
    rows_never_missing("Ann", "a", 0.1),
    rows_never_missing("Ann", "b", 0.3),
    rows_never_missing("Bob", "b", 0.5),
  ]
  expect ranking(rows, 100) == [("b", 0.6, 2), ("a", none, 1)]
}

test "a material's height comes from its own list" {
  rows = [rows_never_missing("Ann", "a", 0.35), rows_never_missing("Ann", "b", 0.5)]
  expect ranking_in(making("a,0.3\na,0.8\nB,0.4\nB,0.6"), rows, 100)
    == [("b", 0.6, 1), ("a", 0.8, 1)]
}

test "materials with no height are each counted at their own tallest" {
  rows = [
    rows_never_missing("Ann", "a", 0.2),
    rows_never_missing("Ann", "b", 0.4),
    rows_guessing("Bob", "b"),
  ]
  expect ranking_in(making("a,0.1\nb,0.3\nb,0.4"), rows, 100) == [("b", none, 1), ("a", none, 0)]
}

test "materials that aren't made come last, by exact need and then by name" {
  rows = [
    rows_guessing("Ann", "a"),
    rows_never_missing("Ann", "b", 0.3),
    rows_never_missing("Ann", "C", 0.3),
    rows_never_missing("Bob", "C", 0.3),
    rows_never_missing("Ann", "d", 0.1),
    rows_guessing("Ann", "e"),
  ]
  expect ranking_in(making("e,1\nuntried,1"), rows, 50)
    == [("e", none, 0), ("d", none, 0), ("b", none, 0), ("C", none, 0), ("a", none, 0)]
}

test "someone who only tried a material that isn't made still counts" {
  rows = [rows_never_missing("Ann", "a", 0.1), rows_never_missing("Bob", "b", 0.1)]
  expect ranking_in(making("a,1"), rows, 50) == [("a", 1, 1), ("b", none, 0)]
  expect ranking_in(making("a,1"), rows, 51) == [("a", none, 1), ("b", none, 0)]
}

test "a tie between materials goes by how many the worn line serves" {
  rows = [
    rows_never_missing("Ann", "a", 0.25),
    rows_never_missing("Bob", "a", 0.5),
    rows_never_missing("Ann", "b", 0.35),
    rows_never_missing("Bob", "b", 0.4),
  ]
  expect ranking(rows, 50, wear: 0.05) == [("a", 0.4, 1), ("b", 0.4, 1)]
}

test "wear raises each material's height, and with none its tallest is counted once worn" {
  rows = [
    rows_never_missing("Ann", "a", 0.2),
    rows_never_missing("Ann", "b", 0.4),
    rows_never_missing("Ann", "c", 0.6),
  ]
  expect ranking(rows, 100, wear: 0.1) == [("a", 0.4, 1), ("b", 0.6, 1), ("c", none, 0)]
}

test "a material whose lines all wear away still comes before one that isn't made" {
  rows = [rows_never_missing("Ann", "a", 0.1), rows_never_missing("Ann", "b", 0.2)]
  expect ranking_in(making("b,0.5"), rows, 100, wear: 1) == [("b", none, 0), ("a", none, 0)]
}

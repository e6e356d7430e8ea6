const workshop: List<Height> = [0.8, 0.2, 0.4, 0.4, 0.6]

test "the lowest height that serves the share is chosen, from a list in any order" {
  thresholds: List<Threshold> = [0.5, 0.1, 0.3, 0.7]
  expect lowest_serving(thresholds, workshop, 25, wear: 0) == 0.2
  expect lowest_serving(thresholds, workshop, 50, wear: 0) == 0.4
  expect lowest_serving(thresholds, workshop, 51, wear: 0) == 0.6
  expect lowest_serving(thresholds, workshop, 100, wear: 0) == 0.8
}

test "a height serves someone whose threshold is exactly that" {
  expect lowest_serving([0.4], workshop, 100, wear: 0) == 0.4
  expect lowest_serving([0.400001], workshop, 100, wear: 0) == 0.6
}

test "someone who never reached reliable detection counts as not served" {
  thresholds: List<Threshold> = [0.1, 0.1, 0.1, 0.3, none]
  expect lowest_serving(thresholds, workshop, 75, wear: 0) == 0.4
  expect lowest_serving(thresholds, workshop, 80, wear: 0) == 0.4
  expect lowest_serving(thresholds, workshop, 81, wear: 0) is none
}

test "there's no recommendation if the workshop can't make a line that's tall enough" {
  expect lowest_serving([0.9], workshop, 1, wear: 0) is none
  expect lowest_serving([0.1], [], 1, wear: 0) is none
}

test "a height serves so many exactly when it's at least the height that they need" (
  thresholds: List<Threshold>,
  other: Height,
) {
  for count in 1..=thresholds.size + 1 {
    needed = height_serving(thresholds, count)
    for height in thresholds.filter_map(threshold => threshold) + [other] {
      expect is_served(needed, height) == (count_served(thresholds, height) >= count)
    }
  }
}

test "a line that wears down to exactly someone's threshold still serves them" {
  expect lowest_serving([0.2], [0.2, 0.3, 0.4], 100, wear: 0.1) == 0.3
  expect lowest_serving([0.2], [0.2, 0.3, 0.4], 100, wear: 0.100001) == 0.4
}

test "wear comes out of what a line has to spare, before it takes a taller one" {
  expect lowest_serving([0.25], workshop, 100, wear: 0.15) == 0.4
}

test "a line that wears away serves nobody" {
  expect lowest_serving([0.000001], workshop, 1, wear: 0.799999) == 0.8
  expect lowest_serving([0.000001], workshop, 1, wear: each(0.8, 5, 9223372036854.775807)) is none
}

const workshop: List<Height> = [0.8, 0.2, 0.4, 0.4, 0.6]

test "the lowest height that serves the share is chosen, from a list in any order" {
  thresholds: List<Threshold> = [0.5, 0.1, 0.3, 0.7]
  expect lowest_serving(thresholds, workshop, 25) == 0.2
  expect lowest_serving(thresholds, workshop, 50) == 0.4
  expect lowest_serving(thresholds, workshop, 51) == 0.6
  expect lowest_serving(thresholds, workshop, 100) == 0.8
}

test "a height serves someone whose threshold is exactly that" {
  expect lowest_serving([0.4], workshop, 100) == 0.4
  expect lowest_serving([0.400001], workshop, 100) == 0.6
}

test "someone who never reached reliable detection counts as not served" {
  thresholds: List<Threshold> = [0.1, 0.1, 0.1, 0.3, none]
  expect lowest_serving(thresholds, workshop, 75) == 0.4
  expect lowest_serving(thresholds, workshop, 80) == 0.4
  expect lowest_serving(thresholds, workshop, 81) is none
}

test "there's no recommendation if the workshop can't make a line that's tall enough" {
  expect lowest_serving([0.9], workshop, 1) is none
  expect lowest_serving([0.1], [], 1) is none
}

test "a height serves so many exactly when it's at least the height that they need" (
  thresholds: List<Threshold>,
  other: Height,
) {
  for count in 1..=thresholds.size + 1 {
    needed = height_serving(thresholds, count)
    for height in thresholds.filter_map(threshold => threshold) + [other] {
      expect is_served(needed, height) == (count_served(thresholds, height) >= count)
    }
  }
}

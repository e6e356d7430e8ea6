// What a panel of volunteers can feel, given each one's threshold. All of this is exact.
import ./height { Height, Millimeters, Wear }

// The lowest height that someone feels reliably, or none if they never reached reliable detection.
pub type Threshold = Height?

// A percentage of the volunteers.
pub type Share = Int where 1 <= it <= 100

// `height` is what the finger meets. It's 0 or less if the line has worn away, which serves nobody.
pub fn is_served(threshold: Threshold, height: Millimeters) -> Bool {
  claim if threshold is none or height <= 0 { not result }
  claim if threshold is some(needed) { result == (height >= needed) }

  threshold is some(lowest) and lowest <= height
}

// Whether `a` is a height, and `b` is a taller one or none.
pub fn is_lower(a: Height?, b: Height?) -> Bool {
  claim if a is none { not result }
  claim if a is some(low) { result == not is_served(b, low) }

  a is some(low) and if b is some(high) { low < high } else { true }
}

pub fn count_served(thresholds: [Threshold], height: Millimeters) -> Size {
  thresholds.count(threshold => is_served(threshold, height))
}

// The fewest volunteers that make up the share. A part of a person rounds up.
pub fn quorum(panel_size: Size, share: Share) -> Size {
  claim result * 100 >= panel_size * share
  claim (result - 1) * 100 < panel_size * share

  (panel_size * share).ceil_div(100)
}

pub spec fn serves_share(thresholds: [Threshold], height: Millimeters, share: Int) -> Bool {
  thresholds.count(threshold => is_served(threshold, height)) * 100 >= thresholds.size * share
}

// Whether `choice` is the lowest available height that serves the share once worn, or none if none
// does.
pub spec fn is_lowest_serving(
  choice: Height?,
  thresholds: [Threshold],
  available: [Height],
  share: Int,
  wear: Wear,
) -> Bool {
  if choice is some(chosen) {
    available.has(chosen)
      and serves_share(thresholds, chosen - wear, share)
      and every other in available {
        other >= chosen or not serves_share(thresholds, other - wear, share)
      }
  } else {
    every other in available { not serves_share(thresholds, other - wear, share) }
  }
}

pub fn lowest_serving(
  thresholds: [Threshold],
  available: [Height],
  share: Share,
  wear: Wear,
) -> Height? {
  claim is_lowest_serving(result, thresholds, available, share, wear)

  // Leaving out those who never reached reliable detection can't produce a recommendation.
  claim if thresholds.count(threshold => threshold is none) * 100
      > thresholds.size * (100 - share) {
    result is none
  }

  needed = quorum(thresholds.size, share)
  available.filter(height => count_served(thresholds, height - wear) >= needed).min()
}

// The lowest height, available or not, that serves `count` of the thresholds.
pub fn height_serving(thresholds: [Threshold], count: Int) -> Threshold {
  require count >= 1

  claim every height: Height {
    is_served(result, height)
      == (thresholds.count(threshold => is_served(threshold, height)) >= count)
  }

  reached = thresholds.filter_map(threshold => threshold).sorted()
  prove every height: Height {
    (count <= reached.size and reached[count - 1] <= height)
      == (thresholds.count(threshold => is_served(threshold, height)) >= count)
  } by {
    same_count(thresholds, height)
    count_in_sorted(reached, height, count)
  }

  reached.get(count - 1)
}

proof fn same_count(thresholds: [Threshold], height: Height) {
  claim thresholds.filter_map(threshold => threshold).count(each => each <= height)
    == thresholds.count(threshold => is_served(threshold, height))

  if thresholds.size > 0 { same_count(thresholds[..thresholds.size - 1], height) }
}

proof fn count_in_sorted(heights: [Height], height: Height, count: Int) {
  require count >= 1
  require every i in 0..heights.size {
    every j in i..heights.size { heights[i] <= heights[j] }
  }

  claim (count <= heights.size and heights[count - 1] <= height)
    == (heights.count(each => each <= height) >= count)

  if heights.size > 0 { count_in_sorted(heights[..heights.size - 1], height, count) }
}

// The trials and the heights that tests of several subjects share.
import /src/height { Height }
import /src/simulated { answers }
import /src/test_files { rows_answering }

pub const tenths = "0.2,0.3,0.4,0.5,0.6,0.7,0.8,0.9,1"
pub const six_heights = "0.2,0.3,0.4,0.5,0.6,0.8"

// Eight trials with four tiles at each height from 0.1 mm up, of which so many were right.
pub fn out_of_eight(volunteer: Str, material: Str, right: [Size]) -> Text {
  tried: List<Height> = [0.1, 0.2, 0.4, 0.8]
  var counts = List<(Height, Size, Size)>()
  for i, count in right { counts.push((tried[i], count, 8 - count)) }
  rows_answering(volunteer, material, answers(4, counts))
}

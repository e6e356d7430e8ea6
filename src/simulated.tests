// Volunteers whose true curves are known. This shares no arithmetic with the code that it tests.
import random
import ./height { Height }
import ./trials { Series, Tally, Tiles }

pub const ladder: List<Height> = [0.05, 0.1, 0.2, 0.3, 0.45, 0.7, 1]

// Someone who feels a line of `half_mm` half the time, and whose odds of feeling it grow as the
// height to the power of `steepness`.
pub data Person { half_mm: F64, steepness: F64 = 3.5, slip: F64 = 0.02 }

pub const guesser = Person { half_mm: 1e9 }

pub fn Person.chance_right(self, height: Height, tiles: Tiles) -> F64 {
  odds = (F64(height) / @half_mm).pow(@steepness)
  (odds * (1.0 - @slip) + 1.0 / F64(tiles)) / (odds + 1.0)
}

// The height that they feel nine times in ten.
pub fn Person.threshold_mm(self) -> F64 { @half_mm * (9.0).pow(1.0 / @steepness) }

pub fn series_of(tallies: List<Tally>) -> Series { Series.of(tallies) else panic("not a series") }

// Builds a series from (height, right, wrong), in order of height.
pub fn answers(tiles: Tiles, counts: [(Height, Size, Size)]) -> Series {
  series_of(counts.map(((height, right, wrong)) => Tally { height, tiles, right, wrong }))
}

// A session with `repeats` trials at each height on the ladder.
pub fn Person.session(self, tiles: Tiles, repeats: Size, edit rng: random.Rng) -> Series {
  series_of(ladder.map(height => @tally(height, tiles, repeats, edit rng)))
}

// A session such as a staircase leaves, with a trial or two at some heights and dozens at others.
// `distracted` is the chance that they only guess at a height, however tall it is.
pub fn Person.uneven_session(self, tiles: Tiles, distracted: F64, edit rng: random.Rng) -> Series {
  series_of(ladder.map(height => {
    repeats: Size = if rng.chance(0.6) { rng.between(1, 4) } else { rng.between(5, 40) }
    person = if rng.chance(distracted) { guesser } else { self }
    person.tally(height, tiles, repeats, edit rng)
  }))
}

fn Person.tally(self, height: Height, tiles: Tiles, repeats: Size, edit rng: random.Rng) -> Tally {
  var tally = Tally { height, tiles }
  for _ in 0..repeats {
    if rng.chance(@chance_right(height, tiles)) { tally.right += 1 } else { tally.wrong += 1 }
  }

  tally
}

// The tally that a million trials would give on average.
pub fn Person.ideal_tally(self, height: Height, tiles: Tiles) -> Tally {
  right = (@chance_right(height, tiles) * 1e6).round().to_int() else panic("it's a chance")
  Tally { height, tiles, right, wrong: 1_000_000 - right }
}

// The chance of picking the right tile without feeling the line. This module is small so that no
// other code can make such a chance or adjust one, as fitting it would.
import ./trials { Tiles }

pub type GuessRate { pub readonly tiles: Tiles, pub readonly chance: F64 }
  claim @chance == 1.0 / F64(@tiles)
  claim 0.0 < @chance <= 0.5

pub fn GuessRate.new(tiles: Tiles) -> GuessRate {
  claim result.tiles == tiles

  // Trying each of the tiles in turn is sure to find the line.
  claim (result.chance * F64(tiles) - 1.0).abs() <= 1e-12

  GuessRate { tiles, chance: 1.0 / F64(tiles) }
}

expect GuessRate(2).chance == 0.5
expect GuessRate(4).chance == 0.25

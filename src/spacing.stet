// Chooses how many tiles stand along a given length, which sets how long it takes to topple.
import ./design { Design, Micros }

// Evenly spaced tiles. The first is one step past the start, and the last is on the end.
// `duration` runs from the strike on the tile at the start to the strike on the last one.
pub data Stretch { tiles: Int, length: F64, gap: F64, duration: Micros }

// A gap this close to a measured one, in millimeters, differs only by a rounding error.
const rounding = 1e-7

pub fn micros(seconds: F64) -> Micros { whole((seconds * 1e6).round()) }
pub fn seconds(time: Micros) -> F64 { F64(time) / 1e6 }

fn whole(number: F64) -> Int { number.to_int() else panic("a design's numbers are bounded") }

// Returns none if the gap would be one that she hasn't measured around.
pub fn even(design: Design, length: F64, tiles: Int) -> Stretch? {
  claim if result is some(stretch) { stretch.tiles == tiles and tiles >= 1 }

  if tiles < 1 { return none }
  exact = length / F64(tiles) - design.tile.thickness
  gap = exact.clamp(design.speeds.narrowest_gap(), design.speeds.widest_gap())
  if (gap - exact).abs() > rounding { return none }
  Stretch { tiles, length, gap, duration: micros(length / (try design.speeds.at(gap))) }
}

// The even spacing whose gap is nearest to `gap`, or none if no measured gap divides the length.
pub fn nearest(design: Design, length: F64, gap: F64) -> Stretch? {
  fewer = whole((length / (gap + design.tile.thickness)).floor())
  [fewer, fewer + 1]
    .filter_map(tiles => even(design, length, tiles))
    .min_by(stretch => (stretch.gap - gap).abs())
}

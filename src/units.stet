// What the program counts in. Lengths are in millimeters, and a plan's times in whole microseconds.

pub type Micros = Int

// Lengths that differ by less than this many millimeters count as the same.
pub const negligible = 0.001

pub fn micros(seconds: F64) -> Micros { whole((seconds * 1e6).round()) }
pub fn seconds(time: Micros) -> F64 { F64(time) / 1e6 }

// A number that has been rounded already, as an Int.
pub fn whole(number: F64) -> Int { number.to_int() else panic("a design's numbers are bounded") }

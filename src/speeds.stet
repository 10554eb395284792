// How fast a line of tiles topples, from the speeds that the builder has measured. Lengths are in
// millimeters, and speeds in millimeters a second.

// A gap is the clear space between two tiles, from face to face.
pub data Measurement { gap: F64, speed: F64 }

// The measurements are in order of their gaps, and no gap comes twice.
pub data Speeds { measurements: List<Measurement> } where measurements.size >= 2

pub fn Speeds.narrowest_gap(self) -> F64 { @measurements[0].gap }
pub fn Speeds.widest_gap(self) -> F64 { @measurements[@measurements.size - 1].gap }

pub fn Speeds.fastest(self) -> Measurement {
  @measurements.max_by(each => (each.speed, each.gap)) else panic("there are measurements")
}

pub fn Speeds.slowest(self) -> Measurement {
  @measurements.min_by(each => (each.speed, -each.gap)) else panic("there are measurements")
}

// Whether she has measured this gap, or one on either side of it.
pub spec fn Speeds.cover(self, gap: F64) -> Bool {
  @measurements.any(each => each.gap <= gap) and @measurements.any(each => gap <= each.gap)
}

// Interpolates between the two nearest measurements. Outside them nothing is known, not even that
// the tiles would fall, so it returns none.
pub fn Speeds.at(self, gap: F64) -> F64? {
  claim if result is not none { @cover(gap) }

  for index in 1..@measurements.size {
    below = @measurements[index - 1]
    above = @measurements[index]
    if below.gap <= gap <= above.gap {
      share = (gap - below.gap) / (above.gap - below.gap)
      return below.speed + (above.speed - below.speed) * share
    }
  }

  none
}

// The seconds from one strike to the next, with tiles of this thickness.
pub fn Measurement.step_time(self, thickness: F64) -> F64 { (@gap + thickness) / @speed }

// The gaps at which one strike follows another after `step_time` seconds.
pub fn Speeds.gaps_taking(self, step_time: F64, thickness: F64) -> List<F64> {
  var gaps = List<F64>()
  for index in 1..@measurements.size {
    below = @measurements[index - 1]
    above = @measurements[index]

    // How far a step is beyond what its speed covers in that time. It's linear between the two.
    excess_below = below.gap + thickness - below.speed * step_time
    excess_above = above.gap + thickness - above.speed * step_time
    share = excess_below / (excess_below - excess_above)
    if 0 <= share <= 1 { gaps.push(below.gap + (above.gap - below.gap) * share) }
  }

  gaps
}

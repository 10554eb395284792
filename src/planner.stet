// Chooses the plan for a design.
import ./delays
import ./design { Design }
import ./layout { Course }
import ./plan { Plan }

// Even the widest spacing takes more tiles than she owns.
pub data TooFewTiles { needed: Int }

pub data Choice { drawn: Plan, adjusted: Plan }

const widenings = 8

// The gaps to try for the paths as they're drawn, from the fastest out to the widest.
fn base_gaps(design: Design) -> List<F64> {
  fastest = design.speeds.fastest().gap
  range = design.speeds.widest_gap() - fastest
  var gaps = List.filled_by(widenings + 1, step => fastest + range * F64(step) / F64(widenings))
  gaps.dedup()
  gaps
}

// Uses the fastest spacing that the stock allows.
pub fn choose(design: Design, courses: [Course]) -> Choice {
  var needed = 0
  for gap in base_gaps(design) {
    drawn = plan.as_drawn(design, courses, gap)
    needed = drawn.tile_count()
    if needed <= design.tiles_owned() {
      return Choice { drawn, adjusted: delays.adjust(design, drawn) }
    }
  }

  fail TooFewTiles { needed }
}

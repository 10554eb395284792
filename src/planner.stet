// Chooses the plan for a design.
import ./budgets
import ./delays { Spending }
import ./design { Design, Micros }
import ./layout { Course }
import ./plan { Plan, differs_only_where_early, is_delayed_up_to, keeps_fixed_paths }
import ./spacing

// It takes more tiles than she owns, even with the widest spacing on every path that isn't fixed.
pub data TooFewTiles { needed: Int }

pub data Choice { drawn: Plan, adjusted: Plan }

const widenings = 8

// The gaps to try for the paths as they're drawn, from the fastest out to the widest.
fn base_gaps(design: Design) -> List<F64> {
  fastest = design.fastest().gap
  if design.has_spacers() {
    return design.spacers.map(spacer => spacer.gap).filter(gap => gap >= fastest).sorted()
  }

  range = design.speeds.widest_gap() - fastest
  var gaps = List.filled_by(widenings + 1, step => fastest + range * F64(step) / F64(widenings))
  gaps.dedup()
  gaps
}

fn widest_gap(design: Design) -> F64 {
  design.spacers.map(spacer => spacer.gap).max() else design.speeds.widest_gap()
}

// Whether the slowest way to space a path isn't the one that gets the most delay from each tile.
fn trades_tiles_for_room(design: Design) -> Bool {
  (design.spacers.last() else design.speeds.slowest()) != spacing.thriftiest(design)
}

// The last resort is the plan that takes the fewest tiles.
fn attempts(design: Design) -> List<(F64, Spending)> {
  sparing_gaps = if trades_tiles_for_room(design) {
    base_gaps(design)
  } else {
    [widest_gap(design)]
  }

  base_gaps(design).map(gap => (gap, Spending.freely))
    + sparing_gaps.map(gap => (gap, Spending.sparingly))
}

// How many tiles wouldn't get their path's color.
fn borrowed_tiles(design: Design, adjusted: Plan) -> Int {
  var left = design.stock.map(color => Int(color.owned))
  left[design.paths[0].color] -= 1  // The tile that's pushed.
  for path, run in adjusted.runs {
    left[design.paths[path].color] -= run.track_tiles() + run.course.fork.added_tiles()
  }

  left.sum(tiles => max(-tiles, 0))
}

// Less is better. Finishing together comes first, and her choice of colors second.
fn shortcomings(design: Design, adjusted: Plan) -> (Micros, Int) {
  (max(adjusted.timing_gap(design) - design.tolerance, 0), borrowed_tiles(design, adjusted))
}

// The fastest spacing leaves the least for zigzags to make up, but a wider one may suit the stock.
pub fn choose(design: Design, courses: [Course]) -> Choice {
  claim if succeeds {
    every run in result.drawn.runs { run.teeth.is_empty() }
  }

  claim if succeeds {
    differs_only_where_early(result.drawn, result.adjusted, result.drawn.early_paths(design))
  }

  claim if succeeds { keeps_fixed_paths(design, result.drawn, result.adjusted) }
  claim if succeeds { result.drawn.follows(design, courses) }
  claim if succeeds { result.adjusted.follows(design, courses) }
  claim if succeeds {
    is_delayed_up_to(design, result.drawn, result.adjusted, result.drawn.last_arrival(design))
  }

  claim if succeeds {
    any gap: F64 { result.drawn.starts_at(design, gap) }
  }

  widest = plan.as_drawn(design, courses, widest_gap(design))
  needed = widest.tile_count()
  if needed > design.tiles_owned() { fail TooFewTiles { needed } }

  var choices = List<Choice>()
  for (gap, spending) in attempts(design) {
    invariant every choice in choices { choice.adjusted.follows(design, courses) }
    invariant every choice in choices {
      any start: F64 { choice.drawn.starts_at(design, start) }
    }

    drawn = plan.as_drawn(design, courses, gap)
    adjusted = budgets.fit(design, drawn, spending, design.tiles_owned()) else continue
    if shortcomings(design, adjusted) == (0, 0) { return Choice { drawn, adjusted } }
    choices.push(Choice { drawn, adjusted })
  }

  choices.min_by(choice => shortcomings(design, choice.adjusted))
    else Choice { drawn: widest, adjusted: widest }
}

// Chooses the plan for a design.
import ./budgets { Budget }
import ./design { Design, Stock }
import ./fitting { Attempt, Choice }
import ./layout { Course }
import ./plan { Plan, differs_only_where_early, is_delayed_up_to, keeps_fixed_paths }
import ./spacing

// It takes more tiles than she owns, even with the widest spacing on every path that isn't fixed.
pub data TooFewTiles { needed: Int }

const widenings = 8

// The gaps to try for the paths as they're drawn, from the fastest out to the widest.
fn base_gaps(design: Design) -> List<F64> {
  fastest = design.fastest().gap
  if design.has_spacers() {
    return design.spacers.map(spacer => spacer.gap).filter(gap => gap >= fastest).sorted()
  }

  range = design.speeds.widest_gap() - fastest
  var gaps = List.filled_by(widenings + 1, step => fastest + range * F64(step) / F64(widenings))
  gaps.dedup()
  gaps
}

fn widest_gap(design: Design) -> F64 {
  design.spacers.map(spacer => spacer.gap).max() else design.speeds.widest_gap()
}

// Whether the slowest way to space a path isn't the one that gets the most delay from each tile.
fn trades_tiles_for_room(design: Design) -> Bool {
  (design.spacers.last() else design.speeds.slowest()) != spacing.thriftiest(design)
}

// The gaps to start from, each with a way to spend tiles. The last takes the fewest.
fn starts(design: Design) -> List<(F64, Budget)> {
  sparing_gaps = if trades_tiles_for_room(design) {
    base_gaps(design)
  } else {
    [widest_gap(design)]
  }

  base_gaps(design).map(gap => (gap, Budget {}))
    + sparing_gaps.map(gap => (gap, Budget { spending: :sparingly }))
}

fn has_early_join(design: Design, drawn: Plan) -> Bool {
  early = drawn.early_paths(design)
  any path, run in drawn.runs { early[path] and run.course.fork.lanes == 1 }
}

// It has no zigzags, and every path that isn't fixed is spaced at one starting gap.
pub spec fn is_as_drawn(design: Design, courses: [Course], drawn: Plan) -> Bool {
  drawn.follows(design, courses)
    and (every run in drawn.runs { run.teeth.is_empty() })
    and any gap: F64 { drawn.starts_at(design, gap) }
}

// Room is taken in the design's order, so a tooth at a join can be in the way of a later branch
// that has no other place. As a last resort, the joins are left alone.
fn attempts(design: Design, courses: [Course]) -> List<Attempt> {
  claim if succeeds {
    every attempt in result { is_as_drawn(design, courses, attempt.drawn) }
  }

  var usual = List<Attempt>(), last_resorts = List<Attempt>()
  for (gap, budget) in starts(design) {
    invariant every attempt in usual + last_resorts { is_as_drawn(design, courses, attempt.drawn) }

    drawn = plan.as_drawn(design, courses, gap)
    usual.push(Attempt { drawn, budget })
    if has_early_join(design, drawn) {
      last_resorts.push(Attempt { drawn, budget, uses_joins: false })
    }
  }

  usual + last_resorts
}

// Whether some plan lands together with this many tiles, if the paths themselves fit them.
pub spec fn can_land(design: Design, courses: [Course], stock: Int) -> Bool {
  (attempts(design, courses) returns all
      and all.any(attempt => fitting.is_enough(design, attempt, stock)))
    or (plan.as_drawn(design, courses, widest_gap(design)) returns widest
      and fitting.frugal(design, widest).lands(design))
}

// The fastest spacing leaves the least for zigzags to make up, but a wider one may suit the stock.
pub fn choose(design: Design, courses: [Course]) -> Choice {
  claim if succeeds { is_as_drawn(design, courses, result.drawn) }
  claim if succeeds {
    differs_only_where_early(result.drawn, result.adjusted, result.drawn.early_paths(design))
  }

  claim if succeeds { keeps_fixed_paths(design, result.drawn, result.adjusted) }
  claim if succeeds { result.adjusted.follows(design, courses) }
  claim if succeeds {
    is_delayed_up_to(design, result.drawn, result.adjusted, result.drawn.last_arrival(design))
  }

  claim if succeeds {
    result.adjusted.is_together(design) == can_land(design, courses, design.tiles_owned())
  }

  widest = plan.as_drawn(design, courses, widest_gap(design))
  if widest.tile_count() > design.tiles_owned() { fail TooFewTiles { needed: widest.tile_count() } }
  fitting.best_fit(design, attempts(design, courses), widest)
}

// Owning more tiles never turns a plan that finishes together into one that doesn't.
pub proof fn more_tiles_never_spoil(design: Design, stock: List<Stock>, courses: [Course]) {
  spec richer = Design { ..design, stock }
  claim if design.tiles_owned() <= richer.tiles_owned()
      and choose(design, courses) returns before
      and choose(richer, courses) returns after {
    if before.adjusted.is_together(design) { after.adjusted.is_together(richer) }
  }

  if attempts(design, courses) returns all {
    prove every attempt in all {
      fitting.is_enough(design, attempt, design.tiles_owned())
        == fitting.is_enough(richer, attempt, design.tiles_owned())
    } by {
      fitting.stock_is_ignored(design, stock, attempt, design.tiles_owned())
    }
  }
}

// A plan says where each path runs and how its tiles are spaced.
import ./design { Design }
import ./layout { Course }
import ./spacers
import ./spacing { Stretch }
import ./timing
import ./track { Track }
import ./units { Micros }
import ./zigzag { Tooth }

// A path with its zigzag and its tiles. The stretches cover its track from end to end.
pub data Run { course: Course, teeth: List<Tooth> = [], stretches: List<Stretch> }

pub fn Run.track(self) -> Track { zigzag.with_teeth(@course.track, @teeth) }

// The tiles along the track, which leaves out the fork and the tile that the run starts from.
pub fn Run.track_tiles(self) -> Int { spacing.total_tiles(@stretches) }
pub fn Run.track_time(self) -> Micros { spacing.total_time(@stretches) }

// Its stretches cover its track, zigzag and all, at gaps within those that she measured.
pub spec fn Run.is_measured(self, design: Design) -> Bool {
  opaque

  line = if @teeth.is_empty() { @course.track } else { zigzag.with_teeth(@course.track, @teeth) }
  spacing.are_measured(design, @stretches, line.length)
}

// How many tiles take `time` to fall, at the rate that this run's do.
pub fn Run.tiles_lasting(self, time: Micros) -> Int {
  @track_tiles().mul_div(time, @track_time(), :up) else panic("a run takes some time")
}

// There's a run for each of the design's paths.
pub data Plan { runs: List<Run> }

// Each run keeps to its path's course, and is spaced as she measured.
pub spec fn Plan.follows(self, design: Design, courses: [Course]) -> Bool {
  @runs.size == courses.size and every path, run in @runs {
    identical(run.course, courses[path]) and run.is_measured(design)
  }
}

// Spaces a length as near to `gap` as it allows. If she has spacers, that's one of them.
pub fn starting_stretches(design: Design, length: F64, gap: F64) -> List<Stretch>? {
  claim if result is some(stretches) { spacing.are_measured(design, stretches, length) }

  if design.has_spacers() { return spacers.nearest(design, length, gap) }
  [try spacing.nearest(design, length, gap)]
}

// So neither her stock nor her other paths can change how a fixed path is spaced.
pub proof fn spacing_ignores_stock_and_paths(design: Design, other: Design, length: F64, gap: F64) {
  require identical(design.tile, other.tile), identical(design.speeds, other.speeds)
  require identical(design.spacers, other.spacers)
  claim identical(starting_stretches(design, length, gap), starting_stretches(other, length, gap))
}

// It's spaced as near to this gap as its drawn length allows.
pub spec fn Run.is_spaced_at(self, design: Design, gap: F64) -> Bool {
  starting_stretches(design, @course.track.length, gap) is some(nearest)
    and identical(@stretches, nearest)
}

// Each fixed path is spaced at its own gap, and all the others at this one.
pub spec fn Plan.starts_at(self, design: Design, gap: F64) -> Bool {
  @runs.size == design.paths.size and every path, run in @runs {
    run.is_spaced_at(design, design.paths[path].fixed_gap else gap)
  }
}

// No whole number of measured gaps fits this path.
pub data TooShort { path: Size, length: F64 }

// Spaces every path as near to `gap` as its length allows, or to its own gap if it's fixed.
pub fn as_drawn(design: Design, courses: [Course], gap: F64) -> Plan {
  require courses.size == design.paths.size
  claim if succeeds {
    every run in result.runs { run.teeth.is_empty() }
  }

  claim if succeeds {
    result.follows(design, courses) and result.starts_at(design, gap)
  }

  var runs = List<Run>()
  for path, course in courses {
    length = course.track.length
    wanted = design.paths[path].fixed_gap else gap
    stretches = starting_stretches(design, length, wanted) else fail TooShort { path, length }
    runs.push(Run { course, stretches })
  }

  Plan { runs }
}

// A run's tiles, with its fork's.
pub spec fn Run.tile_total(self) -> Int {
  rows = max(@course.fork.lanes - 1, 0)
  @stretches.sum(stretch => stretch.tiles) + rows * (rows + 3) / 2
}

// This counts the tile that's pushed.
pub fn Plan.tile_count(self) -> Int {
  claim result == 1 + @runs.sum(run => run.tile_total())

  1 + @runs.sum(run => run.track_tiles() + run.course.fork.added_tiles())
}

// How long a run takes, from the tile that it starts from to the end of its fork.
pub spec fn Run.duration(self) -> Int {
  @stretches.sum(stretch => stretch.duration)
    + max(@course.fork.lanes - 1, 0) * @course.fork.row_time
}

// A path arrives after all the runs that lead to its end have fallen, one after another.
pub spec fn Plan.arrival(self, design: Design, path: Size) -> Int {
  decreases path

  if path >= @runs.size or path >= design.paths.size { return 0 }
  @runs[path].duration()
    + if design.paths[path].parent is some(parent) { @arrival(design, parent) } else { 0 }
}

// When the last tile of each path is struck.
pub fn Plan.arrivals(self, design: Design) -> List<Micros> {
  claim result.size == @runs.size and result.size == design.paths.size
  claim every path, time in result { time == @arrival(design, path) }

  timing.arrivals(design.parents(), @runs.map(run => run.track_time() + run.course.fork.duration()))
}

spec fn is_finale(design: Design, path: Size) -> Bool { not design.parents().has(path) }

// How long after the first finale the last one lands.
pub fn Plan.timing_gap(self, design: Design) -> Micros {
  claim every first in 0..@runs.size {
    every last in 0..@runs.size {
      if is_finale(design, first) and is_finale(design, last) {
        @arrival(design, last) - @arrival(design, first) <= result
      }
    }
  }

  claim any first in 0..@runs.size {
    any last in 0..@runs.size {
      is_finale(design, first)
        and is_finale(design, last)
        and @arrival(design, last) - @arrival(design, first) == result
    }
  }

  times = @arrivals(design)
  finales = timing.finales(design.parents())
  gap = timing.spread(finales.map(path => times[path]))
  prove every path in finales {
    is_finale(design, path) and times[path] == @arrival(design, path)
  }

  gap
}

pub fn Plan.is_together(self, design: Design) -> Bool { @timing_gap(design) <= design.tolerance }

// How far the timing gap is over the tolerance, or 0 if the finales land together.
pub fn Plan.beyond_tolerance(self, design: Design) -> Micros {
  max(@timing_gap(design) - design.tolerance, 0)
}

// For each path, when the first and the last of the finales that it leads to land.
pub fn Plan.landings(self, design: Design) -> List<timing.Span> {
  timing.landings(design.parents(), @arrivals(design))
}

// How long each path could be delayed before a finale that it leads to would land after `target`.
pub fn Plan.slack(self, design: Design, target: Micros) -> List<Micros> {
  claim result.size == @runs.size and result.size == design.paths.size
  claim every path, delay in result { @arrival(design, path) + delay <= target }
  claim every path, sketch in design.paths {
    if sketch.parent is some(parent) { result[parent] <= result[path] }
  }

  timing.latest_beyond(design.parents(), @arrivals(design)).map(latest => target - latest)
}

pub fn Plan.last_arrival(self, design: Design) -> Micros {
  claim every path in 0..@runs.size { @arrival(design, path) <= result }
  claim any path in 0..@runs.size { @arrival(design, path) == result }

  @arrivals(design).max() else panic("there's a path")
}

pub fn Plan.early_paths(self, design: Design) -> List<Bool> {
  claim result.size == @runs.size and result.size == design.paths.size

  // An early path arrives before some other by more than the tolerance, and so does all that it
  // leads to.
  claim every path, is_early in result {
    if is_early {
      any later in 0..@runs.size {
        @arrival(design, later) - @arrival(design, path) > design.tolerance
      }
    }
  }

  claim every path, sketch in design.paths {
    if sketch.parent is some(parent) and result[parent] { result[path] }
  }

  timing.early_paths(design.parents(), @arrivals(design), design.tolerance)
}

// No path has moved, and each one that was spaced as she measured still is.
pub spec fn keeps_courses(design: Design, before: Plan, after: Plan) -> Bool {
  after.runs.size == before.runs.size and every path, run in before.runs {
    identical(after.runs[path].course, run.course)
      and if run.is_measured(design) { after.runs[path].is_measured(design) }
  }
}

// No path arrives sooner than it did before, and none that's been delayed arrives after `limit`.
pub spec fn is_delayed_up_to(design: Design, before: Plan, after: Plan, limit: Int) -> Bool {
  every path in 0..design.paths.size {
    before.arrival(design, path)
      <= after.arrival(design, path)
      <= max(before.arrival(design, path), limit)
  }
}

// Every path that isn't marked as early has the same track and the same tiles in both plans.
pub spec fn differs_only_where_early(before: Plan, after: Plan, early: [Bool]) -> Bool {
  after.runs.size == before.runs.size
    and early.size == before.runs.size
    and every path, run in before.runs { early[path] or identical(after.runs[path], run) }
}

// Every fixed path has the same track and the same tiles in both plans.
pub spec fn keeps_fixed_paths(design: Design, before: Plan, after: Plan) -> Bool {
  before.runs.size == design.paths.size
    and after.runs.size == design.paths.size
    and every path, sketch in design.paths {
      if sketch.fixed_gap is not none { identical(after.runs[path], before.runs[path]) }
    }
}

// All that slowing the early paths toward a time is allowed to do to a plan.
pub spec fn is_slowed(
  design: Design,
  before: Plan,
  after: Plan,
  early: [Bool],
  target: Int,
) -> Bool {
  differs_only_where_early(before, after, early)
    and keeps_courses(design, before, after)
    and keeps_fixed_paths(design, before, after)
    and is_delayed_up_to(design, before, after, target)
}

pub spec fn is_adjusted_from(design: Design, drawn: Plan, adjusted: Plan) -> Bool {
  is_slowed(design, drawn, adjusted, drawn.early_paths(design), drawn.last_arrival(design))
}

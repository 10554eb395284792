// Chooses how many tiles stand along a given length, which sets how long it takes to topple.
import ./design { Design }
import ./speeds { Measurement }
import ./units { Micros, whole }

// Evenly spaced tiles. The first is one step past the start, and the last is on the end.
// `duration` runs from the strike on the tile at the start to the strike on the last one.
// `spacer` is the one that sets the gap, as a position in the design's spacers. If she has spacers,
// only the gaps that close a path are without one.
pub data Stretch { tiles: Int, length: F64, gap: F64, duration: Micros, spacer: Size? = none }

// A gap this close to a measured one, in millimeters, differs only by a rounding error.
pub const rounding = 1e-7

// Its gap is the one that its length and its tiles leave, and is within those that she measured.
// It takes as long as her speed at that gap says.
pub spec fn Stretch.is_measured(self, design: Design) -> Bool {
  opaque

  @tiles >= 1
    and (@gap - (@length / F64(@tiles) - design.tile.thickness)).abs() <= 1e-7
    and design.speeds.cover(@gap)
    and design.speeds.at(@gap) is some(speed)
    and (@length / speed * 1e6).round().to_int() is some(time)
    and @duration == time
}

// With spacers, there are at most three, each in one stretch and in the design's order, and only
// the last stretch may have a gap that isn't exactly one of them. Without, there are two gaps at
// most.
pub spec fn are_settable(design: Design, stretches: [Stretch]) -> Bool {
  if design.spacers.is_empty() { return stretches.size <= 2 }
  every index, stretch in stretches {
    if stretch.spacer is some(spacer) {
      index < 3
        and spacer < design.spacers.size
        and identical(stretch.gap, design.spacers[spacer].gap)
        and (index == 0 or (stretches[index - 1].spacer is some(faster) and faster < spacer))
    } else {
      index == stretches.size - 1
    }
  }
}

// Stretches that she can set, are spaced as she measured, and together are this long.
pub spec fn are_measured(design: Design, stretches: [Stretch], length: F64) -> Bool {
  opaque

  stretches.all(stretch => stretch.is_measured(design))
    and are_settable(design, stretches)
    and match stretches {
      [only] => identical(only.length, length)
      [first, second] => identical(second.length, length - first.length)
      [a, b, last] => identical(last.length, length - a.length - b.length)
      [a, b, c, last] => identical(last.length, length - a.length - b.length - c.length)
      else => false
    }
}

// Returns none if the gap would be one that she hasn't measured around.
pub fn even(design: Design, length: F64, tiles: Int) -> Stretch? {
  claim if result is some(stretch) { stretch.tiles == tiles and identical(stretch.length, length) }
  claim if result is some(stretch) { stretch.is_measured(design) and stretch.spacer is none }

  exact = length / F64(tiles) - design.tile.thickness
  at_gap(
    design,
    length,
    tiles,
    exact.clamp(design.speeds.narrowest_gap(), design.speeds.widest_gap()),
  )
}

// The same, but none unless that many tiles leave this gap.
pub fn at_gap(design: Design, length: F64, tiles: Int, gap: F64) -> Stretch? {
  claim if result is some(stretch) {
    stretch.tiles == tiles and identical(stretch.length, length) and identical(stretch.gap, gap)
  }

  claim if result is some(stretch) { stretch.is_measured(design) and stretch.spacer is none }

  if tiles < 1 { return none }
  exact = length / F64(tiles) - design.tile.thickness
  if not ((gap - exact).abs() <= rounding) { return none }
  Stretch { tiles, length, gap, duration: units.micros(length / (try design.speeds.at(gap))) }
}

// The even spacing whose gap is nearest to `gap`, or none if no measured gap divides the length.
pub fn nearest(design: Design, length: F64, gap: F64) -> Stretch? {
  proved require not design.has_spacers()
  claim if result is some(stretch) { are_measured(design, [stretch], length) }

  fewer = tiles_at_gap(design, length, gap)
  [fewer, fewer + 1]
    .filter_map(tiles => even(design, length, tiles))
    .min_by(stretch => (stretch.gap - gap).abs())
}

pub fn total_tiles(stretches: [Stretch]) -> Int { stretches.sum(stretch => stretch.tiles) }
pub fn total_time(stretches: [Stretch]) -> Micros { stretches.sum(stretch => stretch.duration) }

// The most that a path may take. Its tiles may have no limit. `spread` is how much of the tolerance
// the finales beyond it have used up, by landing apart.
pub data Allowance { time: Micros, tiles: Int?, spread: Micros = 0 }

// How far short of its time the path may fall.
pub fn Allowance.tolerance(self, design: Design) -> Micros { design.tolerance - @spread }

// As many of the wanted tiles as it allows.
pub fn Allowance.capped(self, wanted: Int) -> Int { min(wanted, @tiles else wanted) }

// The limit on tiles, to compare an estimate with.
pub fn Allowance.tile_limit(self) -> F64 { @tiles.map(tiles => F64(tiles)) else F64.infinity() }

pub fn Allowance.covers(self, stretches: [Stretch]) -> Bool {
  total_time(stretches) <= @time and not (@tiles is some(limit) and total_tiles(stretches) > limit)
}

// Spaces a length to take as nearly the allowed time as it can, and no more. Returns none if every
// spacing takes too long or too many tiles.
pub fn fill_time(design: Design, length: F64, allowed: Allowance) -> List<Stretch>? {
  proved require not design.has_spacers()
  claim if result is some(stretches) { allowed.covers(stretches) }
  claim if result is some(stretches) { are_measured(design, stretches, length) }

  one_gap = nearest_in_time(design, even_spacings(design, length), allowed)
  plain = one_gap else return nearest_in_time(design, split_spacings(design, length), allowed)
  unused = allowed.time - total_time(plain)
  if unused <= allowed.tolerance(design) / 2 { return plain }

  // One gap is easier to set up than two, so two have to do much better.
  split = nearest_in_time(design, split_spacings(design, length), allowed) else return plain
  if allowed.time - total_time(split) <= unused / 2 { split } else { plain }
}

// The allowed spacing that takes longest. Among those that come within half the tolerance, it's the
// one with the fewest tiles.
fn nearest_in_time(
  design: Design,
  spacings: [List<Stretch>],
  allowed: Allowance,
) -> List<Stretch>? {
  claim if result is some(stretches) { allowed.covers(stretches) }
  claim if result is some(stretches) { spacings.any(each => identical(each, stretches)) }

  near_enough = allowed.time - allowed.tolerance(design) / 2
  spacings
    .filter(each => allowed.covers(each))
    .max_by(each => (min(total_time(each), near_enough), -total_tiles(each)))
}

fn tiles_at_gap(design: Design, length: F64, gap: F64) -> Int {
  whole((length / (gap + design.tile.thickness)).floor())
}

fn even_spacings(design: Design, length: F64) -> List<List<Stretch>> {
  proved require not design.has_spacers()
  claim every stretches in result { are_measured(design, stretches, length) }

  var found = List<List<Stretch>>()
  for tiles in 1..=tiles_at_gap(design, length, design.speeds.narrowest_gap()) + 1 {
    if even(design, length, tiles) is some(stretch) { found.push([stretch]) }
  }

  found
}

// One tile more or less can move an even spacing's time by more than the tolerance. These fall in
// between: they start at the fastest gap, and finish near the slowest.
fn split_spacings(design: Design, length: F64) -> List<List<Stretch>> {
  proved require not design.has_spacers()
  claim every stretches in result { are_measured(design, stretches, length) }

  fast_gap = design.speeds.fastest().gap
  var found = List<List<Stretch>>()
  for fast_tiles in 1..tiles_at_gap(design, length, fast_gap) {
    fast_length = F64(fast_tiles) * (fast_gap + design.tile.thickness)
    fast = even(design, fast_length, fast_tiles) else panic("that gap was measured")
    about = tiles_at_gap(design, length - fast_length, design.speeds.slowest().gap)
    for slow_tiles in about - 3..=about + 3 {
      if even(design, length - fast_length, slow_tiles) is some(slow) { found.push([fast, slow]) }
    }
  }

  found
}

// The spacer, or else the measurement, at which each tile takes longest, and so gives the most
// delay.
pub fn thriftiest(design: Design) -> Measurement {
  gaps = if design.has_spacers() { design.spacers[..] } else { design.speeds.measurements[..] }
  gaps.max_by(each => each.step_time(design.tile.thickness)) else panic("there are measurements")
}

pub fn thriftiest_step_time(design: Design) -> Micros {
  units.micros(thriftiest(design).step_time(design.tile.thickness))
}

// A detour aims this far short of its time, so that rounding can't take it over.
pub const safety_margin: Micros = 50

// The shortest length over `bare_length` that can be evenly spaced to take the allowed time. If
// there are too few tiles for that, it's the length that they take longest over.
pub fn length_to_fill(design: Design, bare_length: F64, allowed: Allowance) -> F64? {
  thickness = design.tile.thickness
  time = units.seconds(allowed.time - safety_margin)
  thrifty = thriftiest(design)
  fewest = allowed.capped(whole((time / thrifty.step_time(thickness)).floor()))
  quickest = design.speeds.measurements.map(each => each.step_time(thickness)).min()
    else panic("there are measurements")

  var lengths = List<F64>()
  for tiles in max(fewest, 1)..=allowed.capped(whole((time / quickest).ceil())) {
    for gap in design.speeds.gaps_taking(time / F64(tiles), thickness) {
      lengths.push(F64(tiles) * (gap + thickness))
    }
  }

  if lengths.filter(length => length > bare_length).min() is some(exact) { return exact }
  longest = F64(fewest) * (thrifty.gap + thickness)
  if longest > bare_length { longest } else { none }
}

// Spaces a length with the spacers that she owns, and closes it with whatever gap is left.
part spacer_detours

import ./design { Design }
import ./spacing { Allowance, Stretch, are_measured, rounding, total_tiles, total_time }
import ./units { Micros, negligible, whole }

// Tiles that are set with one spacer, which is a position in the design's spacers.
data Batch { spacer: Size, tiles: Int }

// The batches that a path begins with, and the spacer that it goes on with until it's closed. There
// are at most three spacers, from fastest to slowest.
type Mix { lead: List<Batch> = [], last: Size }
  claim match @lead {
    [] => true
    [fast] => fast.spacer < @last
    [fast, middle] => fast.spacer < middle.spacer < @last
    else => false
  }

// From one tile's center to the next one's.
fn step(design: Design, spacer: Size) -> F64 { design.spacers[spacer].gap + design.tile.thickness }

fn step_time(design: Design, spacer: Size) -> F64 {
  design.spacers[spacer].step_time(design.tile.thickness)
}

fn Batch.seconds(self, design: Design) -> F64 { F64(@tiles) * step_time(design, @spacer) }
fn Batch.length(self, design: Design) -> F64 { F64(@tiles) * step(design, @spacer) }

spec fn is_set_with(design: Design, stretch: Stretch, spacer: Size) -> Bool {
  stretch.is_measured(design)
    and stretch.spacer == spacer
    and spacer < design.spacers.size
    and identical(stretch.gap, design.spacers[spacer].gap)
}

// Returns none unless the batch is that long, but for a rounding error.
fn Batch.over(self, design: Design, length: F64) -> Stretch? {
  claim if result is some(stretch) {
    is_set_with(design, stretch, @spacer) and identical(stretch.length, length)
  }

  stretch = try spacing.at_gap(design, length, @tiles, design.spacers[@spacer].gap)
  Stretch { ..stretch, spacer: @spacer }
}

// The fewest equal gaps that span this length, if they're within those that she measured.
fn close(design: Design, length: F64) -> Stretch? {
  claim if result is some(stretch) {
    stretch.is_measured(design) and identical(stretch.length, length) and stretch.spacer is none
  }

  spacing.even(design, length, whole(((length - rounding) / design.longest_step()).ceil()))
}

// What's left of a length after a lead, which has at most two stretches.
spec fn left_after(lead: [Stretch], length: F64) -> F64 {
  match lead {
    [fast] => length - fast.length
    [fast, middle] => length - fast.length - middle.length
    else => length
  }
}

// Sets the lead and then `tiles` with the last spacer, and closes what's left of the length.
fn Mix.lay(self, design: Design, length: F64, tiles: Int) -> List<Stretch>? {
  claim if result is some(stretches) { are_measured(design, stretches, length) }

  var stretches = List<Stretch>(), left = length
  for done, batch in @lead {
    invariant stretches.size == done and identical(left, left_after(stretches, length))
    invariant every index, stretch in stretches {
      is_set_with(design, stretch, @lead[index].spacer)
    }

    stretches.push(try batch.over(design, batch.length(design)))
    left -= batch.length(design)
  }

  // A closing gap that's just the last spacer is set with it.
  exact = Batch { spacer: @last, tiles: tiles + 1 }
  if (left - exact.length(design)).abs() <= negligible and exact.over(design, left) is some(all) {
    return stretches + [all]
  }

  if tiles > 0 {
    last = Batch { spacer: @last, tiles }
    stretches.push(try last.over(design, last.length(design)))
    left -= last.length(design)
  }

  stretches + [try close(design, left)]
}

// What's left of a length after the lead.
fn Mix.left(self, design: Design, length: F64) -> F64 {
  length - @lead.sum(batch => batch.length(design))
}

// The counts of the last spacer that leave the fewest closing gaps.
fn Mix.last_counts(self, design: Design, length: F64) -> List<Int> {
  left = @left(design, length)
  last_step = step(design, @last)
  var counts = List<Int>(), fewest: Int? = none
  for tiles in reverse 0..whole((left / last_step).floor()) + 1 {
    // The fewer tiles there are, the more is left, so the first that can be closed needs fewest.
    closings = close(design, left - F64(tiles) * last_step)?.tiles
    if fewest is none { fewest = closings }
    if closings != fewest { break }
    if closings is not none { counts.push(tiles) }
  }

  counts
}

// The spacer with this gap, as many times as leaves the closing gap nearest to it, and the wider
// on a tie. Returns none if no measured gaps can close the length.
pub fn nearest(design: Design, length: F64, gap: F64) -> List<Stretch>? {
  claim if result is some(stretches) { are_measured(design, stretches, length) }

  mix = Mix { last: design.spacers.find_where(each => each.gap == gap) else panic("she owns it") }
  mix.last_counts(design, length)
    .filter_map(tiles => mix.lay(design, length, tiles))
    .min_by(laid => {
      last_gap = laid[laid.size - 1].gap
      ((last_gap - gap).abs().round_to(6), -last_gap)
    })
}

// How long a length would take, if the last spacer's speed held to the end.
fn Mix.seconds(self, design: Design, length: F64) -> F64 {
  @lead.sum(batch => batch.seconds(design)) + @left(design, length) / design.spacers[@last].speed
}

// How many tiles a length would take, if the last spacer's step held to the end.
fn Mix.tiles(self, design: Design, length: F64) -> F64 {
  F64(@lead.sum(batch => batch.tiles)) + @left(design, length) / step(design, @last)
}

// Whether it would take no more tiles than are allowed, given the widest closing gap.
fn Mix.can_fit(self, design: Design, length: F64, allowed: Allowance) -> Bool {
  @tiles(design, length - design.longest_step()) + 1 <= allowed.tile_limit() + rounding
}

// Whether it would land within the tolerance, or later, given the slowest closing gap.
fn Mix.can_last(self, design: Design, length: F64, allowed: Allowance) -> Bool {
  lag = 1 / design.speeds.slowest().speed - 1 / design.spacers[@last].speed
  units.micros(@seconds(design, length) + design.longest_step() * lag)
    >= allowed.time - allowed.tolerance(design)
}

// A fast spacer's count is tried at most this far on either side of an estimate, so that a long
// path is as quick to search as a short one.
const furthest_from_estimate = 64

// The least and the most tiles of a fast spacer to try before this mix, for the length to take all
// that's allowed. A closing gap has its own length and speed, so there's no one answer.
fn Mix.fast_counts(
  self,
  design: Design,
  fast: Size,
  length: F64,
  allowed: Allowance,
) -> (Int, Int) {
  left = @left(design, length)
  (fast_step, last_step) = (step(design, fast), step(design, @last))
  seconds = @seconds(design, length)
  tiles = @tiles(design, length)

  // What each fast tile saves.
  seconds_saved = fast_step / design.spacers[@last].speed - step_time(design, fast)
  tiles_saved = fast_step / last_step - 1

  most = max(left / fast_step, 0)
  var about = 0.0
  if seconds_saved > 0 {
    about = max(about, (seconds - units.seconds(allowed.time)) / seconds_saved)
  }

  if tiles_saved > 0 {
    about = max(about, (tiles - allowed.tile_limit()) / tiles_saved)
  }

  about = min(about, most)

  // As many fast tiles as it takes to make up for any closing gap, even on a detour, where they
  // replace slow ones one for one.
  for_time = design.longest_step_time() / seconds_saved.abs()
  for_tiles = design.longest_step() / last_step / tiles_saved.abs()
  for_detour =
    design.longest_step_time() / (step_time(design, @last) - step_time(design, fast)).abs()
  spread = min(max(max(for_time, for_tiles), for_detour) + 1, F64(furthest_from_estimate))
  (whole(max(about - spread, 1).floor()), whole(min(about + spread, most).ceil()))
}

// Each faster spacer before `mix`, about as many times as would fill the allowance.
fn Mix.with_fast_starts(self, design: Design, length: F64, allowed: Allowance) -> List<Mix> {
  proved require @lead.size <= 1

  var mixes = List<Mix>()
  for fast in 0..(@lead.first()?.spacer else @last) {
    (least, most) = @fast_counts(design, fast, length, allowed)
    for tiles in least..=most {
      mixes.push(Mix { lead: [Batch { spacer: fast, tiles }] + @lead, last: @last })
    }
  }

  mixes
}

fn mixes_of_one_or_two(design: Design, length: F64, allowed: Allowance) -> List<Mix> {
  var mixes = List<Mix>()
  for last in 0..design.spacers.size {
    mixes.push(Mix { last })
    mixes.append(Mix { last }.with_fast_starts(design, length, allowed))
  }

  mixes
}

// A third spacer is only worth setting if the path then lands in time.
fn mixes_of_three(design: Design, length: F64, allowed: Allowance, middle_tiles: Int) -> List<Mix> {
  var mixes = List<Mix>()
  for last in 0..design.spacers.size {
    for middle in 0..last {
      slower = Mix { lead: [Batch { spacer: middle, tiles: middle_tiles }], last }
      if slower.can_last(design, length, allowed) {
        mixes.append(slower.with_fast_starts(design, length, allowed))
      }
    }
  }

  mixes.filter(
    mix => mix.can_fit(design, length, allowed) and mix.can_last(design, length, allowed)
  )
}

fn closing_gaps(stretches: [Stretch]) -> Int {
  stretches.sum(stretch => if stretch.spacer is none { stretch.tiles } else { 0 })
}

// How a spacing compares with others, field by field. Less is better. Landing within the tolerance
// comes first, then needing no second closing gap, and then landing within half of it.
data SpacingRank { beyond_tolerance: Micros, closings: Int, beyond_half: Micros }

SpacingRank is Ordered

fn SpacingRank.of(design: Design, stretches: [Stretch], allowed: Allowance) -> SpacingRank {
  early_by = allowed.time - total_time(stretches)
  SpacingRank {
    beyond_tolerance: max(early_by - allowed.tolerance(design), 0),
    closings: max(closing_gaps(stretches), 1),
    beyond_half: max(early_by - allowed.tolerance(design) / 2, 0),
  }
}

// The best way to lay one of these mixes that's allowed, unless `so_far` is as good.
fn best_laid(
  design: Design,
  length: F64,
  allowed: Allowance,
  mixes: [Mix],
  take so_far: List<Stretch>?,
) -> List<Stretch>? {
  proved require if so_far is some(laid) {
    allowed.covers(laid) and are_measured(design, laid, length)
  }

  claim if result is some(laid) { allowed.covers(laid) and are_measured(design, laid, length) }

  var found = List<List<Stretch>>()
  if take so_far is some(laid) { found.push(laid) }
  for mix in mixes {
    invariant every laid in found { allowed.covers(laid) and are_measured(design, laid, length) }

    for tiles in mix.last_counts(design, length) {
      laid = mix.lay(design, length, tiles) else continue

      // Closing gaps don't stand in for the last spacer, unless one step is the whole path.
      is_used = laid.any(stretch => stretch.spacer == mix.last) or total_tiles(laid) == 1
      if is_used and allowed.covers(laid) { found.push(laid) }
    }
  }

  found.min_by(laid => {
    (SpacingRank.of(design, laid, allowed), laid.size, total_tiles(laid), closing_gaps(laid))
  })
}

// The middle one of three spacers is tried up to this many times, however long the path is.
const most_middle_tiles = 64

// Spaces a length to take as nearly the allowed time as it can, and no more. Returns none if every
// spacing takes too long or too many tiles.
pub fn fill_time(design: Design, length: F64, allowed: Allowance) -> List<Stretch>? {
  claim if result is some(laid) { allowed.covers(laid) and are_measured(design, laid, length) }

  var best = best_laid(design, length, allowed, mixes_of_one_or_two(design, length, allowed), none)

  for middle_tiles in 1..=most_middle_tiles {
    if best is some(laid) and allowed.time - total_time(laid) <= allowed.tolerance(design) { break }
    best = best_laid(
      design,
      length,
      allowed,
      mixes_of_three(design, length, allowed, middle_tiles),
      best,
    )
  }

  best
}

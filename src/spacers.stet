// Spaces a length with the spacers that she owns, and closes it with whatever gap is left.
import ./design { Design }
import ./spacing { Stretch, are_measured, rounding, whole }

// Tiles that are set with one spacer, which is a position in the design's spacers.
data Batch { spacer: Size, tiles: Int }

// The batches that a path begins with, and the spacer that it goes on with until it's closed.
data Mix { lead: List<Batch> = [], last: Size }

// It has at most three of her spacers, from fastest to slowest.
spec fn Mix.is_in_order(self, design: Design) -> Bool {
  @last < design.spacers.size and match @lead {
    [] => true
    [fast] => fast.spacer < @last
    [fast, middle] => fast.spacer < middle.spacer < @last
    else => false
  }
}

// From one tile's center to the next one's.
fn step(design: Design, spacer: Size) -> F64 { design.spacers[spacer].gap + design.tile.thickness }

fn Batch.length(self, design: Design) -> F64 { F64(@tiles) * step(design, @spacer) }

// Returns none unless the batch is that long, but for a rounding error.
fn Batch.over(self, design: Design, length: F64) -> Stretch? {
  claim if result is some(stretch) {
    stretch.is_measured(design)
      and identical(stretch.length, length)
      and stretch.spacer == @spacer
      and identical(stretch.gap, design.spacers[@spacer].gap)
  }

  stretch = try spacing.at_gap(design, length, @tiles, design.spacers[@spacer].gap)
  Stretch { ..stretch, spacer: @spacer }
}

// The fewest equal gaps that span this length, if they're within those that she measured.
fn close(design: Design, length: F64) -> Stretch? {
  longest_step = design.speeds.widest_gap() + design.tile.thickness
  spacing.even(design, length, whole(((length - rounding) / longest_step).ceil()))
}

// Sets the lead and then `tiles` with the last spacer, and closes what's left of the length.
fn Mix.lay(self, design: Design, length: F64, tiles: Int) -> List<Stretch>? {
  proved require @is_in_order(design)
  claim if result is some(stretches) { are_measured(design, stretches, length) }

  var stretches = List<Stretch>(), left = length
  for batch in @lead {
    stretches.push(try batch.over(design, batch.length(design)))
    left -= batch.length(design)
  }

  last = Batch { spacer: @last, tiles }
  closing = try close(design, if tiles > 0 { left - last.length(design) } else { left })

  // A closing gap that's just the last spacer is set with it.
  exact = Batch { ..last, tiles: tiles + closing.tiles }
  if (left - exact.length(design)).abs() <= rounding {
    return stretches + [try exact.over(design, left)]
  }

  if tiles > 0 { stretches.push(try last.over(design, last.length(design))) }
  stretches + [closing]
}

// The counts of the last spacer that leave the fewest closing gaps.
fn Mix.last_counts(self, design: Design, length: F64) -> List<Int> {
  left = length - @lead.sum(batch => batch.length(design))
  last_step = step(design, @last)
  var counts = List<Int>(), fewest: Int? = none
  for tiles in reverse 0..whole((left / last_step).floor()) + 1 {
    // The fewer tiles there are, the more is left, so the first that can be closed needs fewest.
    closings = close(design, left - F64(tiles) * last_step)?.tiles
    if fewest is none { fewest = closings }
    if closings != fewest { break }
    if closings is not none { counts.push(tiles) }
  }

  counts
}

// The spacer with this gap, as many times as leaves the closing gap nearest to it, and the wider
// on a tie. Returns none if no measured gaps can close the length.
pub fn nearest(design: Design, length: F64, gap: F64) -> List<Stretch>? {
  claim if result is some(stretches) { are_measured(design, stretches, length) }

  mix = Mix { last: design.spacers.find_where(each => each.gap == gap) else panic("she owns it") }
  mix.last_counts(design, length)
    .filter_map(tiles => mix.lay(design, length, tiles))
    .min_by(laid => {
      last_gap = laid[laid.size - 1].gap
      ((last_gap - gap).abs().round_to(6), -last_gap)
    })
}

// Chooses how long a zigzag makes a path that's set with spacers. The spacers take most of the
// time, and the length is whatever then leaves a closing gap that takes the rest.
part of spacers

// A length, and a way to space it. `tiles` are set with the mix's last spacer.
pub type Detour { pub readonly length: F64, mix: Mix, tiles: Int }

// Its stretches on a track of this length. Returns none if there wasn't room for all of it.
pub fn Detour.over(self, design: Design, length: F64, allowed: Allowance) -> List<Stretch>? {
  claim if result is some(laid) { allowed.covers(laid) and are_measured(design, laid, length) }

  if (length - @length).abs() > negligible { return none }
  laid = try @mix.lay(design, length, @tiles)
  if allowed.covers(laid) { laid } else { none }
}

// The detours with this many closing gaps that take about the allowed time, or all the tiles,
// or all the room.
fn Mix.detours(
  self,
  design: Design,
  closings: Int,
  allowed: Allowance,
  longest: F64,
) -> List<Detour> {
  thickness = design.tile.thickness
  last_time = step_time(design, @last)
  lead_time = @lead.sum(batch => batch.seconds(design))
  lead_length = @lead.sum(batch => batch.length(design))
  left = units.seconds(allowed.time - spacing.safety_margin) - lead_time
  slack = units.seconds(allowed.tolerance(design) - 2 * spacing.safety_margin)

  other_tiles = @lead.sum(batch => batch.tiles) + closings
  span = longest - lead_length
  most_useful = whole(min(left / last_time, span / step(design, @last)).floor())
  most = allowed.capped(other_tiles + most_useful) - other_tiles
  for_time = (left - slack - F64(closings) * design.longest_step_time()) / last_time
  for_room = (span - F64(closings) * design.longest_step()) / step(design, @last)
  least = whole(min(for_time, for_room).floor())

  // A zigzag's length is never exact, so the gaps keep clear of those that she didn't measure, and
  // of those that fewer could close.
  fewer_span = F64(closings - 1) * design.longest_step() / F64(closings) - thickness
  narrowest = max(design.speeds.narrowest_gap(), fewer_span) + negligible
  widest = design.speeds.widest_gap() - negligible

  var found = List<Detour>()
  for tiles in max(min(least, most), 1)..=most {
    // Where no gap takes just the time that's left, one at the tolerance or a measured one may do.
    time = left - F64(tiles) * last_time
    wanted = design.speeds.gaps_taking(time / F64(closings), thickness)
      + design.speeds.gaps_taking((time - slack) / F64(closings), thickness)
      + design.speeds.measurements.map(each => each.gap)
    var gaps = wanted.map(gap => min(max(gap, narrowest), widest))

    // Where one is all but the last spacer, the path ends exactly on that.
    spacer = design.spacers[@last].gap
    if closings == 1 {
      gaps = gaps.filter(gap => (gap - spacer).abs() > 2 * negligible) + [spacer]
    }

    for gap in gaps {
      length = lead_length + F64(tiles) * step(design, @last) + F64(closings) * (gap + thickness)
      if length <= longest { found.push(Detour { length, mix: self, tiles }) }
    }
  }

  found
}

// How a detour compares with others, field by field. Less is better. One that `stops_short` has
// more closing gaps than another count of its last spacer would leave.
data DetourRank { beyond_tolerance: Micros, stops_short: Bool, closings: Int, beyond_half: Micros }

DetourRank is Ordered

// Returns none if the detour won't do at all.
fn Detour.rank(self, design: Design, allowed: Allowance, longest: F64) -> DetourRank? {
  laid = try @over(design, @length, allowed)
  SpacingRank { beyond_tolerance, closings, beyond_half } = SpacingRank.of(design, laid, allowed)
  stops_short = closings > 1 and not @mix.last_counts(design, @length).has(@tiles)

  // That's only for a time that falls between those that the spacer gives, and not to save tiles
  // or room.
  has_tiles = allowed.tile_limit() * step_time(design, @mix.last) >= units.seconds(allowed.time)
  if stops_short and not (beyond_tolerance == 0 and has_tiles and longest == F64.infinity()) {
    return none
  }

  DetourRank { beyond_tolerance, stops_short, closings, beyond_half }
}

// A detour is tried with up to this many more closing gaps than it takes to span a step.
const most_extra_closings = 64

// The shortest detour over `bare_length` that takes the allowed time. If there are too few tiles
// for that, or it would be over `longest`, it's the one that takes the most time.
pub fn plan_detour(
  design: Design,
  bare_length: F64,
  allowed: Allowance,
  longest: F64 = F64.infinity(),
) -> Detour? {
  // With this many closing gaps, their total can be anything across a whole step.
  range = design.speeds.widest_gap() - design.speeds.narrowest_gap()
  to_span_a_step = whole(min(design.longest_step() / range, allowed.tile_limit()).ceil())

  var mixes = mixes_of_one_or_two(design, bare_length, allowed), best: (DetourRank, Detour)? = none
  for closings in 1..=to_span_a_step + most_extra_closings {
    for detour in mixes.flat_map(mix => mix.detours(design, closings, allowed, longest)) {
      if detour.length <= bare_length + 10 * negligible { continue }
      rank = detour.rank(design, allowed, longest) else continue
      if best is some((leader, chosen)) and (leader, chosen.length) <= (rank, detour.length) {
        continue
      }

      best = (rank, detour)
    }

    if best is some((rank, _)) and rank.beyond_tolerance == 0 and not rank.stops_short { break }

    // More closing gaps are only worth the search with one spacer.
    mixes.retain(mix => mix.lead.is_empty())
  }

  best?.1
}

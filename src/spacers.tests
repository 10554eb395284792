import random
import ./design_file
import ./samples
import ./speeds { Measurement }

fn owning(gaps: Str, speed_lines: Str = samples.speed_lines) -> Design {
  design_file.parse("{speed_lines}spacers {gaps}\nstock red 1\npath only red 0,0 1000,0")
}

// As in "19 x 12, closing 1 x 17".
fn describe(stretches: List<Stretch>?) -> Text {
  found = stretches else return "nothing"
  found
    .map(
      each => "{if each.spacer is none { "closing " } else { "" }}{each.tiles} x {each.gap.round_to(2)}"
    )
    .join(", ")
}

// Steps of 20 to 28 mm, which leave lengths that no single gap can close.
const narrow_range = "speed 12 1000\nspeed 20 800\n"

test "a path as drawn has the closing gap that's nearest to its spacer" {
  (length, gap, expected) = each(
    (405.0, 12.0, "19 x 12, closing 1 x 17"),
    (419.0, 12.0, "19 x 12, closing 1 x 31"),
    (400.0, 12.0, "20 x 12"),
    (400.000_000_001, 12.0, "20 x 12"),
    (399.999_999_999, 12.0, "20 x 12"),
    (400.01, 12.0, "19 x 12, closing 1 x 12.01"),
    (595.0, 22.0, "19 x 22, closing 1 x 17"),
    (605.0, 22.0, "19 x 22, closing 1 x 27"),
    (30.0, 12.0, "closing 1 x 22"),
    (30.0, 22.0, "1 x 22"),
    (19.0, 12.0, "nothing"),
  )
  expect describe(nearest(owning("12 22"), length, gap)) == expected
}

test "of two closing gaps that are equally near, the wider is taken" {
  design = owning("22", "speed 5 1000\nspeed 40 500\n")
  expect describe(nearest(design, 615 + each(-1e-10, 0.0, 1e-10), 22)) == "19 x 22, closing 1 x 37"
}

test "where no single gap can close a path, the fewest equal ones do" {
  (length, gap, expected) = each(
    (412.0, 12.0, "18 x 12, closing 2 x 18"),
    (419.0, 12.0, "17 x 12, closing 3 x 18.33"),
    (282.0, 20.0, "7 x 20, closing 4 x 13.5"),
    (50.0, 12.0, "closing 2 x 17"),
    (30.0, 12.0, "nothing"),
  )
  expect describe(nearest(owning("12 20", narrow_range), length, gap)) == expected
}

type Gap = Int where 12 <= it <= 40
type Length = Int where 1 <= it <= 900

// The model tries every count of the spacer with every number of closing gaps, in whole numbers.
test "a path as drawn is the best of all that the ticket's words allow" (
  gaps: (Gap, Gap, Gap),
  length: Length,
) {
  [low, gap, high] = [Int(gaps.0), gaps.1, gaps.2].sorted() else panic("there are three")
  if low == high { return }
  var ways = List<(Int, Int)>()
  for closings in 0..=length / 20 {
    for tiles in 0..=length / (gap + 8) {
      left = length - tiles * (gap + 8)
      if closings * (low + 8) <= left <= closings * (high + 8) { ways.push((tiles, closings)) }
    }
  }

  best = ways.min_by(((tiles, closings)) => {
    over = length - (tiles + closings) * (gap + 8)
    (closings, over.abs(), -over)
  })

  design = owning("{gap}", "speed {low} 1000\nspeed {high} 500\n")
  expect best == nearest(design, F64(length), F64(gap)).map(
    stretches => (
      spacing.total_tiles(stretches.filter(each => each.spacer is not none)),
      spacing.total_tiles(stretches.filter(each => each.spacer is none)),
    )
  )
}

test "a length is slowed with as few spacers as will do, and within its tiles" {
  (gaps, milliseconds, tiles, expected) = each(
    ("12 22 32", 1604, 99, "40 x 22"),
    ("12 22 32", 9000, 99, "30 x 32"),
    ("12 32", 1600, 99, "40 x 12, 10 x 32"),
    ("12 32", 1600, 49, "nothing"),
    ("12 32", 1199, 99, "nothing"),
    ("12", 9000, 99, "58 x 12, closing 1 x 32"),
  )
  allowed = Allowance { time: milliseconds * 1000, tiles }
  expect describe(fill_time(owning(gaps), 1200, allowed)) == expected
}

test "a narrow spacer that's slow comes last, and is used as far as the tiles go" {
  design = owning("12 32", "speed 12 500\nspeed 32 1000\n")
  expect describe(fill_time(design, 4000, Allowance { time: 9_000_000, tiles: 150 }))
    == "50 x 32, 100 x 12"
}

// Two to four spacers, with speeds that follow no pattern.
fn random_design(edit rng: random.Rng) -> Design {
  var gaps = List.filled_by(25, index => index + 10)
  rng.shuffle(edit gaps)
  measured = gaps[..rng.between(2, 4)].sorted()
  within = gaps.filter(gap => measured[0] <= gap <= measured[measured.size - 1])
  speed_lines = measured.map(gap => "speed {gap} {rng.between(500, 1100)}\n").join("")
  owned = within.first_items(rng.between(2, 4)).map(gap => "{gap}").join(" ")
  owning(owned, "{speed_lines}tolerance {if rng.below(2) == 0 { 2 } else { 10 }}\n")
}

// The time and the tiles of every way to set a length with up to three spacers and one closing gap.
fn every_way(design: Design, left: F64, from: Size = 0, spacers_left: Int = 3) -> List<(F64, Int)> {
  var ways = List<(F64, Int)>()
  if design.speeds.at(left - 8) is some(speed) { ways.push((left / speed, 1)) }
  if spacers_left == 0 { return ways }
  for index in from..design.spacers.size {
    Measurement { gap, speed } = design.spacers[index]
    for tiles in 1..=whole((left / (gap + 8)).floor()) {
      length = F64(tiles) * (gap + 8)
      for (seconds, more) in every_way(design, left - length, index + 1, spacers_left - 1) {
        ways.push((length / speed + seconds, tiles + more))
      }
    }
  }

  ways
}

test "if any counts of her spacers land a path within the tolerance, such counts are found" {
  set_time_limit(120s)
  var with_three = 0

  // The last three need a third spacer where two come nowhere near.
  for seed in List.filled_by(6000, index => index) + [22_501, 34_300, 36_305] {
    var rng = random.new(seed)
    design = random_design(edit rng)
    length = 30 + 1500 * rng.float()
    (seconds, tiles) = rng.choice(every_way(design, length)) else continue
    allowed = Allowance {
      time: units.micros(seconds) + rng.between(5, design.tolerance - 5),
      tiles: tiles + rng.below(2) * 1000,
    }

    laid = fill_time(design, length, allowed) else []
    expect allowed.covers(laid) and allowed.time - total_time(laid) <= design.tolerance
    if laid.count(stretch => stretch.spacer is not none) == 3 { with_three += 1 }
  }

  expect with_three >= 10
}

// The stretches of the detour that's planned for a path of 1 m.
fn detour_for(design: Design, milliseconds: Int, tiles: Int = 9999) -> List<Stretch>? {
  allowed = Allowance { time: milliseconds * 1000, tiles }
  detour = try plan_detour(design, 1000, allowed)
  detour.over(design, detour.length, allowed)
}

test "a detour is as short as the time allows, and no longer than the tiles do" {
  (gaps, milliseconds, tiles, expected) = each(
    ("12 32", 4040, 99, "50 x 32, closing 1 x 21.98"),
    ("12 32", 4010, 99, "1 x 12, 49 x 32, closing 1 x 30.17"),
    ("12", 4010, 999, "197 x 12, closing 1 x 30.17"),
    ("12 32", 4040, 30, "30 x 32"),
    ("12", 4010, 60, "59 x 12, closing 1 x 32"),
    ("12 32", 4040, 25, "nothing"),
  )
  expect describe(detour_for(owning(gaps), milliseconds, tiles)) == expected
}

test "a time between two that her spacers give takes only a slight detour" {
  laid = detour_for(owning("12 32"), 1420) else panic("there's stock")
  expect 1000 < laid.sum(stretch => stretch.length) < 1020 and total_time(laid) >= 1_415_000
}

// One closing gap takes 20 to 80 ms, and two that no one gap could replace take 40 to 80.
test "a run stops short only if nothing else lands within the tolerance" {
  (milliseconds, expected) = each(
    (4005, "50 x 32"),
    (4015, "49 x 32, closing 2 x 24.56"),
    (4028, "50 x 32, closing 1 x 16.68"),
  )
  expect describe(detour_for(owning("32"), milliseconds)) == expected
}

// Whether any counts of two spacers and one closing gap, over 1 m in all, land within the
// tolerance.
fn can_land(design: Design, time: Micros) -> Bool {
  var ways = List<(F64, F64)>()
  for first in design.spacers {
    for second in design.spacers {
      for a in 0..=whole((units.seconds(time) / first.step_time(8)).floor()) {
        left = units.seconds(time) - F64(a) * first.step_time(8)
        most = whole((left / second.step_time(8)).floor())
        for b in max(most - 4, 0)..=most {
          length = F64(a) * (first.gap + 8) + F64(b) * (second.gap + 8)
          ways.push((length, left - F64(b) * second.step_time(8)))
        }
      }
    }
  }

  any tenths in 100..=340 {
    step = F64(tenths) / 10 + 8
    design.speeds.at(step - 8) is some(speed) and ways.any(((length, left)) => {
      length + step > 1000.1 and 100 <= units.micros(left - step / speed) <= design.tolerance - 100
    })
  }
}

// Where wider gaps are faster, every gap may take much the same time, and then no length will do.
test "a detour lands within the tolerance, even with one spacer, unless her speeds rule that out" {
  set_time_limit(120s)
  var landed = 0
  for seed in 0..2000 {
    var rng = random.new(seed)
    sample = random_design(edit rng)
    owned = sample.spacers.first_items(if seed % 2 == 0 { 1 } else { 4 })
    design = Design { ..sample, spacers: owned, tolerance: 1000 }
    start = nearest(design, 1000, design.fastest().gap) else continue
    milliseconds = total_time(start) / 1000 + rng.between(3, 1000)
    allowed = Allowance { time: milliseconds * 1000, tiles: 9999 }
    if allowed.time - total_time(fill_time(design, 1000, allowed) else []) <= 1000 { continue }
    if allowed.time - total_time(detour_for(design, milliseconds) else []) <= 1000 {
      landed += 1
    } else {
      expect not design.speeds.measurements.map(each => -each.speed).is_sorted()
      expect not can_land(design, allowed.time)
    }
  }

  expect landed >= 1500
}

test "a detour is found where every spacer takes much the same time" {
  design = owning("14 17 21 32", "speed 14 643\nspeed 17 665\nspeed 32 1072\ntolerance 1\n")
  expect 1_283_000 <= total_time(detour_for(design, 1284) else []) <= 1_284_000
}

test "a detour still lands in time if its zigzag comes out a hair long or short" {
  design = owning(each("12", "32", "12 32"))
  allowed = Allowance { time: 1000 * each(4000..4080), tiles: 999 }
  detour = plan_detour(design, 1000, allowed) else panic("there's stock")
  laid = detour.over(design, detour.length + each(-1e-6, 1e-6), allowed) else []
  expect allowed.time - total_time(laid) <= design.tolerance
}

test "a detour that's short of room takes as long as it can in the room that there is" {
  design = owning("12")
  allowed = Allowance { time: 9_000_000, tiles: 999 }
  detour = plan_detour(design, 1000, allowed, longest: 1505) else panic("there's stock")
  expect describe(detour.over(design, detour.length, allowed)) == "73 x 12, closing 1 x 32"
}

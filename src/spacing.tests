import ./samples

test "a stretch takes its length over the speed at its gap" {
  design = samples.straight()
  expect even(design, 1200, 60) == Stretch { tiles: 60, length: 1200, gap: 12, duration: 1_200_000 }
  expect even(design, 1200, 40) == Stretch { tiles: 40, length: 1200, gap: 22, duration: 1_600_000 }
  expect even(design, 1200, 30) == Stretch { tiles: 30, length: 1200, gap: 32, duration: 2_400_000 }
}

test "tiles are never closer or further apart than she measured" {
  expect even(samples.straight(), 1200, each(-1, 0, 29, 61)) is none
}

test "the nearest spacing stays among the measured gaps" {
  design = samples.straight()
  expect nearest(design, 1019, 12)?.tiles == 50
  expect nearest(design, 1001, 32)?.tiles == 26
  expect nearest(design, 1019, 22)?.tiles == 34
  expect nearest(design, 19, 12) is none
}

test "one gap is used if it comes near enough, or if nothing is slow enough" {
  design = samples.straight()
  expect fill_time(design, 1200, Allowance { time: 1_604_000, tiles: 99 })
    == [Stretch { tiles: 40, length: 1200, gap: 22, duration: 1_600_000 }]
  expect fill_time(design, 1200, Allowance { time: 9_000_000, tiles: 99 })
    == [Stretch { tiles: 30, length: 1200, gap: 32, duration: 2_400_000 }]
}

test "two gaps reach a time that falls between the even ones" {
  stretches = fill_time(samples.straight(), 1200, Allowance { time: 2_000_000, tiles: 99 })
    else panic("it fits")
  expect stretches.size == 2 and 1_995_000 <= total_time(stretches) <= 2_000_000
  expect stretches.sum(stretch => stretch.length).is_near(1200, 1e-9)
}

test "nothing fits a time or a count that's too small" {
  design = samples.straight()
  expect fill_time(design, 1200, Allowance { time: 1_199_999, tiles: 99 }) is none
  expect fill_time(design, 1200, Allowance { time: 9_000_000, tiles: 29 }) is none
}

test "a detour is as short as the time allows, and no longer than the tiles do" {
  design = samples.straight()
  expect length_to_fill(design, 1000, Allowance { time: 4_000_000, tiles: 99 }) is some(length)
    and length.is_near(2000, 0.1)
  expect length_to_fill(design, 1000, Allowance { time: 4_000_000, tiles: 30 }) == 1200.0
  expect length_to_fill(design, 1000, Allowance { time: 4_000_000, tiles: 25 }) is none
}

import ./samples

test "a stretch takes its length over the speed at its gap" {
  design = samples.straight()
  expect even(design, 1200, 60) == Stretch { tiles: 60, length: 1200, gap: 12, duration: 1_200_000 }
  expect even(design, 1200, 40) == Stretch { tiles: 40, length: 1200, gap: 22, duration: 1_600_000 }
  expect even(design, 1200, 30) == Stretch { tiles: 30, length: 1200, gap: 32, duration: 2_400_000 }
}

test "tiles are never closer or further apart than she measured" {
  expect even(samples.straight(), 1200, each(-1, 0, 29, 61)) is none
}

test "the nearest spacing stays among the measured gaps" {
  design = samples.straight()
  expect nearest(design, 1019, 12)?.tiles == 50
  expect nearest(design, 1001, 32)?.tiles == 26
  expect nearest(design, 1019, 22)?.tiles == 34
  expect nearest(design, 19, 12) is none
}

import ./layout
import ./samples

test "branches of different lengths arrive apart" {
  design = samples.with_lines("""
    path trunk red 0,0 400,0
    path near red after trunk 1020,-13.5
    path far red after trunk 2020,13.5
    """)
  drawn = as_drawn(design, layout.lay_out(design), 12)
  expect drawn.tile_count() == 1 + 20 + 2 + 30 + 80
  expect drawn.arrivals(design) == [420_000, 1_020_000, 2_020_000]
  expect drawn.timing_gap(design) == 1_000_000
}

test "a path shorter than one step is refused" {
  design = samples.with_lines("path only red 0,0 15,0")
  expect as_drawn(design, layout.lay_out(design), 12) fails TooShort { path: 0, .. }
}

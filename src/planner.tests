import ./design_file
import ./layout
import ./samples

// One long branch, and two that are mirror images and need long zigzags.
fn chosen_with(stock: Str) -> (Design, Plan) {
  design = design_file.parse("""
    {samples.speed_lines}{stock}
    path trunk red 0,0 400,0
    path long red after trunk 8440,0
    path north red after trunk 900,-600 2000,-600
    path south red after trunk 900,600 2000,600
    """)
  (design, choose(design, layout.lay_out(design)).adjusted)
}

test "the fastest spacing is kept if the adjusted plan fits the stock" {
  (design, adjusted) = chosen_with("stock red 626")
  expect adjusted.runs[1].stretches[0].gap == 12 and adjusted.timing_gap(design) <= 10_000
}

test "a wider spacing is chosen if that keeps the colors she asked for" {
  (design, adjusted) = chosen_with("stock red 620\nstock blue 500")
  expect adjusted.tile_count() <= 620 and adjusted.timing_gap(design) <= 10_000
}

test "too few tiles are shared between the early branches" {
  (design, adjusted) = chosen_with("stock red 500")
  arrivals = adjusted.arrivals(design)
  expect 498 <= adjusted.tile_count() <= 500
  expect adjusted.timing_gap(design) > 1_000_000
  expect not adjusted.runs[2].teeth.is_empty() and (arrivals[2] - arrivals[3]).abs() <= 10_000
}

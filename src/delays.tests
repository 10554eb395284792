import ./inspection
import ./layout
import ./samples
import ./tiles

fn drawn_and_adjusted(design: Design) -> (Plan, Plan) {
  drawn = plan.as_drawn(design, layout.lay_out(design), 12)
  (drawn, adjust(design, drawn))
}

test "a branch that's a little early is spaced wider, and the others are left alone" {
  design = samples.with_lines("""
    path trunk red 0,0 400,0
    path near red after trunk 1500,-600
    path far red after trunk 2000,600
    """)
  (drawn, adjusted) = drawn_and_adjusted(design)
  expect drawn.timing_gap(design) > 400_000 and adjusted.timing_gap(design) <= 10_000
  expect adjusted.runs[1].track_tiles() < drawn.runs[1].track_tiles()
  expect adjusted.runs[0].stretches == drawn.runs[0].stretches
  expect adjusted.runs[2].stretches == drawn.runs[2].stretches
}

test "a delay that two finales need goes on the path that they share" {
  design = samples.with_lines("""
    path trunk red 0,0 400,0
    path far red after trunk 3000,900
    path shared red after trunk 800,-600 1800,-600
    path left red after shared 2300,-900
    path right red after shared 2300,-300
    """)
  (drawn, adjusted) = drawn_and_adjusted(design)
  expect adjusted.timing_gap(design) <= 10_000
  expect adjusted.runs[2].track_time() > drawn.runs[2].track_time()
  expect adjusted.runs[3].stretches == drawn.runs[3].stretches
  expect adjusted.runs[4].stretches == drawn.runs[4].stretches
}

test "a branch that's within the tolerance is left alone" {
  design = samples.with_lines("""
    tolerance 1000
    path trunk red 0,0 400,0
    path near red after trunk 1020,-13.5
    path far red after trunk 2020,13.5
    """)
  (drawn, adjusted) = drawn_and_adjusted(design)
  expect adjusted.arrivals(design) == drawn.arrivals(design)
}

test "a branch that spacing can't slow enough gets a zigzag, and only that one" {
  design = samples.with_lines(samples.three_branches)
  (drawn, adjusted) = drawn_and_adjusted(design)
  expect adjusted.timing_gap(design) <= 10_000
  expect adjusted.last_arrival(design) == drawn.last_arrival(design)
  expect adjusted.runs.map(run => not run.teeth.is_empty()) == [false, false, false, true]
  expect inspection.find_fault(design, tiles.place(design.parents(), adjusted)) is none
}

test "with no room for a zigzag, a branch is slowed as far as it can be" {
  design = samples.with_lines("""
    path trunk red 0,0 400,0
    path near red after trunk 620,-13.5
    path far red after trunk 2020,13.5
    """)
  (_, adjusted) = drawn_and_adjusted(design)
  expect adjusted.arrivals(design) == [420_000, 820_000, 2_020_000]
}

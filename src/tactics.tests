import random
import vectors { vec2 }
import ./geometry { Pose }
import ./inspection
import ./layout
import ./samples
import ./tiles

fn drawn_and_adjusted(design: Design) -> (Plan, Plan) {
  drawn = plan.as_drawn(design, layout.lay_out(design), 12)
  (drawn, adjust(design, drawn))
}

test "a branch that's a little early is spaced wider, and the others are left alone" {
  design = samples.with_lines("""
    path trunk red 0,0 400,0
    path near red after trunk 1500,-600
    path far red after trunk 2000,600
    """)
  (drawn, adjusted) = drawn_and_adjusted(design)
  expect drawn.timing_gap(design) > 400_000 and adjusted.timing_gap(design) <= 10_000
  expect adjusted.runs[1].track_tiles() < drawn.runs[1].track_tiles()
  expect adjusted.runs[0].stretches == drawn.runs[0].stretches
  expect adjusted.runs[2].stretches == drawn.runs[2].stretches
}

test "a delay that two finales need goes on the path that they share" {
  design = samples.with_lines("""
    path trunk red 0,0 400,0
    path far red after trunk 3000,900
    path shared red after trunk 800,-600 1800,-600
    path left red after shared 2300,-900
    path right red after shared 2300,-300
    """)
  (drawn, adjusted) = drawn_and_adjusted(design)
  expect adjusted.timing_gap(design) <= 10_000
  expect adjusted.runs[2].track_time() > drawn.runs[2].track_time()
  expect adjusted.runs[3].stretches == drawn.runs[3].stretches
  expect adjusted.runs[4].stretches == drawn.runs[4].stretches
}

test "a branch that's within the tolerance is left alone" {
  design = samples.with_lines("""
    tolerance 1000
    path trunk red 0,0 400,0
    path near red after trunk 1020,-13.5
    path far red after trunk 2020,13.5
    """)
  (drawn, adjusted) = drawn_and_adjusted(design)
  expect adjusted.arrivals(design) == drawn.arrivals(design)
}

test "a branch that spacing can't slow enough gets a zigzag, and only that one" {
  design = samples.with_lines(samples.three_branches)
  (drawn, adjusted) = drawn_and_adjusted(design)
  expect adjusted.timing_gap(design) <= 10_000
  expect adjusted.last_arrival(design) == drawn.last_arrival(design)
  expect adjusted.runs.map(run => not run.teeth.is_empty()) == [false, false, false, true]
  expect inspection.find_fault(design, tiles.place(design, adjusted)) is none
}

test "with no room for a zigzag, a branch is slowed as far as it can be" {
  design = samples.with_lines("""
    path trunk red 0,0 400,0
    path near red after trunk 620,-13.5
    path far red after trunk 2020,13.5
    """)
  (_, adjusted) = drawn_and_adjusted(design)
  expect adjusted.arrivals(design) == [420_000, 820_000, 2_020_000]
}

// Up to four paths that wander off a trunk or off each other, with sharp corners and U-turns.
fn wandering_design(seed: Int) -> Design {
  var rng = random.new(seed)
  size =
    rng.choice(["48 24 8", "48 48 1", "48 48 40", "48 2 1", "100 24 8"]) else panic("not empty")
  var lines = "tile {size}\npath p0 red 0,0 600,0\n"
  var ends: List<Pose> = [Pose { at: vec2(600.0, 0.0), heading: 0 }]
  for path in 1..rng.between(3, 5) {
    parent = rng.below(path) * rng.below(2)
    var pen = copy ends[parent]
    lines.add("path p{path} red after p{parent}")
    for _ in 0..=rng.below(4) {
      pen.heading += 4.4 * rng.float() - 2.2
      pen = pen.moved(300 + 1500 * rng.float())
      lines.add(" {pen.at.x},{pen.at.y}")
    }

    lines.add("\n")
    ends.push(pen)
  }

  samples.with_lines(lines)
}

fn is_on_zigzag(adjusted: Plan, tile: tiles.Tile) -> Bool {
  adjusted.runs[tile.path].teeth.any(tooth => {
    line = tooth.track()
    line.stations(1).any(along => (line.pose_at(along).at - tile.pose.at).length() < 1)
  })
}

test "a zigzag never gets in the way of any tile" {
  set_time_limit(120s)
  var detoured = 0
  for seed in 0..400 {
    design = wandering_design(seed)
    courses = layout.lay_out(design) catch layout.NoRoomToBend(_) { continue }
    drawn = plan.as_drawn(design, courses, 12)
    if inspection.find_fault(design, tiles.place(design, drawn)) is not none { continue }

    adjusted = adjust(design, drawn)
    if adjusted.runs.any(run => not run.teeth.is_empty()) { detoured += 1 }
    placed = tiles.place(design, adjusted)

    // Paths that are drawn so close that they graze can clash at one spacing and not at another.
    expect match inspection.find_fault(design, placed) {
      none => true
      some(:stray_strike(from, to)) => [from, to].all(at => not is_on_zigzag(adjusted, placed[at]))
      else => false
    }
  }

  expect detoured >= 40
}

test "with spacers, only a branch that they can't slow enough gets a zigzag" {
  (gaps, detoured) =
    each(("12 20 32", [false, false, false, true]), ("12", [false, false, true, true]))
  design = samples.with_lines("spacers {gaps}\n{samples.three_branches}")
  (drawn, adjusted) = drawn_and_adjusted(design)
  expect adjusted.timing_gap(design) <= 10_000
  expect adjusted.last_arrival(design) == drawn.last_arrival(design)
  expect adjusted.runs.map(run => not run.teeth.is_empty()) == detoured
  expect inspection.find_fault(design, tiles.place(design, adjusted)) is none
}

test "with one spacer and no room, closing gaps aren't multiplied to slow a branch" {
  design = samples.with_lines("""
    spacers 12
    path trunk red 0,0 400,0
    path near red after trunk 620,-13.5
    path far red after trunk 2020,13.5
    """)
  (_, adjusted) = drawn_and_adjusted(design)
  expect adjusted.runs[1].stretches.map(each => (each.tiles, each.gap)) == [(8, 12.0), (1, 32.0)]
  expect adjusted.arrivals(design) == [420_000, 660_000, 2_020_000]
}

// Two millimeters take 4 ms at this spacer, so these go twice through all that a step can leave.
test "with one wide spacer, the finales land together however long the latest is" {
  design = samples.with_lines("""
    spacers 32
    tolerance {each(1, 10)}
    path trunk red 0,0 400,0
    path near red after trunk 900,-600 2000,-600
    path far red after trunk {3000 + 2 * each(0..40)},13.5
    """)
  drawn = plan.as_drawn(design, layout.lay_out(design), 32)
  expect adjust(design, drawn).timing_gap(design) <= design.tolerance
}

test "an early branch gets its zigzag before or after its fixed path" {
  (name, fixed, other) = each(("first", 2, 3), ("second", 3, 2))
  design = samples.with_lines("""
    {each("", "spacers 12 20 32")}
    path trunk red 0,0 400,0
    path far red after trunk 6000,900
    path first red after trunk 800,-600 1800,-600
    path second red after first 2800,-600
    fix {name} 20
    """)
  (drawn, adjusted) = drawn_and_adjusted(design)
  expect adjusted.timing_gap(design) <= 10_000 and not adjusted.runs[other].teeth.is_empty()
  expect adjusted.runs[fixed] == drawn.runs[fixed]
}

// Spacing alone could slow `right` enough, but `shared` could then do no more for `left`.
test "a fixed finale gets its delay from a shared path, before its neighbors are respaced" {
  design = samples.with_lines("""
    {each("", "spacers 12 20 32")}
    path trunk red 0,0 400,0
    path far red after trunk 6500,900
    path shared red after trunk 800,-600 1800,-600
    path left red after shared 4000,-1200
    path right red after shared 3600,-300
    fix left 12
    {each("", "path tail red after right 3900,-250\nfix tail 12")}
    """)
  (_, adjusted) = drawn_and_adjusted(design)
  expect adjusted.timing_gap(design) <= 10_000
  expect not adjusted.runs[2].teeth.is_empty() and adjusted.runs[4].teeth.is_empty()
}

test "if the shared path has no room, a fixed finale's neighbor is respaced after all" {
  design = samples.with_lines("""
    path trunk red 0,0 400,0
    path far red after trunk 3400,900
    path shared red after trunk 600,-200
    path left red after shared 900,-1200
    path right red after shared 2800,-300
    fix left 12
    """)
  (_, adjusted) = drawn_and_adjusted(design)
  arrivals = adjusted.arrivals(design)
  expect arrivals[1] - arrivals[4] <= 10_000 and adjusted.runs.all(run => run.teeth.is_empty())
}

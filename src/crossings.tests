import ./samples

fn crossing_in(lines: Str) -> Crossing? {
  design = samples.with_lines(lines)
  courses = layout.lay_out(design)
  check(design, courses) catch crossing { return crossing }
  none
}

fn expect_crossing(lines: Str, first: Size, second: Size, x: F64, y: F64) {
  expect crossing_in(lines) is some(found)
    and (found.first, found.second) == (first, second)
    and (found.at - vec2(x, y)).length() < 0.5
}

test "paths that follow each other, bend and fork don't cross" {
  expect crossing_in(samples.three_branches) is none
  expect crossing_in("path a red 0,0 300,400\npath b red after a 300.3,400.4 600,800") is none
  expect crossing_in("path a red 0,0 500,0\npath b red after a 0,170") is none
}

test "a line that ends on another crosses it, and one that stops just short doesn't" {
  hook = "path hook red 0,0 900,0 900,400 500,400 500,"
  expect_crossing("{hook}0", 0, 0, 500, 0)
  expect crossing_in("{hook}0.01") is none
}

test "a line that runs into another along its length crosses it" {
  expect_crossing("path loop red 0,0 900,0 900,400 -400,400 -400,0 {each(0, 300)},0", 0, 0, 0, 0)
}

test "a line is crossed at a join, and between the rows of a fork" {
  around = "path b red after a 1000,0 1000,500 {each(400, 410)},500 {each(400, 410)},-500"
  lines = "path a red 0,0 400,0\n{around}\n{each("", "path c red after a 1000,-500")}"
  expect crossing_in(lines) is some(found) and (found.at - vec2(405.0, 0.0)).length() < 15
}

// Rounding takes 34.2 mm off the tip of a right angle.
test "a corner is judged as it's rounded" {
  (tip, crosses) = each((-34.0, false), (-34.5, true))
  lines = "path a red -1000,0 1500,0 1500,{900 + tip} 900,{900 + tip} 0,{tip} -900,{900 + tip}"
  expect (crossing_in(lines) is not none) == crosses
}

type Coordinate = Int where 0 <= it <= 6

// Chords this short can only meet at a fraction of the way along with at most 72 parts.
fn share_a_point(chord: Chord, other: Chord) -> Bool {
  (a, b, c, d) = (chord.from.spot, chord.to.spot, other.from.spot, other.to.spot)
  any parts in 1..=72 {
    any along in 0..=parts {
      (x, y) = (a.x * parts + (b.x - a.x) * along, a.y * parts + (b.y - a.y) * along)
      (x - c.x * parts) * (d.y - c.y) == (y - c.y * parts) * (d.x - c.x)
        and (x - c.x * parts) * (x - d.x * parts) <= 0
        and (y - c.y * parts) * (y - d.y * parts) <= 0
    }
  }
}

test "two chords cross if a walk along one finds a point of the other" (
  ends: [(Coordinate, Coordinate); 4],
) {
  knots = List.filled_by(4, number => {
    Knot { number, spot: Spot { x: ends[number].0, y: ends[number].1 } }
  })

  chord = Chord { path: 0, from: knots[0], to: knots[1] }
  other = Chord { path: 1, from: knots[2], to: knots[3] }
  expect chord.crosses(other) == (share_a_point(chord, other) or share_a_point(other, chord))
}

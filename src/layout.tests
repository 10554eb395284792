import vectors { vec2 }
import ./samples

test "branches leave a fork from left to right, whatever order they're written in" {
  courses = lay_out(samples.with_lines(samples.three_branches))
  expect courses.map(course => course.lane) == [0, 2, 0, 1]
  expect courses[2].track.start.at == vec2(540.0, 973.0)
  expect courses[3].track.start.at == vec2(540.0, 1000.0)
  expect courses[1].track.start.at == vec2(540.0, 1027.0)
}

test "every track ends on its last point" {
  design = samples.with_lines(samples.three_branches)
  for index, course in lay_out(design) {
    points = design.paths[index].points
    expect (course.track.end.at - points[points.size - 1]).length() < 1e-6
  }
}

test "a fork into three has rows of two and three, and a finale has none" {
  courses = lay_out(samples.with_lines(samples.three_branches))
  expect courses[0].fork.added_tiles() == 5 and courses[0].fork.duration() == 40_000
  expect courses[1].fork.added_tiles() == 0 and courses[1].fork.duration() == 0
}

test "a lone branch carries on from its parent's last tile" {
  courses = lay_out(samples.with_lines("path a red 0,0 500,0\npath b red after a 900,0"))
  expect courses[0].fork.added_tiles() == 0
  expect courses[1].track.start.at == vec2(500.0, 0.0) and courses[1].track.length == 400
}

test "a branch that aims too near its fork is refused" {
  expect lay_out(
    samples.with_lines("path a red 0,0 500,0\npath b red after a 500,60")
  ) fails NoRoomToBend { path: 1, .. }
}

test "a branch can leave its lane straight ahead, and then turn away from its sister" {
  (lane, out) = each((13.5, 400), (-13.5, -400))
  design = samples.with_lines("""
    path trunk red 0,0 400,0
    path turning red after trunk 500,{lane} 900,{out}
    path straight red after trunk 2000,{-lane}
    """)
  expect lay_out(design) succeeds
}

// The length of a branch from one of a fork's lanes, by way of a point that's `off` to the right of
// that lane. Its sisters fan out on either side. With a `sign` of -1, it's all mirrored.
fn branch_length(lanes: Int, lane: Int, ahead: Int, off: Int, turn: Int, sign: F64) -> F64? {
  x = 400 + 20 * (lanes - 1) + ahead
  y = 27 * F64(lane) - 13.5 * F64(lanes - 1) + F64(off)
  var lines = "path trunk red 0,0 400,0\n"
  lines.add("path branch red after trunk {x},{y * sign} {x + 500},{(y + F64(turn)) * sign}\n")
  for sister in 0..lanes {
    if sister != lane {
      lines.add("path s{sister} red after trunk 900,{F64(2000 * (sister - lane)) * sign}\n")
    }
  }

  courses = lay_out(samples.with_lines(lines)) catch NoRoomToBend(_) { return none }
  courses[1].track.length
}

test "a fork and its mirror image are laid out alike, or both refused" {
  (lanes, lane) = each((2, 0), (3, 0), (3, 1), (4, 0), (4, 1))
  (ahead, off, turn) = (each(40, 80, 150, 400), each(-5, 0, 5), each(-400, 0, 400))
  length = branch_length(lanes, lane, ahead, off, turn, 1)
  mirrored = branch_length(lanes, lane, ahead, off, turn, -1)
  expect (length else -1.0).is_near(mirrored else -1.0, 1e-6)
}

fn rectangle(x: F64, y: F64, degrees: F64, depth: F64, width: F64) -> Rectangle {
  Rectangle { center: Pose { at: vec2(x, y), heading: degrees.to_radians() }, depth, width }
}

test "right of a pose that points down the picture is the picture's left" {
  pose = Pose { at: vec2(10.0, 10.0), heading: pi / 2 }
  expect (pose.moved(5, 2).at - vec2(8.0, 15.0)).length() < 1e-9
  expect (pose.view_of(vec2(8.0, 15.0)) - vec2(5.0, 2.0)).length() < 1e-9
}

test "a turn goes the shorter way around" {
  expect turn_between(3, -3).is_near(tau - 6, 1e-9)
  expect turn_between(-3, 3).is_near(6 - tau, 1e-9)
}

test "rectangles touch if they meet, cross or nest" {
  tile = rectangle(0, 0, 0, 8, 24)
  expect tile.touches(rectangle(8, 0, 0, 8, 24))
  expect not tile.touches(rectangle(8.01, 0, 0, 8, 24))
  expect tile.touches(rectangle(0, 0, 90, 8, 24))
  expect tile.touches(rectangle(0, 0, 10, 1, 1))
  expect not tile.touches(rectangle(9, 17, 45, 8, 24))
}

type Offset = Int where -30 <= it <= 30
type Degrees = Int where 0 <= it < 360

// The model looks for a shared point among those half a millimeter apart.
fn shares_a_point(a: Rectangle, b: Rectangle, slack: F64) -> Bool {
  for column in -8..=8 {
    for row in -24..=24 {
      seen = b.center.view_of(a.center.moved(F64(column) / 2, F64(row) / 2).at)
      if seen.x.abs() <= 4 + slack and seen.y.abs() <= 12 + slack { return true }
    }
  }

  false
}

test "touching agrees with a search for a shared point" (
  x: Offset,
  y: Offset,
  first: Degrees,
  second: Degrees,
) {
  a = rectangle(0, 0, F64(first), 8, 24)
  b = rectangle(F64(x), F64(y), F64(second), 8, 24)
  if a.touches(b) {
    expect shares_a_point(a, b, 0.4)
  } else {
    expect not shares_a_point(a, b, -1e-6)
  }
}

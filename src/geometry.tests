fn rectangle(x: F64, y: F64, degrees: F64, depth: F64, width: F64) -> Rectangle {
  Rectangle { center: Pose { at: vec2(x, y), heading: degrees.to_radians() }, depth, width }
}

test "right of a pose that points down the picture is the picture's left" {
  pose = Pose { at: vec2(10.0, 10.0), heading: pi / 2 }
  expect (pose.moved(5, 2).at - vec2(8.0, 15.0)).length() < 1e-9
  expect (pose.view_of(vec2(8.0, 15.0)) - vec2(5.0, 2.0)).length() < 1e-9
}

test "a turn goes the shorter way around" {
  expect turn_between(3, -3).is_near(tau - 6, 1e-9)
  expect turn_between(-3, 3).is_near(6 - tau, 1e-9)
}

test "rectangles touch if they meet, cross or nest" {
  tile = rectangle(0, 0, 0, 8, 24)
  expect tile.touches(rectangle(8, 0, 0, 8, 24))
  expect not tile.touches(rectangle(8.01, 0, 0, 8, 24))
  expect tile.touches(rectangle(0, 0, 90, 8, 24))
  expect tile.touches(rectangle(0, 0, 10, 1, 1))
  expect not tile.touches(rectangle(9, 17, 45, 8, 24))
}

type Offset = Int where -30 <= it <= 30
type Degrees = Int where 0 <= it < 360

// The model looks for a shared point among those half a millimeter apart.
fn shares_a_point(a: Rectangle, b: Rectangle, slack: F64) -> Bool {
  for column in -8..=8 {
    for row in -24..=24 {
      seen = b.center.view_of(a.center.moved(F64(column) / 2, F64(row) / 2).at)
      if seen.x.abs() <= 4 + slack and seen.y.abs() <= 12 + slack { return true }
    }
  }

  false
}

test "touching agrees with a search for a shared point" (
  x: Offset,
  y: Offset,
  first: Degrees,
  second: Degrees,
) {
  a = rectangle(0, 0, F64(first), 8, 24)
  b = rectangle(F64(x), F64(y), F64(second), 8, 24)
  if a.touches(b) {
    expect shares_a_point(a, b, 0.4)
  } else {
    expect not shares_a_point(a, b, -1e-6)
  }
}

type Side = Int where 1 <= it <= 60
data Shape { x: Offset, y: Offset, degrees: Degrees, depth: Side, width: Side }

// The model shares no code with Rectangle. Each side is longer by `growth` at both ends.
fn Shape.outline(self, growth: F64) -> List<(F64, F64)> {
  (cos, sin) = (F64(@degrees).to_radians().cos(), F64(@degrees).to_radians().sin())
  [(1.0, 1.0), (-1.0, 1.0), (-1.0, -1.0), (1.0, -1.0)].map(((ahead, across)) => {
    (u, v) = (ahead * (F64(@depth) / 2 + growth), across * (F64(@width) / 2 + growth))
    (F64(@x) + u * cos - v * sin, F64(@y) + u * sin + v * cos)
  })
}

fn is_right_of(outline: [(F64, F64)], side: Size, point: (F64, F64)) -> Bool {
  (from, to) = (outline[side], outline[(side + 1) % 4])
  (to.0 - from.0) * (point.1 - from.1) > (to.1 - from.1) * (point.0 - from.0)
}

fn straddles(a: [(F64, F64)], side: Size, b: [(F64, F64)], other: Size) -> Bool {
  is_right_of(a, side, b[other]) != is_right_of(a, side, b[(other + 1) % 4])
}

fn has_corner_in(a: [(F64, F64)], b: [(F64, F64)]) -> Bool {
  a.any(corner => every side in 0..4 { is_right_of(b, side, corner) })
}

fn cross_or_nest(a: [(F64, F64)], b: [(F64, F64)]) -> Bool {
  has_corner_in(a, b) or has_corner_in(b, a) or any first in 0..4 {
    any second in 0..4 {
      straddles(a, first, b, second) and straddles(b, second, a, first)
    }
  }
}

test "rectangles of any size touch just if their outlines cross or nest, wherever they are" (
  a: Shape,
  b: Shape,
) {
  shift = each(0.0, 0.6, -999_900.3)
  placed = [a, b].map(shape => {
    (x, y) = (F64(shape.x) + shift, F64(shape.y) - shift)
    rectangle(x, y, F64(shape.degrees), F64(shape.depth), F64(shape.width))
  })

  if placed[0].touches(placed[1]) {
    expect cross_or_nest(a.outline(2e-6), b.outline(1e-6))
  } else {
    expect not cross_or_nest(a.outline(-2e-6), b.outline(-1e-6))
  }
}

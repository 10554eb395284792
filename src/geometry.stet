// Points, headings and rectangles on the floor, in millimeters. As in the picture, x runs to the
// right and y runs down, so a heading of 0 points right, and a positive turn is clockwise.
import math { pi, tau }
import vectors { Vec2, vec2 }

pub type Point = Vec2<F64>

// A place, and a heading in radians.
pub data Pose { at: Point, heading: F64 }

pub fn Pose.forward(self) -> Point { vec2(@heading.cos(), @heading.sin()) }

pub fn Pose.moved(self, ahead: F64, right: F64 = 0) -> Pose {
  forward = @forward()
  Pose { at: @at + forward * ahead + forward.perpendicular() * right, heading: @heading }
}

// How far a point is ahead of this pose (x), and to its right (y).
pub fn Pose.view_of(self, point: Point) -> Point {
  forward = @forward()
  vec2((point - @at).dot(forward), (point - @at).dot(forward.perpendicular()))
}

pub fn heading_of(direction: Point) -> F64 { direction.y.atan2(direction.x) }

// The shorter turn from one heading to another, which is between -pi and pi.
pub fn turn_between(from: F64, to: F64) -> F64 { (to - from + pi).floor_mod(tau) - pi }

// A point in whole units, usually millimeters. A proof can follow these exactly, as it can't a
// sine.
pub data Spot { x: Int, y: Int }

// This is far beyond any display, and keeps sums of coordinates from overflowing.
const horizon = 1 << 50

fn within_horizon(millimeters: F64) -> Int { millimeters.to_int_clamped(-horizon, horizon) }

pub fn spot_below(point: Point) -> Spot {
  Spot { x: within_horizon(point.x.floor()), y: within_horizon(point.y.floor()) }
}

fn spot_above(point: Point) -> Spot {
  Spot { x: within_horizon(point.x.ceil()), y: within_horizon(point.y.ceil()) }
}

// An upright box, which includes its edges.
pub data Bounds { low: Spot, high: Spot }

pub fn Bounds.around(low: Point, high: Point) -> Bounds {
  Bounds { low: spot_below(low), high: spot_above(high) }
}

pub spec fn Bounds.holds(self, spot: Spot) -> Bool {
  @low.x <= spot.x <= @high.x and @low.y <= spot.y <= @high.y
}

pub fn Bounds.meets(self, other: Bounds) -> Bool {
  @low.x <= other.high.x
    and other.low.x <= @high.x
    and @low.y <= other.high.y
    and other.low.y <= @high.y
}

pub fn Bounds.joined(self, other: Bounds) -> Bounds {
  Bounds {
    low: Spot { x: min(@low.x, other.low.x), y: min(@low.y, other.low.y) },
    high: Spot { x: max(@high.x, other.high.x), y: max(@high.y, other.high.y) },
  }
}

// Its depth is measured along its heading, and its width across it.
pub data Rectangle { center: Pose, depth: F64, width: F64 }

pub fn Rectangle.corners(self) -> [Point; 4] {
  ahead = @center.forward() * (@depth / 2)
  right = @center.forward().perpendicular() * (@width / 2)
  at = @center.at
  [at + ahead + right, at + ahead - right, at - ahead - right, at - ahead + right]
}

pub fn Rectangle.bounds(self) -> Bounds {
  [a, b, c, d] = @corners()
  Bounds.around(a.min(b).min(c.min(d)), a.max(b).max(c.max(d)))
}

// Whether all of `other` lies beyond one of this rectangle's four sides.
fn Rectangle.has_side_clear_of(self, other: Rectangle) -> Bool {
  corners = other.corners()
  seen = [
    @center.view_of(corners[0]),
    @center.view_of(corners[1]),
    @center.view_of(corners[2]),
    @center.view_of(corners[3]),
  ]
  seen.all(corner => corner.x > @depth / 2)
    or seen.all(corner => corner.x < -@depth / 2)
    or seen.all(corner => corner.y > @width / 2)
    or seen.all(corner => corner.y < -@width / 2)
}

// Whether the two share any point. Two rectangles that don't are always parted by a side of one.
pub fn Rectangle.touches(self, other: Rectangle) -> Bool {
  // This is what lets a search by bounds find everything that touches.
  claim if result { @bounds().meets(other.bounds()) }

  @bounds().meets(other.bounds())
    and not @has_side_clear_of(other)
    and not other.has_side_clear_of(self)
}

// The line that a path's tiles stand on: straights and arcs, joined with no kink.
import math { tau }
import ./geometry { Point, Pose, heading_of, turn_between }

// A straight, or an arc that turns by `turn` radians. `along` is how far into the track it begins.
pub data Piece { start: Pose, along: F64, length: F64, turn: F64 }

pub fn Piece.is_straight(self) -> Bool { @turn == 0 }

pub fn Piece.pose_at(self, distance: F64) -> Pose {
  if @is_straight() { return @start.moved(distance) }
  radius = @length / @turn
  turned = distance / radius
  end = @start.moved(radius * turned.sin(), 2 * radius * (turned / 2).sin().powi(2))
  Pose { at: end.at, heading: @start.heading + turned }
}

pub type Track {
  pub readonly start: Pose,
  pub readonly end: Pose,
  pub readonly length: F64 = 0,
  pub readonly pieces: List<Piece> = [],
}

// There's no room near this point for a bend of the radius that the tiles need.
pub data TooTight { at: Point }

pub fn Track.new(start: Pose) -> Track { Track { start, end: start } }

// Straights that follow each other become one, so that a zigzag can use their whole length.
pub fn Track.add(edit self, length: F64, turn: F64 = 0) {
  if length <= 0 { return }
  var piece = Piece { start: @end, along: @length, length, turn }
  if piece.is_straight() and @pieces.last() is some(last) and last.is_straight() {
    piece = Piece { ..last, length: last.length + length }
    _ = @pieces.pop()
  }

  @end = piece.pose_at(piece.length)
  @length = piece.along + piece.length
  @pieces.push(piece)
}

// A turn this small, in radians, is a rounding error.
const no_turn = 1e-9

pub fn Track.bend(edit self, turn: F64, radius: F64) {
  if turn.abs() > no_turn { @add(turn.abs() * radius, turn) }
}

pub fn Track.points_at(self, target: Point) -> Bool {
  seen = @end.view_of(target)
  seen.x > 0 and seen.y.abs() <= seen.x * no_turn
}

// Bends until the track points straight at `target`.
pub fn Track.turn_toward(edit self, target: Point, radius: F64) {
  if @points_at(target) { return }

  // Mirrored if need be, the target is on the right, as is the center of the bend.
  seen = @end.view_of(target)
  beyond_center = seen.y.abs() - radius
  from_center = seen.x.hypot(beyond_center)
  if from_center <= radius { fail TooTight { at: target } }
  turn = (beyond_center.atan2(seen.x) + (radius / from_center).asin()).floor_mod(tau)
  @bend(turn.copysign(seen.y), radius)
}

// Runs from point to point, rounding each corner. The track has to point at the first already.
pub fn Track.follow(edit self, points: [Point], radius: F64) {
  for index, corner in points {
    to_corner = (corner - @end.at).length()
    next = points.get(index + 1) else return @add(to_corner)
    turn = turn_between(@end.heading, heading_of(next - corner))
    cut = radius * (turn.abs() / 2).tan()
    if cut > to_corner or cut >= (next - corner).length() { fail TooTight { at: corner } }
    @add(to_corner - cut)
    @bend(turn, radius)
  }
}

pub fn Track.pose_at(self, along: F64) -> Pose {
  begun = @pieces.partition_point(piece => piece.along <= along)
  if begun == 0 { return @start }
  piece = @pieces[begun - 1]
  piece.pose_at(along - piece.along)
}

// Evenly spaced distances along the track, from one end to the other, at most `step` apart.
pub fn Track.stations(self, step: F64) -> List<F64> {
  steps = max(1, (@length / step).ceil().to_int() else panic("a track's length is finite"))
  List.filled_by(steps + 1, index => @length * F64(index) / F64(steps))
}

import math { pi }
import vectors { vec2 }

fn from_origin() -> Track { Track.new(Pose { at: vec2(0.0, 0.0), heading: 0 }) }

fn is_at(pose: Pose, x: F64, y: F64) -> Bool { (pose.at - vec2(x, y)).length() < 1e-5 }

test "a corner is rounded with a quarter circle" {
  var track = from_origin()
  track.follow([vec2(500.0, 0.0), vec2(500.0, 300.0)], 100)
  expect track.length.is_near(400 + 50 * pi + 200, 1e-6)
  expect is_at(track.pose_at(400), 400, 0)
  expect is_at(track.pose_at(400 + 50 * pi), 500, 100)
  expect is_at(track.end, 500, 300)
}

test "points in a line make one straight" {
  var track = from_origin()
  track.follow([vec2(100.0, 0.0), vec2(300.0, 0.0)], 100)
  expect track.pieces.size == 1
  expect track.stations(120) == [0.0, 100.0, 200.0, 300.0]
}

test "a corner with no room for its bend is refused" {
  var track = from_origin()
  expect track.follow(
    [vec2(500.0, 0.0), vec2(each(0.0, 500.0), each(0.0, 50.0) + 1)],
    100,
  ) fails TooTight { .. }
}

type Coordinate = Int where -400 <= it <= 400

test "a track turns to reach any point outside its turning circles" (x: Coordinate, y: Coordinate) {
  var track = from_origin()
  target = vec2(F64(x), F64(y))
  if x * x + (y.abs() - 100) * (y.abs() - 100) <= 100 * 100 {
    expect track.turn_toward(target, 100) fails TooTight { .. }
    return
  }

  track.turn_toward(target, 100)
  track.follow([target], 100)
  expect is_at(track.end, target.x, target.y)
}

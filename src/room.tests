import ./inspection
import ./plan
import ./samples
import ./tiles
import ./spacing

// Reserves a zigzag on the last path.
fn teeth_for(lines: Str, extra: F64) -> List<Tooth> {
  design = samples.with_lines(lines)
  courses = layout.lay_out(design)
  var room = Room.around(design, courses)
  room.reserve(courses.size - 1, courses[courses.size - 1].track, extra)
}

fn added(teeth: [Tooth]) -> F64 { teeth.sum(tooth => tooth.extra()) }

test "an open floor takes any length, in as few easy teeth as will do" {
  (extra, count) = each((1.0, 1), (200.0, 1), (500.0, 3), (50_000.0, 5))
  teeth = teeth_for("path only red 0,0 2000,0", extra)
  expect teeth.size == count and added(teeth).is_near(extra, 1e-3)
}

test "teeth keep away from the floor's edge" {
  teeth = teeth_for("floor 2100 900\npath only red 50,860 2050,860", 900)
  expect added(teeth).is_near(900, 1e-3) and teeth.all(tooth => tooth.side == :left)
}

test "a narrow floor takes only what fits" {
  teeth = teeth_for("floor 2100 300\npath only red 50,150 2050,150", 5000)
  expect 400 < added(teeth) < 700
  for tooth in teeth {
    line = tooth.track()
    expect 12 < line.pose_at(line.length / 2).at.y < 288
  }
}

test "a path with no long straight has no room" {
  expect teeth_for("path only red 0,0 300,0", 100).is_empty()
}

test "teeth keep away from another path" {
  teeth =
    teeth_for("path out red 0,0 2000,0 2000,200\npath back red after out 1800,300 0,300", 3000)
  expect added(teeth).is_near(3000, 1e-3) and teeth.all(tooth => tooth.side == :left)
}

// Reserves a zigzag on the last path, stands up the tiles, and inspects them.
fn fault_with_zigzag(lines: Str, extra: F64) -> inspection.Fault? {
  design = samples.with_lines(lines)
  var planned = plan.as_drawn(design, layout.lay_out(design), 12)
  edit last = planned.runs[design.paths.size - 1]
  last.teeth = teeth_for(lines, extra)
  last.stretches = [spacing.nearest(design, last.track().length, 12) else panic("it's long")]
  inspection.find_fault(design, tiles.place(design, planned))
}

// The path runs along the floor's edge, so its teeth have to go on the inside of its corner. Each
// straight holds one, from the narrowest to the widest.
test "teeth keep out of each other's reach, whatever the corner and however tall they are" {
  set_time_limit(120s)
  turn = each(0.5, 1.0, 2.0, 4.0, 8.0, 30.0, 90.0, 140.0).to_radians()
  (edge, sign) = each((20.0, 1.0), (19_980.0, -1.0))
  (before, after) = each((340.0, 340.0), (340.0, 700.0), (700.0, 340.0))
  extra = each(800.0, 8000.0, 30_000.0)
  cut = 83 * (turn / 2).tan()
  end = geometry.Pose { at: vec2(9000.0, edge), heading: turn * sign }.moved(cut + after).at
  points = "{9000 - before - cut},{edge} 9000,{edge} {end.x},{end.y}"
  expect fault_with_zigzag("floor 20000 20000\npath only red {points}", extra) is none
}

// The last path is a straight of 2 m that faces this way, and another passes `apart` to its right.
fn side_by_side(degrees: F64, apart: F64, is_oncoming: Bool) -> Text {
  origin = geometry.Pose { at: vec2(0.0, 0.0), heading: degrees.to_radians() }
  out = F64(500).copysign(apart)
  neighbor = if is_oncoming {
    [(2400.0, apart), (-400.0, apart), (-800.0, out), (-1300.0, out), (-1300.0, 0.0), (0.0, 0.0)]
  } else {
    [(-400.0, apart), (2400.0, apart), (2400.0, out), (-800.0, out), (-800.0, 0.0), (0.0, 0.0)]
  }

  points = neighbor.map(((ahead, right)) => origin.moved(ahead, right).at)
  end = origin.moved(2000).at
  "path neighbor red {points.map(at => "{at.x},{at.y}").join(" ")}\n"
    + "path last red after neighbor {end.x},{end.y}"
}

type Degrees = Int where 0 <= it < 360
type Apart = Int where 25 <= it <= 120
type Extra = Int where 1 <= it <= 6000

test "a zigzag never reaches a neighbor, and one that's 51 mm away leaves it the other side" (
  degrees: Degrees,
  apart: Apart,
  side: Side,
  is_oncoming: Bool,
  extra: Extra,
) {
  lines = side_by_side(F64(degrees), F64(apart) * side.sign, is_oncoming)
  expect fault_with_zigzag(lines, F64(extra)) is none
  if apart >= 51 {
    expect added(teeth_for(lines, F64(extra))).is_near(F64(extra), 1e-2)
  }
}

import ./samples

// Reserves a zigzag on the last path.
fn teeth_for(lines: Str, extra: F64) -> List<Tooth> {
  design = samples.with_lines(lines)
  courses = layout.lay_out(design)
  var room = Room.around(design, courses)
  room.reserve(courses.size - 1, courses[courses.size - 1].track, extra)
}

fn added(teeth: [Tooth]) -> F64 { teeth.sum(tooth => tooth.extra()) }

test "an open floor takes any length, in as few easy teeth as will do" {
  (extra, count) = each((1.0, 1), (200.0, 1), (500.0, 3), (50_000.0, 5))
  teeth = teeth_for("path only red 0,0 2000,0", extra)
  expect teeth.size == count and added(teeth).is_near(extra, 1e-3)
}

test "teeth keep away from the floor's edge" {
  teeth = teeth_for("floor 2100 900\npath only red 50,860 2050,860", 900)
  expect added(teeth).is_near(900, 1e-3) and teeth.all(tooth => tooth.side == :left)
}

test "a narrow floor takes only what fits" {
  teeth = teeth_for("floor 2100 300\npath only red 50,150 2050,150", 5000)
  expect 400 < added(teeth) < 700
  for tooth in teeth {
    line = tooth.track()
    expect 12 < line.pose_at(line.length / 2).at.y < 288
  }
}

test "a path with no long straight has no room" {
  expect teeth_for("path only red 0,0 300,0", 100).is_empty()
}

test "teeth keep away from another path" {
  teeth =
    teeth_for("path out red 0,0 2000,0 2000,200\npath back red after out 1800,300 0,300", 3000)
  expect added(teeth).is_near(3000, 1e-3) and teeth.all(tooth => tooth.side == :left)
}

import vectors { vec2 }
import ./geometry { Pose }
import ./layout
import ./plan
import ./samples

fn placed(design: Design) -> List<Tile> {
  tiles.place(design, plan.as_drawn(design, layout.lay_out(design), 12))
}

fn fault_in(lines: Str) -> Fault? {
  design = samples.with_lines(lines)
  find_fault(design, placed(design))
}

test "bends and forks pass" {
  expect fault_in(samples.three_branches) is none
  expect fault_in("path turn red 0,0 500,0 500,170 0,170") is none
}

test "a fan of branches passes, even if they all turn the same way" (count: Fan) {
  var lines = "path trunk red 0,0 500,0\n"
  for branch in 0..count {
    lines.add("path b{branch} red after trunk {600 + branch * 400},2000\n")
  }

  expect fault_in(lines) is none
}

type Fan = Int where 1 <= it <= 8

test "a path that crosses itself is found" {
  expect fault_in("path loop red 0,0 900,0 900,400 500,400 500,-400") is some(:stray_strike(_, _))
}

test "a finale that would fall on another run is found, unless it stops short" {
  expect fault_in("path hook red 0,0 900,0 900,400 500,400 500,60") is some(:stray_strike(_, _))
  expect fault_in("path hook red 0,0 900,0 900,400 500,400 500,70") is none
}

test "a tile that hangs over the floor's edge is found" {
  expect fault_in("floor 1000 100\npath only red 4,12 996,12") is none
  expect fault_in("floor 1000 100\npath only red 4,12 997,12") == :off_floor(49)
}

test "a tile that nothing knocks over is found" {
  design = samples.straight()
  var line = placed(design)
  edit last = line[50]
  match each(0..6) {
    0 => last.pose.at.x += 37
    1 => last.pose.at.y += 25
    2 => last.pose.heading = 1.0
    3 => last.struck = 980_000
    4 => last.striker = none
    else => last.striker = 50
  }

  expect find_fault(design, line) == :unstruck(50)
}

test "tiles that overlap are found" {
  design = samples.straight()
  var line = placed(design)
  line[50].pose.at.x -= 12.5
  expect find_fault(design, line) == :overlap(49, 50)
}

type Coordinate = Int where -150 <= it <= 150

test "the grid finds a clash whenever a look at every pair does" (
  spots: List<(Coordinate, Coordinate, u8)>,
) {
  design = samples.straight()
  loose = spots.map(((x, y, heading)) => Tile {
    pose: Pose { at: vec2(F64(x), F64(y)), heading: F64(heading) },
    path: 0,
    striker: none,
    along: 0,
    struck: 0,
  })

  has_clash = any from in 0..loose.size {
    any to in 0..loose.size { clash(design, loose, from, to) is not none }
  }

  expect (find_clash(design, loose) is not none) == has_clash
}

test "narrow tiles that are far apart still strike each other on a bend" {
  design = samples.with_lines("tile 48 2 1\npath turn red 0,0 2000,0 2000,2000")
  widest = plan.as_drawn(design, layout.lay_out(design), 32)
  expect find_fault(design, tiles.place(design, widest)) is none
}

test "a tile reaches as far as it's tall and across its own width, whichever way it faces" {
  size = samples.straight().tile
  pose = Pose { at: vec2(-70.5, 30.0), heading: F64(each(0..12) * 30).to_radians() }
  (ahead, right, is_reached) = each(
    (55.99, 0.0, true),
    (56.01, 0.0, false),
    (20.0, 23.99, true),
    (20.0, -24.01, false),
    (-20.0, 0.0, false),
  )
  expect size.reach(pose).touches(size.footprint(pose.moved(ahead, right))) == is_reached
}

test "a tile that could fall on a sister branch is found, though that one is just ahead" {
  design = samples.with_lines("""
    path trunk red 0,0 400,0
    path left red after trunk 1020,-13.5
    path right red after trunk 1020,13.5
    """)
  var line = placed(design)
  line[52].pose.at = vec2(1030.0, -10.0)  // The left branch's last tile stands past the right's.
  line[52].along += 10
  expect find_fault(design, line) is some(:stray_strike(from, 52)) and line[from].path == 2
}

// Turns the drawn points into tracks, and joins the tracks with forks.
import ./design { Design }
import ./geometry { Pose, heading_of }
import ./track { Track }
import ./units { Micros }

// A wedge of tiles at the end of a path. Row 0 is the path's last tile, each row has one more tile
// than the row before, and each tile of the last row starts a branch. One lane needs no wedge.
pub data Fork { apex: Pose, lanes: Int, row_step: F64, lane_step: F64, row_time: Micros }

pub fn Fork.added_rows(self) -> Int { max(@lanes - 1, 0) }
pub fn Fork.added_tiles(self) -> Int { @added_rows() * (@added_rows() + 3) / 2 }
pub fn Fork.duration(self) -> Micros { @added_rows() * @row_time }

// Its rows are her first spacer apart, or one of her measured gaps if she has none, and fall at the
// speed that she measured there.
pub spec fn Fork.is_measured(self, design: Design) -> Bool {
  opaque

  gaps = if design.spacers.is_empty() {
    design.speeds.measurements[..]
  } else {
    design.spacers[..1]
  }

  any measured in gaps {
    design.speeds.cover(measured.gap)
      and identical(@row_step, measured.gap + design.tile.thickness)
      and (@row_step / measured.speed * 1e6).round().to_int() is some(time)
      and @row_time == time
  }
}

// Lanes are counted from the left.
pub fn Fork.pose(self, row: Int, lane: Int) -> Pose {
  @apex.moved(F64(row) * @row_step, (F64(lane) - F64(row) / 2) * @lane_step)
}

// A path on the floor. Its track is bare, which means that it has no zigzag. `lane` is the one that
// it takes out of its parent's fork.
pub data Course { track: Track, lane: Int, fork: Fork }

// The path, by its position in the design, can't bend as it's drawn.
pub data NoRoomToBend { path: Size, reason: track.TooTight, radius: F64 }

// The radius of every bend. It keeps the two sides of a U-turn out of each other's reach, turns a
// tile by under 30 degrees from the one before, keeps its center in front of that one, and leaves
// half the gap open on the inside.
pub fn bend_radius(design: Design) -> F64 {
  tile = design.tile
  narrowest = design.speeds.narrowest_gap()
  longest_step = design.longest_step()
  for_reach = 1.25 * tile.clearance()
  for_angle = 2 * longest_step
  for_aim = longest_step * longest_step / tile.width
  for_inside = tile.width * (narrowest + tile.thickness) / narrowest
  max(max(for_reach, for_angle), max(for_aim, for_inside))
}

// Each branch starts from a lane that its parent's fork has.
pub spec fn are_joined(design: Design, courses: [Course]) -> Bool {
  courses.size == design.paths.size and every index, path in design.paths {
    if path.parent is some(parent) { 0 <= courses[index].lane < courses[parent].fork.lanes }
  }
}

// For each path, the ones that start from its end.
fn branches_of(design: Design) -> List<List<Size>> {
  claim result.size == design.paths.size
  claim every parent, branches in result {
    every index, path in design.paths { branches.has(index) == (path.parent == parent) }
  }

  var branches = List.filled(design.paths.size, List<Size>())
  for index, path in design.paths {
    invariant every parent in 0..design.paths.size {
      every each in 0..design.paths.size {
        branches[parent].has(each) == (each < index and design.paths[each].parent == parent)
      }
    }

    if path.parent is some(parent) { branches[parent].push(index) }
  }

  branches
}

// Returns a course for each of the design's paths.
pub fn lay_out(design: Design) -> List<Course> {
  claim if succeeds { are_joined(design, result) }
  claim if succeeds {
    every course in result { course.fork.is_measured(design) }
  }

  radius = bend_radius(design)
  branches = branches_of(design)
  var courses = List<Course>(), lanes = List.filled(design.paths.size, 0)
  for index, path in design.paths {
    invariant every each, branch in design.paths {
      if branch.parent is some(parent) and parent < index {
        0 <= lanes[each] < courses[parent].fork.lanes
      }
    }

    route = trace_path(design, path, courses, lanes[index], radius) catch reason {
      fail NoRoomToBend { path: index, reason, radius }
    }

    // Branches take their lanes from left to right, so that they don't cross as they leave.
    fanned = branches[index].sorted_by(
      branch => heading_of(route.end.view_of(design.paths[branch].points[0]))
    )
    prove every each, branch in design.paths { fanned.has(each) == (branch.parent == index) }
    give_lanes(edit lanes, fanned)
    fork = fork_at(design, route.end, fanned.size)
    courses.push(Course { track: route, lane: lanes[index], fork })
  }

  courses
}

fn give_lanes(edit lanes: [Int], fanned: [Size]) {
  claim every path in 0..lanes.size {
    if fanned.has(path) { 0 <= lanes[path] < fanned.size } else { lanes[path] == (old lanes)[path] }
  }

  for lane, branch in fanned { lanes[branch] = lane }
}

// Each tile of a fork strikes nearly half of each of the two in front of it.
fn fork_at(design: Design, apex: Pose, lanes: Int) -> Fork {
  claim result.is_measured(design) and result.lanes == lanes

  fastest = design.fastest()
  row_step = fastest.gap + design.tile.thickness
  row_time = units.micros(row_step / fastest.speed)
  Fork { apex, lanes, row_step, lane_step: design.tile.width * 1.125, row_time }
}

fn trace_path(
  design: Design,
  path: design.Sketch,
  earlier: [Course],
  lane: Int,
  radius: F64,
) -> Track {
  points = path.points
  parent = path.parent else {
    var first = Track.new(Pose { at: points[0], heading: heading_of(points[1] - points[0]) })
    first.follow(points[1..], radius)
    return first
  }

  fork = earlier[parent].fork
  var branch = Track.new(fork.pose(fork.added_rows(), lane))

  // Lanes peel off from the outside in. Each runs straight until the ones that it will turn toward
  // have left, since otherwise it would bend into their way.
  if not branch.points_at(points[0]) {
    turns_left = branch.start.view_of(points[0]).y < 0
    lanes_in_the_way = if turns_left { lane } else { fork.added_rows() - lane }
    branch.add(F64(lanes_in_the_way) * design.tile.clearance())
    branch.turn_toward(points[0], radius)
  }

  branch.follow(points, radius)
  branch
}

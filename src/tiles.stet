// Stands up the tiles of a plan.
import ./design { Micros }
import ./geometry { Pose }
import ./plan { Plan, Run }

// `striker` is the position of the tile that knocks this one over, and is none for the one that's
// pushed. `along` is how far the toppling has come since the push, and `struck` how long it took.
pub data Tile { pose: Pose, path: Size, striker: Size?, along: F64, struck: Micros }

// Returns the tiles a path at a time, each path's in the order that they fall.
pub fn place(parents: [Size?], plan: Plan) -> List<Tile> {
  pushed = Tile {
    pose: plan.runs[0].course.track.start,
    path: 0,
    striker: none,
    along: 0,
    struck: 0,
  }

  var tiles: List<Tile> = [pushed]
  var last_rows = List<Size>()  // Where the last row of each path's fork begins.
  for path, run in plan.runs {
    start = if parents[path] is some(parent) { last_rows[parent] + run.course.lane } else { 0 }
    place_track(edit tiles, path, run, start)
    last_rows.push(place_fork(edit tiles, path, run))
  }

  tiles
}

fn place_track(edit tiles: List<Tile>, path: Size, run: Run, start: Size) {
  origin = tiles[start]
  line = run.track()
  var striker = start, covered = 0.0, began = origin.struck
  for stretch in run.stretches {
    for step in 1..=stretch.tiles {
      along = covered + stretch.length * F64(step) / F64(stretch.tiles)
      elapsed = stretch.duration.mul_div(step, stretch.tiles, :half_even) else panic("it's a share")
      pose = line.pose_at(along)
      tiles.push(Tile { pose, path, striker, along: origin.along + along, struck: began + elapsed })
      striker = tiles.size - 1
    }

    covered += stretch.length
    began += stretch.duration
  }
}

// Returns the position of the first tile in the last row.
fn place_fork(edit tiles: List<Tile>, path: Size, run: Run) -> Size {
  fork = run.course.fork
  var row_start = tiles.size - 1
  for row in 1..=fork.added_rows() {
    for lane in 0..=row {
      striker = row_start + min(lane, row - 1)
      along = tiles[striker].along + fork.row_step
      struck = tiles[striker].struck + fork.row_time
      tiles.push(Tile { pose: fork.pose(row, lane), path, striker, along, struck })
    }

    row_start += row
  }

  row_start
}

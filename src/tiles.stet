// Stands up the tiles of a plan.
import ./design { Design }
import ./geometry { Pose }
import ./layout
import ./plan { Plan, Run }
import ./units { Micros }

// `striker` is the position of the tile that knocks this one over, and is none for the one that's
// pushed. `along` is how far the toppling has come since the push, and `struck` how long it took.
pub data Tile { pose: Pose, path: Size, striker: Size?, along: F64, struck: Micros }

// The last of this path's tiles is struck at `time`.
pub spec fn ends_at(tiles: [Tile], path: Size, time: Int) -> Bool {
  any last, tile in tiles {
    tile.path == path
      and tile.struck == time
      and every later in last + 1..tiles.size { tiles[later].path > path }
  }
}

// Returns the tiles a path at a time, each path's in the order that they fall.
pub fn place(design: Design, plan: Plan) -> List<Tile> {
  proved require layout.are_joined(design, plan.runs.map(run => run.course))
  proved require every run in plan.runs { run.is_measured(design) }
  claim result.size == 1 + plan.runs.sum(run => run.tile_total())
  claim every path in 0..plan.runs.size { ends_at(result, path, plan.arrival(design, path)) }

  pushed = Tile {
    pose: plan.runs[0].course.track.start,
    path: 0,
    striker: none,
    along: 0,
    struck: 0,
  }

  var tiles: List<Tile> = [pushed]
  var last_rows = List<Size>()  // Where the last row of each path's fork begins.
  for path, run in plan.runs {
    invariant last_rows.size == path and tiles.size >= 1 and tiles[0].struck == 0
    invariant tiles.size == 1 + plan.runs[..path].sum(each => each.tile_total())
    invariant every done in 0..path {
      is_row(
        tiles,
        last_rows[done],
        plan.runs[done].course.fork.added_rows(),
        done,
        plan.arrival(design, done),
      )
    }

    invariant every done in 0..path {
      every later in last_rows[done] + plan.runs[done].course.fork.added_rows() + 1..tiles.size {
        tiles[later].path > done
      }
    }

    start = if design.paths[path].parent is some(parent) {
      last_rows[parent] + run.course.lane
    } else {
      0
    }

    prove run.stretches.size >= 1 and every stretch in run.stretches { stretch.tiles >= 1 }
    place_track(edit tiles, path, run, start)
    last_rows.push(place_fork(edit tiles, path, run))
  }

  tiles
}

// Tiles of this path have been added to those that were there, which haven't changed.
spec fn has_grown(before: [Tile], after: [Tile], path: Size) -> Bool {
  before.size <= after.size and every index, tile in after {
    if index < before.size { identical(tile, before[index]) } else { tile.path == path }
  }
}

// The fork's row with this number begins at `first`, and is all struck at `time`.
spec fn is_row(tiles: [Tile], first: Int, row: Int, path: Size, time: Int) -> Bool {
  0 <= first and first + row < tiles.size and every index in first..first + row + 1 {
    tiles[index].path == path and tiles[index].struck == time
  }
}

fn place_track(edit tiles: List<Tile>, path: Size, run: Run, start: Size) {
  proved require start < tiles.size and run.stretches.size >= 1
  proved require every stretch in run.stretches { stretch.tiles >= 1 }
  claim has_grown(old tiles, tiles, path) and tiles.size > (old tiles).size
  claim tiles.size == (old tiles).size + run.stretches.sum(stretch => stretch.tiles)
  claim tiles[tiles.size - 1].struck
    == tiles[start].struck + run.stretches.sum(stretch => stretch.duration)

  origin = tiles[start]
  line = run.track()
  var striker = start, covered = 0.0, began = origin.struck
  for done, stretch in run.stretches {
    invariant if done > 0 {
      tiles.size > (old tiles).size and tiles[tiles.size - 1].struck == began
    }

    for step in 1..stretch.tiles + 1 {
      invariant if step > stretch.tiles { tiles[tiles.size - 1].struck == began + stretch.duration }

      along = covered + stretch.length * F64(step) / F64(stretch.tiles)
      elapsed = stretch.duration.mul_div(step, stretch.tiles, :half_even) else panic("it's a share")
      pose = line.pose_at(along)
      tiles.push(Tile { pose, path, striker, along: origin.along + along, struck: began + elapsed })
      striker = tiles.size - 1
    }

    covered += stretch.length
    began += stretch.duration
  }
}

// Returns the position of the first tile in the last row.
fn place_fork(edit tiles: List<Tile>, path: Size, run: Run) -> Size {
  proved require tiles.last()?.path == path
  claim has_grown(old tiles, tiles, path)
  claim tiles.size == (old tiles).size + run.course.fork.added_tiles()
  claim tiles.size == result + run.course.fork.added_rows() + 1
  claim is_row(
    tiles,
    result,
    run.course.fork.added_rows(),
    path,
    tiles[(old tiles).size - 1].struck + run.course.fork.duration(),
  )

  fork = run.course.fork
  var row_start = tiles.size - 1
  spec apex = tiles[row_start].struck
  for row in 1..fork.added_rows() + 1 {
    invariant has_grown(old tiles, tiles, path) and tiles.size == row_start + row
    invariant 2 * (tiles.size - (old tiles).size) == (row - 1) * (row + 2)
    invariant is_row(tiles, row_start, row - 1, path, apex + (row - 1) * fork.row_time)

    for lane in 0..row + 1 {
      invariant has_grown(old tiles, tiles, path) and tiles.size == row_start + row + lane
      invariant is_row(tiles, row_start, row - 1, path, apex + (row - 1) * fork.row_time)
      invariant is_row(tiles, row_start + row, lane - 1, path, apex + row * fork.row_time)

      striker = row_start + min(lane, row - 1)
      along = tiles[striker].along + fork.row_step
      struck = tiles[striker].struck + fork.row_time
      tiles.push(Tile { pose: fork.pose(row, lane), path, striker, along, struck })
    }

    row_start += row
  }

  row_start
}

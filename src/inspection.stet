// Checks the placed tiles against the rules, knowing nothing of how they were placed.
import ./design { Design, TileSize }
import ./grid { Grid }
import ./tiles { Tile }

// Tiles are named by their positions.
pub type Fault =
  | unstruck(Size)
  | off_floor(Size)
  | overlap(Size, Size)
  | stray_strike(from: Size, to: Size)

// A tile that faces more than 45 degrees from its striker would be pushed aside, and not over.
const least_alignment = 0.707

// Whether the tile is the one that's pushed, or else is struck from behind by an earlier tile that
// has begun to fall and can reach it.
pub fn has_cause(size: TileSize, tiles: [Tile], index: Size) -> Bool {
  require index < tiles.size
  claim if result and index > 0 {
    tiles[index].striker is some(earlier)
      and earlier < index
      and tiles[earlier].struck < tiles[index].struck
  }

  tile = tiles[index]
  earlier = tile.striker else return index == 0
  if earlier >= index { return false }
  striker = tiles[earlier]
  striker.struck < tile.struck
    and striker.pose.forward().dot(tile.pose.forward()) >= least_alignment
    and size.reach(striker.pose).touches(size.footprint(tile.pose))
}

// A falling tile may reach the next few tiles on its own way, even past a fork. If it reached any
// other, it could set that one off before its time.
fn is_just_ahead(design: Design, from: Tile, to: Tile) -> Bool {
  if not (0 < to.along - from.along <= 2 * design.tile.clearance()) { return false }
  var path = to.path
  while path > from.path { path = design.paths[path].parent else return false }
  path == from.path
}

fn clash(design: Design, tiles: [Tile], from: Size, to: Size) -> Fault? {
  if from == to { return none }
  size = design.tile
  standing = size.footprint(tiles[to].pose)
  if size.footprint(tiles[from].pose).touches(standing) { return :overlap(from, to) }
  if is_just_ahead(design, tiles[from], tiles[to]) { return none }
  if size.reach(tiles[from].pose).touches(standing) { :stray_strike(from, to) } else { none }
}

fn find_clash(design: Design, tiles: [Tile]) -> Fault? {
  var nearby = Grid.new<Size>(design.tile.clearance())
  for index, tile in tiles { nearby.add(tile.pose.at, index) }
  for from, tile in tiles {
    to = nearby.find_near(tile.pose.at, other => clash(design, tiles, from, other) is not none)
    if to is some(other) { return clash(design, tiles, from, other) }
  }

  none
}

fn is_on_floor(design: Design, tile: Tile) -> Bool {
  floor = design.floor else return true
  design.tile.footprint(tile.pose).corners().all(corner => floor.holds(corner))
}

pub fn find_fault(design: Design, tiles: [Tile]) -> Fault? {
  claim if result is none {
    every index in 0..tiles.size { has_cause(design.tile, tiles, index) }
  }

  for index, tile in tiles {
    if not has_cause(design.tile, tiles, index) { return :unstruck(index) }
    if not is_on_floor(design, tile) { return :off_floor(index) }
  }

  find_clash(design, tiles)
}

// Checks the placed tiles against the rules, knowing nothing of how they were placed.
import ./design { Design, TileSize }
import ./geometry { Bounds, Spot }
import ./grid { Grid }
import ./rules
import ./tiles { Tile }
import ./units

// Tiles are named by their positions.
pub type Fault =
  | unstruck(Size)
  | off_floor(Size)
  | overlap(Size, Size)
  | stray_strike(from: Size, to: Size)

// A tile that faces more than 45 degrees from its striker would be pushed aside, and not over.
const least_alignment = 0.707

// Whether the tile is the one that's pushed, or else is struck from behind by an earlier tile that
// has begun to fall and can reach it.
fn has_cause(size: TileSize, tiles: [Tile], index: Size) -> Bool {
  require index < tiles.size
  claim result == rules.is_struck(size, tiles, index)

  tile = tiles[index]
  earlier = tile.striker else return index == 0
  if earlier >= index { return false }
  striker = tiles[earlier]
  striker.struck < tile.struck
    and striker.pose.forward().dot(tile.pose.forward()) >= least_alignment
    and size.reach(striker.pose).touches(size.footprint(tile.pose))
}

// A falling tile may reach the next few tiles on its own way, even past a fork. If it reached any
// other, it could set that one off before its time.
fn is_just_ahead(design: Design, from: Tile, to: Tile) -> Bool {
  0 < to.along - from.along <= 2 * design.tile.clearance() and follows(design, to.path, from.path)
}

fn follows(design: Design, later: Size, earlier: Size) -> Bool {
  claim result == rules.leads_to(design, earlier, later)

  var path = later
  while path > earlier { path = design.paths.get(path)?.parent else return false }

  path == earlier
}

fn clash(design: Design, tiles: [Tile], from: Size, to: Size) -> Fault? {
  if from == to { return none }
  size = design.tile
  standing = size.footprint(tiles[to].pose)
  if size.footprint(tiles[from].pose).touches(standing) { return :overlap(from, to) }
  if is_just_ahead(design, tiles[from], tiles[to]) { return none }
  if size.reach(tiles[from].pose).touches(standing) { :stray_strike(from, to) } else { none }
}

// Each tile is filed under the low corner of its bounds, so a search has to look that much further
// up and to the left.
fn find_clash(design: Design, tiles: [Tile]) -> Fault? {
  claim if result is none {
    every from in 0..tiles.size {
      every to in 0..tiles.size { clash(design, tiles, from, to) is none }
    }
  }

  claim if result is some(fault) {
    any from in 0..tiles.size {
      any to in 0..tiles.size { clash(design, tiles, from, to) == fault }
    }
  }

  size = design.tile
  standing = tiles.map(tile => size.footprint(tile.pose).bounds())
  var filed = Grid.new<Size>(units.whole(size.clearance().ceil())), widest = 0
  for index, bounds in standing {
    invariant every each in 0..index { filed.holds(standing[each].low, each) }
    invariant every each in 0..index {
      standing[each].high.x - standing[each].low.x <= widest
        and standing[each].high.y - standing[each].low.y <= widest
    }

    filed.add(bounds.low, index)
    widest = max(widest, max(bounds.high.x - bounds.low.x, bounds.high.y - bounds.low.y))
  }

  for from, tile in tiles {
    swept = standing[from].joined(size.reach(tile.pose).bounds())
    area = Bounds {
      low: Spot { x: swept.low.x - widest, y: swept.low.y - widest },
      high: swept.high,
    }

    found = filed.find_in(area, to => {
      swept.meets(standing[to]) and clash(design, tiles, from, to) is not none
    })

    if found is some(to) { return clash(design, tiles, from, to) }
    prove every to in 0..tiles.size { clash(design, tiles, from, to) is none } by {
      prove if clash(design, tiles, from, to) is not none { swept.meets(standing[to]) }
      prove if swept.meets(standing[to]) { area.holds(standing[to].low) }
      prove filed.holds(standing[to].low, to)
    }
  }

  none
}

fn is_on_floor(design: Design, tile: Tile) -> Bool {
  claim result == rules.is_on_floor(design, tile)

  floor = design.floor else return true
  design.tile.footprint(tile.pose).corners().all(corner => floor.holds(corner))
}

pub fn find_fault(design: Design, tiles: [Tile]) -> Fault? {
  claim if result is none { rules.none_overlap(design.tile, tiles) }
  claim if result is none { rules.all_are_struck(design.tile, tiles) }
  claim if result is none { rules.none_stray(design, tiles) }
  claim if result is none { rules.all_on_floor(design, tiles) }

  // Tiles that keep the rules are never refused.
  claim match result {
    none => true
    some(:overlap(_, _)) => not rules.none_overlap(design.tile, tiles)
    some(:unstruck(_)) => not rules.all_are_struck(design.tile, tiles)
    some(:stray_strike(_, _)) => not rules.none_stray(design, tiles)
    some(:off_floor(_)) => not rules.all_on_floor(design, tiles)
  }

  for index, tile in tiles {
    invariant every done in 0..index { rules.is_struck(design.tile, tiles, done) }

    if not has_cause(design.tile, tiles, index) { return :unstruck(index) }
    if not is_on_floor(design, tile) { return :off_floor(index) }
  }

  find_clash(design, tiles)
}

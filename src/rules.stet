// The rules about standing tiles, stated for every tile and every pair. They're slow and never run.
// src/inspection is the quick check, and is proved to agree with them.
import ./design { Design, TileSize }
import ./tiles { Tile }

pub spec fn none_overlap(size: TileSize, tiles: [Tile]) -> Bool {
  every a in 0..tiles.size {
    every b in 0..tiles.size {
      a == b or not size.footprint(tiles[a].pose).touches(size.footprint(tiles[b].pose))
    }
  }
}

// The first tile is pushed. Each of the others is struck by an earlier one, which has begun to
// fall, faces within 45 degrees of it and can reach it.
pub spec fn is_struck(size: TileSize, tiles: [Tile], index: Size) -> Bool {
  opaque

  tile = tiles.get(index) else return false
  earlier = tile.striker else return index == 0
  earlier < index
    and tiles[earlier].struck < tile.struck
    and tiles[earlier].pose.forward().dot(tile.pose.forward()) >= 0.707
    and size.reach(tiles[earlier].pose).touches(size.footprint(tile.pose))
}

pub spec fn all_are_struck(size: TileSize, tiles: [Tile]) -> Bool {
  every index in 0..tiles.size { is_struck(size, tiles, index) }
}

// Whether `to` is the path `from`, or comes after it, through any number of forks.
pub spec fn leads_to(design: Design, from: Size, to: Size) -> Bool {
  decreases to
  claim if result { from <= to }

  from == to
    or (design.paths.get(to)?.parent is some(parent)
      and parent < to
      and leads_to(design, from, parent))
}

// Whatever a falling tile can reach is a short way ahead, on its own path or one that it leads to.
pub spec fn none_stray(design: Design, tiles: [Tile]) -> Bool {
  every a, from in tiles {
    every b, to in tiles {
      if a != b and design.tile.reach(from.pose).touches(design.tile.footprint(to.pose)) {
        leads_to(design, from.path, to.path)
          and 0 < to.along - from.along <= 2 * design.tile.clearance()
      }
    }
  }
}

pub spec fn is_on_floor(design: Design, tile: Tile) -> Bool {
  opaque

  floor = design.floor else return true
  every corner in design.tile.footprint(tile.pose).corners() {
    0 <= corner.x <= floor.width and 0 <= corner.y <= floor.depth
  }
}

pub spec fn all_on_floor(design: Design, tiles: [Tile]) -> Bool {
  every tile in tiles { is_on_floor(design, tile) }
}

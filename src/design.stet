// What the builder asks for. Lengths are in millimeters.
import ./geometry { Point, Pose, Rectangle }
import ./speeds { Measurement, Speeds }
import ./units { Micros }

pub data TileSize { height: F64, width: F64, thickness: F64 }

pub fn TileSize.footprint(self, pose: Pose) -> Rectangle {
  Rectangle { center: pose, depth: @thickness, width: @width }
}

// The floor that a tile would cover if it fell flat. Whatever stands there is within its reach.
pub fn TileSize.reach(self, pose: Pose) -> Rectangle {
  Rectangle { center: pose.moved((@thickness + @height) / 2), depth: @height, width: @width }
}

// Tiles whose centers are further apart than this can't touch, whichever way they face or fall.
pub fn TileSize.clearance(self) -> F64 {
  (@height + @thickness / 2).hypot(@width / 2) + @thickness.hypot(@width) / 2
}

pub const max_stock = 10_000_000  // The largest display ever toppled had under half as many tiles.

pub type Count = Int where 0 <= it <= max_stock
pub data Stock { name: Text, owned: Count, rgb: u32 }

// A path as the design file gives it. `color` is a position in the design's stock, and `parent`
// that of an earlier path, whose end this one starts from. Only the first path has no parent.
// `fixed_gap` is the one from its `fix` line.
pub data Sketch {
  name: Text,
  color: Size,
  parent: Size?,
  points: List<Point>,
  fixed_gap: F64? = none,
}

pub fn Sketch.is_fixed(self) -> Bool { @fixed_gap is not none }

// The floor runs from 0,0 to this corner.
pub data Floor { width: F64, depth: F64 }

pub fn Floor.holds(self, point: Point, margin: F64 = 0) -> Bool {
  margin <= point.x <= @width - margin and margin <= point.y <= @depth - margin
}

// `tolerance` is how far apart the finales may land and still count as together. `spacers` has
// the gaps that she can set, from fastest to slowest, and is empty if she can set any.
pub data Design {
  tile: TileSize,
  floor: Floor?,
  tolerance: Micros,
  stock: List<Stock>,
  speeds: Speeds,
  spacers: List<Measurement>,
  paths: List<Sketch>,
}
  where (every index, path in paths { (path.parent else -1) < index })
    and every spacer in spacers { speeds.at(spacer.gap) == spacer.speed }

pub fn Design.has_spacers(self) -> Bool { not @spacers.is_empty() }

// The quickest way that she has to space tiles.
pub fn Design.fastest(self) -> Measurement { @spacers.first() else @speeds.fastest() }

// The furthest that one tile's center can be from the next one's, at any gap that she measured.
pub fn Design.longest_step(self) -> F64 { @speeds.widest_gap() + @tile.thickness }

// The most seconds that one tile can take, at any gap that she measured.
pub fn Design.longest_step_time(self) -> F64 {
  @speeds.measurements.map(each => each.step_time(@tile.thickness)).max()
    else panic("there are measurements")
}

pub fn Design.tiles_owned(self) -> Int { @stock.sum(color => color.owned) }

// Each path's parent. These alone give the shape of the display's tree.
pub fn Design.parents(self) -> List<Size?> { @paths.map(path => path.parent) }

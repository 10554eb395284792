// Finds the things that are near a point, without looking at all the others.
import ./geometry { Point }

pub type Grid<T> { radius: F64, cells: Map<(Int, Int), List<(Point, T)>> }

pub fn Grid.new<T>(radius: F64) -> Grid<T> { Grid { radius, cells: Map() } }

fn cell_of(point: Point, size: F64) -> (Int, Int) {
  column = (point.x / size).floor().to_int() else panic("points are finite")
  row = (point.y / size).floor().to_int() else panic("points are finite")
  (column, row)
}

pub fn Grid.add(edit self, point: Point, take item: T) {
  @cells.get_or_insert(cell_of(point, @radius), []).push((point, item))
}

// Returns some item within the grid's radius of `point` that `is_wanted` accepts.
pub fn Grid.find_near<T: Copy>(self, point: Point, is_wanted: fn(T) -> Bool) -> T? {
  (column, row) = cell_of(point, @radius)
  for x in column - 1..=column + 1 {
    for y in row - 1..=row + 1 {
      for (other, item) in @cells.get((x, y)) else continue {
        if (other - point).length_squared() <= @radius * @radius and is_wanted(item) { return item }
      }
    }
  }

  none
}

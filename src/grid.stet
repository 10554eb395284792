// Finds the things that are in an area, without looking at all the others.
import ./geometry { Bounds, Spot }

pub type CellSize = Int where it > 0

pub type Grid<T> { cell_size: CellSize, cells: Map<(Int, Int), List<T>> }

pub fn Grid.new<T>(cell_size: CellSize) -> Grid<T> { Grid { cell_size, cells: Map() } }

fn Grid.cell_of(self, spot: Spot) -> (Int, Int) {
  (spot.x.floor_div(@cell_size), spot.y.floor_div(@cell_size))
}

spec fn Grid.items_in(self, cell: (Int, Int)) -> [T] { @cells.get(cell) else [] }

// Whether the item was added at this spot, or at another in the same cell.
pub spec fn Grid.holds(self, spot: Spot, item: T) -> Bool {
  opaque
  any each in @items_in(@cell_of(spot)) { identical(each, item) }
}

pub fn Grid.add(edit self, spot: Spot, take item: T) {
  claim @holds(spot, old item)
  claim every place: Spot {
    every other: T {
      if (old self).holds(place, other) { @holds(place, other) }
    }
  }

  @cells.get_or_insert(@cell_of(spot), []).push(item)
}

fn Grid.find_in_cell<T: Copy>(self, cell: (Int, Int), is_wanted: fn(T) -> Bool) -> T? {
  claim if result is some(item) { is_wanted(item) } else { not @items_in(cell).any(is_wanted) }

  for item in try @cells.get(cell) {
    if is_wanted(item) { return item }
  }

  none
}

// Returns some item that `is_wanted` accepts. It tries all those in `area`, and a few around it.
pub fn Grid.find_in<T: Copy>(self, area: Bounds, is_wanted: fn(T) -> Bool) -> T? {
  claim if result is some(item) { is_wanted(item) }
  claim if result is none {
    every spot: Spot {
      every item: T {
        if area.holds(spot) and @holds(spot, item) { not is_wanted(item) }
      }
    }
  }

  (left, top) = @cell_of(area.low)
  (right, bottom) = @cell_of(area.high)
  for column in left..right + 1 {
    invariant every x in left..column {
      every y in top..bottom + 1 { not @items_in((x, y)).any(is_wanted) }
    }

    for row in top..bottom + 1 {
      invariant every y in top..row { not @items_in((column, y)).any(is_wanted) }

      if @find_in_cell((column, row), is_wanted) is some(item) { return item }
    }
  }

  prove every spot: Spot {
    if area.holds(spot) {
      left <= @cell_of(spot).0 <= right and top <= @cell_of(spot).1 <= bottom
    }
  }

  none
}

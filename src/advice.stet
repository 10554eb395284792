// Works out what would close a timing gap. If the stock is short, that means making plans for a
// larger one, which can be as slow as choosing the plan was, or slower.
import ./budgets
import ./design { Design }
import ./fitting { Shortage }
import ./plan { Plan }
import ./timing

// Either the earliest finale is this fixed path, or it would take about this many more tiles.
pub type Advice = fixed_finale(Size) | more_tiles(Int)

// Returns none if the finales land together.
pub fn work_out(design: Design, chosen: Plan, shortage: Shortage?) -> Advice? {
  if chosen.is_together(design) { return none }

  times = chosen.arrivals(design)
  earliest =
    timing.finales(design.parents()).min_by(path => times[path]) else panic("there's a finale")
  if design.paths[earliest].is_fixed() { return :fixed_finale(earliest) }
  :more_tiles(tiles_to_close(design, chosen, shortage))
}

// Beyond this many more tiles, a plan would take too long to make just to count them.
const most_counted = 1_000_000

// If the stock is short, the tiles are counted in the plan that a larger one would give. What
// there's no room for is only estimated.
fn tiles_to_close(design: Design, chosen: Plan, shortage: Shortage?) -> Int {
  var counted = chosen
  if shortage is some(short) {
    ample = short.best_with_tiles(design, design.tiles_owned() + most_counted)
    if ample.tile_count() > design.tiles_owned() { counted = ample }
  }

  counted.tile_count()
    - chosen.tile_count()
    + budgets.tiles_to_reach(design, counted, counted.last_arrival(design), :sparingly)
}

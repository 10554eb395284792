import ./layout
import ./samples

test "a straight path has a tile on each end, and each strikes the next" {
  design = samples.straight()
  tiles = place(design, plan.as_drawn(design, layout.lay_out(design), 12))
  expect tiles.size == 51
  for index, tile in tiles {
    expect tile.pose.at.x.is_near(20 * F64(index), 1e-9) and tile.struck == 20_000 * index
    expect (tile.striker else -1) == index - 1
  }
}

test "the tiles agree with the plan's count and arrivals" {
  design = samples.with_lines(samples.three_branches)
  drawn = plan.as_drawn(design, layout.lay_out(design), each(12.0, 25.0))
  tiles = place(design, drawn)
  expect tiles.size == drawn.tile_count()
  for path, arrival in drawn.arrivals(design) {
    expect tiles.last_where(tile => tile.path == path)?.struck == arrival
  }
}

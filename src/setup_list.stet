// The text that the builder works from. Tiles are numbered from 1, a path at a time.
import unicode
import ./advice { Advice }
import ./design { Design }
import ./layout
import ./room
import ./show { Show }
import ./spacing { Stretch }
import ./timing
import ./wording
import ./zigzag { Tooth }

pub fn write(show: Show, advice: Advice?) -> Text {
  claim result.contains(verdict(show))

  size = show.design.tile
  var text = "{show.tiles.size} tiles of {size.height} x {size.width} x {size.thickness} mm. "
  text.add("Places are x,y in mm, and gaps are face to face.\n\n")
  text.add("{finale_table(show)}\n{verdict(show)}\n{advice_lines(show, advice)}\n")
  text.add(stock_table(show))
  if show.design.has_spacers() { text.add("\n{spacer_table(show)}") }

  var first = 0
  for path in 0..show.plan.runs.size {
    end = show.tiles.partition_point(tile => tile.path <= path)
    text.add("\n{path_steps(show, path, first)}{path_colors(show, path, first, end)}")
    first = end
  }

  text
}

fn finale_table(show: Show) -> Text {
  times = show.plan.arrivals(show.design)
  drawn_times = show.drawn.arrivals(show.design)
  last = show.plan.last_arrival(show.design)
  var rows: List<List<Text>> = [["Finale", "As drawn", "Arrives", "Early by"]]
  for path in timing.finales(show.design.parents()) {
    rows.push([
      show.design.paths[path].name,
      wording.seconds(drawn_times[path]),
      wording.seconds(times[path]),
      wording.milliseconds(last - times[path]),
    ])
  }

  unicode.format_table(rows, [:left, :right, :right, :right])
}

pub fn verdict(show: Show) -> Text {
  claim result.starts_with("Timing gap: {wording.milliseconds(show.plan.timing_gap(show.design))}")
  claim if show.plan.timing_gap(show.design) > show.design.tolerance {
    result.starts_with(
      "Timing gap: {wording.milliseconds(show.plan.timing_gap(show.design))}, OVER"
    )
  }

  gap = show.plan.timing_gap(show.design)
  comparison = if gap <= show.design.tolerance { "within" } else { "OVER" }
  tolerance = wording.milliseconds(show.design.tolerance)
  "Timing gap: {wording.milliseconds(gap)}, {comparison} the tolerance of {tolerance}."
}

fn advice_lines(show: Show, advice: Advice?) -> Text {
  design = show.design
  match advice {
    none => ""
    some(:fixed_finale(path)) => "Path {design.paths[path].name} is fixed, so it can't be slowed.\n"
    some(:more_tiles(tiles)) => {
      more = tiles.with_noun("more tile", "more tiles")
      left = design.tiles_owned() - show.tiles.size
      straight = (room.narrowest_slot * layout.bend_radius(design)).ceil()
      "Closing it takes about {more}, and the stock has {left} left.\n"
        + "A zigzag also needs a straight of {straight} mm, clear of forks, with free floor beside it.\n"
    }
  }
}

fn stock_table(show: Show) -> Text {
  var rows: List<List<Text>> = [["Color", "Used", "Owned"]]
  for color, stock in show.design.stock {
    rows.push([stock.name, "{show.colors.count(used => used == color)}", "{stock.owned}"])
  }

  unicode.format_table(rows, [:left, :right, :right])
}

// Counts every tile but the first, by the gap before it.
fn spacer_table(show: Show) -> Text {
  spacers = show.design.spacers
  var counts = List.filled(spacers.size, 0), closing = 0
  for run in show.plan.runs {
    counts[0] += run.course.fork.added_tiles()
    for stretch in run.stretches {
      if stretch.spacer is some(spacer) {
        counts[spacer] += stretch.tiles
      } else {
        closing += stretch.tiles
      }
    }
  }

  var rows: List<List<Text>> = [["Spacer", "Tiles"]]
  for spacer in List
      .filled_by(spacers.size, index => index)
      .sorted_by(index => spacers[index].gap) {
    rows.push([wording.gap(spacers[spacer].gap), "{counts[spacer]}"])
  }

  rows.push(["closing", "{closing}"])
  unicode.format_table(rows, [:left, :right])
}

fn stretch_gap(design: Design, stretch: Stretch) -> Text {
  gap = wording.gap(stretch.gap)
  if stretch.spacer is not none { return "spacer {gap}" }
  if design.has_spacers() { "closing gap {gap}" } else { "gap {gap}" }
}

fn fork_gap(design: Design, fork: layout.Fork) -> Text {
  if design.has_spacers() { return "spacer {wording.gap(design.fastest().gap)}" }
  "gap {wording.gap(fork.row_step - design.tile.thickness)}"
}

// Names the tiles at the positions from `first` up to `end`.
fn numbers(first: Int, end: Int) -> Text {
  if end == first + 1 { "tile {end}" } else { "tiles {first + 1}-{end}" }
}

fn path_steps(show: Show, path: Size, first: Size) -> Text {
  sketch = show.design.paths[path]
  run = show.plan.runs[path]
  var text = "Path {sketch.name}", next = first
  if sketch.parent is some(parent) {
    start = show.tiles[first].striker else panic("only the first tile is pushed")
    text.add(", from tile {start + 1} of {show.design.paths[parent].name}\n")
  } else {
    text.add("\n  tile 1: push this one, at {wording.point(show.tiles[0].pose.at)}\n")
    next += 1
  }

  for tooth in run.teeth { text.add("  {describe_tooth(tooth)}\n") }
  for stretch in run.stretches {
    end = next + stretch.tiles
    text.add("  {numbers(next, end)}: {stretch_gap(show.design, stretch)}, ")
    text.add("to {wording.point(show.tiles[end - 1].pose.at)}\n")
    next = end
  }

  fork = run.course.fork
  for row in 1..=fork.added_rows() {
    side_gap = fork.lane_step - show.design.tile.width
    text.add("  {numbers(next, next + row + 1)}: fork row, {fork_gap(show.design, fork)}, ")
    text.add("side by side {wording.number(side_gap, 1)} mm apart\n")
    next += row + 1
  }

  "{text}  tile {next} is struck at {wording.seconds(show.tiles[next - 1].struck)}\n"
}

fn describe_tooth(tooth: Tooth) -> Text {
  line = tooth.track()
  (from, to) = (wording.point(line.start.at), wording.point(line.end.at))
  tip = wording.point(line.pose_at(line.length / 2).at)
  "zigzag: from {from} out to {tip} and back to {to}, adding {wording.number(tooth.extra(), 1)} mm"
}

fn path_colors(show: Show, path: Size, first: Size, end: Size) -> Text {
  stock = show.design.stock
  wanted = show.design.paths[path].color
  var text = "", next = first
  for same in show.colors[first..end].chunks_by(color => color) {
    text.add("  {stock[same[0]].name}: {numbers(next, next + same.size)}")
    if same[0] != wanted { text.add(", since {stock[wanted].name} has run out") }
    text.add("\n")
    next += same.size
  }

  text
}

// A row for every tile. It faces the way that it falls, in degrees clockwise from the x axis.
pub fn tile_table(show: Show) -> Text {
  var rows: List<List<Text>> = [["Tile", "Path", "Color", "X", "Y", "Facing", "Struck by", "At"]]
  for index, tile in show.tiles {
    rows.push([
      "{index + 1}",
      show.design.paths[tile.path].name,
      show.design.stock[show.colors[index]].name,
      wording.number(tile.pose.at.x, 1),
      wording.number(tile.pose.at.y, 1),
      wording.number(tile.pose.heading.to_degrees().round().floor_mod(360), 0),
      if tile.striker is some(striker) { "{striker + 1}" } else { "hand" },
      wording.seconds(tile.struck),
    ])
  }

  unicode.format_table(rows, [:right, :left, :left, :right, :right, :right, :right, :right])
}

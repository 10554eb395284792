// Draws a show from above, as an SVG that topples in real time and then starts again. A viewer that
// doesn't animate shows every tile standing.
import markup
import vectors { vec2 }
import ./design { TileSize }
import ./geometry { Point }
import ./setup_list
import ./show { Show }
import ./timing
import ./units { Micros }
import ./wording { number }
import ./zigzag { Slot }

// These are in pixels.
const page_width = 1200.0
const margin = 48.0
const header_height = 72.0
const tallest_floor = 800.0
const bar_step = 26.0

const pause_before: Micros = 1_000_000
const pause_after: Micros = 2_500_000

// The part of the floor that's drawn, in millimeters, and how many pixels a millimeter takes.
data View { low: Point, size: Point, scale: F64 }

fn View.of(show: Show) -> View {
  var low = show.tiles[0].pose.at, high = low
  for tile in show.tiles {
    low = low.min(tile.pose.at)
    high = high.max(tile.pose.at)
  }

  border = vec2(2.0, 2.0) * show.design.tile.clearance()
  (corner, size) = if show.design.floor is some(floor) {
    (vec2(0.0, 0.0), vec2(floor.width, floor.depth))
  } else {
    (low - border, high - low + border * 2)
  }

  View { low: corner, size, scale: min((page_width - 2 * margin) / size.x, tallest_floor / size.y) }
}

fn View.pixel(self, point: Point) -> Point {
  (point - @low) * @scale + vec2((page_width - @size.x * @scale) / 2, header_height)
}

// One round of the animation. `last` is when the last finale lands.
data Cycle { last: Micros }

fn Cycle.length(self) -> Micros { pause_before + @last + pause_after }

// Moves an attribute through the values at their times after the push, and holds it on each end.
fn Cycle.animate(self, attribute: Attribute, frames: [(Micros, F64)]) -> Html {
  var times = "0", values = number(frames[0].1, 2)
  for (time, value) in frames {
    share = F64(min(pause_before + time, @length())) / F64(@length())
    times.add(";{share.to_fixed(7)}")
    values.add(";{number(value, 2)}")
  }

  times.add(";1")
  values.add(";{number(frames[frames.size - 1].1, 2)}")

  // Html takes no data in these attributes. They're safe here, since all that goes in is numbers.
  markup.any_html(
    "<animate attributeName='{attribute.name}' dur='{units.seconds(@length())}s' "
      + "keyTimes='{times}' values='{values}' repeatCount='indefinite'/>"
  )
}

type Attribute = x | width | r | opacity

pub fn draw(show: Show) -> Text {
  view = View.of(show)
  arrivals = show.plan.arrivals(show.design)
  cycle = Cycle { last: show.plan.last_arrival(show.design) }
  finales = timing.finales(show.design.parents())
  bars_top = view.pixel(view.low + view.size).y + 28
  height = (bars_top + bar_step * F64(finales.size) + 16).ceil()
  origin = view.pixel(vec2(0.0, 0.0))
  page: Html = """
    <svg xmlns="http://www.w3.org/2000/svg" viewBox="0 0 {page_width} {height}" font-family="sans-serif" font-size="14" fill="#f3efe6">
    <title>A domino display, from above</title>
    <rect width="100%" height="100%" fill="#1f2430"/>
    <text x="{margin}" y="34" font-size="20">{show.tiles.size} tiles fall in {wording.seconds(cycle.last)}. {setup_list.verdict(show)}</text>
    {draw_floor(view)}
    {show.plan.runs.flat_map(run => run.teeth.map(tooth => draw_bypassed(view, tooth.slot)))}
    <g transform="translate({number(origin.x, 2)} {number(origin.y, 2)}) scale({view.scale})" stroke="#2b2620" stroke-width="{number(show.design.tile.thickness / 7, 2)}">
    {draw_tiles(show, cycle)}</g>
    {finales.map(path => draw_finale(show, view, cycle, path, arrivals[path]))}
    {draw_bars(show, cycle, finales, arrivals, bars_top)}</svg>

    """
  page.xml()
}

// The grid's lines are a round number of millimeters apart, for measuring out the floor.
fn draw_floor(view: View) -> List<Html> {
  power = F64(10).pow((60 / view.scale).log10().floor())
  step = power * ([1.0, 2.0, 5.0].first_where(times => power * times * view.scale >= 60) else 10.0)
  low = view.pixel(view.low)
  size = view.size * view.scale
  (left, top) = (number(low.x, 1), number(low.y, 1))
  (width, height) = (number(size.x, 1), number(size.y, 1))
  var parts: List<Html> = [
    "<rect x='{left}' y='{top}' width='{width}' height='{height}' fill='#ece4d4'/>\n",
  ]
  for x in multiples(step, view.low.x, view.size.x) {
    at = number(view.pixel(vec2(x, 0.0)).x, 1)
    parts.push("<path d='M{at} {top}v{height}' stroke='#d9cfba'/>")
    parts.push(
      "<text x='{at}' y='{top}' dy='-5' font-size='11' text-anchor='middle'>{number(x, 0)}</text>\n"
    )
  }

  for y in multiples(step, view.low.y, view.size.y) {
    at = number(view.pixel(vec2(0.0, y)).y, 1)
    parts.push("<path d='M{left} {at}h{width}' stroke='#d9cfba'/>")
    parts.push(
      "<text x='{left}' y='{at}' dx='-5' dy='4' font-size='11' text-anchor='end'>{number(y, 0)}</text>\n"
    )
  }

  parts
}

fn multiples(step: F64, from: F64, length: F64) -> List<F64> {
  var found = List<F64>(), next = (from / step).ceil() * step
  while next <= from + length {
    found.push(next)
    next += step
  }

  found
}

// The part of a drawn path that a zigzag has replaced.
fn draw_bypassed(view: View, slot: Slot) -> Html {
  ends = [slot.start, slot.start.moved(slot.width)].map(end => {
    at = view.pixel(end.at)
    "{number(at.x, 1)} {number(at.y, 1)}"
  })

  "<path d='M{ends[0]}L{ends[1]}' stroke='#8c8270' stroke-dasharray='2 5'/>\n"
}

// Seen from above, a tile that has tipped by `angle` about its front edge runs from here to there.
fn extent(size: TileSize, angle: F64) -> (F64, F64) {
  front = size.thickness / 2
  (front - size.thickness * angle.cos(), front + size.height * angle.sin())
}

// A tile tips until it meets the one that it strikes, just as that one starts to fall. Then it
// comes to rest leaning on it. With nothing to strike, it falls flat.
fn fall(show: Show, index: Size, next: Size?) -> List<(Micros, F64)> {
  size = show.design.tile
  tile = show.tiles[index]
  struck = show.tiles[
    next else {
      time = units.micros(size.height / show.design.speeds.slowest().speed)
      return [(tile.struck, 0.0), (tile.struck + time, 90.0.to_radians())]
    }
  ]
  step = struck.along - tile.along
  meeting = ((step - size.thickness) / size.height).asin()
  resting = max(meeting, (size.thickness / step).acos())
  settled = struck.struck + 2 * (struck.struck - tile.struck)
  [(tile.struck, 0.0), (struck.struck, meeting), (settled, resting)]
}

// Each tile comes to lie on the next, so the last is drawn first.
fn draw_tiles(show: Show, cycle: Cycle) -> List<Html> {
  var next = List.filled<Size?>(show.tiles.size, none)
  for index, tile in show.tiles {
    if tile.striker is some(striker) { next[striker] = index }
  }

  size = show.design.tile
  var parts = List<Html>()
  for index, tile in reverse show.tiles {
    extents = fall(show, index, next[index]).map(((time, angle)) => (time, extent(size, angle)))
    moves = cycle.animate(:x, extents.map(((time, (back, _))) => (time, back)))
    grows = cycle.animate(:width, extents.map(((time, (back, front))) => (time, front - back)))
    place = "{number(tile.pose.at.x, 2)} {number(tile.pose.at.y, 2)}"
    parts.push("""
      <rect id="tile{index + 1}" transform="translate({place}) rotate({number(tile.pose.heading.to_degrees(), 2)})" x="{-size.thickness / 2}" y="{-size.width / 2}" width="{size.thickness}" height="{size.width}" fill="{shade(show, show.colors[index])}">{moves}{grows}</rect>

      """)
  }

  parts
}

fn shade(show: Show, color: Size) -> Text { "#{show.design.stock[color].rgb.hex(6)}" }

// A finale has its name, and a ring that bursts as it lands.
fn draw_finale(show: Show, view: View, cycle: Cycle, path: Size, arrival: Micros) -> Html {
  end = show.plan.runs[path].course.track.end
  at = view.pixel(end.at)
  (x, y) = (number(at.x, 1), number(at.y, 1))
  faded = arrival + 900_000
  grows = cycle.animate(:r, [(arrival, 0.0), (arrival + 150_000, 34.0), (faded, 60.0)])
  fades = cycle.animate(:opacity, [(arrival + 150_000, 1.0), (faded, 0.0)])

  // The name goes above the last tile, unless that's where the branch comes from.
  clear = show.design.tile.height * view.scale + 8
  lift = number(if end.forward().y > 0.1 { clear + 10 } else { -clear }, 1)
  """
    <circle cx="{x}" cy="{y}" r="0" fill="#ffd23f" fill-opacity="0.45" stroke="#f98c1f" stroke-width="4">{grows}{fades}</circle>
    <text x="{x}" y="{y}" dy="{lift}" text-anchor="middle" font-weight="bold" fill="#2b2620" stroke="#ece4d4" stroke-width="4" paint-order="stroke">{show.design.paths[path].name}</text>

    """
}

// A bar for each finale fills as its branch topples, so that a timing gap is plain to see.
fn draw_bars(
  show: Show,
  cycle: Cycle,
  finales: [Size],
  arrivals: [Micros],
  top: F64,
) -> List<Html> {
  left = margin + 120
  full = page_width - left - margin - 80
  var parts = List<Html>()
  for row, path in finales {
    y = number(top + bar_step * F64(row), 1)
    length = full * F64(arrivals[path]) / F64(cycle.last)
    fills = cycle.animate(:width, [(0, 0.0), (arrivals[path], length)])
    parts.push("""
      <text x="{left - 10}" y="{y}" dy="12" text-anchor="end">{show.design.paths[path].name}</text>
      <rect x="{left}" y="{y}" width="{number(length, 1)}" height="14" rx="3" fill="#394052"/>
      <rect x="{left}" y="{y}" width="{number(length, 1)}" height="14" rx="3" fill="{shade(show, show.design.paths[path].color)}">{fills}</rect>
      <text x="{number(left + length + 10, 1)}" y="{y}" dy="12">{wording.seconds(arrivals[path])}</text>

      """)
  }

  parts
}

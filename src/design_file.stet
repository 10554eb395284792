// Reads a design from the text that README.md describes.
import vectors { vec2 }
import ./design { Count, Design, Sketch, Floor, Stock, TileSize, max_stock }
import ./geometry { Point }
import ./speeds { Measurement, Speeds }
import ./units { Micros }

// `line` is none if the mistake is in the file as a whole.
pub data Mistake { line: Int?, message: Text }

data BadLine { message: Text }

const max_coordinate: F64 = 1_000_000
const max_spacers = 8
const usual_tile = TileSize { height: 48, width: 24, thickness: 8 }
const usual_tolerance: Micros = 10_000

table KnownColor | rgb: u32 {
  red            | 0xe5383b
  orange         | 0xf98c1f
  yellow         | 0xffd23f
  green          | 0x3cb960
  blue           | 0x3a86ff
  purple         | 0x9d5ce6
  pink           | 0xff8fbf
  brown          | 0x9c6644
  white          | 0xfafafa
  gray           | 0x9aa0a6
  black          | 0x24262b
}

// Her speeds and spacers may come later in the file, so these lines' gaps are checked at the end.
data SpacersLine { line: Int, gaps: List<F64> }
data FixLine { line: Int, gap: F64 }

// The lines that have been read so far.
type Draft {
  tile: TileSize? = none,
  floor: Floor? = none,
  tolerance: Micros? = none,
  spacers: SpacersLine? = none,
  stock: List<Stock> = [],
  measurements: List<Measurement> = [],
  paths: List<Sketch> = [],
  fixes: List<FixLine> = [],
}

pub fn parse(text: Str) -> Design {
  var draft = Draft {}
  for index, line in text.trim_prefix("\u{feff}").lines() {
    (content, _) = line.cut('#')
    draft.read_line(index + 1, content.words().list()) catch e {
      fail Mistake { line: index + 1, message: e.message }
    }
  }

  draft.finish() catch BadLine(e) { fail Mistake { line: none, message: e.message } }
}

fn Draft.read_line(edit self, line: Int, words: [Str]) {
  keyword = words.first() else return
  rest = words[1..]
  if words.any(word => word.chars.any(letter => letter.is_unsafe_to_print())) {
    fail BadLine { message: "there's a control character here" }
  }

  match keyword {
    "tile" => set_once(edit @tile, read_tile(rest), keyword)
    "floor" => set_once(edit @floor, read_floor(rest), keyword)
    "tolerance" => set_once(edit @tolerance, read_tolerance(rest), keyword)
    "spacers" => set_once(edit @spacers, SpacersLine { line, gaps: read_spacers(rest) }, keyword)
    "stock" => @add_stock(rest)
    "speed" => @add_speed(rest)
    "path" => @add_path(rest)
    "fix" => @fix_path(line, rest)
    else => fail BadLine {
      message: "expected tile, floor, tolerance, stock, speed, spacers, path or fix, but found {keyword}",
    }
  }
}

fn set_once<T>(edit setting: T?, take value: T, keyword: Str) {
  if setting is not none { fail BadLine { message: "there's already a {keyword} line" } }
  setting = value
}

fn read_number(word: Str, what: Str, low: F64, high: F64) -> F64 {
  if word.to_float() is some(number) and low <= number <= high { return number }
  fail BadLine { message: "{what} has to be a number from {low} to {high}, but is {word}" }
}

fn read_tile(words: [Str]) -> TileSize {
  [height, width, thickness] = words else fail usage("tile HEIGHT WIDTH THICKNESS")
  size = TileSize {
    height: read_number(height, "a tile's height", 1, 1000),
    width: read_number(width, "a tile's width", 1, 1000),
    thickness: read_number(thickness, "a tile's thickness", 1, 1000),
  }

  if not (size.thickness < size.width <= size.height) {
    fail BadLine { message: "a tile has to be wider than it's thick, and no wider than it's tall" }
  }

  size
}

fn read_floor(words: [Str]) -> Floor {
  [width, depth] = words else fail usage("floor WIDTH DEPTH")
  Floor {
    width: read_number(width, "the floor's width", 1, max_coordinate),
    depth: read_number(depth, "the floor's depth", 1, max_coordinate),
  }
}

// This rounds down to a tenth of a millisecond, which is as finely as a timing gap is printed.
fn read_tolerance(words: [Str]) -> Micros {
  [word] = words else fail usage("tolerance MILLISECONDS")
  milliseconds = read_number(word, "the tolerance", 1, 60_000)
  micros = (milliseconds * 1000).round().to_int() else panic("the range was checked")
  micros / 100 * 100
}

fn read_spacers(words: [Str]) -> List<F64> {
  if not (1 <= words.size <= max_spacers) {
    fail usage("spacers GAP..., with 1 to {max_spacers} gaps")
  }

  var gaps = List<F64>()
  for word in words {
    gap = read_number(word, "a spacer", 1, 1000)
    if gaps.has(gap) {
      fail BadLine { message: "there's already a spacer of {word}" }
    }

    gaps.push(gap)
  }

  gaps
}

// Each spacer with its speed, from fastest to slowest, and the wider first on a tie.
fn SpacersLine.timed(self, speeds: Speeds) -> List<Measurement> {
  spacers = @gaps.map(gap => {
    speed = speeds.at(gap) else fail unmeasured(@line, "a spacer", gap, speeds)
    Measurement { gap, speed }
  })

  // The speeds are interpolated, so two that tie can differ by a rounding error.
  spacers.sorted_by(spacer => (-spacer.speed.round_to(6), -spacer.gap))
}

fn read_point(word: Str) -> Point {
  (x, some(y)) = word.cut(',')
    else fail BadLine { message: "expected a point such as 100,250, but found {word}" }
  vec2(
    read_number(x, "a point's x", -max_coordinate, max_coordinate),
    read_number(y, "a point's y", -max_coordinate, max_coordinate),
  )
}

fn read_shade(name: Str, shade: Str?) -> u32 {
  if shade is some(digits) {
    if digits.size == 6 and digits.parse_digits(16) is some(rgb) { return u32(rgb) }
    fail BadLine { message: "expected six hex digits such as 40c0b0, but found {digits}" }
  }

  known = KnownColor.from_name(name)
    else fail BadLine { message: "{name} needs six hex digits after its count, such as 40c0b0" }
  known.rgb
}

fn Draft.add_stock(edit self, words: [Str]) {
  if not (2 <= words.size <= 3) { fail usage("stock COLOR COUNT [RRGGBB]") }
  name = words[0]
  if @stock.any(color => color.name == name) {
    fail BadLine { message: "there's already a stock of {name}" }
  }

  owned = Count.of(words[1].to_int() else -1)
    else fail BadLine { message: "a count has to be a whole number from 0 to {max_stock}" }
  @stock.push(Stock { name, owned, rgb: read_shade(name, words.get(2)) })
}

fn Draft.add_speed(edit self, words: [Str]) {
  [gap, speed] = words else fail usage("speed GAP MILLIMETERS_A_SECOND")
  measured = Measurement {
    gap: read_number(gap, "a gap", 1, 1000),
    speed: read_number(speed, "a speed", 10, 100_000),
  }

  if @measurements.any(each => each.gap == measured.gap) {
    fail BadLine { message: "there's already a speed for a gap of {gap}" }
  }

  @measurements.push(measured)
}

fn Draft.add_path(edit self, words: [Str]) {
  if words.size < 4 {
    fail usage("path NAME COLOR X,Y X,Y... or path NAME COLOR after PATH X,Y...")
  }

  name = words[0]
  if @paths.any(path => path.name == name) {
    fail BadLine { message: "there's already a path named {name}" }
  }

  color = @stock.find_where(each => each.name == words[1])
    else fail BadLine { message: "there's no stock line for {words[1]} above this one" }

  var parent: Size? = none
  if words[2] == "after" {
    parent = @paths.find_where(path => path.name == words[3])
      else fail BadLine { message: "there's no path named {words[3]} above this one" }
  } else if not @paths.is_empty() {
    fail BadLine { message: "only the first path is pushed, so this one needs `after PATH`" }
  }

  var points = words[if parent is none { 2 } else { 4 }..].map(word => read_point(word))
  if any index in 1..points.size { points[index] == points[index - 1] } {
    fail BadLine { message: "the same point comes twice in a row" }
  }

  // A branch starts from its parent's last point, whether or not she writes that again.
  if parent is some(followed) and points.first() == @paths[followed].points.last() {
    _ = points.remove(0)
  }

  if points.is_empty() {
    fail usage("path NAME COLOR after PATH X,Y..., but {name} goes nowhere")
  }

  @paths.push(Sketch { name, color, parent, points })
}

fn Draft.fix_path(edit self, line: Int, words: [Str]) {
  [name, word] = words else fail usage("fix PATH GAP")
  edit path = @paths.first_where(each => each.name == name)
    else fail BadLine { message: "there's no path named {name} above this line" }
  if path.is_fixed() {
    fail BadLine { message: "there's already a fix line for {name}" }
  }

  gap = read_number(word, "a fixed gap", 1, 1000)
  path.fixed_gap = gap
  @fixes.push(FixLine { line, gap })
}

fn FixLine.check(self, speeds: Speeds, spacers: [Measurement]) {
  if not spacers.is_empty() and not spacers.any(spacer => spacer.gap == @gap) {
    fail Mistake { line: @line, message: "a fixed gap has to be one of the spacers, but is {@gap}" }
  }

  if speeds.at(@gap) is none { fail unmeasured(@line, "a fixed gap", @gap, speeds) }
}

fn unmeasured(line: Int, what: Str, gap: F64, speeds: Speeds) -> Mistake {
  Mistake {
    line,
    message: "{what} has to be within the measured gaps, from {speeds.narrowest_gap()} to "
      + "{speeds.widest_gap()}, but is {gap}",
  }
}

fn usage(form: Str) -> BadLine { BadLine { message: "expected {form}" } }

fn Draft.finish(self) -> Design {
  if @paths.is_empty() { fail BadLine { message: "there's no path" } }
  measurements = @measurements.sorted_by(each => each.gap)
  if measurements.size < 2 {
    fail BadLine { message: "speeds are needed for at least two gaps" }
  }

  speeds = Speeds { measurements }
  tile = @tile else usual_tile
  if speeds.widest_gap() >= tile.height {
    fail BadLine {
      message: "a tile {tile.height} mm tall can't reach across a gap of {speeds.widest_gap()} mm",
    }
  }

  tolerance = @tolerance else usual_tolerance
  spacers = if @spacers is some(given) { given.timed(speeds) } else { [] }
  for fix in @fixes { fix.check(speeds, spacers) }
  Design { tile, floor: @floor, tolerance, stock: @stock, speeds, spacers, paths: @paths }
}

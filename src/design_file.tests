import ./wording

const opening = "stock red 10\nspeed 12 1000\nspeed 32 600\npath trunk red 0,0 500,0\n"

test "every kind of line is read" {
  design = parse("""
    # A comment, and then a blank line.

    tile 50 25 7.5
    floor 3000 2000
    tolerance 2.5
    stock red 100
    stock teal 50 008080  # Her own shade.
    speed 32 600
    speed 12 1000
    path trunk red 0,0 500,-0.5
    path north teal after trunk 900,400
    """)
  expect design.tile == TileSize { height: 50, width: 25, thickness: 7.5 }
  expect design.floor == Floor { width: 3000, depth: 2000 }
  expect design.tolerance == 2500
  expect design.stock[1] == Stock { name: "teal", owned: 50, rgb: 0x008080 }
  expect design.tiles_owned() == 150
  expect design.speeds.narrowest_gap() == 12
  expect design.paths[0].points == [vec2(0.0, 0.0), vec2(500.0, -0.5)]
  expect design.paths[1]
    == Sketch { name: "north", color: 1, parent: 0, points: [vec2(900.0, 400.0)] }
}

test "the tile, the floor and the tolerance may be left out" {
  design = parse("\u{feff}" + opening.replace("\n", "\r\n"))
  expect design.tile == TileSize { height: 48, width: 24, thickness: 8 }
  expect design.floor is none
  expect design.tolerance == 10_000
}

test "a bad line is named, with what's wrong with it" {
  (line, message) = each(
    (
      "paths",
      "expected tile, floor, tolerance, stock, speed, spacers, path or fix, but found paths",
    ),
    ("tile 48 24", "expected tile HEIGHT WIDTH THICKNESS"),
    ("tile 24 48 8", "a tile has to be wider than it's thick, and no wider than it's tall"),
    ("floor nan 5", "the floor's width has to be a number from 1 to 1000000, but is nan"),
    ("speed 20 0", "a speed has to be a number from 10 to 100000, but is 0"),
    ("speed 12.0 900", "there's already a speed for a gap of 12.0"),
    ("spacers", "expected spacers GAP..., with 1 to 8 gaps"),
    ("spacers 12 13 14 15 16 17 18 19 20", "expected spacers GAP..., with 1 to 8 gaps"),
    ("spacers 12 wide", "a spacer has to be a number from 1 to 1000, but is wide"),
    ("spacers nan", "a spacer has to be a number from 1 to 1000, but is nan"),
    ("spacers 12 20 12.0", "there's already a spacer of 12.0"),
    ("spacers 11.99", "a spacer has to be within the measured gaps, from 12 to 32, but is 11.99"),
    ("spacers 12 34", "a spacer has to be within the measured gaps, from 12 to 32, but is 34"),
    ("stock red 5", "there's already a stock of red"),
    ("stock blue -1", "a count has to be a whole number from 0 to 10000000"),
    ("stock teal 5", "teal needs six hex digits after its count, such as 40c0b0"),
    ("stock teal 5 fff", "expected six hex digits such as 40c0b0, but found fff"),
    ("stock \u{1b}[2J 5", "there's a control character here"),
    ("path trunk red after trunk 1,1", "there's already a path named trunk"),
    ("path a blue after trunk 1,1", "there's no stock line for blue above this one"),
    ("path a red after a 1,1", "there's no path named a above this one"),
    ("path a red 0,0 1,1", "only the first path is pushed, so this one needs `after PATH`"),
    ("path a red after trunk", "expected path NAME COLOR after PATH X,Y..., but a goes nowhere"),
    (
      "path a red after trunk 500,0",
      "expected path NAME COLOR after PATH X,Y..., but a goes nowhere",
    ),
    ("path a red after trunk 1 1", "expected a point such as 100,250, but found 1"),
    ("path a red after trunk 1,1 1,1", "the same point comes twice in a row"),
    ("path a red after trunk 500,0 500,0 900,0", "the same point comes twice in a row"),
    ("fix trunk", "expected fix PATH GAP"),
    ("fix trunk 20 22", "expected fix PATH GAP"),
    ("fix north 20", "there's no path named north above this line"),
    ("fix trunk wide", "a fixed gap has to be a number from 1 to 1000, but is wide"),
    ("fix trunk nan", "a fixed gap has to be a number from 1 to 1000, but is nan"),
    (
      "fix trunk 11.9",
      "a fixed gap has to be within the measured gaps, from 12 to 32, but is 11.9",
    ),
    ("fix trunk 33", "a fixed gap has to be within the measured gaps, from 12 to 32, but is 33"),
  )
  expect parse(opening + line) fails Mistake(mistake) and mistake == Mistake { line: 5, message }
}

test "a setting is given only once" {
  expect parse("floor 9 9\nfloor 9 9") fails Mistake { line: some(2), .. }
  expect parse("spacers 12\nspacers 20") fails Mistake { line: some(2), .. }
}

test "spacers may come before the speeds that they're checked against" {
  expect parse("spacers 32 12 22\n{opening}").spacers == [
    Measurement { gap: 12, speed: 1000 },
    Measurement { gap: 22, speed: 800 },
    Measurement { gap: 32, speed: 600 },
  ]
  expect parse("\nspacers 12 34\n{opening}") fails Mistake { line: some(2), .. }
  expect parse("{opening}spacers 12 13 14 15 16 17 18 19").spacers.size == 8
  expect parse(opening).spacers.is_empty()
}

test "a path is fixed once, anywhere below its own line" {
  text =
    "{opening}path a red after trunk 900,0\npath b red after a 1400,0\nfix b 32\nfix trunk 12\n"
  expect parse(text).paths.map(path => path.fixed_gap) == [12.0, none, 32.0]
  expect mistake_in("{text}fix b {each(32, 20)}")
    == Mistake { line: 9, message: "there's already a fix line for b" }
  expect mistake_in("fix trunk 20\n{opening}")?.line == 1
}

test "a fixed gap is checked against speeds and spacers that come after it" {
  expect mistake_in("{opening}fix trunk 36\nspeed 40 500") is none
  expect mistake_in("{opening}fix trunk 20.0\nspacers 12 20") is none
  expect mistake_in("{opening}fix trunk 22\nspacers 12 20")
    == Mistake { line: 5, message: "a fixed gap has to be one of the spacers, but is 22" }
}

test "of two spacers that are equally fast, the wider comes first" {
  off = F64(each(1..100)) / 10
  design =
    parse("{opening.replace("32 600", "32 1000")}speed 22 1333\nspacers {22 - off} {22 + off}")
  expect design.spacers[0].gap > design.spacers[1].gap
}

test "a file that lacks something is refused as a whole" {
  (text, message) = each(
    ("", "there's no path"),
    (opening.replace("speed 32 600", ""), "speeds are needed for at least two gaps"),
    (opening + "speed 48 300", "a tile 48 mm tall can't reach across a gap of 48 mm"),
  )
  expect parse(text) fails Mistake(mistake) and mistake == Mistake { line: none, message }
}

type AskedMicros = Int where 1000 <= it <= 60_000_000

test "the tolerance that's kept to is the one that's printed, and is never looser than hers" (
  asked: AskedMicros,
) {
  kept = parse("{opening}tolerance {F64(asked) / 1000}").tolerance
  expect asked - 100 < kept <= asked
  expect wording.milliseconds(kept) == "{(F64(kept) / 1000).to_fixed(1)} ms"
  expect wording.milliseconds(kept + 1) != wording.milliseconds(kept)
}

// In thousandths of a millimeter, so that points are often the same, and otherwise very near.
type Coordinate = Int where -1 <= it <= 1
type Spelling = plain | padded | exponent | signed

fn spell(coordinate: Coordinate, spelling: Spelling) -> Text {
  number = F64(coordinate) / 1000
  match spelling {
    :plain => "{number}"
    :padded => number.to_fixed(5)
    :exponent => "{coordinate}e-3"
    :signed => if coordinate > 0 { "+{number}" } else { "-{number.abs()}" }
  }
}

fn mistake_in(text: Str) -> Mistake? {
  _ = parse(text) catch mistake { return mistake }
  none
}

// `repeat` is how the branch writes its start again, if it does.
data Branch { parent: u8, repeat: Spelling?, points: List<(Coordinate, Coordinate)> }

test "a design means the same whether or not its branches repeat their starts" (
  branches: List<Branch>,
) {
  var plain = opening.replace("trunk red 0,0 500,0", "p0 red 500,0 0,0"), repeated = copy plain
  var ends: List<(Coordinate, Coordinate)> = [(0, 0)]
  for branch in branches {
    parent = Int(branch.parent) % ends.size
    start = ends[parent]
    var route = [start] + branch.points
    route.dedup()
    beyond = route[1..].map(((x, y)) => vec2(F64(x) / 1000, F64(y) / 1000))
    head = "path p{ends.size} red after p{parent}"
    again = branch.repeat.map(way => "{spell(start.0, way)},{spell(start.1, way)}") else ""
    tail = beyond.map(point => "{point.x},{point.y}").join(" ")
    with_plain = "{plain}{head} {tail}\n"
    with_repeated = "{repeated}{head} {again} {tail}\n"
    if beyond.is_empty() {
      expect mistake_in(with_plain)?.line == 4 + ends.size
      expect mistake_in(with_repeated) == mistake_in(with_plain)
      continue
    }

    expect parse(with_plain).paths[ends.size].points == beyond
    expect parse(with_repeated) == parse(with_plain)
    (plain, repeated) = (with_plain, with_repeated)
    ends.push(route[route.size - 1])
  }
}

import ./design_file
import ./samples

fn with_stock(stock: Int) -> Design {
  design_file.parse(samples.file(stock, "path only red 0,0 1000,0"))
}

fn refusal(design: Design) -> Text {
  _ = build(design) catch e { return e.message }
  "built"
}

test "tiles are spaced wider when the stock is short" {
  expect build(with_stock(51)).show.tiles.size == 51
  expect build(with_stock(50)).show.tiles.size == 45
  expect build(with_stock(26)).show.tiles.size == 26
  expect refusal(with_stock(25))
    == "the paths take 26 tiles even at the widest gap, and the stock has 25"
}

test "a design that can't be built is refused, with the place" {
  (lines, message) = each(
    (
      "path a red 0,0 500,0 500,50",
      "path a has no room to bend at 500,0: a bend needs a radius of 83 mm",
    ),
    (
      "path a red 0,0 15,0",
      "path a is 15.0 mm long, which none of the measured gaps divides evenly",
    ),
    ("floor 900 900\npath a red 0,50 800,50", "the tile of a at 0,50 would be off the floor"),
    (
      "path a red 0,0 1000,0\npath b red after a 1200,400 500,400 500,-400",
      "path a would cross path b at 500,0",
    ),
    (
      "path a red 0,0 1000,0\npath b red after a 1200,400 500,400 500,20",
      "the tile of b at 500,60 could fall on the tile of a at 500,0",
    ),
  )
  expect refusal(samples.with_lines(lines)).starts_with(message)
}

// The corner turns by 4 degrees, so tall teeth on either side of it lean toward each other.
test "a sound design isn't refused for the planner's own zigzag" {
  design = samples.with_lines("""
    path trunk red 0,0 400,0
    path far red after trunk 600,-300 33000,-300
    path near red after trunk 940,150 1260,259
    """)
  expect refusal(design) == "built"
}

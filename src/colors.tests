fn stock_of(counts: [design.Count]) -> List<Stock> {
  counts.map(owned => Stock { name: "", owned, rgb: 0 })
}

test "a color that runs out borrows only what another can spare" {
  expect paint([0, 0, 0, 1, 1], stock_of([1, 3, 5])) == [0, 1, 2, 1, 1]
  expect paint([1, 0], stock_of([1, 1])) == [1, 0]
  expect paint([0], stock_of([0, 1])) == [1]
}

type Color = Size where it < 3
type Few = Int where 0 <= it <= 6

test "any stock that's large enough is used, with as little borrowing as can be" (
  colors: List<Color>,
  counts: [Few; 3],
) {
  wanted: List<Size> = colors.first_items(counts.sum()).map(color => Size(color))
  painted = paint(wanted, stock_of([counts[0], counts[1], counts[2]]))
  for color, owned in counts {
    var kept = 0
    for tile, used in painted {
      if used == color and wanted[tile] == color { kept += 1 }
    }

    expect kept == min(owned, wanted.count(each => each == color))
  }
}

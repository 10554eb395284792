// Gives each tile a color from the stock. A color is a position in the design's stock.
import ./design { Stock }

// Each tile gets the color that's wanted for it while that lasts. The rest borrow from colors that
// have more tiles than are wanted.
pub fn paint(wanted: [Size], stock: [Stock]) -> List<Size> {
  require every color in wanted { color < stock.size }
  require wanted.size <= stock.sum(color => color.owned)
  claim result.size == wanted.size
  claim every color in result { color < stock.size }
  claim every color in 0..stock.size { result.count(used => used == color) <= stock[color].owned }
  claim every tile, color in wanted {
    result[tile] == color or result.count(used => used == color) == stock[color].owned
  }

  var spare = stock.map(color => Int(color.owned))
  for color in wanted { spare[color] -= 1 }

  var left = stock.map(color => Int(color.owned)), painted = List<Size>()
  for done, color in wanted {
    invariant left.size == stock.size and painted.size == done
    invariant every each in 0..stock.size {
      left[each] >= 0 and painted.count(used => used == each) + left[each] == stock[each].owned
    }

    invariant every tile in 0..done { painted[tile] == wanted[tile] or left[wanted[tile]] == 0 }

    var chosen = color
    if left[color] == 0 {
      chosen = lender(left, spare)
      spare[chosen] -= 1
    }

    left[chosen] -= 1
    painted.push(chosen)
  }

  painted
}

fn lender(left: [Int], spare: [Int]) -> Size {
  claim result < left.size and left[result] > 0

  for color, tiles in left {
    if tiles > 0 and spare[color] > 0 { return color }
  }

  panic("the stock as a whole is large enough")
}

// Designs that the tests share.
import ./design { Design }
import ./design_file

// With the usual tile, which is 8 mm thick, these are steps of 20 mm in 20 ms and 40 mm in 80 ms.
pub const speed_lines = "speed 12 1000\nspeed 32 500\n"

// A design with the speeds above and plenty of red tiles.
pub fn with_lines(lines: Str) -> Design {
  design_file.parse("{speed_lines}stock red 100000\n{lines}")
}

pub fn straight() -> Design { with_lines("path only red 0,0 1000,0") }

// Three branches, of which the middle one is far the shortest.
pub const three_branches = """
  path trunk red 100,1000 500,1000
  path south red after trunk 900,1700 2900,1700
  path north red after trunk 900,400 2600,400
  path middle red after trunk 1900,1000
  """

// Designs that the tests share.
import ./design { Design }
import ./design_file

// With the usual tile, which is 8 mm thick, these are steps of 20 mm in 20 ms and 40 mm in 80 ms.
pub const speed_lines = "speed 12 1000\nspeed 32 500\n"

// The club's speeds, which peak at a gap of 14 mm.
pub const club_speed_lines = "speed 10 940\nspeed 14 980\nspeed 32 660\n"

// A design file with this many red tiles on its first line, then the speeds, and then `lines`.
pub fn file(stock: Int, lines: Str, speeds: Str = speed_lines) -> Text {
  "stock red {stock}\n{speeds}{lines}"
}

// A design with plenty of red tiles.
pub fn with_lines(lines: Str) -> Design { design_file.parse(file(100_000, lines)) }

pub fn straight() -> Design { with_lines("path only red 0,0 1000,0") }

// Three branches, of which the middle one is far the shortest.
pub const three_branches = """
  path trunk red 100,1000 500,1000
  path south red after trunk 900,1700 2900,1700
  path north red after trunk 900,400 2600,400
  path middle red after trunk 1900,1000
  """

// The two branches are mirror images, so they arrive together as they're drawn.
pub const twins = """
  tile 48 24 8
  floor 2000 1000
  tolerance 10
  {speed_lines}stock red 53
  stock teal 50 008080
  path trunk red 100,500 500,500
  path north red after trunk 1120,486.5
  path south teal after trunk 1120,513.5
  """

// A trunk and one long branch, which the branches in `lines` have to wait for.
pub fn beside_long_path(stock: Int, long_end: Int, lines: Str) -> Text {
  opening = "path trunk red 0,0 400,0\npath long red after trunk 800,-1500 {long_end},-1500\n"
  file(stock, opening + lines, club_speed_lines)
}

// An early straight that's drawn as five paths.
pub fn stripes(spacers: Str = "") -> Text {
  beside_long_path(5000, 4500, """
    {spacers}
    path a red after trunk 700,200
    path b red after a 1150,200
    path c red after b 1600,200
    path d red after c 2050,200
    path e red after d 2450,200
    """)
}

// An early path with room for a zigzag forks into two that have none.
pub fn second_fork(spacers: Str) -> Text {
  beside_long_path(5000, 4500, """
    {spacers}
    path a red after trunk 700,300 2900,300
    path b red after a 3300,150
    path c red after a 3180,450
    """)
}

// Three early branches follow a path that's too short for a zigzag.
pub fn after_short_path(stock: Int, spacers: Str = "") -> Text {
  beside_long_path(stock, 6500, """
    {spacers}
    path a red after trunk 650,150
    path b red after a 1100,0 2500,0
    path c red after a 1100,1000 2500,1000
    path d red after a 700,2000 700,3000
    """)
}

// A narrow gap is slow here, and b has little room. So b needs the tiles that a could do without.
pub fn hemmed_in(stock: Int) -> Text {
  paths = """
    path trunk red 0,0 400,0
    path a red after trunk 800,-400 3200,-400
    path b red after trunk 1300,0 2100,0
    path c red after trunk 800,400
    path d red after c 1700,400 4900,400
    """
  file(stock, paths, "speed 8 600\nspeed 16 980\nspeed 32 800\n")
}

// A short stock can widen the first of these paths, but not the second.
pub const fixed_tail = """
  spacers 12 22 32
  path a red 0,0 600,0
  path b red after a 1000,0
  fix b 12
  """

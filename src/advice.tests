// What the list says about a timing gap that's left.
import server/scenarios { read_file, run_command, write_file }
import ./main { expect_list, with_design }
import ./samples { after_short_path, twins }

test "a timing gap that remains is reported, with what it would take to close" with scenarios {
  with_design(twins.replace("1120,486.5", "720,486.5"), () => {
    done = run_command("in out.svg")
    expect done.exit_code == 0
    expect done.stdout.contains("""
      Finale  As drawn  Arrives  Early by
      north    0.620 s  0.820 s  200.0 ms
      south    1.020 s  1.020 s    0.0 ms

      Timing gap: 200.0 ms, OVER the tolerance of 10.0 ms.
      Closing it takes about 3 more tiles, and the stock has 45 left.
      """)
    expect read_file("out.svg") is some(svg) and svg.contains("Timing gap: 200.0 ms, OVER")
  })
}

// `shared` is 40 ms early and `right` another 40 ms, and neither alone is over the tolerance.
test "a gap that builds up over two paths takes some tiles to close" with scenarios {
  text = """
    tolerance 50
    speed 12 900
    speed 32 900
    stock red 100
    path trunk red 0,0 400,0
    path far red after trunk 700,300 700,566
    path shared red after trunk 600,-200 600,-300
    path left red after shared 500,-550
    path right red after shared 700,-510
    """
  with_design(text, () => {
    list = run_command("in out.svg").stdout
    expect list.lines().first_where(line => line.starts_with("Closing"))
      == "Closing it takes about 2 more tiles, and the stock has 48 left."
  })
}

test "if the earliest finale is fixed, the list says so in place of its advice" with scenarios {
  text = samples.file(200, """
    path trunk red 100,500 500,500
    path north red after trunk 1120,486.5
    path south red after trunk 920,513.5
    fix south 12
    """)
  expect_list(text, """
    73 tiles of 48 x 24 x 8 mm. Places are x,y in mm, and gaps are face to face.

    Finale  As drawn  Arrives  Early by
    north    1.020 s  1.020 s    0.0 ms
    south    0.820 s  0.820 s  200.0 ms

    Timing gap: 200.0 ms, OVER the tolerance of 10.0 ms.
    Path south is fixed, so it can't be slowed.

    Color  Used  Owned
    red      73    200

    Path trunk
      tile 1: push this one, at 100,500
      tiles 2-21: gap 12.00 mm, to 500,500
      tiles 22-23: fork row, gap 12.00 mm, side by side 3 mm apart
      tile 23 is struck at 0.420 s
      red: tiles 1-23

    Path north, from tile 22 of trunk
      tiles 24-53: gap 12.00 mm, to 1120,487
      tile 53 is struck at 1.020 s
      red: tiles 24-53

    Path south, from tile 23 of trunk
      tiles 54-73: gap 12.00 mm, to 920,514
      tile 73 is struck at 0.820 s
      red: tiles 54-73

    """)
}

// The lines between the verdict and the stock.
fn expect_advice(design: Str, advice: Str) {
  with_design(design, () => {
    expect run_command("in out.svg").stdout.contains("tolerance of 10.0 ms.\n{advice}\nColor")
  })
}

// North and south are mirror images with no room for a zigzag, so they tie at the widest gap.
const tied = samples.file(300, """
  path trunk red 0,0 400,0
  path north red after trunk 640,-27
  path middle red after trunk 2440,0
  path south red after trunk 640,27
  """)

test "the advice goes by the earliest finale's own path, and on a tie by the first in the file"
    with scenarios {
  zigzag = "A zigzag also needs a straight of 335 mm, clear of forks, with free floor beside it.\n"
  (fixes, advice) = each(
    ("fix north 32", "Path north is fixed, so it can't be slowed.\n"),
    ("fix south 32\nfix north 32", "Path north is fixed, so it can't be slowed.\n"),
    ("fix north 32\nfix south 12", "Path south is fixed, so it can't be slowed.\n"),
    ("fix south 32", "Closing it takes about 20 more tiles, and the stock has 164 left.\n{zigzag}"),
    ("fix trunk 12", "Closing it takes about 40 more tiles, and the stock has 164 left.\n{zigzag}"),
  )
  expect_advice("{tied}\n{fixes}", advice)
}

test "a fixed finale that's early by just the tolerance needs no advice" with scenarios {
  level = twins.replace("32 500", "32 1000")
  expect_advice("{level.replace("1120,513.5", "1110,513.5")}\nfix south 12", "")
}

// The word at this position, in the line of the list that begins with `start`.
fn figure_in(list: Str, start: Str, position: Size) -> F64 {
  line = list.lines().first_where(each => each.starts_with(start)) else panic("it has that line")
  line.words().list()[position].to_float() else panic("it's a number")
}

test "spare tiles are shared among the branches after a short path" with scenarios {
  with_design(after_short_path(640, each("", "spacers 14 20 32")), () => {
    list = run_command("in out.svg").stdout
    early_by = ["b ", "c ", "d "].map(finale => figure_in(list, finale, 5)).sorted()
    expect early_by[2] <= 800 and early_by[2] - early_by[0] <= 125
  })
}

test "the advice counts the tiles for each branch after a short path" with scenarios {
  spacers = each("", "spacers 14 20 32")
  with_design(after_short_path(580, spacers), () => {
    list = run_command("in out.svg").stdout
    enough = 580 + (figure_in(list, "Closing", 4).to_int() else panic("it's whole"))
    write_file("enough", after_short_path(enough, spacers))
    write_file("fewer", after_short_path(enough - 10, spacers))
    expect run_command("enough out.svg").stdout.contains("within the tolerance")
    expect run_command("fewer out.svg").stdout.contains("OVER the tolerance")
  })
}

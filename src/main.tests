// These tests run the real main on a simulated machine.
import file_details
import server/scenarios { CommandResult, main_host, read_file, run_command, write_file }
import ./samples { after_short_path, speed_lines, twins }

pub fn with_design(text: Str, scene: fn()) {
  scenarios.run(main, autostart: false, files: [("in", text)], scene)
}

pub fn expect_list(design: Str, list: Str) {
  with_design(design, () => {
    expect run_command("in out.svg") == CommandResult { stdout: list }
  })
}

pub fn expect_refusal(design: Str, message: Str) {
  with_design(design, () => {
    expect run_command("in out.svg")
      == CommandResult { exit_code: 1, stderr: "dominoes: {message}\n" }
    expect read_file("out.svg") is none
  })
}

test "the setup list has the arrivals, the stock and each path" with scenarios {
  expect_list(twins, """
    83 tiles of 48 x 24 x 8 mm. Places are x,y in mm, and gaps are face to face.

    Finale  As drawn  Arrives  Early by
    north    1.020 s  1.020 s    0.0 ms
    south    1.020 s  1.020 s    0.0 ms

    Timing gap: 0.0 ms, within the tolerance of 10.0 ms.

    Color  Used  Owned
    red      53     53
    teal     30     50

    Path trunk
      tile 1: push this one, at 100,500
      tiles 2-21: gap 12.00 mm, to 500,500
      tiles 22-23: fork row, gap 12.00 mm, side by side 3 mm apart
      tile 23 is struck at 0.420 s
      red: tiles 1-23

    Path north, from tile 22 of trunk
      tiles 24-53: gap 12.00 mm, to 1120,487
      tile 53 is struck at 1.020 s
      red: tiles 24-53

    Path south, from tile 23 of trunk
      tiles 54-83: gap 12.00 mm, to 1120,514
      tile 83 is struck at 1.020 s
      teal: tiles 54-83

    """)
}

test "--tiles adds a row for every tile" with scenarios {
  with_design(twins, () => {
    rows = run_command("in out.svg --tiles").stdout
      .lines()
      .last_items(84)
      .map(row => row.words().list().join(" "))
    expect rows[0] == "Tile Path Color X Y Facing Struck by At"
    expect rows[1] == "1 trunk red 100 500 0 hand 0.000 s"
    expect rows[54] == "54 south teal 540 513.5 0 23 0.440 s"
  })
}

test "a design that's wrong exits with 1" with scenarios {
  (text, message) = each(
    ("\ntile 1", "line 2: expected tile HEIGHT WIDTH THICKNESS"),
    ("", "there's no path"),
    (
      twins.replace("floor 2000", "floor 1100"),
      "the tile of north at 1100,487 would be off the floor",
    ),
  )
  expect_refusal(text, message)
}

test "a tile that's just over the floor's edge is refused" with scenarios {
  text = samples.file(50, "floor 403 200\npath a red 100,100 400,100")
  expect_refusal(text, "the tile of a at 400,100 would be off the floor")
}

test "a file that can't be read exits with 2" with scenarios {
  with_design(twins, () => {
    expect run_command("x out.svg")
      == CommandResult { exit_code: 2, stderr: "dominoes: \"x\": no such file or folder\n" }
  })
}

test "the picture is saved, but never over the design" with scenarios {
  with_design(twins, () => {
    expect run_command("in out.svg").exit_code == 0
    expect read_file("out.svg") is some(svg) and svg.count("<rect id=\"tile") == 83
    write_file("in.svg", twins)
    expect run_command("in.svg ./in.svg") == CommandResult {
      exit_code: 2,
      stderr: "dominoes: the picture would overwrite the design\n",
    }

    expect read_file("in") == twins and read_file("in.svg") == twins
  })
}

const wrong_name = CommandResult {
  exit_code: 2,
  stderr: "dominoes: the picture's name has to end in .svg\n",
}

test "a second design isn't taken for the picture" with scenarios {
  with_design(twins, () => {
    write_file("tree.txt", twins)
    expect run_command("in tree.txt") == wrong_name
    expect read_file("tree.txt") == twins
  })
}

table Ending | letters: Str | is_picture: Bool {
  lower      | ".svg"       | true
  upper      | ".SVG"       | true
  mixed      | ".sVg"       | true
  last       | ".txt.svg"   | true
  design     | ".txt"       | false
  raster     | ".png"       | false
  not_last   | ".svg.txt"   | false
  longer     | ".svgz"      | false
  spaced     | ".svg "      | false
  no_dot     | "svg"        | false
  of_folder  | ".svg/tree"  | false
}

test "a picture is saved if its name ends in .svg, and no other file is touched" with scenarios {
  ending = each(Ending.all)
  name = each("", "out", "a.svg/dé") + ending.letters
  before = each<Text?>(none, "hers")
  with_design(twins, () => {
    main_host().edit_disk(disk => { disk.folders["a.svg"] = true })
    if before is some(text) { write_file(name, text) }
    done = run_command("in '{name}'")
    if ending.is_picture {
      expect done.exit_code == 0 and read_file(name) is some(svg) and svg.starts_with("<svg")
    } else {
      expect done == wrong_name and read_file(name) == before
    }

    expect read_file("in") == twins
  })
}

test "a wrong name is refused before the design is looked at" with scenarios {
  (design, picture) = (each("in", "missing"), each("out.svg.txt", "in", "-", "''"))
  with_design("tile 1", () => { expect run_command("{design} {picture}") == wrong_name })
}

fn make_link(at: Str, target: Str) {
  main_host().run_function(() => {
    file_details.make_symlink(system.any_path(target), system.any_path(at)) catch e {
      panic("the link couldn't be made: {e}")
    }
  })
}

const wrong_link = CommandResult {
  exit_code: 2,
  stderr: "dominoes: the picture's name has to end in .svg, and so does the file that it links to\n",
}

test "a second design isn't replaced through a link that ends in .svg" with scenarios {
  with_design(twins, () => {
    write_file("tree.txt", twins)
    make_link("out.svg", "tree.txt")
    expect run_command("in out.svg") == wrong_link
    expect read_file("tree.txt") == twins
  })
}

test "through any links, the only file that's replaced is one that ends in .svg" with scenarios {
  ending = each(Ending.all)
  target = "hers{ending.letters}"
  between = each<Text?>(none, "between.svg", "between.txt")
  with_design(twins, () => {
    write_file(target, "hers")
    if between is some(link) { make_link(link, target) }
    make_link("out.svg", between else target)
    done = run_command("in out.svg")
    if ending.is_picture {
      expect done.exit_code == 0 and read_file(target) is some(svg) and svg.starts_with("<svg")
    } else {
      expect done == wrong_link and read_file(target) == "hers"
    }
  })
}

test "a link may lead to a picture that hasn't been made yet" with scenarios {
  with_design(twins, () => {
    make_link("out.svg", "new.svg")
    expect run_command("in out.svg").exit_code == 0
    expect read_file("new.svg") is some(svg) and svg.starts_with("<svg")
  })
}

test "a timing gap that remains is reported, with what it would take to close" with scenarios {
  with_design(twins.replace("1120,486.5", "720,486.5"), () => {
    done = run_command("in out.svg")
    expect done.exit_code == 0
    expect done.stdout.contains("""
      Finale  As drawn  Arrives  Early by
      north    0.620 s  0.820 s  200.0 ms
      south    1.020 s  1.020 s    0.0 ms

      Timing gap: 200.0 ms, OVER the tolerance of 10.0 ms.
      Closing it takes about 3 more tiles, and the stock has 45 left.
      """)
    expect read_file("out.svg") is some(svg) and svg.contains("Timing gap: 200.0 ms, OVER")
  })
}

test "a color that's short even at the widest gap is borrowed, and the list says so"
    with scenarios {
  with_design(twins.replace("red 53", "red 20"), () => {
    list = run_command("in out.svg").stdout
    expect list.contains("red      20     20\nteal     23     50\n")
    expect list.contains("  red: tiles 14-20\n  teal: tiles 21-28, since red has run out\n")
  })
}

// `shared` is 40 ms early and `right` another 40 ms, and neither alone is over the tolerance.
test "a gap that builds up over two paths takes some tiles to close" with scenarios {
  text = """
    tolerance 50
    speed 12 900
    speed 32 900
    stock red 100
    path trunk red 0,0 400,0
    path far red after trunk 700,300 700,566
    path shared red after trunk 600,-200 600,-300
    path left red after shared 500,-550
    path right red after shared 700,-510
    """
  with_design(text, () => {
    list = run_command("in out.svg").stdout
    expect list.lines().first_where(line => line.starts_with("Closing"))
      == "Closing it takes about 2 more tiles, and the stock has 48 left."
  })
}

test "the verdict agrees with its own figures, when the tolerance isn't in tenths" with scenarios {
  text = twins.replace("tolerance 10", "tolerance 2.25").replace("1120,486.5", "560,486.5")
  with_design(text.replace("1120,513.5", "561.5,513.5"), () => {
    list = run_command("in out.svg").stdout
    expect list.lines().first_where(line => line.starts_with("Timing gap"))
      == "Timing gap: 2.3 ms, OVER the tolerance of 2.2 ms."
  })
}

const one_line = samples.file(200, """
  path a red 0,0 400,0
  path b red after a 1000,0
  """)

test "a branch that repeats its start gives the same list and picture" with scenarios {
  (plain, repeated, count) = each(
    (one_line, one_line.replace("after a", "after a 400,0"), 51),
    (
      twins,
      twins
        .replace("red after trunk", "red after trunk 500,500")
        .replace("teal after trunk", "teal after trunk 500.0,500"),
      83,
    ),
  )
  with_design(plain, () => {
    write_file("repeated", repeated)
    done = run_command("in plain.svg --tiles")
    expect done.exit_code == 0 and done.stdout.starts_with("{count} tiles")
    expect run_command("repeated repeated.svg --tiles") == done
    expect read_file("repeated.svg") == read_file("plain.svg")
  })
}

test "the list names each spacer and closing gap, and counts them" with scenarios {
  text = samples.file(200, """
    spacers 32 12
    path a red 0,0 405,0
    path b red after a 435,0
    """)
  expect_list(text, """
    22 tiles of 48 x 24 x 8 mm. Places are x,y in mm, and gaps are face to face.

    Finale  As drawn  Arrives  Early by
    b        0.449 s  0.449 s    0.0 ms

    Timing gap: 0.0 ms, within the tolerance of 10.0 ms.

    Color  Used  Owned
    red      22    200

    Spacer    Tiles
    12.00 mm     19
    32.00 mm      0
    closing       2

    Path a
      tile 1: push this one, at 0,0
      tiles 2-20: spacer 12.00 mm, to 380,0
      tile 21: closing gap 17.00 mm, to 405,0
      tile 21 is struck at 0.409 s
      red: tiles 1-21

    Path b, from tile 21 of a
      tile 22: closing gap 22.00 mm, to 435,0
      tile 22 is struck at 0.449 s
      red: tile 22

    """)
}

test "fork rows have the fastest spacer, and a path that ends exactly isn't closed" with scenarios {
  text = samples.file(200, """
    spacers 22 32
    path trunk red 100,500 490,500
    path north red after trunk 1120,486.5
    path south red after trunk 1120,513.5
    """)
  expect_list(text, """
    56 tiles of 48 x 24 x 8 mm. Places are x,y in mm, and gaps are face to face.

    Finale  As drawn  Arrives  Early by
    north    1.360 s  1.360 s    0.0 ms
    south    1.360 s  1.360 s    0.0 ms

    Timing gap: 0.0 ms, within the tolerance of 10.0 ms.

    Color  Used  Owned
    red      56    200

    Spacer    Tiles
    22.00 mm     55
    32.00 mm      0
    closing       0

    Path trunk
      tile 1: push this one, at 100,500
      tiles 2-14: spacer 22.00 mm, to 490,500
      tiles 15-16: fork row, spacer 22.00 mm, side by side 3 mm apart
      tile 16 is struck at 0.560 s
      red: tiles 1-16

    Path north, from tile 15 of trunk
      tiles 17-36: spacer 22.00 mm, to 1120,487
      tile 36 is struck at 1.360 s
      red: tiles 17-36

    Path south, from tile 16 of trunk
      tiles 37-56: spacer 22.00 mm, to 1120,514
      tile 56 is struck at 1.360 s
      red: tiles 37-56

    """)
}

test "a path may end with several closing gaps" with scenarios {
  text = """
    spacers 12
    stock red 200
    speed 12 1000
    speed 20 800
    path a red 0,0 412,0
    """
  expect_list(text, """
    21 tiles of 48 x 24 x 8 mm. Places are x,y in mm, and gaps are face to face.

    Finale  As drawn  Arrives  Early by
    a        0.421 s  0.421 s    0.0 ms

    Timing gap: 0.0 ms, within the tolerance of 10.0 ms.

    Color  Used  Owned
    red      21    200

    Spacer    Tiles
    12.00 mm     18
    closing       2

    Path a
      tile 1: push this one, at 0,0
      tiles 2-19: spacer 12.00 mm, to 360,0
      tiles 20-21: closing gap 18.00 mm, to 412,0
      tile 21 is struck at 0.421 s
      red: tiles 1-21

    """)
}

test "the next wider spacer is used if the stock is short" with scenarios {
  text = samples.file(25, """
    spacers 12 22 32
    path a red 0,0 600,0
    """)
  expect_list(text, """
    21 tiles of 48 x 24 x 8 mm. Places are x,y in mm, and gaps are face to face.

    Finale  As drawn  Arrives  Early by
    a        0.800 s  0.800 s    0.0 ms

    Timing gap: 0.0 ms, within the tolerance of 10.0 ms.

    Color  Used  Owned
    red      21     25

    Spacer    Tiles
    12.00 mm      0
    22.00 mm     20
    32.00 mm      0
    closing       0

    Path a
      tile 1: push this one, at 0,0
      tiles 2-21: spacer 22.00 mm, to 600,0
      tile 21 is struck at 0.800 s
      red: tiles 1-21

    """)
}

test "a design with spacers is refused for its stock, or for their line" with scenarios {
  (text, message) = each(
    (
      samples.file(13, "spacers 12 22\npath a red 0,0 390,0"),
      "the paths take 14 tiles even with the widest spacer, and the stock has 13",
    ),
    (
      "stock red 200\nspacers 12 34\n{speed_lines}path a red 0,0 400,0",
      "line 2: a spacer has to be within the measured gaps, from 12 to 32, but is 34",
    ),
    (
      samples.file(200, "spacers 12 20 12.0\npath a red 0,0 400,0"),
      "line 4: there's already a spacer of 12.0",
    ),
  )
  expect_refusal(text, message)
}

test "an early path is slowed by a second spacer" with scenarios {
  text = samples.file(200, """
    spacers 12 32
    path trunk red 100,500 500,500
    path north red after trunk 1130,486.5
    path south red after trunk 928,513.5
    """)
  expect_list(text, """
    68 tiles of 48 x 24 x 8 mm. Places are x,y in mm, and gaps are face to face.

    Finale  As drawn  Arrives  Early by
    north    1.040 s  1.040 s    0.0 ms
    south    0.835 s  1.035 s    5.0 ms

    Timing gap: 5.0 ms, within the tolerance of 10.0 ms.

    Color  Used  Owned
    red      68    200

    Spacer    Tiles
    12.00 mm     60
    32.00 mm      5
    closing       2

    Path trunk
      tile 1: push this one, at 100,500
      tiles 2-21: spacer 12.00 mm, to 500,500
      tiles 22-23: fork row, spacer 12.00 mm, side by side 3 mm apart
      tile 23 is struck at 0.420 s
      red: tiles 1-23

    Path north, from tile 22 of trunk
      tiles 24-52: spacer 12.00 mm, to 1100,487
      tile 53: closing gap 22.00 mm, to 1130,487
      tile 53 is struck at 1.040 s
      red: tiles 24-53

    Path south, from tile 23 of trunk
      tiles 54-62: spacer 12.00 mm, to 700,514
      tiles 63-67: spacer 32.00 mm, to 900,514
      tile 68: closing gap 20.00 mm, to 928,514
      tile 68 is struck at 1.035 s
      red: tiles 54-68

    """)
}

test "a fixed path is spaced as near to its own gap as its length allows" with scenarios {
  text = samples.file(200, """
    path a red 0,0 400,0
    path b red after a 1010,0
    fix b 22
    path c red after b 1210,0
    """)
  expect_list(text, """
    51 tiles of 48 x 24 x 8 mm. Places are x,y in mm, and gaps are face to face.

    Finale  As drawn  Arrives  Early by
    c        1.427 s  1.427 s    0.0 ms

    Timing gap: 0.0 ms, within the tolerance of 10.0 ms.

    Color  Used  Owned
    red      51    200

    Path a
      tile 1: push this one, at 0,0
      tiles 2-21: gap 12.00 mm, to 400,0
      tile 21 is struck at 0.400 s
      red: tiles 1-21

    Path b, from tile 21 of a
      tiles 22-41: gap 22.50 mm, to 1010,0
      tile 41 is struck at 1.227 s
      red: tiles 22-41

    Path c, from tile 41 of b
      tiles 42-51: gap 12.00 mm, to 1210,0
      tile 51 is struck at 1.427 s
      red: tiles 42-51

    """)
}

test "the first path may be fixed, and its fork keeps the fastest gap" with scenarios {
  text = samples.file(200, """
    path trunk red 100,500 490,500
    path north red after trunk 1110,486.5
    path south red after trunk 1110,513.5
    fix trunk 22
    """)
  expect_list(text, """
    76 tiles of 48 x 24 x 8 mm. Places are x,y in mm, and gaps are face to face.

    Finale  As drawn  Arrives  Early by
    north    1.140 s  1.140 s    0.0 ms
    south    1.140 s  1.140 s    0.0 ms

    Timing gap: 0.0 ms, within the tolerance of 10.0 ms.

    Color  Used  Owned
    red      76    200

    Path trunk
      tile 1: push this one, at 100,500
      tiles 2-14: gap 22.00 mm, to 490,500
      tiles 15-16: fork row, gap 12.00 mm, side by side 3 mm apart
      tile 16 is struck at 0.540 s
      red: tiles 1-16

    Path north, from tile 15 of trunk
      tiles 17-46: gap 12.00 mm, to 1110,487
      tile 46 is struck at 1.140 s
      red: tiles 17-46

    Path south, from tile 16 of trunk
      tiles 47-76: gap 12.00 mm, to 1110,514
      tile 76 is struck at 1.140 s
      red: tiles 47-76

    """)
}

test "a fixed path that's the latest sets the time" with scenarios {
  text = samples.file(200, """
    spacers 12 32
    path trunk red 100,500 500,500
    path north red after trunk 1128,486.5
    path south red after trunk 940,513.5
    fix south 32
    """)
  expect_list(text, """
    59 tiles of 48 x 24 x 8 mm. Places are x,y in mm, and gaps are face to face.

    Finale  As drawn  Arrives  Early by
    north    1.035 s  1.235 s    5.0 ms
    south    1.240 s  1.240 s    0.0 ms

    Timing gap: 5.0 ms, within the tolerance of 10.0 ms.

    Color  Used  Owned
    red      59    200

    Spacer    Tiles
    12.00 mm     41
    32.00 mm     15
    closing       2

    Path trunk
      tile 1: push this one, at 100,500
      tiles 2-21: spacer 12.00 mm, to 500,500
      tiles 22-23: fork row, spacer 12.00 mm, side by side 3 mm apart
      tile 23 is struck at 0.420 s
      red: tiles 1-23

    Path north, from tile 22 of trunk
      tiles 24-42: spacer 12.00 mm, to 900,487
      tiles 43-47: spacer 32.00 mm, to 1100,487
      tile 48: closing gap 20.00 mm, to 1128,487
      tile 48 is struck at 1.235 s
      red: tiles 24-48

    Path south, from tile 23 of trunk
      tiles 49-58: spacer 32.00 mm, to 920,514
      tile 59: closing gap 12.00 mm, to 940,514
      tile 59 is struck at 1.240 s
      red: tiles 49-59

    """)
}

test "an early branch is slowed on the path after its fixed one" with scenarios {
  text = samples.file(200, """
    spacers 12 32
    path trunk red 100,500 500,500
    path north red after trunk 1330,486.5
    path south red after trunk 720,513.5
    path tail red after south 1128,513.5
    fix south 12
    """)
  expect_list(text, """
    88 tiles of 48 x 24 x 8 mm. Places are x,y in mm, and gaps are face to face.

    Finale  As drawn  Arrives  Early by
    north    1.240 s  1.240 s    0.0 ms
    tail     1.035 s  1.235 s    5.0 ms

    Timing gap: 5.0 ms, within the tolerance of 10.0 ms.

    Color  Used  Owned
    red      88    200

    Spacer    Tiles
    12.00 mm     80
    32.00 mm      5
    closing       2

    Path trunk
      tile 1: push this one, at 100,500
      tiles 2-21: spacer 12.00 mm, to 500,500
      tiles 22-23: fork row, spacer 12.00 mm, side by side 3 mm apart
      tile 23 is struck at 0.420 s
      red: tiles 1-23

    Path north, from tile 22 of trunk
      tiles 24-62: spacer 12.00 mm, to 1300,487
      tile 63: closing gap 22.00 mm, to 1330,487
      tile 63 is struck at 1.240 s
      red: tiles 24-63

    Path south, from tile 23 of trunk
      tiles 64-73: spacer 12.00 mm, to 720,514
      tile 73 is struck at 0.620 s
      red: tiles 64-73

    Path tail, from tile 73 of south
      tiles 74-82: spacer 12.00 mm, to 900,514
      tiles 83-87: spacer 32.00 mm, to 1100,514
      tile 88: closing gap 20.00 mm, to 1128,514
      tile 88 is struck at 1.235 s
      red: tiles 74-88

    """)
}

const fixed_tail = """
  spacers 12 22 32
  path a red 0,0 600,0
  path b red after a 1000,0
  fix b 12
  """

test "a short stock widens only the paths that aren't fixed" with scenarios {
  text = samples.file(45, fixed_tail)
  expect_list(text, """
    41 tiles of 48 x 24 x 8 mm. Places are x,y in mm, and gaps are face to face.

    Finale  As drawn  Arrives  Early by
    b        1.200 s  1.200 s    0.0 ms

    Timing gap: 0.0 ms, within the tolerance of 10.0 ms.

    Color  Used  Owned
    red      41     45

    Spacer    Tiles
    12.00 mm     20
    22.00 mm     20
    32.00 mm      0
    closing       0

    Path a
      tile 1: push this one, at 0,0
      tiles 2-21: spacer 22.00 mm, to 600,0
      tile 21 is struck at 0.800 s
      red: tiles 1-21

    Path b, from tile 21 of a
      tiles 22-41: spacer 12.00 mm, to 1000,0
      tile 41 is struck at 1.200 s
      red: tiles 22-41

    """)
}

test "a design with a fixed path is refused for its stock, or for that line" with scenarios {
  (text, message) = each(
    (
      samples.file(35, fixed_tail),
      "the paths take 36 tiles even with the widest spacer, and the stock has 35",
    ),
    (
      samples.file(35, fixed_tail.replace("spacers 12 22 32", "")),
      "the paths take 36 tiles even at the widest gap, and the stock has 35",
    ),
    (
      samples.file(200, "path a red 0,0 600,0\nfix a 22\nfix a 22\n"),
      "line 6: there's already a fix line for a",
    ),
    (
      samples.file(500, "spacers 12 32\npath a red 0,0 600,0\nfix a 22\n"),
      "line 6: a fixed gap has to be one of the spacers, but is 22",
    ),
  )
  expect_refusal(text, message)
}

test "if the earliest finale is fixed, the list says so in place of its advice" with scenarios {
  text = samples.file(200, """
    path trunk red 100,500 500,500
    path north red after trunk 1120,486.5
    path south red after trunk 920,513.5
    fix south 12
    """)
  expect_list(text, """
    73 tiles of 48 x 24 x 8 mm. Places are x,y in mm, and gaps are face to face.

    Finale  As drawn  Arrives  Early by
    north    1.020 s  1.020 s    0.0 ms
    south    0.820 s  0.820 s  200.0 ms

    Timing gap: 200.0 ms, OVER the tolerance of 10.0 ms.
    Path south is fixed, so it can't be slowed.

    Color  Used  Owned
    red      73    200

    Path trunk
      tile 1: push this one, at 100,500
      tiles 2-21: gap 12.00 mm, to 500,500
      tiles 22-23: fork row, gap 12.00 mm, side by side 3 mm apart
      tile 23 is struck at 0.420 s
      red: tiles 1-23

    Path north, from tile 22 of trunk
      tiles 24-53: gap 12.00 mm, to 1120,487
      tile 53 is struck at 1.020 s
      red: tiles 24-53

    Path south, from tile 23 of trunk
      tiles 54-73: gap 12.00 mm, to 920,514
      tile 73 is struck at 0.820 s
      red: tiles 54-73

    """)
}

// The lines between the verdict and the stock.
fn expect_advice(design: Str, advice: Str) {
  with_design(design, () => {
    expect run_command("in out.svg").stdout.contains("tolerance of 10.0 ms.\n{advice}\nColor")
  })
}

// North and south are mirror images with no room for a zigzag, so they tie at the widest gap.
const tied = samples.file(300, """
  path trunk red 0,0 400,0
  path north red after trunk 640,-27
  path middle red after trunk 2440,0
  path south red after trunk 640,27
  """)

test "the advice goes by the earliest finale's own path, and on a tie by the first in the file"
    with scenarios {
  zigzag = "A zigzag also needs a straight of 335 mm, clear of forks, with free floor beside it.\n"
  (fixes, advice) = each(
    ("fix north 32", "Path north is fixed, so it can't be slowed.\n"),
    ("fix south 32\nfix north 32", "Path north is fixed, so it can't be slowed.\n"),
    ("fix north 32\nfix south 12", "Path south is fixed, so it can't be slowed.\n"),
    ("fix south 32", "Closing it takes about 20 more tiles, and the stock has 164 left.\n{zigzag}"),
    ("fix trunk 12", "Closing it takes about 40 more tiles, and the stock has 164 left.\n{zigzag}"),
  )
  expect_advice("{tied}\n{fixes}", advice)
}

test "a fixed finale that's early by just the tolerance needs no advice" with scenarios {
  level = twins.replace("32 500", "32 1000")
  expect_advice("{level.replace("1120,513.5", "1110,513.5")}\nfix south 12", "")
}

test "paths that cross are refused, with their names and the place" with scenarios {
  sisters = """
    path a red after trunk 700,-300 1013,-300 1013,2500
    path b red after trunk 600,307 3000,307
    """
  fixed_sisters = """
    path trunk red 0,0 400,0
    path a red after trunk 700,-300 1020,-300 1020,600
    path b red after trunk 600,300 1700,300
    fix a 32
    fix b 32
    """
  doubling_back = """
    spacers 32
    path a red 0,0 600,0
    path b red after a 1000,0 1000,410 296,410 296,-400
    """
  looped = "path a red 0,0 1500,0 1500,515 1010,515 1010,-500"
  (text, message) = each(
    (samples.beside_long_path(5000, 6500, sisters), "path a would cross path b at 1013,307"),
    (
      samples.file(5000, fixed_sisters, samples.club_speed_lines),
      "path a would cross path b at 1020,300",
    ),
    (samples.file(500, doubling_back), "path a would cross path b at 296,0"),
    (
      samples.file(5000, looped, "speed 10 700\nspeed 32 900\n"),
      "path a would cross itself at 1010,0",
    ),
    (samples.file(500, looped), "path a would cross itself at 1010,0"),
  )
  expect_refusal(text, message)
}

test "a path may stop short of another, or draw a corner over it that's rounded off"
    with scenarios {
  (end, points, tiles, gap, last, time) = each(
    (600, "1000,0 1000,400 300,400 300,100", 115, "12.16", "300,100", "2.301"),
    (1200, "1600,0 1600,800 900,800 600,-10 300,800", 225, "12.11", "300,800", "4.506"),
  )
  first = end / 20 + 1
  text = samples.file(500, """
    path a red 0,0 {end},0
    path b red after a {points}
    """)
  expect_list(text, """
    {tiles} tiles of 48 x 24 x 8 mm. Places are x,y in mm, and gaps are face to face.

    Finale  As drawn  Arrives  Early by
    b        {time} s  {time} s    0.0 ms

    Timing gap: 0.0 ms, within the tolerance of 10.0 ms.

    Color  Used  Owned
    red     {tiles}    500

    Path a
      tile 1: push this one, at 0,0
      tiles 2-{first}: gap 12.00 mm, to {end},0
      tile {first} is struck at {(F64(end) / 1000).to_fixed(3)} s
      red: tiles 1-{first}

    Path b, from tile {first} of a
      tiles {first + 1}-{tiles}: gap {gap} mm, to {last}
      tile {tiles} is struck at {time} s
      red: tiles {first + 1}-{tiles}

    """)
}

// The word at this position, in the line of the list that begins with `start`.
fn figure_in(list: Str, start: Str, position: Size) -> F64 {
  line = list.lines().first_where(each => each.starts_with(start)) else panic("it has that line")
  line.words().list()[position].to_float() else panic("it's a number")
}

test "spare tiles are shared among the branches after a short path" with scenarios {
  with_design(after_short_path(640, each("", "spacers 14 20 32")), () => {
    list = run_command("in out.svg").stdout
    early_by = ["b ", "c ", "d "].map(finale => figure_in(list, finale, 5)).sorted()
    expect early_by[2] <= 800 and early_by[2] - early_by[0] <= 125
  })
}

test "the advice counts the tiles for each branch after a short path" with scenarios {
  spacers = each("", "spacers 14 20 32")
  with_design(after_short_path(580, spacers), () => {
    list = run_command("in out.svg").stdout
    enough = 580 + (figure_in(list, "Closing", 4).to_int() else panic("it's whole"))
    write_file("enough", after_short_path(enough, spacers))
    write_file("fewer", after_short_path(enough - 10, spacers))
    expect run_command("enough out.svg").stdout.contains("within the tolerance")
    expect run_command("fewer out.svg").stdout.contains("OVER the tolerance")
  })
}

// Whole answers, as the owner expects them: the list, the exit code and the picture.
import codec
import sha256
import server/scenarios { CommandResult, read_file, read_file_bytes, run_command }
import ./main { with_design }
import ./samples

// A picture is too long to write out, so it's known by its SHA-256.
fn expect_answer(design: Str, picture: Str, list: Str, options: Str = "") {
  with_design(design, () => {
    expect run_command("in out.svg {options}") == CommandResult { stdout: list }
    expect read_file_bytes("out.svg") is some(svg) and codec.hex(sha256.sha256(svg)) == picture
  })
}

test "--tiles lists every tile of another size" with scenarios {
  text = """
    tile 30 16 5
    floor 400 200
    stock red 20
    stock teal 20 18a999
    speed 15 800
    speed 25 600
    path trunk red 20,100 80,100
    path north red after trunk 160,91
    path south teal after trunk 160,109
    """
  list = """
    12 tiles of 30 x 16 x 5 mm. Places are x,y in mm, and gaps are face to face.

    Finale  As drawn  Arrives  Early by
    north    0.175 s  0.175 s    0.0 ms
    south    0.175 s  0.175 s    0.0 ms

    Timing gap: 0.0 ms, within the tolerance of 10.0 ms.

    Color  Used  Owned
    red       9     20
    teal      3     20

    Path trunk
      tile 1: push this one, at 20,100
      tiles 2-4: gap 15.00 mm, to 80,100
      tiles 5-6: fork row, gap 15.00 mm, side by side 2 mm apart
      tile 6 is struck at 0.100 s
      red: tiles 1-6

    Path north, from tile 5 of trunk
      tiles 7-9: gap 15.00 mm, to 160,91
      tile 9 is struck at 0.175 s
      red: tiles 7-9

    Path south, from tile 6 of trunk
      tiles 10-12: gap 15.00 mm, to 160,109
      tile 12 is struck at 0.175 s
      teal: tiles 10-12

    Tile  Path   Color    X    Y  Facing  Struck by       At
       1  trunk  red     20  100       0       hand  0.000 s
       2  trunk  red     40  100       0          1  0.025 s
       3  trunk  red     60  100       0          2  0.050 s
       4  trunk  red     80  100       0          3  0.075 s
       5  trunk  red    100   91       0          4  0.100 s
       6  trunk  red    100  109       0          4  0.100 s
       7  north  red    120   91       0          5  0.125 s
       8  north  red    140   91       0          7  0.150 s
       9  north  red    160   91       0          8  0.175 s
      10  south  teal   120  109       0          6  0.125 s
      11  south  teal   140  109       0         10  0.150 s
      12  south  teal   160  109       0         11  0.175 s

    """
  picture = "e03922d15a4b607c37f4638665c9976e06baead8d56b18c7ee2e1cf2e395b008"
  expect_answer(text, picture, list, "--tiles")
}

test "a color that runs out borrows from each of the others in turn" with scenarios {
  text = samples.file(8, "stock blue 5\nstock green 30\nspacers 12\npath a red 0,0 400,0")
  list = """
    21 tiles of 48 x 24 x 8 mm. Places are x,y in mm, and gaps are face to face.

    Finale  As drawn  Arrives  Early by
    a        0.400 s  0.400 s    0.0 ms

    Timing gap: 0.0 ms, within the tolerance of 10.0 ms.

    Color  Used  Owned
    red       8      8
    blue      5      5
    green     8     30

    Spacer    Tiles
    12.00 mm     20
    closing       0

    Path a
      tile 1: push this one, at 0,0
      tiles 2-21: spacer 12.00 mm, to 400,0
      tile 21 is struck at 0.400 s
      red: tiles 1-8
      blue: tiles 9-13, since red has run out
      green: tiles 14-21, since red has run out

    """
  picture = "a2d0cb3623835c8ee7687fcc5553043d4481fcb50c34444ed8f63b03db176a8e"
  expect_answer(text, picture, list)
}

test "a gap that's just the tolerance is within it" with scenarios {
  text = samples.file(200, """
    tolerance 200
    path trunk red 100,500 500,500
    path north red after trunk 1120,486.5
    path south red after trunk 920,513.5
    """)
  list = """
    73 tiles of 48 x 24 x 8 mm. Places are x,y in mm, and gaps are face to face.

    Finale  As drawn  Arrives  Early by
    north    1.020 s  1.020 s    0.0 ms
    south    0.820 s  0.820 s  200.0 ms

    Timing gap: 200.0 ms, within the tolerance of 200.0 ms.

    Color  Used  Owned
    red      73    200

    Path trunk
      tile 1: push this one, at 100,500
      tiles 2-21: gap 12.00 mm, to 500,500
      tiles 22-23: fork row, gap 12.00 mm, side by side 3 mm apart
      tile 23 is struck at 0.420 s
      red: tiles 1-23

    Path north, from tile 22 of trunk
      tiles 24-53: gap 12.00 mm, to 1120,487
      tile 53 is struck at 1.020 s
      red: tiles 24-53

    Path south, from tile 23 of trunk
      tiles 54-73: gap 12.00 mm, to 920,514
      tile 73 is struck at 0.820 s
      red: tiles 54-73

    """
  picture = "aeaa192b4950fa9da8036581e932c35e34ddc733d07137ec665e41b4ad860bb8"
  expect_answer(text, picture, list)
}

test "one of several stripes takes a zigzag" with scenarios {
  text = samples.stripes()
  list = """
    352 tiles of 48 x 24 x 8 mm. Places are x,y in mm, and gaps are face to face.

    Finale  As drawn  Arrives  Early by
    long     5.785 s  5.785 s    0.0 ms
    e        2.582 s  5.785 s    0.1 ms

    Timing gap: 0.1 ms, within the tolerance of 10.0 ms.

    Color  Used  Owned
    red     352   5000

    Path trunk
      tile 1: push this one, at 0,0
      tiles 2-19: gap 14.22 mm, to 400,0
      tiles 20-21: fork row, gap 14.00 mm, side by side 3 mm apart
      tile 21 is struck at 0.432 s
      red: tiles 1-21

    Path long, from tile 20 of trunk
      tiles 22-259: gap 14.03 mm, to 4500,-1500
      tile 259 is struck at 5.785 s
      red: tiles 22-259

    Path a, from tile 21 of trunk
      tiles 260-268: gap 29.54 mm, to 700,200
      tile 268 is struck at 0.912 s
      red: tiles 260-268

    Path b, from tile 268 of a
      zigzag: from 753,216 out to 916,-661 and back to 1150,200, adding 1532.8 mm
      tiles 269-318: gap 31.73 mm, to 1150,200
      tile 318 is struck at 3.901 s
      red: tiles 269-318

    Path c, from tile 318 of b
      tiles 319-330: gap 29.50 mm, to 1600,200
      tile 330 is struck at 4.540 s
      red: tiles 319-330

    Path d, from tile 330 of c
      tiles 331-342: gap 29.50 mm, to 2050,200
      tile 342 is struck at 5.179 s
      red: tiles 331-342

    Path e, from tile 342 of d
      tiles 343-352: gap 32.00 mm, to 2450,200
      tile 352 is struck at 5.785 s
      red: tiles 343-352

    """
  picture = "79537a77968a8b12d6dd1a622ff3df5cefb2f212f7ea4898be650186742b2c7a"
  expect_answer(text, picture, list)
}

test "the finales after a second fork land together, with spacers" with scenarios {
  text = samples.second_fork("spacers 14 20 32")
  list = """
    367 tiles of 48 x 24 x 8 mm. Places are x,y in mm, and gaps are face to face.

    Finale  As drawn  Arrives  Early by
    long     5.787 s  5.787 s    0.0 ms
    b        3.528 s  5.786 s    0.1 ms
    c        3.418 s  5.777 s    9.4 ms

    Timing gap: 9.4 ms, within the tolerance of 10.0 ms.

    Color  Used  Owned
    red     367   5000

    Spacer    Tiles
    14.00 mm    273
    20.00 mm      2
    32.00 mm     86
    closing       5

    Path trunk
      tile 1: push this one, at 0,0
      tiles 2-18: spacer 14.00 mm, to 374,0
      tile 19: closing gap 18.00 mm, to 400,0
      tiles 20-21: fork row, spacer 14.00 mm, side by side 3 mm apart
      tile 21 is struck at 0.433 s
      red: tiles 1-21

    Path long, from tile 20 of trunk
      tiles 22-258: spacer 14.00 mm, to 4471,-1500
      tile 259: closing gap 20.75 mm, to 4500,-1500
      tile 259 is struck at 5.787 s
      red: tiles 22-259

    Path a, from tile 21 of trunk
      zigzag: from 739,300 out to 948,123 and back to 1158,300, adding 158.4 mm
      zigzag: from 1158,300 out to 1367,123 and back to 1577,300, adding 158.4 mm
      zigzag: from 1577,300 out to 1786,123 and back to 1996,300, adding 158.4 mm
      zigzag: from 1996,300 out to 2205,123 and back to 2415,300, adding 158.4 mm
      tiles 260-339: spacer 32.00 mm, to 2864,300
      tile 340: closing gap 27.67 mm, to 2900,300
      tiles 341-342: fork row, spacer 14.00 mm, side by side 3 mm apart
      tile 342 is struck at 5.352 s
      red: tiles 260-342

    Path b, from tile 341 of a
      tiles 343-356: spacer 14.00 mm, to 3212,183
      tiles 357-358: spacer 20.00 mm, to 3264,164
      tile 359: closing gap 30.49 mm, to 3300,150
      tile 359 is struck at 5.786 s
      red: tiles 343-359

    Path c, from tile 342 of a
      tile 360: spacer 14.00 mm, to 2944,316
      tiles 361-366: spacer 32.00 mm, to 3153,434
      tile 367: closing gap 23.63 mm, to 3180,450
      tile 367 is struck at 5.777 s
      red: tiles 360-367

    """
  picture = "226b83dd81a0b782647188ddcd84f5f3805b57e5ccb80657d1bbe6bda3a56908"
  expect_answer(text, picture, list)
}

test "a short stock lands together, where a narrow gap is slow" with scenarios {
  text = samples.hemmed_in(500)
  list = """
    478 tiles of 48 x 24 x 8 mm. Places are x,y in mm, and gaps are face to face.

    Finale  As drawn  Arrives  Early by
    a        3.517 s  5.306 s    0.1 ms
    b        2.192 s  5.306 s    0.1 ms
    d        5.306 s  5.306 s    0.0 ms

    Timing gap: 0.1 ms, within the tolerance of 10.0 ms.

    Color  Used  Owned
    red     478    500

    Path trunk
      tile 1: push this one, at 0,0
      tiles 2-16: gap 18.67 mm, to 400,0
      tiles 17-18: fork row, gap 16.00 mm, side by side 3 mm apart
      tiles 19-21: fork row, gap 16.00 mm, side by side 3 mm apart
      tile 21 is struck at 0.470 s
      red: tiles 1-21

    Path a, from tile 19 of trunk
      zigzag: from 536,-86 out to 516,-346 and back to 775,-371, adding 191.4 mm
      zigzag: from 838,-400 out to 1035,-589 and back to 1232,-400, adding 191.4 mm
      zigzag: from 1232,-400 out to 1429,-589 and back to 1626,-400, adding 191.4 mm
      zigzag: from 1626,-400 out to 1822,-589 and back to 2019,-400, adding 191.4 mm
      zigzag: from 2019,-400 out to 2216,-589 and back to 2413,-400, adding 191.4 mm
      tiles 22-118: gap 31.93 mm, to 3200,-400
      tile 118 is struck at 5.306 s
      red: tiles 22-118

    Path b, from tile 20 of trunk
      zigzag: from 579,0 out to 769,194 and back to 959,0, adding 208.1 mm
      zigzag: from 959,0 out to 1149,275 and back to 1340,0, adding 363.7 mm
      zigzag: from 1340,0 out to 1530,275 and back to 1720,0, adding 363.7 mm
      zigzag: from 1720,0 out to 1910,275 and back to 2100,0, adding 363.7 mm
      tiles 119-300: gap 8.22 mm, to 2100,0
      tile 300 is struck at 5.306 s
      red: tiles 119-300

    Path c, from tile 21 of trunk
      tiles 301-320: gap 18.04 mm, to 800,400
      tile 320 is struck at 1.014 s
      red: tiles 301-320

    Path d, from tile 320 of c
      tiles 321-478: gap 18.01 mm, to 4900,400
      tile 478 is struck at 5.306 s
      red: tiles 321-478

    """
  picture = "e5ecccefa561f839ef4640cb8108d3c643c3d9157e76358518ab3ba8b2a164b7"
  expect_answer(text, picture, list)
}

test "a stock that's too short is shared, and the list says how many more it takes" with scenarios {
  text = samples.after_short_path(580)
  list = """
    580 tiles of 48 x 24 x 8 mm. Places are x,y in mm, and gaps are face to face.

    Finale  As drawn  Arrives   Early by
    long     9.331 s  9.331 s     0.0 ms
    b        3.122 s  7.366 s  1965.8 ms
    c        3.701 s  7.366 s  1965.8 ms
    d        4.300 s  7.366 s  1965.8 ms

    Timing gap: 1965.8 ms, OVER the tolerance of 10.0 ms.
    Closing it takes about 97 more tiles, and the stock has 0 left.
    A zigzag also needs a straight of 335 mm, clear of forks, with free floor beside it.

    Color  Used  Owned
    red     580    580

    Path trunk
      tile 1: push this one, at 0,0
      tiles 2-14: gap 22.77 mm, to 400,0
      tiles 15-16: fork row, gap 14.00 mm, side by side 3 mm apart
      tile 16 is struck at 0.508 s
      red: tiles 1-16

    Path long, from tile 15 of trunk
      tiles 17-250: gap 22.95 mm, to 6500,-1500
      tile 250 is struck at 9.331 s
      red: tiles 17-250

    Path a, from tile 16 of trunk
      tiles 251-257: gap 30.31 mm, to 650,150
      tiles 258-259: fork row, gap 14.00 mm, side by side 3 mm apart
      tiles 260-262: fork row, gap 14.00 mm, side by side 3 mm apart
      tile 262 is struck at 0.941 s
      red: tiles 251-262

    Path b, from tile 260 of a
      zigzag: from 1119,0 out to 1350,-530 and back to 1580,0, adding 800.3 mm
      zigzag: from 1580,0 out to 1810,-530 and back to 2040,0, adding 800.3 mm
      zigzag: from 2040,0 out to 2270,-530 and back to 2500,0, adding 800.3 mm
      tiles 263-368: gap 32.00 mm, to 2500,0
      tile 368 is struck at 7.366 s
      red: tiles 263-368

    Path c, from tile 261 of a
      zigzag: from 792,295 out to 1313,457 and back to 1078,951, adding 417.6 mm
      zigzag: from 1154,1000 out to 1378,638 and back to 1603,1000, adding 479.4 mm
      zigzag: from 1603,1000 out to 1827,638 and back to 2051,1000, adding 479.4 mm
      zigzag: from 2051,1000 out to 2276,606 and back to 2500,1000, adding 541.2 mm
      tiles 369-474: gap 32.00 mm, to 2500,1000
      tile 474 is struck at 7.366 s
      red: tiles 369-474

    Path d, from tile 262 of a
      zigzag: from 708,305 out to 482,516 and back to 706,729, adding 237.4 mm
      zigzag: from 706,729 out to 480,940 and back to 704,1153, adding 237.4 mm
      zigzag: from 704,1153 out to 479,1363 and back to 702,1576, adding 237.4 mm
      zigzag: from 702,1576 out to 477,1787 and back to 700,2000, adding 237.4 mm
      zigzag: from 700,2000 out to 453,2250 and back to 700,2500, adding 237.4 mm
      zigzag: from 700,2500 out to 453,2750 and back to 700,3000, adding 237.4 mm
      tiles 475-580: gap 32.00 mm, to 700,3000
      tile 580 is struck at 7.366 s
      red: tiles 475-580

    """
  picture = "136b9ebdd9eca9b1d3e369f62a97d762a911779f79d6eecc150682b983a19b47"
  expect_answer(text, picture, list)
}

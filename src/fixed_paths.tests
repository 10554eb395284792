// The setup lists of designs with fixed paths.
import server/scenarios
import ./main { expect_list }
import ./samples { fixed_tail }

test "a fixed path is spaced as near to its own gap as its length allows" with scenarios {
  text = samples.file(200, """
    path a red 0,0 400,0
    path b red after a 1010,0
    fix b 22
    path c red after b 1210,0
    """)
  expect_list(text, """
    51 tiles of 48 x 24 x 8 mm. Places are x,y in mm, and gaps are face to face.

    Finale  As drawn  Arrives  Early by
    c        1.427 s  1.427 s    0.0 ms

    Timing gap: 0.0 ms, within the tolerance of 10.0 ms.

    Color  Used  Owned
    red      51    200

    Path a
      tile 1: push this one, at 0,0
      tiles 2-21: gap 12.00 mm, to 400,0
      tile 21 is struck at 0.400 s
      red: tiles 1-21

    Path b, from tile 21 of a
      tiles 22-41: gap 22.50 mm, to 1010,0
      tile 41 is struck at 1.227 s
      red: tiles 22-41

    Path c, from tile 41 of b
      tiles 42-51: gap 12.00 mm, to 1210,0
      tile 51 is struck at 1.427 s
      red: tiles 42-51

    """)
}

test "the first path may be fixed, and its fork keeps the fastest gap" with scenarios {
  text = samples.file(200, """
    path trunk red 100,500 490,500
    path north red after trunk 1110,486.5
    path south red after trunk 1110,513.5
    fix trunk 22
    """)
  expect_list(text, """
    76 tiles of 48 x 24 x 8 mm. Places are x,y in mm, and gaps are face to face.

    Finale  As drawn  Arrives  Early by
    north    1.140 s  1.140 s    0.0 ms
    south    1.140 s  1.140 s    0.0 ms

    Timing gap: 0.0 ms, within the tolerance of 10.0 ms.

    Color  Used  Owned
    red      76    200

    Path trunk
      tile 1: push this one, at 100,500
      tiles 2-14: gap 22.00 mm, to 490,500
      tiles 15-16: fork row, gap 12.00 mm, side by side 3 mm apart
      tile 16 is struck at 0.540 s
      red: tiles 1-16

    Path north, from tile 15 of trunk
      tiles 17-46: gap 12.00 mm, to 1110,487
      tile 46 is struck at 1.140 s
      red: tiles 17-46

    Path south, from tile 16 of trunk
      tiles 47-76: gap 12.00 mm, to 1110,514
      tile 76 is struck at 1.140 s
      red: tiles 47-76

    """)
}

test "a fixed path that's the latest sets the time" with scenarios {
  text = samples.file(200, """
    spacers 12 32
    path trunk red 100,500 500,500
    path north red after trunk 1128,486.5
    path south red after trunk 940,513.5
    fix south 32
    """)
  expect_list(text, """
    59 tiles of 48 x 24 x 8 mm. Places are x,y in mm, and gaps are face to face.

    Finale  As drawn  Arrives  Early by
    north    1.035 s  1.235 s    5.0 ms
    south    1.240 s  1.240 s    0.0 ms

    Timing gap: 5.0 ms, within the tolerance of 10.0 ms.

    Color  Used  Owned
    red      59    200

    Spacer    Tiles
    12.00 mm     41
    32.00 mm     15
    closing       2

    Path trunk
      tile 1: push this one, at 100,500
      tiles 2-21: spacer 12.00 mm, to 500,500
      tiles 22-23: fork row, spacer 12.00 mm, side by side 3 mm apart
      tile 23 is struck at 0.420 s
      red: tiles 1-23

    Path north, from tile 22 of trunk
      tiles 24-42: spacer 12.00 mm, to 900,487
      tiles 43-47: spacer 32.00 mm, to 1100,487
      tile 48: closing gap 20.00 mm, to 1128,487
      tile 48 is struck at 1.235 s
      red: tiles 24-48

    Path south, from tile 23 of trunk
      tiles 49-58: spacer 32.00 mm, to 920,514
      tile 59: closing gap 12.00 mm, to 940,514
      tile 59 is struck at 1.240 s
      red: tiles 49-59

    """)
}

test "an early branch is slowed on the path after its fixed one" with scenarios {
  text = samples.file(200, """
    spacers 12 32
    path trunk red 100,500 500,500
    path north red after trunk 1330,486.5
    path south red after trunk 720,513.5
    path tail red after south 1128,513.5
    fix south 12
    """)
  expect_list(text, """
    88 tiles of 48 x 24 x 8 mm. Places are x,y in mm, and gaps are face to face.

    Finale  As drawn  Arrives  Early by
    north    1.240 s  1.240 s    0.0 ms
    tail     1.035 s  1.235 s    5.0 ms

    Timing gap: 5.0 ms, within the tolerance of 10.0 ms.

    Color  Used  Owned
    red      88    200

    Spacer    Tiles
    12.00 mm     80
    32.00 mm      5
    closing       2

    Path trunk
      tile 1: push this one, at 100,500
      tiles 2-21: spacer 12.00 mm, to 500,500
      tiles 22-23: fork row, spacer 12.00 mm, side by side 3 mm apart
      tile 23 is struck at 0.420 s
      red: tiles 1-23

    Path north, from tile 22 of trunk
      tiles 24-62: spacer 12.00 mm, to 1300,487
      tile 63: closing gap 22.00 mm, to 1330,487
      tile 63 is struck at 1.240 s
      red: tiles 24-63

    Path south, from tile 23 of trunk
      tiles 64-73: spacer 12.00 mm, to 720,514
      tile 73 is struck at 0.620 s
      red: tiles 64-73

    Path tail, from tile 73 of south
      tiles 74-82: spacer 12.00 mm, to 900,514
      tiles 83-87: spacer 32.00 mm, to 1100,514
      tile 88: closing gap 20.00 mm, to 1128,514
      tile 88 is struck at 1.235 s
      red: tiles 74-88

    """)
}

test "a short stock widens only the paths that aren't fixed" with scenarios {
  text = samples.file(45, fixed_tail)
  expect_list(text, """
    41 tiles of 48 x 24 x 8 mm. Places are x,y in mm, and gaps are face to face.

    Finale  As drawn  Arrives  Early by
    b        1.200 s  1.200 s    0.0 ms

    Timing gap: 0.0 ms, within the tolerance of 10.0 ms.

    Color  Used  Owned
    red      41     45

    Spacer    Tiles
    12.00 mm     20
    22.00 mm     20
    32.00 mm      0
    closing       0

    Path a
      tile 1: push this one, at 0,0
      tiles 2-21: spacer 22.00 mm, to 600,0
      tile 21 is struck at 0.800 s
      red: tiles 1-21

    Path b, from tile 21 of a
      tiles 22-41: spacer 12.00 mm, to 1000,0
      tile 41 is struck at 1.200 s
      red: tiles 22-41

    """)
}

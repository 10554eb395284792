// The setup lists of designs with spacers.
import server/scenarios
import ./main { expect_list }
import ./samples

test "the list names each spacer and closing gap, and counts them" with scenarios {
  text = samples.file(200, """
    spacers 32 12
    path a red 0,0 405,0
    path b red after a 435,0
    """)
  expect_list(text, """
    22 tiles of 48 x 24 x 8 mm. Places are x,y in mm, and gaps are face to face.

    Finale  As drawn  Arrives  Early by
    b        0.449 s  0.449 s    0.0 ms

    Timing gap: 0.0 ms, within the tolerance of 10.0 ms.

    Color  Used  Owned
    red      22    200

    Spacer    Tiles
    12.00 mm     19
    32.00 mm      0
    closing       2

    Path a
      tile 1: push this one, at 0,0
      tiles 2-20: spacer 12.00 mm, to 380,0
      tile 21: closing gap 17.00 mm, to 405,0
      tile 21 is struck at 0.409 s
      red: tiles 1-21

    Path b, from tile 21 of a
      tile 22: closing gap 22.00 mm, to 435,0
      tile 22 is struck at 0.449 s
      red: tile 22

    """)
}

test "fork rows have the fastest spacer, and a path that ends exactly isn't closed" with scenarios {
  text = samples.file(200, """
    spacers 22 32
    path trunk red 100,500 490,500
    path north red after trunk 1120,486.5
    path south red after trunk 1120,513.5
    """)
  expect_list(text, """
    56 tiles of 48 x 24 x 8 mm. Places are x,y in mm, and gaps are face to face.

    Finale  As drawn  Arrives  Early by
    north    1.360 s  1.360 s    0.0 ms
    south    1.360 s  1.360 s    0.0 ms

    Timing gap: 0.0 ms, within the tolerance of 10.0 ms.

    Color  Used  Owned
    red      56    200

    Spacer    Tiles
    22.00 mm     55
    32.00 mm      0
    closing       0

    Path trunk
      tile 1: push this one, at 100,500
      tiles 2-14: spacer 22.00 mm, to 490,500
      tiles 15-16: fork row, spacer 22.00 mm, side by side 3 mm apart
      tile 16 is struck at 0.560 s
      red: tiles 1-16

    Path north, from tile 15 of trunk
      tiles 17-36: spacer 22.00 mm, to 1120,487
      tile 36 is struck at 1.360 s
      red: tiles 17-36

    Path south, from tile 16 of trunk
      tiles 37-56: spacer 22.00 mm, to 1120,514
      tile 56 is struck at 1.360 s
      red: tiles 37-56

    """)
}

test "a path may end with several closing gaps" with scenarios {
  text = """
    spacers 12
    stock red 200
    speed 12 1000
    speed 20 800
    path a red 0,0 412,0
    """
  expect_list(text, """
    21 tiles of 48 x 24 x 8 mm. Places are x,y in mm, and gaps are face to face.

    Finale  As drawn  Arrives  Early by
    a        0.421 s  0.421 s    0.0 ms

    Timing gap: 0.0 ms, within the tolerance of 10.0 ms.

    Color  Used  Owned
    red      21    200

    Spacer    Tiles
    12.00 mm     18
    closing       2

    Path a
      tile 1: push this one, at 0,0
      tiles 2-19: spacer 12.00 mm, to 360,0
      tiles 20-21: closing gap 18.00 mm, to 412,0
      tile 21 is struck at 0.421 s
      red: tiles 1-21

    """)
}

test "the next wider spacer is used if the stock is short" with scenarios {
  text = samples.file(25, """
    spacers 12 22 32
    path a red 0,0 600,0
    """)
  expect_list(text, """
    21 tiles of 48 x 24 x 8 mm. Places are x,y in mm, and gaps are face to face.

    Finale  As drawn  Arrives  Early by
    a        0.800 s  0.800 s    0.0 ms

    Timing gap: 0.0 ms, within the tolerance of 10.0 ms.

    Color  Used  Owned
    red      21     25

    Spacer    Tiles
    12.00 mm      0
    22.00 mm     20
    32.00 mm      0
    closing       0

    Path a
      tile 1: push this one, at 0,0
      tiles 2-21: spacer 22.00 mm, to 600,0
      tile 21 is struck at 0.800 s
      red: tiles 1-21

    """)
}

test "an early path is slowed by a second spacer" with scenarios {
  text = samples.file(200, """
    spacers 12 32
    path trunk red 100,500 500,500
    path north red after trunk 1130,486.5
    path south red after trunk 928,513.5
    """)
  expect_list(text, """
    68 tiles of 48 x 24 x 8 mm. Places are x,y in mm, and gaps are face to face.

    Finale  As drawn  Arrives  Early by
    north    1.040 s  1.040 s    0.0 ms
    south    0.835 s  1.035 s    5.0 ms

    Timing gap: 5.0 ms, within the tolerance of 10.0 ms.

    Color  Used  Owned
    red      68    200

    Spacer    Tiles
    12.00 mm     60
    32.00 mm      5
    closing       2

    Path trunk
      tile 1: push this one, at 100,500
      tiles 2-21: spacer 12.00 mm, to 500,500
      tiles 22-23: fork row, spacer 12.00 mm, side by side 3 mm apart
      tile 23 is struck at 0.420 s
      red: tiles 1-23

    Path north, from tile 22 of trunk
      tiles 24-52: spacer 12.00 mm, to 1100,487
      tile 53: closing gap 22.00 mm, to 1130,487
      tile 53 is struck at 1.040 s
      red: tiles 24-53

    Path south, from tile 23 of trunk
      tiles 54-62: spacer 12.00 mm, to 700,514
      tiles 63-67: spacer 32.00 mm, to 900,514
      tile 68: closing gap 20.00 mm, to 928,514
      tile 68 is struck at 1.035 s
      red: tiles 54-68

    """)
}

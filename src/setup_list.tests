// The setup list, as main prints it.
import server/scenarios { read_file, run_command, write_file }
import ./main { expect_list, with_design }
import ./samples { twins }

test "the setup list has the arrivals, the stock and each path" with scenarios {
  expect_list(twins, """
    83 tiles of 48 x 24 x 8 mm. Places are x,y in mm, and gaps are face to face.

    Finale  As drawn  Arrives  Early by
    north    1.020 s  1.020 s    0.0 ms
    south    1.020 s  1.020 s    0.0 ms

    Timing gap: 0.0 ms, within the tolerance of 10.0 ms.

    Color  Used  Owned
    red      53     53
    teal     30     50

    Path trunk
      tile 1: push this one, at 100,500
      tiles 2-21: gap 12.00 mm, to 500,500
      tiles 22-23: fork row, gap 12.00 mm, side by side 3 mm apart
      tile 23 is struck at 0.420 s
      red: tiles 1-23

    Path north, from tile 22 of trunk
      tiles 24-53: gap 12.00 mm, to 1120,487
      tile 53 is struck at 1.020 s
      red: tiles 24-53

    Path south, from tile 23 of trunk
      tiles 54-83: gap 12.00 mm, to 1120,514
      tile 83 is struck at 1.020 s
      teal: tiles 54-83

    """)
}

test "--tiles adds a row for every tile" with scenarios {
  with_design(twins, () => {
    rows = run_command("in out.svg --tiles").stdout
      .lines()
      .last_items(84)
      .map(row => row.words().list().join(" "))
    expect rows[0] == "Tile Path Color X Y Facing Struck by At"
    expect rows[1] == "1 trunk red 100 500 0 hand 0.000 s"
    expect rows[54] == "54 south teal 540 513.5 0 23 0.440 s"
  })
}

test "a color that's short even at the widest gap is borrowed, and the list says so"
    with scenarios {
  with_design(twins.replace("red 53", "red 20"), () => {
    list = run_command("in out.svg").stdout
    expect list.contains("red      20     20\nteal     23     50\n")
    expect list.contains("  red: tiles 14-20\n  teal: tiles 21-28, since red has run out\n")
  })
}

test "the verdict agrees with its own figures, when the tolerance isn't in tenths" with scenarios {
  text = twins.replace("tolerance 10", "tolerance 2.25").replace("1120,486.5", "560,486.5")
  with_design(text.replace("1120,513.5", "561.5,513.5"), () => {
    list = run_command("in out.svg").stdout
    expect list.lines().first_where(line => line.starts_with("Timing gap"))
      == "Timing gap: 2.3 ms, OVER the tolerance of 2.2 ms."
  })
}

const one_line = samples.file(200, """
  path a red 0,0 400,0
  path b red after a 1000,0
  """)

test "a branch that repeats its start gives the same list and picture" with scenarios {
  (plain, repeated, count) = each(
    (one_line, one_line.replace("after a", "after a 400,0"), 51),
    (
      twins,
      twins
        .replace("red after trunk", "red after trunk 500,500")
        .replace("teal after trunk", "teal after trunk 500.0,500"),
      83,
    ),
  )
  with_design(plain, () => {
    write_file("repeated", repeated)
    done = run_command("in plain.svg --tiles")
    expect done.exit_code == 0 and done.stdout.starts_with("{count} tiles")
    expect run_command("repeated repeated.svg --tiles") == done
    expect read_file("repeated.svg") == read_file("plain.svg")
  })
}

test "a path may stop short of another, or draw a corner over it that's rounded off"
    with scenarios {
  (end, points, tiles, gap, last, time) = each(
    (600, "1000,0 1000,400 300,400 300,100", 115, "12.16", "300,100", "2.301"),
    (1200, "1600,0 1600,800 900,800 600,-10 300,800", 225, "12.11", "300,800", "4.506"),
  )
  first = end / 20 + 1
  text = samples.file(500, """
    path a red 0,0 {end},0
    path b red after a {points}
    """)
  expect_list(text, """
    {tiles} tiles of 48 x 24 x 8 mm. Places are x,y in mm, and gaps are face to face.

    Finale  As drawn  Arrives  Early by
    b        {time} s  {time} s    0.0 ms

    Timing gap: 0.0 ms, within the tolerance of 10.0 ms.

    Color  Used  Owned
    red     {tiles}    500

    Path a
      tile 1: push this one, at 0,0
      tiles 2-{first}: gap 12.00 mm, to {end},0
      tile {first} is struck at {(F64(end) / 1000).to_fixed(3)} s
      red: tiles 1-{first}

    Path b, from tile {first} of a
      tiles {first + 1}-{tiles}: gap {gap} mm, to {last}
      tile {tiles} is struck at {time} s
      red: tiles {first + 1}-{tiles}

    """)
}

import ./samples

test "each tile is drawn standing, and starts to fall at its time" {
  svg = draw(show.build(samples.straight()).show)
  expect svg.count("<rect id=\"tile") == 51
  line = svg.lines().first_where(each => each.contains("\"tile11\"")) else panic("it's drawn")
  expect line.contains(
    `transform="translate(200 0) rotate(0)" x="-4" y="-12" width="8" height="24"`
  )

  // A round lasts 4.5 s. The tile is struck 1.2 s into it, and meets the next 20 ms later.
  expect line.contains("dur='4.5s' keyTimes='0;0.2666667;0.2711111;0.2800000;1' values='8;8;19.75;")
}

test "a tile meets the next one's face just as that one is struck" {
  planned = show.build(samples.straight()).show
  (time, angle) = fall(planned, 10, 11)[1]
  expect time == planned.tiles[11].struck
  expect extent(planned.design.tile, angle).1.is_near(16, 1e-9)
}

test "a name can't add markup" {
  svg = draw(show.build(samples.with_lines("path <b>&co red 0,0 1000,0")).show)
  expect svg.contains("&lt;b&gt;&amp;co") and not svg.contains("<b>")
}

// Designs that main refuses, and what it says of them.
import server/scenarios
import ./main { expect_refusal }
import ./samples { fixed_tail, speed_lines, twins }

test "a design that's wrong exits with 1" with scenarios {
  (text, message) = each(
    ("\ntile 1", "line 2: expected tile HEIGHT WIDTH THICKNESS"),
    ("", "there's no path"),
    (
      twins.replace("floor 2000", "floor 1100"),
      "the tile of north at 1100,487 would be off the floor",
    ),
  )
  expect_refusal(text, message)
}

test "a tile that's just over the floor's edge is refused" with scenarios {
  text = samples.file(50, "floor 403 200\npath a red 100,100 400,100")
  expect_refusal(text, "the tile of a at 400,100 would be off the floor")
}

test "a design with spacers is refused for its stock, or for their line" with scenarios {
  (text, message) = each(
    (
      samples.file(13, "spacers 12 22\npath a red 0,0 390,0"),
      "the paths take 14 tiles even with the widest spacer, and the stock has 13",
    ),
    (
      "stock red 200\nspacers 12 34\n{speed_lines}path a red 0,0 400,0",
      "line 2: a spacer has to be within the measured gaps, from 12 to 32, but is 34",
    ),
    (
      samples.file(200, "spacers 12 20 12.0\npath a red 0,0 400,0"),
      "line 4: there's already a spacer of 12.0",
    ),
  )
  expect_refusal(text, message)
}

test "a design with a fixed path is refused for its stock, or for that line" with scenarios {
  (text, message) = each(
    (
      samples.file(35, fixed_tail),
      "the paths take 36 tiles even with the widest spacer, and the stock has 35",
    ),
    (
      samples.file(35, fixed_tail.replace("spacers 12 22 32", "")),
      "the paths take 36 tiles even at the widest gap, and the stock has 35",
    ),
    (
      samples.file(200, "path a red 0,0 600,0\nfix a 22\nfix a 22\n"),
      "line 6: there's already a fix line for a",
    ),
    (
      samples.file(500, "spacers 12 32\npath a red 0,0 600,0\nfix a 22\n"),
      "line 6: a fixed gap has to be one of the spacers, but is 22",
    ),
  )
  expect_refusal(text, message)
}

test "paths that cross are refused, with their names and the place" with scenarios {
  sisters = """
    path a red after trunk 700,-300 1013,-300 1013,2500
    path b red after trunk 600,307 3000,307
    """
  fixed_sisters = """
    path trunk red 0,0 400,0
    path a red after trunk 700,-300 1020,-300 1020,600
    path b red after trunk 600,300 1700,300
    fix a 32
    fix b 32
    """
  doubling_back = """
    spacers 32
    path a red 0,0 600,0
    path b red after a 1000,0 1000,410 296,410 296,-400
    """
  looped = "path a red 0,0 1500,0 1500,515 1010,515 1010,-500"
  (text, message) = each(
    (samples.beside_long_path(5000, 6500, sisters), "path a would cross path b at 1013,307"),
    (
      samples.file(5000, fixed_sisters, samples.club_speed_lines),
      "path a would cross path b at 1020,300",
    ),
    (samples.file(500, doubling_back), "path a would cross path b at 296,0"),
    (
      samples.file(5000, looped, "speed 10 700\nspeed 32 900\n"),
      "path a would cross itself at 1010,0",
    ),
    (samples.file(500, looped), "path a would cross itself at 1010,0"),
  )
  expect_refusal(text, message)
}

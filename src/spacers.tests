import ./design_file
import ./samples

fn owning(gaps: Str, speed_lines: Str = samples.speed_lines) -> Design {
  design_file.parse("{speed_lines}spacers {gaps}\nstock red 1\npath only red 0,0 1000,0")
}

// As in "19 x 12, closing 1 x 17".
fn describe(stretches: List<Stretch>?) -> Text {
  found = stretches else return "nothing"
  found
    .map(
      each => "{if each.spacer is none { "closing " } else { "" }}{each.tiles} x {each.gap.round_to(2)}"
    )
    .join(", ")
}

// Steps of 20 to 28 mm, which leave lengths that no single gap can close.
const narrow_range = "speed 12 1000\nspeed 20 800\n"

test "a path as drawn has the closing gap that's nearest to its spacer" {
  (length, gap, expected) = each(
    (405.0, 12.0, "19 x 12, closing 1 x 17"),
    (419.0, 12.0, "19 x 12, closing 1 x 31"),
    (400.0, 12.0, "20 x 12"),
    (400.000_000_001, 12.0, "20 x 12"),
    (399.999_999_999, 12.0, "20 x 12"),
    (400.01, 12.0, "19 x 12, closing 1 x 12.01"),
    (595.0, 22.0, "19 x 22, closing 1 x 17"),
    (605.0, 22.0, "19 x 22, closing 1 x 27"),
    (30.0, 12.0, "closing 1 x 22"),
    (30.0, 22.0, "1 x 22"),
    (19.0, 12.0, "nothing"),
  )
  expect describe(nearest(owning("12 22"), length, gap)) == expected
}

test "of two closing gaps that are equally near, the wider is taken" {
  design = owning("22", "speed 5 1000\nspeed 40 500\n")
  expect describe(nearest(design, 615 + each(-1e-10, 0.0, 1e-10), 22)) == "19 x 22, closing 1 x 37"
}

test "where no single gap can close a path, the fewest equal ones do" {
  (length, gap, expected) = each(
    (412.0, 12.0, "18 x 12, closing 2 x 18"),
    (419.0, 12.0, "17 x 12, closing 3 x 18.33"),
    (282.0, 20.0, "7 x 20, closing 4 x 13.5"),
    (50.0, 12.0, "closing 2 x 17"),
    (30.0, 12.0, "nothing"),
  )
  expect describe(nearest(owning("12 20", narrow_range), length, gap)) == expected
}

type Gap = Int where 12 <= it <= 40
type Length = Int where 1 <= it <= 900

// The model tries every count of the spacer with every number of closing gaps, in whole numbers.
test "a path as drawn is the best of all that the ticket's words allow" (
  gaps: (Gap, Gap, Gap),
  length: Length,
) {
  [low, gap, high] = [Int(gaps.0), gaps.1, gaps.2].sorted() else panic("there are three")
  if low == high { return }
  var ways = List<(Int, Int)>()
  for closings in 0..=length / 20 {
    for tiles in 0..=length / (gap + 8) {
      left = length - tiles * (gap + 8)
      if closings * (low + 8) <= left <= closings * (high + 8) { ways.push((tiles, closings)) }
    }
  }

  best = ways.min_by(((tiles, closings)) => {
    over = length - (tiles + closings) * (gap + 8)
    (closings, over.abs(), -over)
  })

  design = owning("{gap}", "speed {low} 1000\nspeed {high} 500\n")
  expect best == nearest(design, F64(length), F64(gap)).map(
    stretches => (
      spacing.total_tiles(stretches.filter(each => each.spacer is not none)),
      spacing.total_tiles(stretches.filter(each => each.spacer is none)),
    )
  )
}

import ./design_file
import ./layout
import ./samples
import ./tactics

fn chosen(text: Str) -> (Design, Plan) {
  design = design_file.parse(text)
  (design, choose(design, layout.lay_out(design)).adjusted)
}

// One long branch, and two that are mirror images and need long zigzags.
fn long_and_twins(stock: Int, lines: Str = "") -> Text {
  samples.file(stock, """
    path trunk red 0,0 400,0
    path long red after trunk 8440,0
    path north red after trunk 900,-600 2000,-600
    path south red after trunk 900,600 2000,600
    {lines}
    """)
}

test "the fastest spacing is kept if the adjusted plan fits the stock" {
  (design, adjusted) = chosen(long_and_twins(626))
  expect adjusted.runs[1].stretches[0].gap == 12 and adjusted.timing_gap(design) <= 10_000
}

test "a wider spacing is chosen if that keeps the colors she asked for" {
  (design, adjusted) = chosen(long_and_twins(620, "stock blue 500"))
  expect adjusted.tile_count() <= 620 and adjusted.timing_gap(design) <= 10_000
}

test "too few tiles are shared between the early branches" {
  (design, adjusted) = chosen(long_and_twins(500))
  arrivals = adjusted.arrivals(design)
  expect 498 <= adjusted.tile_count() <= 500
  expect adjusted.timing_gap(design) > 1_000_000
  expect not adjusted.runs[2].teeth.is_empty() and (arrivals[2] - arrivals[3]).abs() <= 10_000
}

test "no spare tiles are kept for a fixed branch, which couldn't use them" {
  (design, adjusted) = chosen(long_and_twins(640, "fix long 12\nfix south 12"))
  arrivals = adjusted.arrivals(design)
  expect adjusted.runs[3].teeth.is_empty() and arrivals[1] - arrivals[2] <= 10_000
}

// Packing `short` tighter would slow it enough, but would leave no tiles for `medium`.
test "tiles aren't spent on a slow narrow gap while another branch needs them" {
  (design, adjusted) = chosen("""
    speed 12 700
    speed 32 1000
    stock red 330
    path trunk red 0,0 400,0
    path long red after trunk 4480,0
    path short red after trunk 900,-600 3300,-600
    path medium red after trunk 900,600 3400,600
    """)
  expect adjusted.tile_count() <= 330 and adjusted.timing_gap(design) <= 10_000
}

test "tiles that can't close the gap aren't left in the box, however her speeds rise and fall" {
  (design, adjusted) = chosen("""
    tile 30 15 3
    tolerance 50
    stock red 950
    speed 6 458
    speed 8 1224
    speed 9 615
    speed 15 1332
    speed 20 1218
    path p0 red -17,400 0,0
    path p1 red after p0 954,728 3383,2584 3808,2028 3480,1778
    path p2 red after p0 1063,-556 3175,-1661
    path p3 red after p0 -1013,-643 -3626,-2299
    path p4 red after p0 50,-1199 122,-2942
    """)
  expect adjusted.timing_gap(design) <= 50_000 or adjusted.tile_count() >= 945
}

// The teeth on either side of p4's corner get in each other's way.
test "a tooth grows to make up for one that was crowded out" {
  design = design_file.parse("""
    tolerance 50
    stock red 3000
    speed 17 839
    speed 22 957
    path p0 red 100,2000 600,2000
    path p1 red after p0 1500,500
    path p2 red after p0 1500,1500 2649,1344 3816,1596
    path p3 red after p2 4716,1500 5273,1553
    path p4 red after p0 1500,2500 2272,2559
    path p5 red after p0 1500,3500
    """)
  drawn = plan.as_drawn(design, layout.lay_out(design), 22)
  expect tactics.adjust(design, drawn).timing_gap(design) <= 50_000
}

test "with a short stock the latest path starts wider too, and that sets the time" {
  (design, adjusted) = chosen(long_and_twins(500))
  expect adjusted.runs[1].teeth.is_empty()
    and adjusted.runs[1].stretches is [only]
    and only.gap > 12
  expect adjusted.last_arrival(design) == adjusted.arrivals(design)[1]
}

test "an early branch that runs beside another zigzags into the open floor on its other side" {
  text = samples.file(100_000, """
    path trunk red 0,0 400,0
    path near red after trunk 700,-30 2500,-30
    path far red after trunk 700,30 8000,30
    """)
  (design, adjusted) = chosen(text)
  expect adjusted.timing_gap(design) <= 10_000
}

test "a stock that's just what a larger one would use finishes together" {
  (design, adjusted) = chosen("""
    tile 48 24 7.5
    tolerance 1
    stock red 438
    speed 27 687
    speed 33 795
    speed 34 644
    path p0 red 100,2000 600,2000
    path p1 red after p0 1500,500 2216,488 3469,554
    path p2 red after p1 4369,250
    path p3 red after p1 4369,750
    path p4 red after p0 1500,1500 2994,1640
    path p5 red after p0 1500,2500 2264,2641 2793,2322
    path p6 red after p0 1500,3500 2852,3554
    """)
  expect adjusted.timing_gap(design) <= 1000 and adjusted.tile_count() <= 438
}

test "paths start with the fastest spacer or a wider one, and forks keep the fastest" {
  (stock, gap) = each((1000, 22.0), (60, 22.0), (59, 32.0))
  (_, adjusted) = chosen("""
    speed 12 800
    speed 22 1000
    speed 32 900
    spacers 12 22 32
    stock red {stock}
    path trunk red 0,0 510,0
    path north red after trunk 1140,-13.5
    path south red after trunk 1140,13.5
    """)
  runs = adjusted.runs
  expect runs.all(run => run.stretches[0].gap == gap) and runs[0].course.fork.row_step == 30
}

// There's room for 16 mm less than p3 asks for, and at just that length its one spacer is too slow.
test "a zigzag that's a little short of room is lowered to a length that suits the spacer" {
  (design, adjusted) = chosen("""
    tile 40 38 10
    floor 3609 4473
    stock red 6000
    speed 13 880
    speed 29 1200
    spacers 13.5
    path p0 red 3109,3951 2743,3610
    path p1 red after p0 1176,3973
    path p2 red after p0 2084,2997
    path p3 red after p2 1199,2628
    path p4 red after p2 1653,2140 1403,1775 500,1183
    path p5 red after p0 2993,2021 1865,1062 1178,500
    """)
  expect not adjusted.runs[3].teeth.is_empty() and adjusted.timing_gap(design) < 27_000
}

// p7 waits for the delay that it shares with p6, but the rest is its own, and frees tiles.
test "the tiles that a fixed finale's neighbor frees aren't left in the box" {
  (design, adjusted) = chosen("""
    tile 48 24 7.5
    stock red 988
    speed 13 1181
    speed 15 820
    speed 35 678
    path p0 red -2000,100 -2000,600
    path p1 red after p0 -500,1500 -306,2183
    path p2 red after p1 -500,3083
    path p3 red after p0 -1500,1500
    path p4 red after p3 -1500,2400 -1359,2896 -1606,3430
    path p5 red after p0 -2500,1500 -2554,1981
    path p6 red after p5 -2250,2881 -2247,4053 -2169,5424
    path p7 red after p5 -2750,2881 -2732,3562 -2671,4493
    path p8 red after p0 -3500,1500 -3321,2083
    path p9 red after p0 -3200,300 -10585,300
    fix p6 35
    """)
  expect adjusted.tile_count() == 988 and adjusted.timing_gap(design) < 500_000
}

test "a straight that's drawn as stripes gets a zigzag" {
  (design, adjusted) = chosen(samples.stripes(each("", "spacers 14 20 32", "spacers 14")))
  expect adjusted.timing_gap(design) <= 10_000
}

test "a finale after a second fork isn't left early, though its neighbor could be slowed more" {
  spacers = each("", "spacers 14 20 32", "spacers 14 32", "spacers 10 12 14 17 20 24 28 32")
  (design, adjusted) = chosen(samples.second_fork(spacers))
  expect adjusted.timing_gap(design) <= 10_000
}

// The owner chose to keep this as it is. Fixing c too would land it.
test "a fixed finale isn't slowed further back, if the path before it has no room" {
  text = samples.beside_long_path(5000, 4500, """
    path a red after trunk 700,300 1900,300
    path b red after a 2200,0 3800,0
    path c red after a 2200,600
    path d red after c 3700,600
    fix d 20
    """)
  (design, adjusted) = chosen(text)
  expect adjusted.timing_gap(design).ceil_div(100) == 6553
}

test "more tiles don't spoil a plan that finishes together" {
  (design, adjusted) = chosen(samples.hemmed_in(each(466, 467, 484, 500, 554, 555, 571, 572)))
  expect adjusted.timing_gap(design) <= 10_000
}

// A tooth on p3, right up to p4, would take the floor that p5 needs.
test "a zigzag keeps clear of a join, if it would be in another branch's way there" {
  (design, adjusted) = chosen("""
    tolerance 50
    stock red 5000
    speed 9 635
    speed 31 965
    spacers 14.5
    path p0 red 0,0 600,0
    path p1 red after p0 847,-616 2182,-971
    path p2 red after p1 3666,-1287 4231,-1024
    path p3 red after p0 801,429 673,787
    path p4 red after p3 89,781
    path p5 red after p0 1716,106
    """)
  expect adjusted.is_together(design)
}

import ./design_file
import ./layout
import ./samples
import ./tactics

// One long branch, and two that are mirror images and need long zigzags.
fn chosen_with(stock: Str, fixes: Str = "") -> (Design, Plan) {
  design = design_file.parse("""
    {samples.speed_lines}{stock}
    path trunk red 0,0 400,0
    path long red after trunk 8440,0
    path north red after trunk 900,-600 2000,-600
    path south red after trunk 900,600 2000,600
    {fixes}
    """)
  (design, choose(design, layout.lay_out(design)).adjusted)
}

test "the fastest spacing is kept if the adjusted plan fits the stock" {
  (design, adjusted) = chosen_with("stock red 626")
  expect adjusted.runs[1].stretches[0].gap == 12 and adjusted.timing_gap(design) <= 10_000
}

test "a wider spacing is chosen if that keeps the colors she asked for" {
  (design, adjusted) = chosen_with("stock red 620\nstock blue 500")
  expect adjusted.tile_count() <= 620 and adjusted.timing_gap(design) <= 10_000
}

test "too few tiles are shared between the early branches" {
  (design, adjusted) = chosen_with("stock red 500")
  arrivals = adjusted.arrivals(design)
  expect 498 <= adjusted.tile_count() <= 500
  expect adjusted.timing_gap(design) > 1_000_000
  expect not adjusted.runs[2].teeth.is_empty() and (arrivals[2] - arrivals[3]).abs() <= 10_000
}

test "no spare tiles are kept for a fixed branch, which couldn't use them" {
  (design, adjusted) = chosen_with("stock red 640", "fix long 12\nfix south 12")
  arrivals = adjusted.arrivals(design)
  expect adjusted.runs[3].teeth.is_empty() and arrivals[1] - arrivals[2] <= 10_000
}

// Packing `short` tighter would slow it enough, but would leave no tiles for `medium`.
test "tiles aren't spent on a slow narrow gap while another branch needs them" {
  design = design_file.parse("""
    speed 12 700
    speed 32 1000
    stock red 330
    path trunk red 0,0 400,0
    path long red after trunk 4480,0
    path short red after trunk 900,-600 3300,-600
    path medium red after trunk 900,600 3400,600
    """)
  adjusted = choose(design, layout.lay_out(design)).adjusted
  expect adjusted.tile_count() <= 330 and adjusted.timing_gap(design) <= 10_000
}

test "tiles that can't close the gap aren't left in the box, however her speeds rise and fall" {
  design = design_file.parse("""
    tile 30 15 3
    tolerance 50
    stock red 950
    speed 6 458
    speed 8 1224
    speed 9 615
    speed 15 1332
    speed 20 1218
    path p0 red -17,400 0,0
    path p1 red after p0 954,728 3383,2584 3808,2028 3480,1778
    path p2 red after p0 1063,-556 3175,-1661
    path p3 red after p0 -1013,-643 -3626,-2299
    path p4 red after p0 50,-1199 122,-2942
    """)
  adjusted = choose(design, layout.lay_out(design)).adjusted
  expect adjusted.timing_gap(design) <= 50_000 or adjusted.tile_count() >= 945
}

// The teeth on either side of p4's corner get in each other's way.
test "a tooth grows to make up for one that was crowded out" {
  design = design_file.parse("""
    tolerance 50
    stock red 3000
    speed 17 839
    speed 22 957
    path p0 red 100,2000 600,2000
    path p1 red after p0 1500,500
    path p2 red after p0 1500,1500 2649,1344 3816,1596
    path p3 red after p2 4716,1500 5273,1553
    path p4 red after p0 1500,2500 2272,2559
    path p5 red after p0 1500,3500
    """)
  drawn = plan.as_drawn(design, layout.lay_out(design), 22)
  expect tactics.adjust(design, drawn).timing_gap(design) <= 50_000
}

test "with a short stock the latest path starts wider too, and that sets the time" {
  (design, adjusted) = chosen_with("stock red 500")
  expect adjusted.runs[1].teeth.is_empty()
    and adjusted.runs[1].stretches is [only]
    and only.gap > 12
  expect adjusted.last_arrival(design) == adjusted.arrivals(design)[1]
}

test "an early branch that runs beside another zigzags into the open floor on its other side" {
  design = samples.with_lines("""
    path trunk red 0,0 400,0
    path near red after trunk 700,-30 2500,-30
    path far red after trunk 700,30 8000,30
    """)
  expect choose(design, layout.lay_out(design)).adjusted.timing_gap(design) <= 10_000
}

test "a stock that's just what a larger one would use finishes together" {
  design = design_file.parse("""
    tile 48 24 7.5
    tolerance 1
    stock red 438
    speed 27 687
    speed 33 795
    speed 34 644
    path p0 red 100,2000 600,2000
    path p1 red after p0 1500,500 2216,488 3469,554
    path p2 red after p1 4369,250
    path p3 red after p1 4369,750
    path p4 red after p0 1500,1500 2994,1640
    path p5 red after p0 1500,2500 2264,2641 2793,2322
    path p6 red after p0 1500,3500 2852,3554
    """)
  adjusted = choose(design, layout.lay_out(design)).adjusted
  expect adjusted.timing_gap(design) <= 1000 and adjusted.tile_count() <= 438
}

test "paths start with the fastest spacer or a wider one, and forks keep the fastest" {
  (stock, gap) = each((1000, 22.0), (60, 22.0), (59, 32.0))
  design = design_file.parse("""
    speed 12 800
    speed 22 1000
    speed 32 900
    spacers 12 22 32
    stock red {stock}
    path trunk red 0,0 510,0
    path north red after trunk 1140,-13.5
    path south red after trunk 1140,13.5
    """)
  runs = choose(design, layout.lay_out(design)).adjusted.runs
  expect runs.all(run => run.stretches[0].gap == gap) and runs[0].course.fork.row_step == 30
}

// There's room for 16 mm less than p3 asks for, and at just that length its one spacer is too slow.
test "a zigzag that's a little short of room is lowered to a length that suits the spacer" {
  design = design_file.parse("""
    tile 40 38 10
    floor 3609 4473
    stock red 6000
    speed 13 880
    speed 29 1200
    spacers 13.5
    path p0 red 3109,3951 2743,3610
    path p1 red after p0 1176,3973
    path p2 red after p0 2084,2997
    path p3 red after p2 1199,2628
    path p4 red after p2 1653,2140 1403,1775 500,1183
    path p5 red after p0 2993,2021 1865,1062 1178,500
    """)
  adjusted = choose(design, layout.lay_out(design)).adjusted
  expect not adjusted.runs[3].teeth.is_empty() and adjusted.timing_gap(design) < 27_000
}

// p7 waits for the delay that it shares with p6, but the rest is its own, and frees tiles.
test "the tiles that a fixed finale's neighbor frees aren't left in the box" {
  design = design_file.parse("""
    tile 48 24 7.5
    stock red 988
    speed 13 1181
    speed 15 820
    speed 35 678
    path p0 red -2000,100 -2000,600
    path p1 red after p0 -500,1500 -306,2183
    path p2 red after p1 -500,3083
    path p3 red after p0 -1500,1500
    path p4 red after p3 -1500,2400 -1359,2896 -1606,3430
    path p5 red after p0 -2500,1500 -2554,1981
    path p6 red after p5 -2250,2881 -2247,4053 -2169,5424
    path p7 red after p5 -2750,2881 -2732,3562 -2671,4493
    path p8 red after p0 -3500,1500 -3321,2083
    path p9 red after p0 -3200,300 -10585,300
    fix p6 35
    """)
  adjusted = choose(design, layout.lay_out(design)).adjusted
  expect adjusted.tile_count() == 988 and adjusted.timing_gap(design) < 500_000
}

// A trunk and one long branch, which the branches in `lines` have to wait for.
fn beside_long_path(stock: Int, long_end: Int, lines: Str) -> Design {
  design_file.parse("""
    stock red {stock}
    speed 10 940
    speed 14 980
    speed 32 660
    path trunk red 0,0 400,0
    path long red after trunk 800,-1500 {long_end},-1500
    {lines}
    """)
}

fn chosen(design: Design) -> Plan { choose(design, layout.lay_out(design)).adjusted }

test "a straight that's drawn as stripes gets a zigzag" {
  design = beside_long_path(5000, 4500, """
    {each("", "spacers 14 20 32", "spacers 14")}
    path a red after trunk 700,200
    path b red after a 1150,200
    path c red after b 1600,200
    path d red after c 2050,200
    path e red after d 2450,200
    """)
  expect chosen(design).timing_gap(design) <= 10_000
}

test "a finale after a second fork isn't left early, though its neighbor could be slowed more" {
  design = beside_long_path(5000, 4500, """
    {each("", "spacers 14 20 32", "spacers 14 32", "spacers 10 12 14 17 20 24 28 32")}
    path a red after trunk 700,300 2900,300
    path b red after a 3300,150
    path c red after a 3180,450
    """)
  expect chosen(design).timing_gap(design) <= 10_000
}

// The owner chose to keep this as it is. Fixing c too would land it.
test "a fixed finale isn't slowed further back, if the path before it has no room" {
  design = beside_long_path(5000, 4500, """
    path a red after trunk 700,300 1900,300
    path b red after a 2200,0 3800,0
    path c red after a 2200,600
    path d red after c 3700,600
    fix d 20
    """)
  expect chosen(design).timing_gap(design).ceil_div(100) == 6553
}

// A narrow gap is slow here, and b has little room. So b needs the tiles that a could do without.
test "more tiles don't spoil a plan that finishes together" {
  design = design_file.parse("""
    stock red {each(466, 467, 484, 500, 554, 555, 571, 572)}
    speed 8 600
    speed 16 980
    speed 32 800
    path trunk red 0,0 400,0
    path a red after trunk 800,-400 3200,-400
    path b red after trunk 1300,0 2100,0
    path c red after trunk 800,400
    path d red after c 1700,400 4900,400
    """)
  expect chosen(design).timing_gap(design) <= 10_000
}

// A tooth on p3, right up to p4, would take the floor that p5 needs.
test "a zigzag keeps clear of a join, if it would be in another branch's way there" {
  design = design_file.parse("""
    tolerance 50
    stock red 5000
    speed 9 635
    speed 31 965
    spacers 14.5
    path p0 red 0,0 600,0
    path p1 red after p0 847,-616 2182,-971
    path p2 red after p1 3666,-1287 4231,-1024
    path p3 red after p0 801,429 673,787
    path p4 red after p3 89,781
    path p5 red after p0 1716,106
    """)
  expect chosen(design).is_together(design)
}

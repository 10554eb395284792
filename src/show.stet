// A finished display. The picture and the setup list are both made from one.
import ./colors
import ./crossings
import ./design { Design }
import ./fitting { Choice, Shortage }
import ./inspection { Fault }
import ./layout
import ./plan { Plan, differs_only_where_early }
import ./planner
import ./rules
import ./spacing
import ./tiles { Tile }
import ./wording

// `drawn` is the plan before any path was delayed. `colors` has each tile's color, as a position in
// the design's stock.
pub type Show {
  pub readonly design: Design,
  pub readonly drawn: Plan,
  pub readonly plan: Plan,
  pub readonly tiles: List<Tile>,
  pub readonly colors: List<Size>,
}
  claim rules.none_overlap(@design.tile, @tiles)
  claim rules.all_are_struck(@design.tile, @tiles)
  claim rules.none_stray(@design, @tiles)
  claim rules.all_on_floor(@design, @tiles)
  claim every run in @drawn.runs { run.teeth.is_empty() }
  claim any gap: F64 { @drawn.starts_at(@design, gap) }
  claim differs_only_where_early(@drawn, @plan, @drawn.early_paths(@design))
  // A fixed path has no zigzag, and is spaced at its own gap whatever the other paths do.
  claim every path, sketch in @design.paths {
    if sketch.fixed_gap is some(gap) {
      path < @plan.runs.size
        and @plan.runs[path].teeth.is_empty()
        and @plan.runs[path].is_spaced_at(@design, gap)
    }
  }
  claim layout.are_joined(@design, @plan.runs.map(run => run.course))
  claim crossings.none_cross(@design, @plan.runs.map(run => run.course))
  claim every run in @plan.runs {
    run.is_measured(@design) and run.course.fork.is_measured(@design)
  }
  // She's never asked for a gap that she has no spacer for, except at the end of a path.
  claim if @design.has_spacers() {
    every run in @plan.runs {
      every index in 0..run.stretches.size - 1 {
        @design.spacers.any(spacer => identical(spacer.gap, run.stretches[index].gap))
      }
    }
  }
  claim every path in 0..@design.paths.size {
    @drawn.arrival(@design, path) <= @plan.arrival(@design, path) <= @drawn.last_arrival(@design)
  }
  claim identical(@tiles, tiles.place(@design, @plan))
  claim @tiles.size == 1 + @plan.runs.sum(run => run.tile_total())
  claim every path in 0..@design.paths.size {
    tiles.ends_at(@tiles, path, @plan.arrival(@design, path))
  }
  claim @colors.size == @tiles.size
  claim every color in @colors { color < @design.stock.size }
  claim every color in 0..@design.stock.size {
    @colors.count(used => used == color) <= @design.stock[color].owned
  }
  claim every tile in @tiles {
    tile.path < @design.paths.size and @design.paths[tile.path].color < @design.stock.size
  }
  claim every index, tile in @tiles {
    wanted = @design.paths[tile.path].color
    @colors[index] == wanted or @colors.count(used => used == wanted) == @design.stock[wanted].owned
  }

// Why the design can't be built, in words for the builder.
pub data Refusal { message: Text }

// A show, and what it takes to advise her if the stock was too small for its finales to land.
pub data Built { show: Show, shortage: Shortage? }

pub fn build(design: Design) -> Built {
  // A show's claims are about its own design, so that has to be hers.
  claim if succeeds { identical(result.show.design, design) }

  chosen = choose_plan(design) catch e {
    fail Refusal {
      message: match e {
        layout.NoRoomToBend(bend) => "path {design.paths[bend.path].name} has no room to bend at "
          + "{wording.point(bend.reason.at)}: a bend needs a radius of {bend.radius.ceil()} mm"
        crossings.Crossing(crossing) => describe_crossing(design, crossing)
        plan.TooShort(short) => "path {design.paths[short.path].name} is "
          + "{short.length.to_fixed(1)} mm long, which none of the measured gaps divides evenly"
        planner.TooFewTiles(few) => "the paths take {few.needed} tiles even "
          + (if design.has_spacers() { "with the widest spacer" } else { "at the widest gap" })
          + ", and the stock has {design.tiles_owned()}"
      },
    }
  }

  // This keeps the proof about spacers short.
  prove every run in chosen.adjusted.runs { spacing.are_settable(design, run.stretches) }

  placed = tiles.place(design, chosen.adjusted)
  if inspection.find_fault(design, placed) is some(fault) {
    fail Refusal { message: describe(design, placed, fault) }
  }

  painted = colors.paint(placed.map(tile => design.paths[tile.path].color), design.stock)
  show = Show { design, drawn: chosen.drawn, plan: chosen.adjusted, tiles: placed, colors: painted }
  Built { show, shortage: chosen.shortage }
}

// A crossing is looked for first, so that it's refused as one whatever her stock and her speeds.
fn choose_plan(design: Design) -> Choice {
  courses = layout.lay_out(design)
  crossings.check(design, courses)
  planner.choose(design, courses)
}

fn describe_crossing(design: Design, crossing: crossings.Crossing) -> Text {
  (first, second) = (design.paths[crossing.first].name, design.paths[crossing.second].name)
  crossed = if first == second { "itself" } else { "path {second}" }
  "path {first} would cross {crossed} at {wording.point(crossing.at)}"
}

fn describe(design: Design, placed: [Tile], fault: Fault) -> Text {
  match fault {
    :unstruck(tile) => "nothing would knock over {locate(design, placed[tile])}"
    :off_floor(tile) => "{locate(design, placed[tile])} would be off the floor"
    :overlap(a, b) => "{locate(design, placed[a])} would overlap {locate(design, placed[b])}"
    :stray_strike(a, b) => "{locate(design, placed[a])} could fall on {locate(design, placed[b])}"
  }
}

fn locate(design: Design, tile: Tile) -> Text {
  "the tile of {design.paths[tile.path].name} at {wording.point(tile.pose.at)}"
}

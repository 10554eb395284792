// Holds back the early branches until the latest one arrives.
import ./design { Design, Micros }
import ./plan { Plan, Run, differs_only_where_early }
import ./room { Room }
import ./spacing { Allowance }
import ./zigzag

// Spacing is tried on every path before any gets a zigzag, since it takes no room, and often frees
// the tiles that a zigzag needs.
pub fn adjust(design: Design, drawn: Plan) -> Plan {
  claim differs_only_where_early(drawn, result, drawn.early_paths(design))

  early = drawn.early_paths(design)
  target = drawn.last_arrival(design)
  var adjusted = drawn
  delay_paths(design, edit adjusted, early, adjusted.slack(design, target), (_, run, allowed) => {
    Run { ..run, stretches: try spacing.fill_time(design, run.course.track.length, allowed) }
  })

  if adjusted.timing_gap(design) <= design.tolerance { return adjusted }

  var room = Room.around(design, drawn.runs.map(run => run.course))
  affordable = affordable_target(design, adjusted, target)
  delay_paths(
    design,
    edit adjusted,
    early,
    adjusted.slack(design, affordable),
    (path, run, allowed) => { with_zigzag(design, edit room, path, run, allowed) },
  )

  adjusted
}

// About how many more tiles it would take for no finale to land before `target`.
pub fn tiles_to_reach(design: Design, plan: Plan, target: Micros) -> Int {
  step_time = spacing.micros(spacing.thriftiest(design).step_time(design.tile.thickness))
  delays = plan.slack(design, target).map(slack => max(slack, 0))
  var tiles = 0
  for path, run in plan.runs {
    own = delays[path] - if design.paths[path].parent is some(parent) { delays[parent] } else { 0 }
    if own > design.tolerance {
      tiles += max((run.track_time() + own).ceil_div(step_time) - run.track_tiles(), 0)
    }
  }

  tiles
}

// The latest time, up to `target`, that the spare tiles can bring all the early branches to. If
// the first branch took all it wanted, the next might get none, and the gap would be no smaller.
fn affordable_target(design: Design, plan: Plan, target: Micros) -> Micros {
  spare_tiles = design.tiles_owned() - plan.tile_count()
  var low = 0, high = target
  while low < high {
    middle = (low + high + 1) / 2
    if tiles_to_reach(design, plan, middle) <= spare_tiles {
      low = middle
    } else {
      high = middle - 1
    }
  }

  low
}

fn with_zigzag(design: Design, edit room: Room, path: Size, run: Run, allowed: Allowance) -> Run? {
  drawn = run.course.track
  wanted = try spacing.length_to_fill(design, drawn.length, allowed)
  teeth = room.reserve(path, drawn, wanted - drawn.length)
  length = zigzag.with_teeth(drawn, teeth).length
  Run { ..run, teeth, stretches: try spacing.fill_time(design, length, allowed) }
}

// Offers each early path that still has more slack than the tolerance to `slower`, from the push
// outward. So a delay that several finales need is made once, on the path that they share.
fn delay_paths(
  design: Design,
  edit plan: Plan,
  early: [Bool],
  slack: [Micros],
  slower: fn(Size, Run, Allowance) -> Run?,
) {
  require early.size == plan.runs.size
  claim differs_only_where_early(old plan, plan, early)

  var spare_tiles = design.tiles_owned() - plan.tile_count()
  var delays = List<Micros>()  // How much later than before each path now ends.
  for path, drawn in design.paths {
    edit run = plan.runs[path]
    var delay = if drawn.parent is some(parent) { delays[parent] } else { 0 }
    early_by = slack[path] - delay
    allowed = Allowance {
      time: run.track_time() + early_by,
      tiles: run.track_tiles() + max(spare_tiles, 0),
    }

    if early[path]
        and early_by > design.tolerance
        and slower(path, run, allowed) is some(slowed)
        and slowed.track_time() > run.track_time() {
      delay += slowed.track_time() - run.track_time()
      spare_tiles -= slowed.track_tiles() - run.track_tiles()
      run = slowed
    }

    delays.push(delay)
  }
}

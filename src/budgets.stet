// What a plan may spend, and what a delay costs in tiles.
import ./design { Design }
import ./plan { Plan, Run }
import ./spacing
import ./units { Micros }

// Where a narrow gap is slow, it delays a path in less room, but with more tiles. To spend them
// sparingly is to do without that.
pub type Spending = freely | sparingly

// The most tiles that a plan or a run may take, if there's a limit, and how it spends them.
pub data Budget { tiles: Int? = none, spending: Spending = :freely }

pub fn Budget.allows(self, tiles: Int) -> Bool { not (@tiles is some(limit) and tiles > limit) }

// What's left once this many tiles are used.
pub fn Budget.less(self, used: Int) -> Budget {
  Budget { ..self, tiles: @tiles.map(limit => limit - used) }
}

// A run may always keep the tiles that it has, even if the plan is over its budget.
fn Budget.tiles_for(self, run: Run) -> Int? { @tiles.map(limit => max(limit, run.track_tiles())) }

// The most tiles that a run with this budget may have, once it's respaced.
pub fn Budget.tiles_to_respace(self, run: Run) -> Int? {
  match @spending {
    :freely => @tiles_for(run)
    :sparingly => run.track_tiles()
  }
}

// The same, once a zigzag has made it take `time`.
pub fn Budget.tiles_to_zigzag(self, run: Run, time: Micros) -> Int? {
  match @spending {
    :freely => @tiles_for(run)
    :sparingly => {
      at_same_rate = run.tiles_lasting(time)
      min(at_same_rate, @tiles_for(run) else at_same_rate)
    }
  }
}

// No plan from this start lands together with fewer tiles. It supposes that each delay is made on
// the first path that can share it, and at the gap where a tile takes longest.
pub fn lower_bound(design: Design, drawn: Plan) -> Int {
  early = drawn.early_paths(design)
  slack = drawn.slack(design, drawn.last_arrival(design))
  var tiles = drawn.tile_count()
  for path, run in drawn.runs {
    parent = design.paths[path].parent else continue
    if not early[path] or design.paths[path].is_fixed() { continue }
    time = max(run.track_time() + slack[path] - slack[parent] - design.tolerance, 0)
    tiles += units.whole((units.seconds(time) / design.longest_step_time()).floor())
    tiles -= run.track_tiles()
  }

  tiles
}

// The most delay that some paths have room for. Any other path has room for all that it needs.
pub type Limits = Map<Int, Micros>

// About how many more tiles it would take for no finale to land before `target`, as far as the
// paths that aren't fixed can see to that.
pub fn tiles_to_reach(
  design: Design,
  plan: Plan,
  target: Micros,
  spending: Spending,
  limits: Limits = Map(),
) -> Int {
  // At the same spacing, a gap that's over the tolerance can't be closed for nothing.
  spec is_priced = spending == :sparingly
    and limits.is_empty()
    and design.tolerance >= 0
    and plan.runs.all(run => run.track_tiles() >= 1 and run.track_time() >= 1)
  claim every path, slack in plan.slack(design, target) {
    if is_priced and slack > design.tolerance and not design.paths[path].is_fixed() { result >= 1 }
  }

  step_time = spacing.thriftiest_step_time(design)
  slack = plan.slack(design, target)
  var tiles = 0
  var delays = List<Micros>()  // How much later each path would end.
  for path, run in plan.runs {
    invariant if is_priced {
      tiles >= 1 or every done in 0..path {
        delays[done] == 0 and (slack[done] <= design.tolerance or design.paths[done].is_fixed())
      }
    }

    var delay = if design.paths[path].parent is some(parent) { delays[parent] } else { 0 }
    early_by = slack[path] - delay
    if early_by > design.tolerance and not design.paths[path].is_fixed() {
      added = min(early_by, limits.get(path) else early_by)
      delay += added
      time = run.track_time() + added
      needed = match spending {
        :freely => time.ceil_div(step_time)
        :sparingly => run.tiles_lasting(time)
      }

      tiles += max(needed - run.track_tiles(), 0)
    }

    delays.push(delay)
  }

  tiles
}

// The latest time, up to `target`, that the spare tiles can bring all the early branches to. If
// the first branch took all it wanted, the next might get none, and the gap would be no smaller.
pub fn affordable_target(
  design: Design,
  plan: Plan,
  target: Micros,
  budget: Budget,
  limits: Limits,
) -> Micros {
  claim result <= target

  limit = budget.tiles else return target
  spare_tiles = limit - plan.tile_count()
  var low = min(0, target), high = target
  while low < high {
    middle = (low + high + 1) / 2
    if tiles_to_reach(design, plan, middle, budget.spending, limits) <= spare_tiles {
      low = middle
    } else {
      high = middle - 1
    }
  }

  low
}

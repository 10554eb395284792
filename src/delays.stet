// Holds back the early branches until the latest one arrives.
import ./budgets { Budget, Spending }
import ./design { Design }
import ./plan {
  Plan, differs_only_where_early, is_adjusted_from, is_delayed_up_to, is_slowed, keeps_courses,
  keeps_fixed_paths,
}
import ./room { Room }
import ./slowing { Need }
import ./spacing
import ./timing
import ./units { Micros }

fn room_around(design: Design, plan: Plan, goal: Goal) -> Room {
  Room.around(design, plan.runs.map(run => run.course), goal.uses_joins)
}

// How one try compares with another, field by field. Less is better.
data TryRank { is_over_budget: Bool, timing_gap: Micros }

TryRank is Ordered

fn TryRank.of(design: Design, plan: Plan, budget: Budget) -> TryRank {
  TryRank {
    is_over_budget: not budget.allows(plan.tile_count()),
    timing_gap: plan.timing_gap(design),
  }
}

// Which paths may be slowed, and when their finales should land.
data Goal { early: List<Bool>, target: Micros, budget: Budget, uses_joins: Bool }

// How one path is slowed. If it `goes_first`, the paths after it wait for its zigzag.
data Tactic { goes_first: Bool, spending: Spending }

type Means = respacing | zigzags(Room)

// A path can't be slowed once any finale beyond it is on time, so a neighbor's spacing can leave a
// finale with more to make up than it can. Or tiles that were spared may be the only way to slow
// it. So if a finale is left early, there's a second try.
pub fn adjust(
  design: Design,
  drawn: Plan,
  budget: Budget = Budget {},
  uses_joins: Bool = true,
) -> Plan {
  claim is_adjusted_from(design, drawn, result)

  goal = Goal {
    early: drawn.early_paths(design),
    target: drawn.last_arrival(design),
    budget,
    uses_joins,
  }

  usual = fixed_endings(design).map(goes_first => Tactic { goes_first, spending: budget.spending })
  first_try = slow_down(design, drawn, goal, usual)
  tactics = favoring_early_finales(design, first_try, goal.early, usual)
  if tactics == usual { return first_try }

  var leveled = drawn
  for path, tactic in reverse tactics {
    invariant is_slowed(design, drawn, leveled, goal.early, goal.target)

    if tactic.goes_first { level_fork(design, edit leveled, path, goal, tactics) }
  }

  second_try = slow_down(design, leveled, goal, tactics)
  is_better = TryRank.of(design, second_try, budget) < TryRank.of(design, first_try, budget)
  if is_better { second_try } else { first_try }
}

// Respaces the branches of a fork so that its finales land together, if that can be done. A short
// path's time goes up in steps, so even the latest may have to be slowed for another to match it.
fn level_fork(design: Design, edit plan: Plan, fork: Size, goal: Goal, tactics: [Tactic]) {
  require goal.early.size == plan.runs.size
  claim is_slowed(design, old plan, plan, goal.early, goal.target)

  var level = goal
  for path, sketch in design.paths {
    level.early[path] = goal.early[path] and sketch.parent == fork
  }

  latest = plan.landings(design)[fork].last
  step_time = units.micros(spacing.thriftiest(design).step_time(design.tile.thickness))
  for start in [latest, min(latest + 2 * step_time, goal.target)] {
    level.target = start
    while latest <= level.target <= goal.target {
      var trial = copy plan, awaited = List.filled(design.paths.size, 0)
      delay_paths(design, edit trial, level, tactics, edit awaited, :respacing)
      landing = trial.landings(design)[fork]
      if landing.length() <= design.tolerance {
        plan = trial
        return
      }

      level.target = landing.first + design.tolerance
    }
  }
}

// Spacing is tried on every path before any gets a zigzag, since it takes no room, and often frees
// the tiles that a zigzag needs.
fn slow_down(design: Design, start: Plan, goal: Goal, tactics: [Tactic]) -> Plan {
  claim is_slowed(design, start, result, goal.early, goal.target)

  var adjusted = start, awaited = List.filled(design.paths.size, 0)
  delay_paths(design, edit adjusted, goal, tactics, edit awaited, :respacing)
  if adjusted.is_together(design) { return adjusted }

  affordable = Goal { ..goal, target: zigzag_target(design, adjusted, goal, tactics, awaited) }
  room = room_around(design, start, goal)
  delay_paths(design, edit adjusted, affordable, tactics, edit awaited, :zigzags(room))
  adjusted
}

// A finale that's still early gets all the help there is, from each path on its way that can be
// slowed. But a fixed one is only waited for on the last such path.
fn favoring_early_finales(
  design: Design,
  adjusted: Plan,
  was_early: [Bool],
  take tactics: List<Tactic>,
) -> List<Tactic> {
  is_early = adjusted.early_paths(design)
  for finale in timing.finales(design.parents()) {
    if not is_early[finale] or design.paths[finale].is_fixed() { continue }
    tactics[finale].spending = :freely
    var path = finale
    while design.paths[path].parent is some(parent) and was_early[parent] {
      if not design.paths[parent].is_fixed() {
        tactics[parent] = Tactic { goes_first: true, spending: :freely }
      }

      path = parent
    }
  }

  tactics
}

// Which paths are followed by fixed ones all the way to a finale, or are a fixed finale themselves.
// They always go first, since a fixed finale can make up nothing.
fn fixed_endings(design: Design) -> List<Bool> {
  var ends_fixed = List.filled(design.paths.size, false)
  for finale in timing.finales(design.parents()) {
    ends_fixed[finale] = design.paths[finale].is_fixed()
  }

  for path, sketch in reverse design.paths {
    if sketch.is_fixed() and ends_fixed[path] and sketch.parent is some(parent) {
      ends_fixed[parent] = true
    }
  }

  ends_fixed
}

// The latest time that the budget lets the zigzags aim at. A delay on a shared path is paid for
// once, but whatever that has no room for is paid for on each branch. Where that matters, the room
// is tried out first.
fn zigzag_target(
  design: Design,
  plan: Plan,
  goal: Goal,
  tactics: [Tactic],
  awaited: [Micros],
) -> Micros {
  claim result <= goal.target

  budget = goal.budget
  is_shared = List.filled_by(
    plan.runs.size,
    path => goal.early[path] and plan.runs[path].course.fork.lanes > 0,
  )
  shared = List.filled_by(is_shared.size, path => path).filter(path => is_shared[path])
  hoped = budgets.affordable_target(design, plan, goal.target, budget, budgets.Limits())
  no_room = Map.of(shared, path => (path, 0))
  if budgets.affordable_target(design, plan, hoped, budget, no_room) == hoped { return hoped }

  var trial = copy plan, to_come = copy awaited
  room = room_around(design, plan, goal)
  delay_paths(
    design,
    edit trial,
    Goal { ..goal, early: is_shared, target: hoped },
    tactics,
    edit to_come,
    :zigzags(room),
  )
  limits =
    Map.of(shared, path => (path, trial.runs[path].track_time() - plan.runs[path].track_time()))
  budgets.affordable_target(design, plan, hoped, budget, limits)
}

// Slows each early path that would still land before the target by more than the tolerance, from
// the push outward. So a delay that several finales need is made once, on the path that they share.
// A fixed path leaves its delay to the paths after it.
//
// If a path `goes_first`, respacing leaves the rest of its delay for its zigzag, and not for the
// paths after it. It notes in `awaited` how much is still to come by the end of each path.
fn delay_paths(
  design: Design,
  edit plan: Plan,
  goal: Goal,
  tactics: [Tactic],
  edit awaited: [Micros],
  take means: Means,
) {
  require goal.early.size == plan.runs.size
  claim differs_only_where_early(old plan, plan, goal.early)
  claim keeps_courses(design, old plan, plan)
  claim keeps_fixed_paths(design, old plan, plan)
  claim is_delayed_up_to(design, old plan, plan, goal.target)

  slack = plan.slack(design, goal.target)
  landings = plan.landings(design)
  var tile_count = plan.tile_count()
  var delays = List<Micros>()  // How much later than before each path now ends.
  for path, sketch in design.paths {
    invariant delays.size == path and plan.runs.size == design.paths.size
    invariant every done in 0..path { 0 <= delays[done] <= max(slack[done], 0) }

    // This is what delays_add_up needs, below.
    invariant every done in 0..path { is_later_by(design, old plan, plan, delays, done) }

    edit run = plan.runs[path]
    var delay = if sketch.parent is some(parent) { delays[parent] } else { 0 }
    var to_come = if sketch.parent is some(parent) { awaited[parent] } else { 0 }
    if goal.early[path] and not sketch.is_fixed() {
      Tactic { goes_first, spending } = tactics[path]

      // Once the finales beyond it are level, it's up to this path to land them all.
      apart = landings[path].length()
      spread = if goes_first and apart <= design.tolerance { apart } else { 0 }
      before = run.track_time()
      other_tiles = tile_count - run.track_tiles()
      budget = Budget { ..goal.budget.less(other_tiles), spending }
      need = Need { time: before + slack[path] - delay, spread, budget }
      if edit means is :zigzags(room) {
        // The zigzag that it waited for may have fallen short.
        if to_come > 0 { slowing.respace(design, edit run, need) }
        slowing.add_zigzag(design, edit run, need, edit room, path)
      } else {
        slowing.respace(design, edit run, Need { ..need, time: need.time - to_come })
      }

      tile_count = other_tiles + run.track_tiles()
      delay += run.track_time() - before
      early_by = slack[path] - delay
      if goes_first and early_by + spread > design.tolerance { to_come = early_by }
    }

    if means is :respacing { awaited[path] = to_come }
    delays.push(delay)
  }

  prove every path in 0..design.paths.size {
    plan.arrival(design, path) == (old plan).arrival(design, path) + delays[path]
  } by {
    delays_add_up(design, old plan, plan, delays, path)
  }
}

// The path's own run takes longer by the part of its delay that its parent hasn't made.
spec fn is_later_by(
  design: Design,
  before: Plan,
  after: Plan,
  delays: [Micros],
  path: Size,
) -> Bool {
  path < min(min(before.runs.size, after.runs.size), min(design.paths.size, delays.size))
    and after.runs[path].duration() - before.runs[path].duration()
      == delays[path] - if design.paths[path].parent is some(parent) { delays[parent] } else { 0 }
}

proof fn delays_add_up(design: Design, before: Plan, after: Plan, delays: [Micros], path: Size) {
  require every each in 0..=path { is_later_by(design, before, after, delays, each) }
  decreases path
  claim path < delays.size
    and after.arrival(design, path) == before.arrival(design, path) + delays[path]

  if design.paths[path].parent is some(parent) {
    delays_add_up(design, before, after, delays, parent)
  }
}

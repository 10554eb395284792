// Walks the tree of paths, and slows each early one by what its finales still need.
import ./budgets { Budget }
import ./design { Design }
import ./plan {
  Plan, Run, differs_only_where_early, is_delayed_up_to, is_slowed, keeps_fixed_paths,
}
import ./room { Room }
import ./slowing { Need }
import ./timing
import ./units { Micros }

// Which paths may be slowed, when their finales should land, and what the whole plan may spend. A
// fixed path is never slowed, even if it's marked.
pub data Goal { may_slow: List<Bool>, target: Micros, budget: Budget }

// If a path `goes_first`, the paths after it wait for its zigzag. If it `is_exempt`, it spends
// freely though the budget is sparing. `uses_joins` is whether zigzags may take the floor where one
// path leads on to another with no fork.
pub data Tactics { goes_first: List<Bool>, is_exempt: List<Bool>, uses_joins: Bool }

// Spacing is tried on every path before any gets a zigzag, since it takes no room, and often frees
// the tiles that a zigzag needs.
pub fn slow_down(design: Design, start: Plan, goal: Goal, tactics: Tactics) -> Plan {
  claim is_slowed(design, start, result, goal.may_slow, goal.target)

  var adjusted = start
  has_waited = respace_paths(design, edit adjusted, goal, tactics)
  if adjusted.is_together(design) { return adjusted }

  affordable = Goal { ..goal, target: zigzag_target(design, adjusted, goal, tactics, has_waited) }
  zigzag_paths(design, edit adjusted, affordable, tactics, has_waited)
  adjusted
}

// The latest time that the budget lets the zigzags aim at. A delay on a shared path is paid for
// once, but whatever that has no room for is paid for on each branch. Where that matters, the room
// is tried out first.
fn zigzag_target(
  design: Design,
  plan: Plan,
  goal: Goal,
  tactics: Tactics,
  has_waited: [Bool],
) -> Micros {
  claim result <= goal.target

  budget = goal.budget
  is_shared = List.filled_by(
    plan.runs.size,
    path => goal.may_slow[path] and plan.runs[path].course.fork.lanes > 0,
  )
  shared = List.filled_by(is_shared.size, path => path).filter(path => is_shared[path])
  hoped = budgets.affordable_target(design, plan, goal.target, budget, budgets.Limits())
  no_room = Map.of(shared, path => (path, 0))
  if budgets.affordable_target(design, plan, hoped, budget, no_room) == hoped { return hoped }

  var trial = copy plan
  only_shared = Goal { may_slow: is_shared, target: hoped, budget }
  zigzag_paths(design, edit trial, only_shared, tactics, has_waited)
  limits =
    Map.of(shared, path => (path, trial.runs[path].track_time() - plan.runs[path].track_time()))
  budgets.affordable_target(design, plan, hoped, budget, limits)
}

// If a path goes first and its spacing isn't enough, the rest of its delay is left for its zigzag,
// and not for the paths after it. Returns which paths have waited for such a zigzag.
pub fn respace_paths(design: Design, edit plan: Plan, goal: Goal, tactics: Tactics) -> List<Bool> {
  require goal.may_slow.size == plan.runs.size
  claim is_slowed(design, old plan, plan, goal.may_slow, goal.target)

  var has_waited = List<Bool>()
  var to_come = List<Delay>()  // What zigzags have yet to add, by the end of each path.
  walk(design, edit plan, goal, tactics, (path, edit run, wanted) => {
    var awaited = at_parent(design, to_come, path)
    has_waited.push(awaited > 0)
    if wanted is some(need) {
      slowing.respace(design, edit run, Need { ..need, time: need.time - awaited })
      if tactics.goes_first[path] and not need.is_met_by(design, run) {
        awaited = need.time - run.track_time()
      }
    }

    to_come.push(awaited)
  })

  has_waited
}

fn zigzag_paths(design: Design, edit plan: Plan, goal: Goal, tactics: Tactics, has_waited: [Bool]) {
  require goal.may_slow.size == plan.runs.size
  claim is_slowed(design, old plan, plan, goal.may_slow, goal.target)

  var room = Room.around(design, plan.runs.map(run => run.course), tactics.uses_joins)
  walk(design, edit plan, goal, tactics, (path, edit run, wanted) => {
    need = wanted else return

    // The zigzag that it waited for may have fallen short.
    if has_waited[path] { slowing.respace(design, edit run, need) }
    slowing.add_zigzag(design, edit run, need, edit room, path)
  })
}

type Delay = Micros where it >= 0

// The delay at the end of the path before this one, or 0 for the first path.
fn at_parent(design: Design, delays: [Delay], path: Size) -> Delay {
  if design.paths[path].parent is some(parent) { delays[parent] } else { 0 }
}

// Goes from the push outward, and has `slow` meet what each path still needs, if it may be slowed.
// So a delay that several finales need is made once, on the path that they share. A fixed path
// leaves its delay to the paths after it.
fn walk(
  design: Design,
  edit plan: Plan,
  goal: Goal,
  tactics: Tactics,
  slow: fn(Size, edit Run, Need?),
) {
  require goal.may_slow.size == plan.runs.size
  claim differs_only_where_early(old plan, plan, goal.may_slow)
  claim keeps_fixed_paths(design, old plan, plan)
  claim is_delayed_up_to(design, old plan, plan, goal.target)

  slack = plan.slack(design, goal.target)
  landings = plan.landings(design)
  var tile_count = plan.tile_count()
  var delays = List<Delay>()  // How much later than before each path now ends.
  for path, sketch in design.paths {
    invariant delays.size == path and plan.runs.size == design.paths.size
    invariant every done in 0..path { 0 <= delays[done] <= max(slack[done], 0) }

    // This is what delays_add_up needs, below.
    invariant every done in 0..path { is_later_by(design, old plan, plan, delays, done) }

    edit run = plan.runs[path]
    (before, other_tiles) = (run.track_time(), tile_count - run.track_tiles())
    delay = at_parent(design, delays, path)
    var need: Need? = none
    if goal.may_slow[path] and not sketch.is_fixed() {
      need = Need {
        time: before + slack[path] - delay,
        spread: tactics.spread(design, path, landings[path]),
        budget: tactics.budget(path, goal.budget.less(other_tiles)),
      }
    }

    slow(path, edit run, need)
    tile_count = other_tiles + run.track_tiles()
    delays.push(delay + run.track_time() - before)
  }

  prove every path in 0..design.paths.size {
    plan.arrival(design, path) == (old plan).arrival(design, path) + delays[path]
  } by {
    delays_add_up(design, old plan, plan, delays, path)
  }
}

// Once the finales beyond a path that goes first are level, it's up to that path to land them all.
// So it only has the part of the tolerance that they haven't used up.
fn Tactics.spread(self, design: Design, path: Size, landing: timing.Span) -> Micros {
  if @goes_first[path] and landing.length() <= design.tolerance { landing.length() } else { 0 }
}

fn Tactics.budget(self, path: Size, left: Budget) -> Budget {
  if @is_exempt[path] { Budget { ..left, spending: :freely } } else { left }
}

// The path's own run takes longer by the part of its delay that its parent hasn't made.
spec fn is_later_by(
  design: Design,
  before: Plan,
  after: Plan,
  delays: [Delay],
  path: Size,
) -> Bool {
  path < min(min(before.runs.size, after.runs.size), min(design.paths.size, delays.size))
    and after.runs[path].duration() - before.runs[path].duration()
      == delays[path] - if design.paths[path].parent is some(parent) { delays[parent] } else { 0 }
}

proof fn delays_add_up(design: Design, before: Plan, after: Plan, delays: [Delay], path: Size) {
  require every each in 0..=path { is_later_by(design, before, after, delays, each) }
  decreases path
  claim path < delays.size
    and after.arrival(design, path) == before.arrival(design, path) + delays[path]

  if design.paths[path].parent is some(parent) {
    delays_add_up(design, before, after, delays, parent)
  }
}

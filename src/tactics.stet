// Chooses how to hold back the early branches until the latest one arrives.
import ./budgets { Budget }
import ./delays { Goal, Tactics }
import ./design { Design }
import ./plan { Plan, is_adjusted_from, is_slowed }
import ./spacing
import ./timing
import ./units { Micros }

// A path can't be slowed once any finale beyond it is on time, so a neighbor's spacing can leave a
// finale with more to make up than it can. Or tiles that were spared may be the only way to slow
// it. So if a finale is left early, there's a second try.
pub fn adjust(
  design: Design,
  drawn: Plan,
  budget: Budget = Budget {},
  uses_joins: Bool = true,
) -> Plan {
  claim is_adjusted_from(design, drawn, result)

  goal = Goal { may_slow: drawn.early_paths(design), target: drawn.last_arrival(design), budget }

  usual = Tactics {
    goes_first: fixed_endings(design),
    is_exempt: List.filled(design.paths.size, false),
    uses_joins,
  }

  first_try = delays.slow_down(design, drawn, goal, usual)
  tactics = favoring_early_finales(design, first_try, goal, usual)
  if tactics == usual { return first_try }

  var leveled = drawn
  for path, goes_first in reverse tactics.goes_first {
    invariant is_slowed(design, drawn, leveled, goal.may_slow, goal.target)

    if goes_first { level_fork(design, edit leveled, path, goal, tactics) }
  }

  second_try = delays.slow_down(design, leveled, goal, tactics)
  is_better = TryRank.of(design, second_try, budget) < TryRank.of(design, first_try, budget)
  if is_better { second_try } else { first_try }
}

// How one try compares with another, field by field. Less is better.
data TryRank { is_over_budget: Bool, timing_gap: Micros }

TryRank is Ordered

fn TryRank.of(design: Design, plan: Plan, budget: Budget) -> TryRank {
  TryRank {
    is_over_budget: not budget.allows(plan.tile_count()),
    timing_gap: plan.timing_gap(design),
  }
}

// A finale that's still early gets all the help there is, from each path on its way that can be
// slowed. But a fixed one is only waited for on the last such path.
fn favoring_early_finales(
  design: Design,
  adjusted: Plan,
  goal: Goal,
  take tactics: Tactics,
) -> Tactics {
  is_sparing = goal.budget.spending == :sparingly
  is_early = adjusted.early_paths(design)
  for finale in timing.finales(design.parents()) {
    if not is_early[finale] or design.paths[finale].is_fixed() { continue }
    tactics.is_exempt[finale] = is_sparing
    var path = finale
    while design.paths[path].parent is some(parent) and goal.may_slow[parent] {
      if not design.paths[parent].is_fixed() {
        tactics.goes_first[parent] = true
        tactics.is_exempt[parent] = is_sparing
      }

      path = parent
    }
  }

  tactics
}

// Which paths are followed by fixed ones all the way to a finale, or are a fixed finale themselves.
// They always go first, since a fixed finale can make up nothing.
fn fixed_endings(design: Design) -> List<Bool> {
  var ends_fixed = List.filled(design.paths.size, false)
  for finale in timing.finales(design.parents()) {
    ends_fixed[finale] = design.paths[finale].is_fixed()
  }

  for path, sketch in reverse design.paths {
    if sketch.is_fixed() and ends_fixed[path] and sketch.parent is some(parent) {
      ends_fixed[parent] = true
    }
  }

  ends_fixed
}

// Respaces the branches of a fork so that its finales land together, if that can be done.
fn level_fork(design: Design, edit plan: Plan, fork: Size, goal: Goal, tactics: Tactics) {
  require goal.may_slow.size == plan.runs.size
  claim is_slowed(design, old plan, plan, goal.may_slow, goal.target)

  var branches = goal
  for path, sketch in design.paths {
    branches.may_slow[path] = goal.may_slow[path] and sketch.parent == fork
  }

  latest = plan.landings(design)[fork].last
  for start in [latest, min(latest + leveling_range(design), goal.target)] {
    branches.target = start
    while latest <= branches.target <= goal.target {
      var trial = copy plan
      _ = delays.respace_paths(design, edit trial, branches, tactics)
      landing = trial.landings(design)[fork]
      if landing.length() <= design.tolerance {
        plan = trial
        return
      }

      branches.target = landing.first + design.tolerance
    }
  }
}

// How much the latest of a fork's finales may be slowed, for the others to match it. A short path's
// time goes up in steps of up to one tile's time. So two tiles' time lets each branch try more than
// one step. A wider range takes longer to search, and hardly ever levels another fork.
fn leveling_range(design: Design) -> Micros { 2 * spacing.thriftiest_step_time(design) }

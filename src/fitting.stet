// Fits a plan to the stock.
//
// Allowing a plan one more tile can spoil it, since the first path to ask may take what a later one
// needed. So the plans that can land together are a series that's the same for any stock, and the
// stock only says how far along it to go.
import ./budgets { Budget, lower_bound }
import ./design { Design, Stock }
import ./plan { Plan, is_adjusted_from }
import ./tactics
import ./units { Micros }

// A plan as it's drawn at one starting gap, and how to slow it. The budget has no limit yet.
// `uses_joins` is whether it may take the floor where one path leads on to another with no fork.
pub data Attempt { drawn: Plan, budget: Budget = Budget {}, uses_joins: Bool = true }

// With none, it takes all the tiles that it wants.
fn Attempt.with_tiles(self, design: Design, tiles: Int?) -> Plan {
  tactics.adjust(design, @drawn, Budget { ..@budget, tiles }, @uses_joins)
}

pub data Choice { drawn: Plan, adjusted: Plan, shortage: Shortage? = none }

pub fn Choice.lands(self, design: Design) -> Bool { @adjusted.is_together(design) }

// The choice is one of these attempts, adjusted.
spec fn Choice.is_from(self, design: Design, attempts: [Attempt]) -> Bool {
  attempts.any(attempt => identical(attempt.drawn, @drawn))
    and is_adjusted_from(design, @drawn, @adjusted)
}

// The best plan that her stock allows. `widest` is the plan as drawn at the widest gap.
pub fn best_fit(design: Design, attempts: [Attempt], widest: Plan) -> Choice {
  claim result.is_from(design, attempts) or identical(result.drawn, widest)
  claim is_adjusted_from(design, result.drawn, result.adjusted)
  claim result.lands(design)
    == (attempts.any(attempt => is_enough(design, attempt, design.tiles_owned()))
      or frugal(design, widest).lands(design))

  Tried { affordable, too_large } = try_attempts(design, attempts)
  if affordable.any(choice => choice.lands(design)) { return best_choice(design, affordable) }

  last_resort = frugal(design, widest)
  if last_resort.lands(design) { return last_resort }

  // Nothing lands, so it's the smallest timing gap that counts.
  choices = affordable + ration_each(design, too_large)
  best = if choices.is_empty() { last_resort } else { best_choice(design, choices) }
  Choice { ..best, shortage: if too_large.is_empty() { none } else { Shortage { attempts } } }
}

// The plans that the stock is enough for, and the attempts that gave none.
data Tried { affordable: List<Choice> = [], too_large: List<Attempt> = [] }

// It stops at a plan that none could better.
fn try_attempts(design: Design, attempts: [Attempt]) -> Tried {
  claim every choice in result.affordable { choice.is_from(design, attempts) }
  claim every large in result.too_large { attempts.any(attempt => identical(attempt, large)) }
  claim result.affordable.any(choice => choice.lands(design))
    == attempts.any(attempt => is_enough(design, attempt, design.tiles_owned()))

  owned = design.tiles_owned()
  var tried = Tried {}
  for done, attempt in attempts {
    invariant every choice in tried.affordable { choice.is_from(design, attempts) }
    invariant tried.affordable.any(choice => choice.lands(design))
      == attempts[..done].any(each => is_enough(design, each, owned))

    adjusted = first_affordable(design, attempt, owned) else {
      tried.too_large.push(attempt)
      continue
    }

    rank = PlanRank.of(design, adjusted)
    tried.affordable.push(Choice { drawn: attempt.drawn, adjusted })
    if rank == flawless { break }
  }

  tried
}

fn ration_each(design: Design, attempts: [Attempt]) -> List<Choice> {
  claim every choice in result {
    choice.is_from(design, attempts) and not choice.lands(design)
  }

  attempts.filter_map(attempt => {
    Choice { drawn: attempt.drawn, adjusted: try rationed(design, attempt, design.tiles_owned()) }
  })
}

// With no tiles to spend, the widest spacing fits any stock that's accepted.
pub fn frugal(design: Design, widest: Plan) -> Choice {
  Choice { drawn: widest, adjusted: tactics.adjust(design, widest, Budget { tiles: 0 }) }
}

fn best_choice(design: Design, choices: [Choice]) -> Choice {
  claim choices.any(choice => identical(choice, result))
  claim result.lands(design) == choices.any(choice => choice.lands(design))

  choices.min_by(choice => PlanRank.of(design, choice.adjusted)) else panic("there's a choice")
}

// How a plan compares with others, field by field. Less is better. Finishing together comes first,
// and her choice of colors second.
data PlanRank { beyond_tolerance: Micros, borrowed_tiles: Int }

PlanRank is Ordered

const flawless = PlanRank { beyond_tolerance: 0, borrowed_tiles: 0 }

fn PlanRank.of(design: Design, adjusted: Plan) -> PlanRank {
  PlanRank {
    beyond_tolerance: adjusted.beyond_tolerance(design),
    borrowed_tiles: borrowed_tiles(design, adjusted),
  }
}

// How many tiles wouldn't get their path's color.
fn borrowed_tiles(design: Design, adjusted: Plan) -> Int {
  var left = design.stock.map(color => Int(color.owned))
  left[design.paths[0].color] -= 1  // The tile that's pushed.
  for path, run in adjusted.runs {
    left[design.paths[path].color] -= run.track_tiles() + run.course.fork.added_tiles()
  }

  left.sum(tiles => max(-tiles, 0))
}

// None of these attempts landed together, and some of them take more tiles than she owns.
pub type Shortage { attempts: List<Attempt> }

// Makes the attempts again with a larger stock, so it may be slow. Returns the best plan, and the
// smallest of those that are as good.
pub fn Shortage.best_with_tiles(self, design: Design, tiles: Int) -> Plan {
  var plans = List<Plan>()
  for attempt in @attempts.sorted_by(each => lower_bound(design, each.drawn)) {
    fewest = lower_bound(design, attempt.drawn)
    if plans.any(each => each.is_together(design) and each.tile_count() <= fewest) { break }
    plans.push(attempt.with_tiles(design, tiles))
  }

  plans.min_by(each => (each.beyond_tolerance(design), each.tile_count()))
    else panic("there's an attempt")
}

// `best` takes no more tiles than `high`, and the search has given up on the budgets from `bottom`
// to below `low`.
data Search { bottom: Int, low: Int, high: Int, best: Plan }

fn Search.new(design: Design, attempt: Attempt) -> Search {
  bottom = lower_bound(design, attempt.drawn)
  best = attempt.with_tiles(design, none)
  Search { bottom, low: bottom, high: best.tile_count(), best }
}

// The lowest budgets are tried in the smallest steps, since they're the most often worth having.
// Returns none when there are no more to try.
fn Search.narrowed(take self, design: Design, attempt: Attempt) -> Search? {
  claim if result is some(next) {
    @low <= next.low <= next.high <= @high and next.high - next.low < @high - @low
  }

  if not (@bottom <= @low < @high) { return none }
  tiles = @low + min(@low - @bottom, @high - 1 - @low) / 2
  trial = attempt.with_tiles(design, tiles)
  if trial.tile_count() > tiles or not trial.is_together(design) {
    return Search { ..self, low: tiles + 1 }
  }

  Search { ..self, high: max(trial.tile_count(), @low), best: trial }
}

// The fewest tiles that the search would come down to, if it went on to its end.
spec fn Search.outcome(self, design: Design, attempt: Attempt) -> Int {
  decreases max(@high - @low, 0)
  claim min(@low, @high) <= result <= @high

  if @narrowed(design, attempt) is some(next) { next.outcome(design, attempt) } else { @high }
}

// Whether this attempt lands together with this stock. If it does, so it does with any more.
pub spec fn is_enough(design: Design, attempt: Attempt, stock: Int) -> Bool {
  lower_bound(design, attempt.drawn) <= 2 * stock
    and Search(design, attempt).best.is_together(design)
    and Search(design, attempt).outcome(design, attempt) <= stock
}

// The first plan in the series that the stock is enough for. The series begins with one that has
// all the tiles that it wants, and if that lands together, goes on to those that do with fewer.
fn first_affordable(design: Design, attempt: Attempt, stock: Int) -> Plan? {
  claim if result is some(adjusted) {
    is_adjusted_from(design, attempt.drawn, adjusted) and adjusted.tile_count() <= stock
  }

  claim (result is some(adjusted) and adjusted.is_together(design))
    == is_enough(design, attempt, stock)

  // A plan that's far beyond the stock could take far too long to make.
  if lower_bound(design, attempt.drawn) > 2 * stock { return none }

  var search = Search(design, attempt)
  spec start = search
  while search.best.is_together(design) and search.low <= stock < search.high {
    invariant is_adjusted_from(design, attempt.drawn, search.best)
      and search.best.tile_count() <= search.high
    invariant search.bottom <= search.low
    invariant search.best.is_together(design) == start.best.is_together(design)
    invariant search.outcome(design, attempt) == start.outcome(design, attempt)

    search = search.narrowed(design, attempt) else panic("there's a budget left to try")
  }

  if search.high <= stock { search.best } else { none }
}

// Shares out a stock that can't close the timing gap. Now and then that closes it after all, by
// luck. One more tile could spoil such a plan, so it's passed over for one with a tile less.
// Returns none if the paths themselves take too many.
fn rationed(design: Design, attempt: Attempt, stock: Int) -> Plan? {
  claim if result is some(adjusted) {
    is_adjusted_from(design, attempt.drawn, adjusted) and adjusted.tile_count() <= stock
  }

  claim if result is some(adjusted) { not adjusted.is_together(design) }

  var tiles = stock
  loop {
    adjusted = attempt.with_tiles(design, tiles)
    if adjusted.tile_count() > tiles { return none }
    if not adjusted.is_together(design) { return adjusted }
    tiles = adjusted.tile_count() - 1
  }
}

// The series is the same whatever she owns.
pub proof fn stock_is_ignored(design: Design, stock: List<Stock>, attempt: Attempt, tiles: Int) {
  claim is_enough(design, attempt, tiles) == is_enough(Design { ..design, stock }, attempt, tiles)

  outcome_ignores_stock(design, stock, attempt, Search(design, attempt))
}

proof fn outcome_ignores_stock(
  design: Design,
  stock: List<Stock>,
  attempt: Attempt,
  search: Search,
) {
  decreases max(search.high - search.low, 0)
  claim search.outcome(design, attempt) == search.outcome(Design { ..design, stock }, attempt)

  if search.narrowed(design, attempt) is some(next) {
    outcome_ignores_stock(design, stock, attempt, next)
  }
}

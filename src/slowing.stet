// Slows one run, by its spacing or by a zigzag.
import ./budgets { Budget }
import ./design { Design }
import ./layout { Course }
import ./plan { Run }
import ./room { Room }
import ./spacers { Detour }
import ./spacing { Allowance }
import ./units { Micros }
import ./zigzag { Tooth }

// The time that a run's track should take, and what it may spend on that. `spread` is how much of
// the tolerance the finales beyond it have used up, by landing apart.
pub data Need { time: Micros, spread: Micros, budget: Budget }

pub fn Need.is_met_by(self, design: Design, run: Run) -> Bool {
  @time - run.track_time() + @spread <= design.tolerance
}

fn Need.allowing(self, tiles: Int?) -> Allowance {
  Allowance { time: @time, tiles, spread: @spread }
}

// All that slowing a run toward `time` is allowed to do to it.
pub spec fn is_slowed_toward(design: Design, before: Run, after: Run, time: Int) -> Bool {
  before.track_time() <= after.track_time() <= max(before.track_time(), time)
    and identical(after.course, before.course)
    and if before.is_measured(design) { after.is_measured(design) }
}

// Slows a run by its spacing alone, unless it meets the need already.
pub fn respace(design: Design, edit run: Run, need: Need) {
  claim is_slowed_toward(design, old run, run, need.time)

  if need.is_met_by(design, run) { return }
  allowed = need.allowing(need.budget.tiles_to_respace(run))
  replace_if_slower(edit run, spaced(design, run.course, run.teeth, allowed))
}

// Slows a run by a zigzag, unless it meets the need already. `path` is its position in the design.
pub fn add_zigzag(design: Design, edit run: Run, need: Need, edit room: Room, path: Size) {
  claim is_slowed_toward(design, old run, run, need.time)

  if need.is_met_by(design, run) { return }
  allowed = need.allowing(need.budget.tiles_to_zigzag(run, need.time))
  slowed = if design.has_spacers() {
    zigzag_with_spacers(design, run.course, allowed, edit room, path)
  } else {
    zigzag_with_any_gap(design, run.course, allowed, edit room, path)
  }

  replace_if_slower(edit run, slowed)
}

fn replace_if_slower(edit run: Run, take other: Run?) {
  if take other is some(slowed) and slowed.track_time() > run.track_time() { run = slowed }
}

// A run on this course that's spaced as she measured, and takes no more than it's allowed.
spec fn is_allowed(design: Design, course: Course, allowed: Allowance, run: Run) -> Bool {
  allowed.covers(run.stretches) and identical(run.course, course) and run.is_measured(design)
}

fn zigzag_with_any_gap(
  design: Design,
  course: Course,
  allowed: Allowance,
  edit room: Room,
  path: Size,
) -> Run? {
  claim if result is some(run) { is_allowed(design, course, allowed, run) }

  wanted = try spacing.length_to_fill(design, course.track.length, allowed)
  spaced(design, course, room.reserve(path, course.track, wanted - course.track.length), allowed)
}

fn zigzag_with_spacers(
  design: Design,
  course: Course,
  allowed: Allowance,
  edit room: Room,
  path: Size,
) -> Run? {
  claim if result is some(run) { is_allowed(design, course, allowed, run) }

  bare_length = course.track.length
  wanted = try spacers.plan_detour(design, bare_length, allowed)
  teeth = room.reserve(path, course.track, wanted.length - bare_length)
  if detoured(design, course, teeth, wanted, allowed) is some(slowed) { return slowed }

  // The room fell short. With spacers a longer track needn't be slower, and may be too slow, so it
  // can be better not to use all that there is.
  in_full = spaced(design, course, teeth, allowed)
  if teeth.is_empty() { return in_full }
  longest = zigzag.with_teeth(course.track, teeth).length
  shorter = spacers.plan_detour(design, bare_length, allowed, longest) else return in_full
  lower_teeth = zigzag.lowered(teeth, shorter.length - bare_length)
  in_part = detoured(design, course, lower_teeth, shorter, allowed) else return in_full
  if in_full is some(full) and full.track_time() > in_part.track_time() { full } else { in_part }
}

// A run with these teeth, and whichever gaps or spacers best fill the allowance.
fn spaced(design: Design, course: Course, teeth: List<Tooth>, allowed: Allowance) -> Run? {
  claim if result is some(run) { is_allowed(design, course, allowed, run) }

  length = zigzag.with_teeth(course.track, teeth).length
  stretches = if design.has_spacers() {
    spacers.fill_time(design, length, allowed)
  } else {
    spacing.fill_time(design, length, allowed)
  }

  Run { course, teeth, stretches: try stretches }
}

// The same with the detour's own spacers, if the teeth make it just as long as that.
fn detoured(
  design: Design,
  course: Course,
  teeth: List<Tooth>,
  detour: Detour,
  allowed: Allowance,
) -> Run? {
  length = zigzag.with_teeth(course.track, teeth).length
  Run { course, teeth, stretches: try detour.over(design, length, allowed) }
}

// Finds a doubled cycle by repetition. It goes past the old cycle's ending until that repels,
// nudges a start off it, and waits for the start to settle.
import ./branch { Branch, Ending, past_corner, solve }
import ./formula { Formula }
import ./orbit { Effort }

// The first look is past the ending by this share of the settings' size, just clear of rounding.
const first_gap = 1e-13

// A cycle that has moved further than this by the first look is some other cycle.
const most_first_move = 1e-6

// A cycle that doubles has a multiplier of -1 or less beyond its ending. This leaves room for
// rounding, and one that's above it isn't doubling.
const doubling_multiplier = -0.999

// A multiplier that's below this at the first look has jumped there, at a corner of the formula.
const jumped_multiplier = -1.1

// This is low enough for a nudge to grow in a few thousand laps, and on a smooth hump it comes well
// before the next doubling.
const brisk_multiplier = -1.005

// The nudge is this share of x, or of 1 if that's more.
const nudge_size = 1e-10

// A nudge gets enough laps to grow by e to this power. About 23 of that brings it to full size, and
// the rest is time to settle.
const log_growth = 60.0

// Returns the cycle of twice the period that takes over, if it lasts as far as the nudge.
pub fn child(formula: Formula, ending: Ending, scale: F64) -> Branch? {
  proved require scale > 0.0

  claim if result is some(found) { ending.may_double_into(found) }

  parent = try repelling_parent(formula, ending, scale)

  // A very small cycle takes a finer tolerance.
  settled_child(formula, parent, 1e-9) else settled_child(formula, parent, 1e-12)
}

// Returns the old cycle far enough past its ending that a nudge from it grows briskly, on alternate
// sides. It's none if the cycle ended some other way.
fn repelling_parent(formula: Formula, ending: Ending, scale: F64) -> Branch? {
  proved require scale > 0.0

  claim if result is some(parent) {
    parent.period == ending.last.period and not ending.has_passed(parent.setting)
  }

  period = ending.last.period
  var gap = scale * first_gap
  var deepest = try solve(formula, ending.setting_beyond(gap), ending.last.x, period)
  if deepest.multiplier > doubling_multiplier { return none }
  if not formula.space().is_close(deepest.x, ending.last.x, most_first_move) { return none }

  if deepest.multiplier < jumped_multiplier {
    setting = ending.setting_beyond(scale * past_corner)
    return if_past_doubling(try solve(formula, setting, deepest.x, period))
  }

  while deepest.multiplier > brisk_multiplier and gap < scale {
    invariant gap >= 0.0 and deepest.period == period and not ending.has_passed(deepest.setting)

    gap *= 2.0
    next = solve(formula, ending.setting_beyond(gap), deepest.x, period) else break
    if next.multiplier > doubling_multiplier { break }
    if next.multiplier < deepest.multiplier { deepest = next }
  }

  if_past_doubling(deepest)
}

fn if_past_doubling(parent: Branch) -> Branch? {
  if parent.multiplier < -1.0 { parent } else { none }
}

// Returns the cycle of twice the period that a nudge from `parent` settles on.
fn settled_child(formula: Formula, parent: Branch, tolerance: F64) -> Branch? {
  claim if result is some(found) {
    found.period == 2 * parent.period
      and found.attracts()
      and identical(found.setting, parent.setting)
  }

  period = 2 * parent.period
  laps = log_growth / (-1.0 - parent.multiplier)

  // An Effort needs at least 1,000 steps, and eight laps of its longest period.
  steps = max((laps * F64(parent.period)).to_int_clamped(1000, 10_000_000), 8 * period)
  effort = Effort { steps, max_period: period, tolerance }
  nudged = parent.x + nudge_size * max(parent.x.abs(), 1.0)
  :settled(cycle) = orbit.follow(formula, parent.setting, nudged, effort) else return none
  if cycle.period() != period { return none }

  found = try solve(formula, parent.setting, cycle.points[0], period)
  if found.attracts() { found } else { none }
}

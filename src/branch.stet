// Follows one cycle as the setting changes, by Newton's method. That works where plain repetition
// would take forever to settle, which is just where a cycle doubles.
import ./formula { Formula }
import ./orbit { Effort }
import ./repetition { is_close }

// One point of a cycle. Each lap multiplies a small error by `multiplier`, so the cycle attracts
// while that's between -1 and 1. It doubles by passing -1.
pub data Branch { setting: F64, x: F64, period: Int, multiplier: F64 }

// `ended` holds the last place where the cycle still attracts.
pub type Progress = arrived(Branch) | ended(Branch)

pub fn Branch.attracts(self) -> Bool { @multiplier.abs() < 1.0 }

// Returns the cycle of this period near `guess`, whether it attracts or not.
pub fn solve(formula: Formula, setting: F64, guess: F64, period: Int) -> Branch? {
  claim if result is some(found) { found.period == period }

  var x = guess
  for _ in 0..20 {
    lap = formula.trip(setting, x, period)
    better = x + (lap.value - x) / (1.0 - lap.slope)
    if not better.is_finite() { return none }
    if is_close(better, x, 1e-12) {
      return Branch {
        setting,
        x: better,
        period,
        multiplier: formula.trip(setting, better, period).slope,
      }
    }

    x = better
  }

  none
}

// Moves toward `target`, halving its stride whenever the cycle is lost. Where the cycle ends on the
// way, the halving finds that place as exactly as a float can.
pub fn Branch.advance(self, formula: Formula, target: F64) -> Progress {
  claim match result {
    :arrived(end) | :ended(end) => end.period == @period
  }

  var here = copy self, stride = target - @setting
  for _ in 0..1000 {
    if here.setting == target { return :arrived(here) }

    setting = if stride.abs() < (target - here.setting).abs() {
      here.setting + stride
    } else {
      target
    }

    if setting == here.setting { break }

    if solve(formula, setting, here.x, @period) is some(next) and next.continues(here) {
      here = next
      stride *= 2.0
    } else {
      stride /= 2.0
    }
  }

  :ended(here)
}

// A jump in the multiplier means that Newton's method has found some other cycle, unless the cycle
// hasn't moved and has only crossed a corner of the formula.
fn Branch.continues(self, before: Branch) -> Bool {
  @attracts() and ((@multiplier - before.multiplier).abs() <= 0.2 or is_close(@x, before.x, 1e-9))
}

// Given the place where a cycle ends, returns the cycle of twice the period that takes over just
// beyond it, if one does. `reach` is the size of the settings around here, and its sign says which
// way is beyond.
pub fn Branch.doubled(self, formula: Formula, reach: F64) -> Branch? {
  claim if result is some(child) { child.period == 2 * @period and child.multiplier.abs() < 1.0 }

  parent = try @overturned(formula, reach)
  laps = 60.0 / (-1.0 - parent.multiplier)
  steps = max((laps * F64(@period)).to_int_clamped(1000, 10_000_000), 16 * @period)
  nudged = parent.x + 1e-10 * max(parent.x.abs(), 1.0)
  fate = orbit.follow(formula, parent.setting, nudged, Effort { steps, max_period: 2 * @period })
  :settled(cycle) = fate else return none
  if cycle.period() != 2 * @period { return none }

  child = try solve(formula, parent.setting, cycle.points[0], 2 * @period)
  if child.attracts() { child } else { none }
}

// Returns this cycle far enough past its end that a nudge from it grows briskly, on alternate
// sides, but not so far that the next doubling has come. It's none if the cycle ended some other
// way.
fn Branch.overturned(self, formula: Formula, reach: F64) -> Branch? {
  var gap = reach * 1e-13
  var deepest = try solve(formula, @setting + gap, @x, @period)
  if deepest.multiplier > -0.999 or not is_close(deepest.x, @x, 1e-6) { return none }

  // At a corner of the formula the multiplier jumps, and the new cycle needs room to open.
  if deepest.multiplier < -1.1 {
    return solve(formula, @setting + reach * 1e-6, deepest.x, @period)?.if_overturned()
  }

  while deepest.multiplier > -1.005 and gap.abs() < reach.abs() {
    gap *= 2.0
    next = solve(formula, @setting + gap, deepest.x, @period) else break
    if next.multiplier > -0.999 { break }
    if next.multiplier < deepest.multiplier { deepest = next }
  }

  deepest.if_overturned()
}

fn Branch.if_overturned(self) -> Branch? {
  if @multiplier < -1.0 { self } else { none }
}

// Follows one cycle as the setting changes, by Newton's method. That works where plain repetition
// would take forever to settle, which is just where a cycle doubles.
import ./formula { Formula }
import ./orbit { Effort }
import ./rounding

// A stride that's far past a cycle's end may land on a like cycle, so the first is only this share
// of the way.
const first_stride = 1e-6

// A cycle attracts or repels briskly if each lap changes an error by this share.
const brisk_bias = 0.005

// A multiplier's last digits are rounding, so a smaller difference than this shows nothing.
const least_bias = 1e-7

// A cycle that's nearer than this to another could be the same one, but for rounding.
const least_offshoot = 1e-11

// At a corner of the formula the multiplier jumps, and a new cycle is given this share of the
// settings' size to open in.
const past_corner = 1e-6

// One point of a cycle. Each lap multiplies a small error by `multiplier`, so the cycle attracts
// while that's between -1 and 1. It doubles by passing -1.
pub data Branch { setting: F64, x: F64, period: Int, multiplier: F64 } where period >= 1

// `ended` holds the last place where the cycle still attracts.
pub type Progress = arrived(Branch) | ended(Branch)

pub fn Branch.attracts(self) -> Bool { @multiplier.abs() < 1.0 }

// Whether the multiplier is -1, but for rounding.
pub fn Branch.is_about_to_double(self) -> Bool { (@multiplier + 1.0).abs() < 16.0 * F64.epsilon() }

// Whether this is really two laps of a cycle of half the period.
pub fn Branch.has_halved(self, formula: Formula) -> Bool {
  if @period % 2 != 0 { return false }

  // A true cycle's points may be very close, but then its two halves seldom have the same slope.
  half = formula.trip(@setting, @x, @period / 2)
  formula.space().is_close(half.value, @x, least_offshoot)
    and (half.slope * half.slope - @multiplier).abs() < least_bias
}

// Returns the cycle of this period near `guess`, whether it attracts or not.
pub fn solve(formula: Formula, setting: F64, guess: F64, period: Int) -> Branch? {
  claim if result is some(found) { found.period == period and identical(found.setting, setting) }

  space = formula.space()
  var x = guess
  for _ in 0..20 {
    lap = formula.trip(setting, x, period)
    better = space.moved(x, space.offset(x, lap.value) / (1.0 - lap.slope))
    if not better.is_finite() { return none }
    if space.is_close(better, x, 1e-12) {
      return Branch {
        setting,
        x: better,
        period,
        multiplier: formula.trip(setting, better, period).slope,
      }
    }

    x = better
  }

  // Rounding in a very long lap can keep the steps from getting that small.
  lap = formula.trip(setting, x, period)
  is_solved = space.is_close(lap.value, x, 1e-9)
    and space.is_close(lap.value, x, rounding.lap_error(formula, setting, x, period))
  if is_solved { Branch { setting, x, period, multiplier: lap.slope } } else { none }
}

spec fn is_between(from: F64, setting: F64, to: F64) -> Bool {
  from <= setting <= to or to <= setting <= from
}

// Moves toward `target`, halving its stride whenever the cycle is lost. Where the cycle ends on the
// way, the halving finds that place as exactly as a float can.
pub fn Branch.advance(self, formula: Formula, target: F64) -> Progress {
  proved require @setting.abs() <= 1e15, target.abs() <= 1e15

  claim match result {
    :arrived(end) => end.period == @period and end.setting == target
    :ended(end) => end.period == @period and is_between(@setting, end.setting, target)
  }

  var here = copy self, stride = target - @setting
  if @setting + stride * first_stride != @setting { stride *= first_stride }
  for _ in 0..1000 {
    invariant if @setting <= target { stride >= 0.0 } else { stride <= 0.0 }

    if here.setting == target { return :arrived(here) }

    setting = step_toward(here.setting, stride, target)
    if setting == here.setting { break }

    if solve(formula, setting, here.x, @period) is some(next) and here.leads_to(formula, next) {
      here = next
      stride *= 2.0
    } else {
      stride /= 2.0
    }
  }

  :ended(here)
}

fn step_toward(from: F64, stride: F64, target: F64) -> F64 {
  proved require from.abs() <= 1e15, target.abs() <= 1e15

  claim if stride >= 0.0 and from <= target { from <= result <= target }
  claim if stride <= 0.0 and target <= from { target <= result <= from }

  if not (stride.abs() < (target - from).abs()) { return target }

  prove if stride >= 0.0 and from <= target { stride < target - from }
  prove if stride <= 0.0 and target <= from { target - from < stride }
  from + stride
}

fn Branch.leads_to(self, formula: Formula, next: Branch) -> Bool {
  // Where a cycle barely attracts, another can be very close to it.
  slack = (1.0 - max(@multiplier, next.multiplier)) / 2.0
  next.attracts() and next.continues(formula, self, slack)
}

// Newton's method may have found some other cycle. It hasn't if the multiplier has barely changed,
// and a lap is nearly straight from one x to the other. Nor has it if the cycle hasn't moved, and
// has only crossed a corner of the formula.
fn Branch.continues(self, formula: Formula, before: Branch, slack: F64) -> Bool {
  if formula.space().is_close(@x, before.x, 1e-9) { return true }
  (@multiplier - before.multiplier).abs() <= 0.2
    and @is_straight_to(formula, before.x, slack)
    and before.is_straight_to(formula, @x, slack)
}

// Whether a lap's slope at `x`, and its average slope on the way there, are within `slack` of the
// multiplier. On the way to another cycle, the average is 1.
fn Branch.is_straight_to(self, formula: Formula, x: F64, slack: F64) -> Bool {
  space = formula.space()
  lap = formula.trip(@setting, x, @period)
  average = space.offset(@x, lap.value) / space.offset(@x, x)
  (lap.slope - @multiplier).abs() <= slack and (average - @multiplier).abs() <= slack
}

// The setting is back before `end`, where the sign of `reach` says which way is forward.
spec fn is_short_of(end: F64, setting: F64, reach: F64) -> Bool {
  (reach > 0.0 and setting < end) or (reach < 0.0 and setting > end)
}

// Given the place where a cycle ends, returns the cycle of twice the period that takes over just
// beyond it, if one does. `reach` is the size of the settings around here, and its sign says which
// way is beyond.
pub fn Branch.doubled(self, formula: Formula, reach: F64) -> Branch? {
  claim if result is some(child) { child.period == 2 * @period and child.multiplier.abs() < 1.0 }
  claim if result is some(child) { not is_short_of(@setting, child.setting, reach) }

  if @overturned(formula, reach) is some(parent) {
    // A very small cycle takes a finer tolerance.
    for tolerance in [1e-9, 1e-12] {
      if parent.child(formula, tolerance) is some(child) { return child }
    }
  }

  @short_lived_child(formula, reach)
}

// A new cycle may be gone by the setting where a nudge is tried, so this looks ever nearer to its
// birth.
fn Branch.short_lived_child(self, formula: Formula, reach: F64) -> Branch? {
  claim if result is some(child) {
    child.period == 2 * @period
      and child.attracts()
      and not is_short_of(@setting, child.setting, reach)
  }

  space = formula.space()
  for parent in reverse @onward(formula, reach) {
    if parent.multiplier > -1.0 { continue }
    child = parent.offshoot(formula, 2 * @period) else continue

    // A cycle that has grown out of its parent visits each side of it in turn.
    across = formula.trip(child.setting, child.x, @period).value
    if space.offset(parent.x, child.x) * space.offset(parent.x, across) < 0.0 { return child }
  }

  none
}

// Returns the cycle of twice the period that a nudge from this one settles on.
fn Branch.child(self, formula: Formula, tolerance: F64) -> Branch? {
  claim if result is some(child) {
    child.period == 2 * @period and child.attracts() and identical(child.setting, @setting)
  }

  laps = 60.0 / (-1.0 - @multiplier)
  steps = max((laps * F64(@period)).to_int_clamped(1000, 10_000_000), 16 * @period)
  nudged = @x + 1e-10 * max(@x.abs(), 1.0)
  effort = Effort { steps, max_period: 2 * @period, tolerance }
  fate = orbit.follow(formula, @setting, nudged, effort)
  :settled(cycle) = fate else return none
  if cycle.period() != 2 * @period { return none }

  child = try solve(formula, @setting, cycle.points[0], 2 * @period)
  if child.attracts() { child } else { none }
}

// Returns this cycle far enough past its end that a nudge from it grows briskly, on alternate
// sides, but not so far that the next doubling has come. It's none if the cycle ended some other
// way.
fn Branch.overturned(self, formula: Formula, reach: F64) -> Branch? {
  claim if result is some(parent) { not is_short_of(@setting, parent.setting, reach) }

  var gap = reach * 1e-13
  var deepest = try solve(formula, @setting + gap, @x, @period)
  if deepest.multiplier > -0.999 or not formula.space().is_close(deepest.x, @x, 1e-6) {
    return none
  }

  if deepest.multiplier < -1.1 {
    return solve(formula, @setting + reach * past_corner, deepest.x, @period)?.if_overturned()
  }

  while deepest.multiplier > -1.005 and gap.abs() < reach.abs() {
    invariant not is_short_of(0.0, gap, reach) and not is_short_of(@setting, deepest.setting, reach)

    gap *= 2.0
    next = solve(formula, @setting + gap, deepest.x, @period) else break
    if next.multiplier > -0.999 { break }
    if next.multiplier < deepest.multiplier { deepest = next }
  }

  deepest.if_overturned()
}

fn Branch.if_overturned(self) -> Branch? {
  if @multiplier < -1.0 { self } else { none }
}

// Given the place where a cycle ends, returns a cycle of the same period that carries on from it,
// such as one of the mirrored pair that it splits into. `reach` is as for `doubled`.
pub fn Branch.carried_on(self, formula: Formula, reach: F64) -> Branch? {
  claim if result is some(heir) {
    heir.period == @period and not is_short_of(@setting, heir.setting, reach)
  }

  onward = @onward(formula, reach)
  if onward.any(parent => parent.multiplier < -1.0) { return none }
  for parent in reverse onward {
    if parent.attracts() { return parent }
    if parent.offshoot(formula, @period) is some(heir) { return heir }
  }

  none
}

// Returns this cycle at settings ever further past its end, until it briskly attracts or repels.
// Those where it's too nearly neutral to tell are left out.
fn Branch.onward(self, formula: Formula, reach: F64) -> List<Branch> {
  claim every later in result {
    later.period == @period and not is_short_of(@setting, later.setting, reach)
  }

  room = if @bias() > brisk_bias { past_corner * max(reach.abs(), 1.0) } else { 0.0 }
  var found = List<Branch>(), here = copy self, gap = reach * F64.epsilon() / 4.0
  while gap.abs() < reach.abs() and (here.bias() <= brisk_bias or gap.abs() < room) {
    invariant not is_short_of(0.0, gap, reach)

    gap *= 4.0
    next = solve(formula, @setting + gap, here.x, @period) else continue
    if not next.continues(formula, here, 0.2) { continue }
    here = next
    if here.bias() > least_bias { found.push(here) }
  }

  found
}

// Returns how far the cycle is from neutral, whether it attracts or repels.
fn Branch.bias(self) -> F64 { (@multiplier.abs() - 1.0).abs() }

// Returns the cycle of `period` steps that's next to this one, where an error stops growing. Unlike
// a nudge, this doesn't have to wait for anything to settle.
fn Branch.offshoot(self, formula: Formula, period: Int) -> Branch? {
  claim if result is some(found) {
    found.period == period and found.attracts() and identical(found.setting, @setting)
  }

  [1.0, -1.0]
    .filter_map(side => @offshoot_toward(formula, period, side))
    .min_by(found => formula.space().offset(@x, found.x).abs())
}

fn Branch.offshoot_toward(self, formula: Formula, period: Int, side: F64) -> Branch? {
  space = formula.space()
  size = max(@x.abs(), 1.0)
  var error = least_offshoot * size
  while error < size {
    error *= 2.0
    start = space.moved(@x, side * error)
    lap = formula.trip(@setting, start, period)

    // A lap that's this steep could throw an error anywhere.
    if not (lap.slope > -1.0) { return none }
    if lap.slope >= 1.0 or side * space.offset(@x, lap.value) > error { continue }

    found = try solve(formula, @setting, start, period)
    is_on_the_way = least_offshoot * size < side * space.offset(@x, found.x) <= error
    return if is_on_the_way and found.attracts() { found } else { none }
  }

  none
}

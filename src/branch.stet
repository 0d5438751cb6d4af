// Follows one cycle as the setting changes, by Newton's method. That works where plain repetition
// would take forever to settle, which is just where a cycle doubles.
import ./formula { Formula }
import ./rounding

// A stride that's far past a cycle's end may land on a like cycle, so the first is only this share
// of the way.
const first_stride = 1e-6

// Newton's method may have jumped to another cycle if the multiplier has changed by more than this.
pub const most_multiplier_change = 0.2

// A multiplier's last digits are rounding, so a smaller difference than this shows nothing.
pub const least_bias = 1e-7

// A cycle that's nearer than this to another could be the same one, but for rounding.
pub const least_separation = 1e-11

// At a corner of the formula the multiplier jumps, and a new cycle is given this share of the
// settings' size to open in.
pub const past_corner = 1e-6

// One point of a cycle. Each lap multiplies a small error by `multiplier`, so the cycle attracts
// while that's between -1 and 1. It doubles by passing -1.
pub data Branch { setting: F64, x: F64, period: Int, multiplier: F64 } where period >= 1

// `ended` holds the last place where the cycle still attracts.
pub type Progress = arrived(Branch) | ended(Branch)

pub table Direction | step: Int {
  rising            | 1
  falling           | -1
}

// The last place where a cycle attracts, going one way.
pub data Ending { last: Branch, direction: Direction }

pub spec fn Direction.leads(self, from: F64, to: F64) -> Bool {
  if self == :rising { from <= to } else { to <= from }
}

// The setting is back before the ending.
pub spec fn Ending.has_passed(self, setting: F64) -> Bool {
  if @direction == :rising { setting < @last.setting } else { setting > @last.setting }
}

// The child has twice the period, attracts, and isn't back before the ending.
pub spec fn Ending.may_double_into(self, child: Branch) -> Bool {
  child.period == 2 * @last.period
    and child.multiplier.abs() < 1.0
    and not @has_passed(child.setting)
}

pub fn Ending.setting_beyond(self, gap: F64) -> F64 {
  claim if gap >= 0.0 { not @has_passed(result) }

  if @direction == :rising { @last.setting + gap } else { @last.setting - gap }
}

pub fn Branch.attracts(self) -> Bool { @multiplier.abs() < 1.0 }

// Whether the multiplier is -1, but for rounding.
pub fn Branch.is_about_to_double(self) -> Bool { (@multiplier + 1.0).abs() < 16.0 * F64.epsilon() }

// Whether this is really two laps of a cycle of half the period.
pub fn Branch.has_halved(self, formula: Formula) -> Bool {
  if @period % 2 != 0 { return false }

  // A true cycle's points may be very close, but then its two halves seldom have the same slope.
  half = formula.trip(@setting, @x, @period / 2)
  formula.space().is_close(half.value, @x, least_separation)
    and (half.slope * half.slope - @multiplier).abs() < least_bias
}

// Returns the cycle of this period near `guess`, whether it attracts or not.
pub fn solve(formula: Formula, setting: F64, guess: F64, period: Int) -> Branch? {
  claim if result is some(found) { found.period == period and identical(found.setting, setting) }

  space = formula.space()
  var x = guess
  for _ in 0..20 {
    lap = formula.trip(setting, x, period)
    better = space.moved(x, space.offset(x, lap.value) / (1.0 - lap.slope))
    if not better.is_finite() { return none }
    if space.is_close(better, x, 1e-12) {
      return Branch {
        setting,
        x: better,
        period,
        multiplier: formula.trip(setting, better, period).slope,
      }
    }

    x = better
  }

  // Rounding in a very long lap can keep the steps from getting that small.
  lap = formula.trip(setting, x, period)
  is_solved = space.is_close(lap.value, x, 1e-9)
    and space.is_close(lap.value, x, rounding.lap_error(formula, setting, x, period))
  if is_solved { Branch { setting, x, period, multiplier: lap.slope } } else { none }
}

spec fn is_between(from: F64, setting: F64, to: F64) -> Bool {
  from <= setting <= to or to <= setting <= from
}

// Moves toward `target`, halving its stride whenever the cycle is lost. Where the cycle ends on the
// way, the halving finds that place as exactly as a float can.
pub fn Branch.advance(self, formula: Formula, target: F64) -> Progress {
  proved require @setting.abs() <= 1e15, target.abs() <= 1e15

  claim match result {
    :arrived(end) => end.period == @period and end.setting == target
    :ended(end) => end.period == @period and is_between(@setting, end.setting, target)
  }

  var here = copy self, stride = target - @setting
  if @setting + stride * first_stride != @setting { stride *= first_stride }
  for _ in 0..1000 {
    invariant if @setting <= target { stride >= 0.0 } else { stride <= 0.0 }

    if here.setting == target { return :arrived(here) }

    setting = step_toward(here.setting, stride, target)
    if setting == here.setting { break }

    if solve(formula, setting, here.x, @period) is some(next) and here.leads_to(formula, next) {
      here = next
      stride *= 2.0
    } else {
      stride /= 2.0
    }
  }

  :ended(here)
}

fn step_toward(from: F64, stride: F64, target: F64) -> F64 {
  proved require from.abs() <= 1e15, target.abs() <= 1e15

  claim if stride >= 0.0 and from <= target { from <= result <= target }
  claim if stride <= 0.0 and target <= from { target <= result <= from }

  if not (stride.abs() < (target - from).abs()) { return target }

  prove if stride >= 0.0 and from <= target { stride < target - from }
  prove if stride <= 0.0 and target <= from { target - from < stride }
  from + stride
}

fn Branch.leads_to(self, formula: Formula, next: Branch) -> Bool {
  // Where a cycle barely attracts, another can be very close to it.
  slack = (1.0 - max(@multiplier, next.multiplier)) / 2.0
  next.attracts() and next.continues(formula, self, slack)
}

// Newton's method may have found some other cycle. It hasn't if the multiplier has barely changed,
// and a lap is nearly straight from one x to the other. Nor has it if the cycle hasn't moved, and
// has only crossed a corner of the formula.
pub fn Branch.continues(self, formula: Formula, before: Branch, slack: F64) -> Bool {
  if formula.space().is_close(@x, before.x, 1e-9) { return true }
  (@multiplier - before.multiplier).abs() <= most_multiplier_change
    and @is_straight_to(formula, before.x, slack)
    and before.is_straight_to(formula, @x, slack)
}

// Whether a lap's slope at `x`, and its average slope on the way there, are within `slack` of the
// multiplier. On the way to another cycle, the average is 1.
fn Branch.is_straight_to(self, formula: Formula, x: F64, slack: F64) -> Bool {
  space = formula.space()
  lap = formula.trip(@setting, x, @period)
  average = space.offset(@x, lap.value) / space.offset(@x, x)
  (lap.slope - @multiplier).abs() <= slack and (average - @multiplier).abs() <= slack
}

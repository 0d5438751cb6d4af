// Repeats a formula from one start, and says what becomes of it.
import ./formula { Formula }
import ./repetition { comes_back, is_smallest_period, smallest_period }
import ./settling
import ./space { Space }
import ./wrap

// A value beyond this, or one that's undefined, has run away.
pub const escape_bound = 1e12

// The last steps are never drawn, since a runaway may have begun there and not yet reached the
// bound.
const lookahead = 100

// An orbit looks chaotic if it multiplies a tiny error by e to this power, which is half a billion.
const chaotic_log_magnification = 20.0

// How hard to look for a cycle. A period is tested over four times the longest one, and the first
// half of the steps are left for settling.
pub data Effort { steps: Int = 20_000, max_period: Int = 128, tolerance: F64 = 1e-9 }
  where max_period >= 1 and steps >= 1000 and steps / 8 >= max_period

// One lap's values, in the order that they're visited.
pub data Cycle { points: List<F64> }
  where points.size >= 1 and points.all(point => point.abs() <= escape_bound)

// The recorded part of an orbit that didn't settle. It's the `steps` values from `first` on,
// which are worked out again when they're drawn. Apart from rare spikes, they lie from `low` to
// `high`.
pub data Wandering { first: F64, steps: Int, low: F64, high: F64, manner: Manner }
  where low.abs() <= escape_bound and high.abs() <= escape_bound

// `growing` may be a slow runaway. `calm` is still settling, has a period that's too long to test,
// or circles without ever repeating. `stuck` repeats exactly, as on a cycle that repels, so more
// steps won't change it.
pub type Manner = chaotic | growing | calm | stuck

pub type Fate = settled(Cycle) | undecided(Wandering) | runaway

pub fn Cycle.period(self) -> Int { @points.size }

pub fn Cycle.mean(self) -> F64 { @points.sum() / F64(@points.size) }

// Two laps are the same cycle if they visit the same points in order, wherever each begins.
pub spec fn are_same_cycle(space: Space, a: [F64], b: [F64], tolerance: F64) -> Bool {
  a.size == b.size and any shift in 0..a.size {
    every i in 0..a.size { space.are_within(a[i], b[(i + shift) % b.size], tolerance) }
  }
}

pub fn Cycle.is_same_as(self, other: Cycle, space: Space, tolerance: F64) -> Bool {
  claim result == are_same_cycle(space, @points, other.points, tolerance)

  if @period() != other.period() { return false }
  for shift in 0..@period() {
    if @matches_shifted(other, shift, space, tolerance) { return true }
  }

  false
}

fn Cycle.matches_shifted(self, other: Cycle, shift: Size, space: Space, tolerance: F64) -> Bool {
  for i, point in @points {
    if not space.is_close(point, other.points[(i + shift) % other.period()], tolerance) {
      return false
    }
  }

  true
}

// These are the values that follow `start`, and none of them has run away.
pub spec fn is_orbit(formula: Formula, setting: F64, start: F64, values: [F64]) -> Bool {
  every i, value in values {
    value.abs() <= 1e12
      and identical(value, formula.next(setting, if i == 0 { start } else { values[i - 1] }))
  }
}

// The point is this value. But on a circle it's 0 if the value is within tolerance of there, and it
// may be 0 if the value is within a billionth of the circle, or of 1 if that's more.
spec fn stands_for(space: Space, point: F64, value: F64, tolerance: F64) -> Bool {
  :circle(size) = space else return identical(point, value)
  if space.are_within(value, 0.0, min(tolerance, 1e-9)) { return point == 0.0 }
  identical(point, value)
    or (point == 0.0 and min(value.abs(), (size - value).abs()) / max(size, 1.0) <= 1e-9)
}

spec fn is_last_lap(space: Space, points: [F64], values: [F64], tolerance: F64) -> Bool {
  points.size <= values.size and every i, point in points {
    stands_for(space, point, values[values.size - points.size + i], tolerance)
  }
}

// The cycle is the last lap of these values, and its period is the smallest of the last
// 4 × `max_period` of them.
pub spec fn ends_in(space: Space, values: [F64], cycle: Cycle, effort: Effort) -> Bool {
  period = cycle.points.size
  period <= effort.max_period
    and 8 * effort.max_period <= values.size <= effort.steps
    and is_smallest_period(
      space,
      values[values.size - 4 * effort.max_period..],
      period,
      effort.tolerance,
    )
    and is_last_lap(space, cycle.points, values, effort.tolerance)
}

pub spec fn settles_on(
  formula: Formula,
  setting: F64,
  start: F64,
  effort: Effort,
  cycle: Cycle,
) -> Bool {
  any values: List<F64> {
    is_orbit(formula, setting, start, values) and ends_in(formula.space(), values, cycle, effort)
  }
}

// The start lasts all of its steps, and this is their second half, less the last 100. It's only
// called chaotic if it multiplies a tiny error by e^20, and doesn't end by repeating itself
// exactly.
pub spec fn wanders(
  formula: Formula,
  setting: F64,
  start: F64,
  effort: Effort,
  recorded: Wandering,
) -> Bool {
  recorded.steps == effort.steps - effort.steps / 2 - 100 and any values: List<F64> {
    is_orbit(formula, setting, start, values)
      and values.size == effort.steps
      and identical(recorded.first, values[effort.steps / 2])
      and if recorded.manner == :chaotic {
        log_magnification(formula, setting, values[effort.steps / 2..effort.steps - 100]) > 20.0
          and every period in 1..=effort.max_period {
            not comes_back(
              formula.space(),
              values[values.size - 4 * effort.max_period..],
              period,
              0.0,
            )
          }
      }
  }
}

pub spec fn runs_away(formula: Formula, setting: F64, start: F64, effort: Effort) -> Bool {
  any values: List<F64> {
    is_orbit(formula, setting, start, values)
      and values.size < effort.steps
      and not (formula.next(setting, values.last() else start).abs() <= 1e12)
  }
}

pub fn follow(formula: Formula, setting: F64, start: F64, effort: Effort) -> Fate {
  claim match result {
    :settled(cycle) => settles_on(formula, setting, start, effort, cycle)
    :undecided(recorded) => wanders(formula, setting, start, effort, recorded)
    :runaway => runs_away(formula, setting, start, effort)
  }

  tail_size = 4 * effort.max_period
  var values = List<F64>(), x = start, checkpoint = min(max(tail_size, 256) * 2, effort.steps)
  loop {
    invariant is_orbit(formula, setting, start, values) and identical(x, values.last() else start)
    invariant 2 * tail_size <= checkpoint <= effort.steps and values.size <= checkpoint

    while values.size < checkpoint {
      x = formula.next(setting, x)
      if not (x.abs() <= escape_bound) { return :runaway }
      values.push(x)
    }

    if settled_cycle(formula, setting, values.last_items(tail_size), effort) is some(cycle) {
      return :settled(cycle)
    }

    if checkpoint == effort.steps { break }
    checkpoint = min(checkpoint * 2, effort.steps)
  }

  recorded = values[values.size / 2..values.size - lookahead]
  is_stuck = smallest_period(formula.space(), values.last_items(tail_size), 0.0) is some(period)
    and period <= effort.max_period
  manner: Manner = if is_stuck { :stuck } else { manner_of(formula, setting, recorded) }
  (low, high) = usual_extent(recorded)
  :undecided(Wandering { first: recorded[0], steps: recorded.size, low, high, manner })
}

// Returns the cycle that `tail` has settled on. Every period that's reported comes from here.
fn settled_cycle(formula: Formula, setting: F64, tail: [F64], effort: Effort) -> Cycle? {
  claim if result is some(cycle) {
    is_smallest_period(formula.space(), tail, cycle.points.size, effort.tolerance)
      and cycle.points.size <= effort.max_period
      and is_last_lap(formula.space(), cycle.points, tail, effort.tolerance)
  }

  // The tail is judged once, so the limit on the laps that are judged holds here too.
  claim settling.settled_lap.calls.size <= 1

  space = formula.space()
  period = try smallest_period(space, tail, effort.tolerance)
  tolerance = min(effort.tolerance, settling.loosest_tolerance)
  lap = try settling.settled_lap(formula, setting, tail, period, effort.max_period, tolerance)

  points = tail[tail.size - period..]
  if space is :line { return Cycle { points: copy points } }
  if wrap.slips_over(space, points) { return none }

  multiplier = formula.multiplier(setting, tail[tail.size - 1], lap)
  Cycle { points: points.map(x => wrap.snapped_to_zero(space, x, multiplier, tolerance)) }
}

fn manner_of(formula: Formula, setting: F64, values: [F64]) -> Manner {
  if is_growing(values) {
    :growing
  } else if log_magnification(formula, setting, values) > chaotic_log_magnification {
    :chaotic
  } else {
    :calm
  }
}

// Returns the logarithm of how much a tiny error grows along these values.
fn log_magnification(formula: Formula, setting: F64, values: [F64]) -> F64 {
  values.sum(x => formula.next_sloped(setting, x).slope.abs().ln())
}

// Whether all of the last quarter is further from 0 than any of the first.
fn is_growing(values: [F64]) -> Bool {
  quarter = values.size / 4
  var early_reach = 0.0
  for x in values.first_items(quarter) { early_reach = max(early_reach, x.abs()) }
  values.last_items(quarter).all(x => x.abs() > early_reach)
}

// Returns the lowest and highest values, but for spikes far outside the rest. Formulas such as
// tan(x) throw those, and a frame that held them would flatten the picture to a line.
fn usual_extent(values: [F64]) -> (F64, F64) {
  var sample = copy values.last_items(256)
  sample.sort_by(x => x)
  bottom = sample[sample.size / 20]
  top = sample[sample.size - 1 - sample.size / 20]
  reach = 2.0 * (top - bottom)

  var low = bottom, high = top
  for x in values {
    if bottom - reach <= x <= top + reach {
      low = min(low, x)
      high = max(high, x)
    }
  }

  (low, high)
}

// Judges whether values that repeat have settled. They may still be closing in, or may owe their
// period to rounding.
import ./formula { Formula }
import ./repetition { repeats }
import ./rounding
import ./space { Space }

// A looser tolerance than this merges nearby points, but doesn't excuse an orbit from settling.
// Just before a window opens, chaos pauses for thousands of steps in what a loose test takes for a
// cycle.
pub const loosest_tolerance = 1e-9

// A cycle is neutral if each lap takes less than this share off an error. Then an orbit could move
// by no more than `rounding.per_step`, and still be further off than `loosest_tolerance`.
const least_pull = 1e-6

// A neutral cycle is compared with a start that's this far away, which is enough to see it crawl.
// That start first gets some steps to land on a cycle of its own.
const neighbor_gap = 0.1
const neighbor_steps = 1000

// Every multiple of a lap repeats too, and only the first few can show anything new.
const most_laps_judged = 128

// Returns the number of steps in the lap that `tail` has settled on, given its smallest period.
// Points that are closer together than the tolerance make that lap longer than the period.
pub fn settled_lap(
  formula: Formula,
  setting: F64,
  tail: [F64],
  period: Int,
  max_period: Int,
  tolerance: F64,
) -> Int? {
  claim if result is some(lap) { period <= lap <= max_period }

  // Judging a lap reads the whole tail, so the number that are judged mustn't grow with it.
  claim has_stopped_closing_in.calls.size <= 128

  space = formula.space()
  var judged = 0
  for lap in period..=max_period {
    invariant has_stopped_closing_in.calls.size == judged and judged <= most_laps_judged

    if judged == most_laps_judged { break }
    if not repeats(space, tail, lap, tolerance) { continue }

    judged += 1
    if has_stopped_closing_in(formula, setting, tail, period, lap, tolerance) { return lap }

    // Longer laps would only go over the very same values.
    if repeats(space, tail, lap, 0.0) { break }
  }

  none
}

// Repeating within tolerance isn't enough. Just before a doubling, values close in on a fixed point
// from alternate sides so slowly that they pass for a cycle of two. If each lap multiplies the
// distance to the true cycle by m, then that distance is the change over a lap divided by 1 - m,
// and it's this that has to be well within tolerance.
fn has_stopped_closing_in(
  formula: Formula,
  setting: F64,
  tail: [F64],
  period: Int,
  lap: Int,
  tolerance: F64,
) -> Bool {
  // A start that lands exactly on a cycle that repels hasn't settled. Any nudge would dislodge it.
  x = tail[tail.size - 1]
  multiplier = formula.multiplier(setting, x, lap)
  if not (multiplier.abs() <= 1.0 + 1e-12) { return false }

  // Nothing pulls a neutral cycle back, so its rounding errors add up over the lap.
  is_neutral = 1.0 - multiplier < least_pull
  most_change = if is_neutral {
    rounding.per_step * F64(lap)
  } else {
    max(tolerance * (1.0 - multiplier) / 10.0, rounding.per_step)
  }

  space = formula.space()
  if not repeats(space, tail, lap, most_change) { return false }

  errors = rounding.lap_errors(formula, setting, tail.last_items(lap))
  if is_neutral {
    return has_repeating_neighbor(formula, setting, x, lap, errors[lap - 1])
  }

  // Rounding can hold an orbit away from its cycle for good. Points that are no further apart than
  // that may be one, so they can't be what makes the period longer.
  blurs = errors.map(error => error / (1.0 - multiplier))
  for shorter in 1..period {
    if repeats_within(space, tail, shorter, blurs) { return false }
  }

  true
}

// A neutral cycle has others beside it, as in r - x. An orbit that only crawls doesn't.
fn has_repeating_neighbor(formula: Formula, setting: F64, x: F64, lap: Int, error: F64) -> Bool {
  gap = neighbor_gap * max(x.abs(), 1.0)
  [x - gap, x + gap].any(start => {
    landed = formula.trip(setting, start, neighbor_steps).value
    again = formula.trip(setting, landed, lap)
    formula.space().is_close(again.value, landed, error) and (again.slope - 1.0).abs() < least_pull
  })
}

// Whether each of the last values is within its own blur of the one `period` steps before it.
fn repeats_within(space: Space, values: [F64], period: Int, blurs: [F64]) -> Bool {
  first = values.size - blurs.size
  for i, blur in blurs {
    if not space.is_close(values[first + i], values[first + i - period], blur) { return false }
  }

  true
}

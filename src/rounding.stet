// Estimates how far rounding can move the points of a cycle.
import ./formula { Formula }

// How far rounding may move a value in one step.
pub const per_step = 4.0 * F64.epsilon()

// Returns how far a whole lap's rounding can move this point of a cycle, as a tolerance.
pub fn lap_error(formula: Formula, setting: F64, x: F64, period: Int) -> F64 {
  var points: List<F64> = [x]
  for i in 1..period { points.push(formula.next(setting, points[i - 1])) }
  lap_errors(formula, setting, points)[0]
}

// Returns how far a whole lap's rounding can move each point of a cycle, as a tolerance.
pub fn lap_errors(formula: Formula, setting: F64, points: [F64]) -> List<F64> {
  // A point is rounded in proportion to its size. But if they're all small, that may be because
  // larger terms cancel, as in 1 - exp(r x).
  largest = points.map(x => x.abs()).max() else panic("a lap has a point")
  var errors = List<F64>(), error = 0.0

  // It takes a second lap for every point to have a whole one behind it.
  for x in points + points {
    size = if largest == 0.0 { 1.0 } else { x.abs() / min(largest, 1.0) }
    error += per_step * size
    errors.push(error / max(x.abs(), 1.0))
    error *= formula.next_sloped(setting, x).slope.abs()

    // A cycle only gets past a point that's infinitely steep by landing on it exactly.
    if not error.is_finite() { error = 0.0 }
  }

  errors.split_off(points.size)
}

// Deals with a cycle's points at the wrap, where a circle's top meets 0. A line has no wrap.
import ./rounding
import ./settling
import ./space { Space }

// A start may close in on the wrap until rounding carries it over. If the formula jumps there, it's
// thrown off and closes in again, which only looks like a long cycle.
pub fn slips_over(space: Space, points: [F64]) -> Bool {
  :circle(size) = space else return false
  near = points.filter(x => space.is_close(x, 0.0, 1e-12))
  near.any(x => x < size / 2.0) and near.any(x => x > size / 2.0)
}

// Returns 0 for a point that's at the wrap, which would otherwise be at the top of a picture or at
// the bottom, by the side that it came from. Rounding holds it further off if the cycle only pulls
// weakly.
pub fn snapped_to_zero(space: Space, x: F64, multiplier: F64, tolerance: F64) -> F64 {
  :circle(size) = space else return x
  if space.is_close(x, 0.0, tolerance) { return 0.0 }

  share = min(x.abs(), (size - x).abs()) / max(size, 1.0)
  is_held_off =
    share <= settling.loosest_tolerance and share * (1.0 - multiplier) <= 2.0 * rounding.per_step
  if is_held_off { 0.0 } else { x }
}

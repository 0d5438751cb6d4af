// Lets the search for doublings reach both ends of the range, where no column is, and a thin margin
// beyond them.
import ./branch { Branch, Direction, Ending }
import ./formula { Formula }
import ./span { Span }

// A doubling that's outside the range by up to this share of it is still listed.
const margin_share = 1e-9

// This allows for rounding too, since a very narrow range's share is less than floats can tell.
fn margin(range: Span) -> F64 {
  margin_share * range.size() + 4.0 * F64.epsilon() * max(range.low.abs(), range.high.abs())
}

pub fn with_margins(range: Span) -> Span {
  claim result.encloses(range)

  Span { low: range.low - margin(range), high: range.high + margin(range) }
}

// Each end is tried from both sides, since a cycle that doubles or vanishes there only attracts on
// one.
pub fn settings_to_try(range: Span) -> List<F64> {
  [range.low, range.high].flat_map(end => [end - margin(range), end + margin(range)])
}

// Follows a cycle from just outside the range to just inside. A stride to the nearest column could
// pass over a doubling there, if the rhythm halves again.
pub fn cross(
  formula: Formula,
  range: Span,
  searched: Span,
  start: Branch,
  direction: Direction,
) -> Ending? {
  claim if result is some(ending) { searched.holds(ending.last.setting) }

  if not (searched.low <= start.setting <= searched.high) { return none }

  across = start.setting + 2.0 * margin(range) * F64(direction.step)
  :ended(last) = start.advance(formula, across.clamp(searched.low, searched.high)) else return none
  Ending { last, direction }
}

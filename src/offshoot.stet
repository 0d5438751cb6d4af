// Solves for an offshoot, which is a cycle that grows out of another just past its ending. Unlike a
// nudge, this doesn't have to wait for anything to settle.
import ./branch { Branch, Ending, least_bias, least_separation, past_corner, solve }
import ./formula { Formula }

// A cycle attracts or repels briskly if each lap changes an error by this share.
const brisk_bias = 0.005

// Returns the old cycle at settings ever further past its ending, until it briskly attracts or
// repels. Those where it's too nearly neutral to tell are left out.
pub fn parents(formula: Formula, ending: Ending, scale: F64) -> List<Branch> {
  proved require scale > 0.0

  claim every parent in result {
    parent.period == ending.last.period and not ending.has_passed(parent.setting)
  }

  room = if bias(ending.last) > brisk_bias { past_corner * max(scale, 1.0) } else { 0.0 }
  var found = List<Branch>(), here = copy ending.last, gap = scale * F64.epsilon() / 4.0
  while gap < scale and (bias(here) <= brisk_bias or gap < room) {
    invariant gap >= 0.0

    gap *= 4.0
    next = solve(formula, ending.setting_beyond(gap), here.x, ending.last.period) else continue
    if not next.continues(formula, here, slack: branch.most_multiplier_change) { continue }
    here = next
    if bias(here) > least_bias { found.push(here) }
  }

  found
}

// Returns how far a cycle is from neutral, whether it attracts or repels.
fn bias(cycle: Branch) -> F64 { (cycle.multiplier.abs() - 1.0).abs() }

// Returns the cycle of `period` steps that's next to `parent`, where an error stops growing.
pub fn beside(formula: Formula, parent: Branch, period: Int) -> Branch? {
  claim if result is some(found) {
    found.period == period and found.attracts() and identical(found.setting, parent.setting)
  }

  [1.0, -1.0]
    .filter_map(side => on_side(formula, parent, period, side))
    .min_by(found => formula.space().offset(parent.x, found.x).abs())
}

fn on_side(formula: Formula, parent: Branch, period: Int, side: F64) -> Branch? {
  space = formula.space()
  size = max(parent.x.abs(), 1.0)
  var error = least_separation * size
  while error < size {
    error *= 2.0
    start = space.moved(parent.x, side * error)
    lap = formula.trip(parent.setting, start, period)

    // A lap that's this steep could throw an error anywhere.
    if not (lap.slope > -1.0) { return none }
    if lap.slope >= 1.0 or side * space.offset(parent.x, lap.value) > error { continue }

    found = try solve(formula, parent.setting, start, period)
    is_on_the_way = least_separation * size < side * space.offset(parent.x, found.x) <= error
    return if is_on_the_way and found.attracts() { found } else { none }
  }

  none
}

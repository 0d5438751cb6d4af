// Finds the cycle that takes over just beyond where another ends. How far to look is measured by
// `scale`, which is the size of the settings around there.
import ./branch { Branch, Ending }
import ./formula { Formula }
import ./nudge
import ./offshoot

// Returns the cycle of twice the period that takes over, if one does. There are two searches:
// - A nudge finds whatever repetition settles on, even far from the old cycle. But it's tried some
//   way past the ending, and the new cycle may be gone by then.
// - An offshoot is solved for, so it's found however soon it's gone. But it has to be right beside
//   the old cycle.
pub fn doubled(formula: Formula, ending: Ending, scale: F64) -> Branch? {
  proved require scale > 0.0

  claim if result is some(child) { ending.may_double_into(child) }

  nudge.child(formula, ending, scale) else short_lived_child(formula, ending, scale)
}

// Looks for an offshoot of twice the period, ever nearer to the ending.
fn short_lived_child(formula: Formula, ending: Ending, scale: F64) -> Branch? {
  proved require scale > 0.0

  claim if result is some(child) { ending.may_double_into(child) }

  space = formula.space()
  for parent in reverse offshoot.parents(formula, ending, scale) {
    if parent.multiplier > -1.0 { continue }
    child = offshoot.beside(formula, parent, 2 * parent.period) else continue

    // A cycle that has grown out of its parent visits each side of it in turn.
    across = formula.trip(child.setting, child.x, parent.period).value
    if space.offset(parent.x, child.x) * space.offset(parent.x, across) < 0.0 { return child }
  }

  none
}

// Returns a cycle of the same period that carries on, such as one of the mirrored pair that the old
// one splits into. It's the search of `short_lived_child`, for a cycle that hasn't passed -1.
pub fn carried_on(formula: Formula, ending: Ending, scale: F64) -> Branch? {
  proved require scale > 0.0

  claim if result is some(heir) {
    heir.period == ending.last.period and not ending.has_passed(heir.setting)
  }

  parents = offshoot.parents(formula, ending, scale)
  if parents.any(parent => parent.multiplier < -1.0) { return none }
  for parent in reverse parents {
    if parent.attracts() { return parent }
    if offshoot.beside(formula, parent, parent.period) is some(heir) { return heir }
  }

  none
}

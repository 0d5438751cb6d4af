// Finds the cycles that the search for doublings sets out from.
import parallel
import ./branch { Branch }
import ./formula { Formula }
import ./orbit { Wandering }
import ./range_ends
import ./sweep { Column, Study, Sweep }

// Trying every period in turn takes time that grows with the square of this.
const longest_awaited_period = 1024

// A cycle is slow to draw a start in if each lap leaves more than this share of an error.
const slow_multiplier = 0.99

// Returns the columns' cycles. One may double before the first column or after the last, so the
// range's ends are tried too.
pub fn branches(study: Study, sweep: Sweep) -> List<Branch> {
  settings = range_ends.settings_to_try(sweep.settings)
  ends = parallel.map(settings, setting => study.column(setting))

  var starts = sweep.columns.flat_map(column => settled_branches(study.formula, column))
  for column in ends { starts.extend(settled_branches(study.formula, column)) }

  outermost = sweep.columns.first_items(1) + sweep.columns.last_items(1) + ends
  starts + parallel.map(outermost, column => awaited_branches(study, column)).flat_map(each => each)
}

fn settled_branches(formula: Formula, column: Column) -> List<Branch> {
  column.cycles
    .filter_map(cycle => branch.solve(formula, column.setting, cycle.points[0], cycle.period()))
    .filter(found => found.attracts())
}

// Returns the cycles that a column is still settling on. In a narrow sweep around a doubling, no
// column settles in time, so this is tried at the sweep's two ends.
fn awaited_branches(study: Study, column: Column) -> List<Branch> {
  var slow = List<Wandering>()
  for waiting in column.undecided {
    // Rounding may have brought a slow start to a halt.
    if waiting.manner is :calm | :stuck and not slow.any(known => are_alike(known, waiting)) {
      slow.push(waiting)
    }
  }

  slow.filter_map(waiting => awaited_branch(study, column.setting, waiting))
}

// Starts that reach just as low and as high are on their way to the same cycle.
fn are_alike(a: Wandering, b: Wandering) -> Bool {
  (a.low - b.low).abs() + (a.high - b.high).abs() <= 1e-3 * (a.high - a.low)
}

fn awaited_branch(study: Study, setting: F64, waiting: Wandering) -> Branch? {
  // Newton's method may jump to some other cycle. The one that's awaited is likely to be slow.
  var brisk: Branch? = none
  for period in 1..=min(study.effort.max_period, longest_awaited_period) {
    found = branch.solve(study.formula, setting, waiting.first, period) else continue
    if not (found.attracts() or found.is_about_to_double()) { continue }
    if found.multiplier.abs() > slow_multiplier { return found }
    brisk = brisk else found
  }

  brisk
}

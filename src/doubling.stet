// Finds the doubling points of the cycles in a sweep. The columns only say where to start looking,
// so a point is exact, and the doublings that crowd into a single column are found too.
import parallel
import ./branch { Branch, Direction, Ending }
import ./cascade { Cascade, Doubling }
import ./formula { Formula }
import ./orbit { Effort, Wandering }
import ./settling
import ./space { Space }
import ./span { Span }
import ./successor
import ./sweep { Column, Study, Sweep }

// Trying every period in turn takes time that grows with the square of this.
const longest_awaited_period = 1024

// A cycle is slow to draw a start in if each lap leaves more than this share of an error.
const slow_multiplier = 0.99

// A doubling that's outside the range by up to this share of it is still listed.
const end_share = 1e-9

// Rounding could stop and restart a nearly neutral cycle forever.
const most_splits = 100

// Returns the cascades in order of their first period, and then of their first setting.
pub fn cascades(study: Study, shown: Sweep) -> List<Cascade> {
  claim every cascade in result {
    not cascade.doublings.is_empty() and cascade.is_sound(shown.settings, study.effort.max_period)
  }

  // A loose tolerance merges points and cycles, and only the true ones can be followed.
  tolerance = min(study.effort.tolerance, settling.loosest_tolerance)
  exact = Study { ..study, effort: Effort { ..study.effort, tolerance } }
  sweep = if tolerance == study.effort.tolerance {
    shown
  } else {
    exact.sweep(shown.settings, shown.columns.size)
  }

  formula = study.formula
  searched = with_end_margins(shown.settings)
  var endings = parallel
    .map(starting_branches(exact, sweep), start => endings_near(formula, sweep, searched, start))
    .flat_map(near => near)
  endings.sort_by(ending => (ending.last.period, ending.last.setting))

  // Mirrored cycles double together, and a cascade's later cycles are seen in columns of their own.
  var found = List<Cascade>()
  for ending in endings {
    invariant every cascade in found {
      not cascade.doublings.is_empty() and cascade.is_sound(searched, study.effort.max_period)
    }

    if found.any(cascade => cascade.includes(ending)) { continue }
    cascade = cascade_from(formula, sweep, searched, ending, study.effort.max_period)
    if not cascade.doublings.is_empty() { found.push(cascade) }
  }

  found.map(cascade => cascade.own_part(found).moved_into(shown.settings))
}

// This allows for rounding too, since a very narrow range's share is less than floats can tell.
fn end_margin(range: Span) -> F64 {
  end_share * range.size() + 4.0 * F64.epsilon() * max(range.low.abs(), range.high.abs())
}

fn with_end_margins(range: Span) -> Span {
  claim result.encloses(range)

  Span { low: range.low - end_margin(range), high: range.high + end_margin(range) }
}

// A cycle may double before the first column or after the last, so each end of the range is tried
// too. It's tried from both sides, since a cycle that doubles or vanishes there only attracts on
// one.
fn starting_branches(study: Study, sweep: Sweep) -> List<Branch> {
  margin = end_margin(sweep.settings)
  settings = [sweep.settings.low, sweep.settings.high].flat_map(end => [end - margin, end + margin])
  ends = parallel.map(settings, setting => study.column(setting))

  var starts = sweep.columns.flat_map(column => settled_branches(study.formula, column))
  for column in ends { starts.extend(settled_branches(study.formula, column)) }

  outermost = sweep.columns.first_items(1) + sweep.columns.last_items(1) + ends
  starts + parallel.map(outermost, column => awaited_branches(study, column)).flat_map(each => each)
}

fn settled_branches(formula: Formula, column: Column) -> List<Branch> {
  column.cycles
    .filter_map(cycle => branch.solve(formula, column.setting, cycle.points[0], cycle.period()))
    .filter(found => found.attracts())
}

// Returns the cycles that a column is still settling on. In a narrow sweep around a doubling, no
// column settles in time, so this is tried at the sweep's two ends.
fn awaited_branches(study: Study, column: Column) -> List<Branch> {
  var slow = List<Wandering>()
  for waiting in column.undecided {
    // Rounding may have brought a slow start to a halt.
    if waiting.manner is :calm | :stuck and not slow.any(known => are_alike(known, waiting)) {
      slow.push(waiting)
    }
  }

  slow.filter_map(waiting => awaited_branch(study, column.setting, waiting))
}

// Starts that reach just as low and as high are on their way to the same cycle.
fn are_alike(a: Wandering, b: Wandering) -> Bool {
  (a.low - b.low).abs() + (a.high - b.high).abs() <= 1e-3 * (a.high - a.low)
}

fn awaited_branch(study: Study, setting: F64, waiting: Wandering) -> Branch? {
  // Newton's method may jump to some other cycle. The one that's awaited is likely to be slow.
  var brisk: Branch? = none
  for period in 1..=min(study.effort.max_period, longest_awaited_period) {
    found = branch.solve(study.formula, setting, waiting.first, period) else continue
    if not (found.attracts() or found.is_about_to_double()) { continue }
    if found.multiplier.abs() > slow_multiplier { return found }
    brisk = brisk else found
  }

  brisk
}

// Follows a cycle both ways, until it ends or another column takes it over.
fn endings_near(formula: Formula, sweep: Sweep, searched: Span, start: Branch) -> List<Ending> {
  proved require searched.encloses(sweep.settings)

  claim every ending in result { searched.holds(ending.last.setting) }

  if not (sweep.settings.low <= start.setting <= sweep.settings.high) {
    return Direction.all.filter_map(
      direction => cross_end(formula, sweep.settings, searched, start, direction)
    )
  }

  // A cycle that's just about to double is followed from outside, and mustn't be listed twice.
  if not start.attracts() { return [] }
  Direction.all.filter_map(direction => {
    follow(formula, sweep, searched, start, direction, (column, here) => {
      has_settled_on(formula.space(), column, here)
    })
  })
}

// Follows a cycle from just outside the range to just inside. A stride to the nearest column could
// pass over a doubling there, if the rhythm halves again.
fn cross_end(
  formula: Formula,
  range: Span,
  searched: Span,
  start: Branch,
  direction: Direction,
) -> Ending? {
  claim if result is some(ending) { searched.holds(ending.last.setting) }

  if not (searched.low <= start.setting <= searched.high) { return none }

  across = start.setting + 2.0 * end_margin(range) * F64(direction.step)
  :ended(last) = start.advance(formula, across.clamp(searched.low, searched.high)) else return none
  Ending { last, direction }
}

fn has_settled_on(space: Space, column: Column, here: Branch) -> Bool {
  column.cycles.any(cycle => {
    cycle.period() == here.period and cycle.points.any(point => space.is_close(point, here.x, 1e-8))
  })
}

// Returns the size of the settings around this one.
fn scale_at(setting: F64, range: Span) -> F64 {
  claim if setting.abs() <= 1e15 { result > 0.0 }

  max(setting.abs(), range.size())
}

// Follows a cycle as `walk` does, and then each one of the same period that carries on from it.
fn follow(
  formula: Formula,
  sweep: Sweep,
  searched: Span,
  start: Branch,
  direction: Direction,
  may_stop: fn(Column, Branch) -> Bool,
) -> Ending? {
  proved require searched.encloses(sweep.settings)

  claim if result is some(ending) {
    ending.last.period == start.period
      and searched.holds(ending.last.setting)
      and direction.leads(start.setting, ending.last.setting)
  }

  var ending = try walk(formula, sweep, searched, start, direction, may_stop)
  for _ in 0..most_splits {
    scale = scale_at(ending.last.setting, sweep.settings)
    heir = successor.carried_on(formula, ending, scale) else break
    ending = try walk(formula, sweep, searched, heir, direction, may_stop)
  }

  ending
}

// Follows a cycle from column to column. It's none if the cycle outlasts the `searched` settings,
// or reaches a column at which it has halved or `may_stop`.
fn walk(
  formula: Formula,
  sweep: Sweep,
  searched: Span,
  start: Branch,
  direction: Direction,
  may_stop: fn(Column, Branch) -> Bool,
) -> Ending? {
  proved require searched.encloses(sweep.settings)

  claim if result is some(ending) {
    ending.last.period == start.period
      and searched.holds(ending.last.setting)
      and direction.leads(start.setting, ending.last.setting)
  }

  if not (searched.low <= start.setting <= searched.high) { return none }

  var here = copy start
  var index = match direction {
    :rising => sweep.columns.partition_point(column => column.setting <= start.setting)
    :falling => sweep.columns.partition_point(column => column.setting < start.setting) - 1
  }

  edge = if direction == :rising { searched.high } else { searched.low }
  loop {
    invariant here.period == start.period and searched.holds(here.setting)
    invariant if sweep.columns.get(index) is some(ahead) {
      direction.leads(here.setting, ahead.setting)
    }

    next = sweep.columns.get(index)
    match here.advance(formula, next?.setting else edge) {
      :ended(last) => return Ending { last, direction }
      :arrived(arrival) => here = arrival
    }

    if next is none and here.is_about_to_double() { return Ending { last: here, direction } }
    if may_stop(try next, here) or here.has_halved(formula) { return none }
    index += direction.step
  }
}

fn cascade_from(
  formula: Formula,
  sweep: Sweep,
  searched: Span,
  first: Ending,
  max_period: Int,
) -> Cascade {
  proved require searched.encloses(sweep.settings), searched.holds(first.last.setting)

  claim result.is_sound(searched, max_period)

  direction = first.direction
  var doublings = List<Doubling>(), last = copy first.last
  while last.period <= max_period / 2 {
    invariant searched.holds(last.setting)
    invariant if doublings.last() is some(latest) {
      last.period == 2 * latest.period and direction.leads(latest.setting, last.setting)
    }

    scale = scale_at(last.setting, sweep.settings)
    child = successor.doubled(formula, Ending { last, direction }, scale) else break
    doublings.push(Doubling { setting: last.setting, period: last.period })
    ending = follow(formula, sweep, searched, child, direction, (_, _) => false) else break
    last = ending.last
  }

  Cascade { direction, doublings }
}

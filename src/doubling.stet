// Finds the doubling points of the cycles in a sweep. The columns only say where to start looking,
// so a point is exact, and the doublings that crowd into a single column are found too.
import parallel
import ./branch { Branch, Direction, Ending }
import ./cascade { Cascade, Doubling }
import ./formula { Formula }
import ./orbit { Effort }
import ./range_ends
import ./seeds
import ./settling
import ./space { Space }
import ./span { Span }
import ./successor
import ./sweep { Column, Study, Sweep }

// Rounding could stop and restart a nearly neutral cycle forever.
const most_splits = 100

// Returns the cascades in order of their first period, and then of their first setting.
pub fn cascades(study: Study, shown: Sweep) -> List<Cascade> {
  claim every cascade in result {
    not cascade.doublings.is_empty() and cascade.is_sound(shown.settings, study.effort.max_period)
  }

  // A loose tolerance merges points and cycles, and only the true ones can be followed.
  tolerance = min(study.effort.tolerance, settling.loosest_tolerance)
  exact = Study { ..study, effort: Effort { ..study.effort, tolerance } }
  sweep = if tolerance == study.effort.tolerance {
    shown
  } else {
    exact.sweep(shown.settings, shown.columns.size)
  }

  formula = study.formula
  searched = range_ends.with_margins(shown.settings)
  var endings = parallel
    .map(seeds.branches(exact, sweep), start => endings_near(formula, sweep, searched, start))
    .flat_map(near => near)
  endings.sort_by(ending => (ending.last.period, ending.last.setting))

  // Mirrored cycles double together, and a cascade's later cycles are seen in columns of their own.
  var found = List<Cascade>()
  for ending in endings {
    invariant every cascade in found {
      not cascade.doublings.is_empty() and cascade.is_sound(searched, study.effort.max_period)
    }

    if found.any(cascade => cascade.includes(ending)) { continue }
    cascade = cascade_from(formula, sweep, searched, ending, study.effort.max_period)
    if not cascade.doublings.is_empty() { found.push(cascade) }
  }

  found.map(cascade => cascade.own_part(found).moved_into(shown.settings))
}

// Follows a cycle both ways, until it ends or another column takes it over.
fn endings_near(formula: Formula, sweep: Sweep, searched: Span, start: Branch) -> List<Ending> {
  proved require searched.encloses(sweep.settings)

  claim every ending in result { searched.holds(ending.last.setting) }

  if not (sweep.settings.low <= start.setting <= sweep.settings.high) {
    return Direction.all.filter_map(
      direction => range_ends.cross(formula, sweep.settings, searched, start, direction)
    )
  }

  // A cycle that's just about to double is followed from outside, and mustn't be listed twice.
  if not start.attracts() { return [] }
  Direction.all.filter_map(direction => {
    follow(formula, sweep, searched, start, direction, (column, here) => {
      has_settled_on(formula.space(), column, here)
    })
  })
}

fn has_settled_on(space: Space, column: Column, here: Branch) -> Bool {
  column.cycles.any(cycle => {
    cycle.period() == here.period and cycle.points.any(point => space.is_close(point, here.x, 1e-8))
  })
}

// Returns the size of the settings around this one.
fn scale_at(setting: F64, range: Span) -> F64 {
  claim if setting.abs() <= 1e15 { result > 0.0 }

  max(setting.abs(), range.size())
}

// Follows a cycle as `walk` does, and then each one of the same period that carries on from it.
fn follow(
  formula: Formula,
  sweep: Sweep,
  searched: Span,
  start: Branch,
  direction: Direction,
  may_stop: fn(Column, Branch) -> Bool,
) -> Ending? {
  proved require searched.encloses(sweep.settings)

  claim if result is some(ending) {
    ending.last.period == start.period
      and searched.holds(ending.last.setting)
      and direction.leads(start.setting, ending.last.setting)
  }

  var ending = try walk(formula, sweep, searched, start, direction, may_stop)
  for _ in 0..most_splits {
    scale = scale_at(ending.last.setting, sweep.settings)
    heir = successor.carried_on(formula, ending, scale) else break
    ending = try walk(formula, sweep, searched, heir, direction, may_stop)
  }

  ending
}

// Follows a cycle from column to column. It's none if the cycle outlasts the `searched` settings,
// or reaches a column at which it has halved or `may_stop`.
fn walk(
  formula: Formula,
  sweep: Sweep,
  searched: Span,
  start: Branch,
  direction: Direction,
  may_stop: fn(Column, Branch) -> Bool,
) -> Ending? {
  proved require searched.encloses(sweep.settings)

  claim if result is some(ending) {
    ending.last.period == start.period
      and searched.holds(ending.last.setting)
      and direction.leads(start.setting, ending.last.setting)
  }

  if not (searched.low <= start.setting <= searched.high) { return none }

  var here = copy start
  var index = match direction {
    :rising => sweep.columns.partition_point(column => column.setting <= start.setting)
    :falling => sweep.columns.partition_point(column => column.setting < start.setting) - 1
  }

  edge = if direction == :rising { searched.high } else { searched.low }
  loop {
    invariant here.period == start.period and searched.holds(here.setting)
    invariant if sweep.columns.get(index) is some(ahead) {
      direction.leads(here.setting, ahead.setting)
    }

    next = sweep.columns.get(index)
    match here.advance(formula, next?.setting else edge) {
      :ended(last) => return Ending { last, direction }
      :arrived(arrival) => here = arrival
    }

    if next is none and here.is_about_to_double() { return Ending { last: here, direction } }
    if may_stop(try next, here) or here.has_halved(formula) { return none }
    index += direction.step
  }
}

fn cascade_from(
  formula: Formula,
  sweep: Sweep,
  searched: Span,
  first: Ending,
  max_period: Int,
) -> Cascade {
  proved require searched.encloses(sweep.settings), searched.holds(first.last.setting)

  claim result.is_sound(searched, max_period)

  direction = first.direction
  var doublings = List<Doubling>(), last = copy first.last
  while last.period <= max_period / 2 {
    invariant searched.holds(last.setting)
    invariant if doublings.last() is some(latest) {
      last.period == 2 * latest.period and direction.leads(latest.setting, last.setting)
    }

    scale = scale_at(last.setting, sweep.settings)
    child = successor.doubled(formula, Ending { last, direction }, scale) else break
    doublings.push(Doubling { setting: last.setting, period: last.period })
    ending = follow(formula, sweep, searched, child, direction, (_, _) => false) else break
    last = ending.last
  }

  Cascade { direction, doublings }
}

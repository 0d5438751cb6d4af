// Follows a cycle across a sweep's columns, to find where it ends.
import ./branch { Branch, Direction, Ending }
import ./formula { Formula }
import ./range_ends
import ./space { Space }
import ./span { Span }
import ./successor
import ./sweep { Column, Sweep }

// Rounding could stop and restart a nearly neutral cycle forever.
const most_splits = 100

// `searched` is the sweep's range, with a margin at each end.
pub type Tracker { formula: read Formula, sweep: read Sweep, pub readonly searched: Span }
  claim @searched.encloses(@sweep.settings)

// What to do at a column that has settled on the cycle that's being followed. That column's cycle
// is a seed too, so the rest of the way can be handed over to it.
pub type AtSeed = hand_over | keep_going

pub fn Tracker.new(formula: Formula, sweep: Sweep) -> Tracker {
  Tracker { formula, sweep, searched: range_ends.with_margins(sweep.settings) }
}

// The ending has the start's period, and is further that way, within the searched settings.
pub spec fn Tracker.may_reach(self, start: Branch, direction: Direction, ending: Ending) -> Bool {
  ending.direction == direction
    and ending.last.period == start.period
    and @searched.holds(ending.last.setting)
    and direction.leads(start.setting, ending.last.setting)
}

// Follows a seed both ways, until it ends or another column takes it over.
pub fn Tracker.endings_near(self, seed: Branch) -> List<Ending> {
  claim every ending in result { @searched.holds(ending.last.setting) }

  range = @sweep.settings
  if not (range.low <= seed.setting <= range.high) {
    return Direction.all.filter_map(
      direction => range_ends.cross(@formula, range, @searched, seed, direction)
    )
  }

  // A cycle that's just about to double is followed from outside, and mustn't be listed twice.
  if not seed.attracts() { return [] }
  Direction.all.filter_map(direction => @end_of_period(seed, direction, :hand_over))
}

// Follows a cycle to its end, and then each one of the same period that carries on from it.
pub fn Tracker.end_of_period(
  self,
  start: Branch,
  direction: Direction,
  at_seed: AtSeed,
) -> Ending? {
  claim if result is some(ending) { @may_reach(start, direction, ending) }

  var ending = try @end_of_cycle(start, direction, at_seed)
  for _ in 0..most_splits {
    heir = successor.carried_on(@formula, ending, @scale_at(ending.last.setting)) else break
    ending = try @end_of_cycle(heir, direction, at_seed)
  }

  ending
}

// Follows one cycle from column to column. It's none if the cycle halves, is handed over, or
// outlasts the searched settings.
fn Tracker.end_of_cycle(self, start: Branch, direction: Direction, at_seed: AtSeed) -> Ending? {
  claim if result is some(ending) { @may_reach(start, direction, ending) }

  if not (@searched.low <= start.setting <= @searched.high) { return none }

  columns = @sweep.columns
  var here = copy start
  var index = match direction {
    :rising => columns.partition_point(column => column.setting <= start.setting)
    :falling => columns.partition_point(column => column.setting < start.setting) - 1
  }

  loop {
    invariant here.period == start.period and @searched.holds(here.setting)
    invariant if columns.get(index) is some(ahead) { direction.leads(here.setting, ahead.setting) }

    column = columns.get(index) else return @end_past_columns(here, direction)
    match here.advance(@formula, column.setting) {
      :ended(last) => return Ending { last, direction }
      :arrived(arrival) => here = arrival
    }

    if at_seed == :hand_over and has_settled_on(@formula.space(), column, here) { return none }
    if here.has_halved(@formula) { return none }
    index += direction.step
  }
}

// Follows a cycle that has no column left ahead of it to the edge of the searched settings.
fn Tracker.end_past_columns(self, start: Branch, direction: Direction) -> Ending? {
  proved require @searched.holds(start.setting)

  claim if result is some(ending) { @may_reach(start, direction, ending) }

  edge = if direction == :rising { @searched.high } else { @searched.low }
  match start.advance(@formula, edge) {
    :ended(last) => Ending { last, direction }
    :arrived(last) => if last.is_about_to_double() { Ending { last, direction } } else { none }
  }
}

fn has_settled_on(space: Space, column: Column, here: Branch) -> Bool {
  column.cycles.any(cycle => {
    cycle.period() == here.period and cycle.points.any(point => space.is_close(point, here.x, 1e-8))
  })
}

// Returns the cycle of twice the period that takes over at this ending, if one does.
pub fn Tracker.doubled(self, ending: Ending) -> Branch? {
  proved require @searched.holds(ending.last.setting)

  claim if result is some(child) { ending.may_double_into(child) }

  successor.doubled(@formula, ending, @scale_at(ending.last.setting))
}

// Returns the size of the settings around this one.
fn Tracker.scale_at(self, setting: F64) -> F64 {
  claim if setting.abs() <= 1e15 { result > 0.0 }

  max(setting.abs(), @sweep.settings.size())
}

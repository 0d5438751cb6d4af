// Tries several starts at each setting, and gathers what becomes of them into columns.
import parallel
import ./formula { Formula }
import ./orbit { Cycle, Effort, Fate, Wandering, are_same_cycle, runs_away, settles_on, wanders }
import ./space { Space }
import ./span { Span }

// Half are negative, so that a symmetric formula always shows both of two mirrored cycles. None is
// a round number, which could land exactly on a cycle that repels.
pub const usual_starts: List<F64> =
  [0.0713, 0.2371, 0.4139, 0.6247, 0.8719, 1.7393].flat_map(start => [start, -start])

// A long cycle magnifies rounding errors, so two laps of it can differ by more than a fine
// tolerance.
const least_cycle_gap = 1e-9

// Everything that decides a column, apart from its setting.
pub data Study { formula: Formula, starts: List<F64> = usual_starts, effort: Effort = Effort {} }

// `cycles` holds each different cycle once, and the other fields account for the other starts.
pub data Column {
  setting: F64,
  cycles: List<Cycle> = [],
  undecided: List<Wandering> = [],
  runaways: Int = 0,
}

// Only `Study.sweep` makes one, so its claims hold for every sweep that's drawn or saved.
pub type Sweep { pub readonly settings: Span, pub readonly columns: List<Column> }
  claim every column in @columns { @settings.holds(column.setting) }
  claim every i in 1..@columns.size { @columns[i - 1].setting <= @columns[i].setting }

// All that the column holds comes from the study's starts at its setting, and it leaves none out.
pub spec fn Study.explains(self, column: Column) -> Bool {
  opaque
  @gives_cycles(column)
    and @gives_undecided(column)
    and every start in @starts { @accounts_for(column, start) }
}

spec fn Study.gives_cycles(self, column: Column) -> Bool {
  every cycle in column.cycles {
    any start in @starts { settles_on(@formula, column.setting, start, @effort, cycle) }
  }
}

spec fn Study.gives_undecided(self, column: Column) -> Bool {
  every recorded in column.undecided {
    any start in @starts { wanders(@formula, column.setting, start, @effort, recorded) }
  }
}

spec fn Study.accounts_for(self, column: Column, start: F64) -> Bool {
  is_undecided = any recorded in column.undecided {
    wanders(@formula, column.setting, start, @effort, recorded)
  }

  is_settled = any cycle: Cycle {
    settles_on(@formula, column.setting, start, @effort, cycle)
      and has_cycle(@formula.space(), column.cycles, cycle, max(@effort.tolerance, 1e-9))
  }

  is_settled or is_undecided or runs_away(@formula, column.setting, start, @effort)
}

pub fn Study.sweep(self, settings: Span, width: Size) -> Sweep {
  claim identical(result.settings, settings) and result.columns.size == width
  claim every i, column in result.columns {
    identical(column.setting, settings.center_of(i, width)) and @explains(column)
  }

  prove every i in 1..width {
    settings.center_of(i - 1, width) <= settings.center_of(i, width)
  } by {
    span.centers_rise(settings, i, width)
  }

  Sweep { settings, columns: parallel.filled_by(width, i => @column(settings.center_of(i, width))) }
}

pub fn Study.column(self, setting: F64) -> Column {
  claim identical(result.setting, setting) and @explains(result)

  fates = @starts.map(start => orbit.follow(@formula, setting, start, @effort))
  gather(setting, fates, @formula.space(), max(@effort.tolerance, least_cycle_gap))
}

fn gather(setting: F64, fates: [Fate], space: Space, tolerance: F64) -> Column {
  // No start's cycle is lost, and a start that hasn't settled is never hidden by one that has.
  claim every fate in fates {
    if fate is :settled(cycle) { has_cycle(space, result.cycles, cycle, tolerance) }
  }

  claim every fate in fates {
    if fate is :undecided(recorded) {
      any kept in result.undecided { identical(kept, recorded) }
    }
  }

  // Nothing is made up, and no cycle is there twice.
  claim every cycle in result.cycles {
    any fate in fates { fate is :settled(found) and identical(found, cycle) }
  }

  claim every kept in result.undecided {
    any fate in fates { fate is :undecided(recorded) and identical(recorded, kept) }
  }

  claim every i, cycle in result.cycles {
    every earlier in result.cycles[..i] {
      not are_same_cycle(space, earlier.points, cycle.points, tolerance)
    }
  }

  claim result.undecided.size == fates.count(fate => fate is :undecided(_))
  claim result.runaways == fates.count(fate => fate is :runaway)

  var column = Column { setting }
  for fate in fates {
    match fate {
      :settled(cycle) => if not column.cycles.any(
        known => known.is_same_as(cycle, space, tolerance)
      ) {
        column.cycles.push(cycle)
      }
      :undecided(wandering) => column.undecided.push(wandering)
      :runaway => column.runaways += 1
    }
  }

  column
}

spec fn has_cycle(space: Space, cycles: [Cycle], cycle: Cycle, tolerance: F64) -> Bool {
  any known in cycles {
    identical(known, cycle) or are_same_cycle(space, known.points, cycle.points, tolerance)
  }
}

pub fn Column.looks_chaotic(self) -> Bool { @undecided.any(orbit => orbit.manner == :chaotic) }

// Returns the undecided starts that more steps could tell more about.
pub fn Column.moving(self) -> List<Wandering> { @undecided.filter(orbit => orbit.manner != :stuck) }

pub fn Column.has_all_run_away(self) -> Bool { @cycles.is_empty() and @undecided.is_empty() }

pub spec fn periods_of(cycles: [Cycle]) -> [Int] { cycles.map(cycle => cycle.points.size).sorted() }

// Returns the period of each cycle, from the smallest.
pub fn Column.periods(self) -> List<Int> {
  claim result == periods_of(@cycles)

  @cycles.map(cycle => cycle.period()).sorted()
}

spec fn label_for(column: Column) -> [u8] {
  opaque
  periods = periods_of(column.cycles)
  undecided = column.undecided
  named = periods.map(period => "period " + signed_decimal(period))
  if undecided.is_empty() {
    return if periods.is_empty() { "runaway" } else { named.join(" + ") }
  }

  is_chaotic = any recorded in undecided { recorded.manner == :chaotic }
  (named + [if is_chaotic { "undecided (looks chaotic)" } else { "undecided" }]).join(" + ")
}

// Most formulas lose some starts, so a runaway is only named if nothing else is left.
pub fn Column.label(self) -> Text {
  claim result == label_for(self)

  // What hasn't settled is always called undecided, and never given a period.
  claim if not @undecided.is_empty() { result.contains("undecided") }
  claim if @cycles.is_empty() { not result.contains("period") }

  if @has_all_run_away() { return "runaway" }

  var parts: List<Text> = @periods().map(period => "period {period}")
  if not @undecided.is_empty() {
    parts.push(if @looks_chaotic() { "undecided (looks chaotic)" } else { "undecided" })
  }

  parts.join(" + ")
}

// Returns the columns whose settings are from `low` to `high`.
pub fn Sweep.columns_in(self, low: F64, high: F64) -> [Column] {
  rest = @columns[@columns.partition_point(column => column.setting < low)..]
  rest[..rest.partition_point(column => column.setting <= high)]
}

const csv_heading = "setting,label,undecided_starts,runaway_starts\n"

spec fn line_for(column: Column) -> [u8] {
  opaque
  "{column.setting}," + label_for(column) + ",{column.undecided.size},{column.runaways}\n"
}

// Returns a CSV file with a line for each column.
pub fn Sweep.csv(self) -> Text {
  claim result == csv_heading + @columns.flat_map(column => line_for(column))

  var text: Text = csv_heading
  for column in @columns { text.add(column.csv_line()) }
  text
}

fn Column.csv_line(self) -> Text {
  claim result == line_for(self)

  "{@setting},{@label()},{@undecided.size},{@runaways}\n"
}

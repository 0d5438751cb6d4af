// Tries several starts at each setting, and gathers what becomes of them into columns.
import parallel
import ./formula { Formula }
import ./orbit { Cycle, Effort, Fate, Wandering }
import ./span { Span }

// Half are negative, so that a symmetric formula always shows both of two mirrored cycles. None is
// a round number, which could land exactly on a cycle that repels.
pub const usual_starts: List<F64> =
  [0.0713, 0.2371, 0.4139, 0.6247, 0.8719, 1.7393].flat_map(start => [start, -start])

// A long cycle magnifies rounding errors, so two laps of it can differ by more than a fine
// tolerance.
const least_cycle_gap = 1e-9

// Everything that decides a column, apart from its setting.
pub data Study { formula: Formula, starts: List<F64> = usual_starts, effort: Effort = Effort {} }

// `cycles` holds each different cycle once, and the other fields account for the other starts.
pub data Column {
  setting: F64,
  cycles: List<Cycle> = [],
  undecided: List<Wandering> = [],
  runaways: Int = 0,
}

pub data Sweep { settings: Span, columns: List<Column> }

pub fn Study.sweep(self, settings: Span, width: Size) -> Sweep {
  Sweep { settings, columns: parallel.filled_by(width, i => @column(settings.center_of(i, width))) }
}

pub fn Study.column(self, setting: F64) -> Column {
  fates = @starts.map(start => orbit.follow(@formula, setting, start, @effort))
  gather(setting, fates, max(@effort.tolerance, least_cycle_gap))
}

fn gather(setting: F64, fates: [Fate], tolerance: F64) -> Column {
  // No start's cycle is lost, and a start that hasn't settled is never hidden by one that has.
  claim every fate in fates {
    if fate is :settled(cycle) { has_cycle(result.cycles, cycle, tolerance) }
  }

  claim result.undecided.size == fates.count(fate => fate is :undecided(_))
  claim result.runaways == fates.count(fate => fate is :runaway)

  var column = Column { setting }
  for fate in fates {
    match fate {
      :settled(cycle) => if not column.cycles.any(known => known.is_same_as(cycle, tolerance)) {
        column.cycles.push(cycle)
      }
      :undecided(wandering) => column.undecided.push(wandering)
      :runaway => column.runaways += 1
    }
  }

  column
}

spec fn has_cycle(cycles: [Cycle], cycle: Cycle, tolerance: F64) -> Bool {
  any known in cycles {
    identical(known, cycle) or known.is_same_as(cycle, tolerance)
  }
}

pub fn Column.looks_chaotic(self) -> Bool { @undecided.any(orbit => orbit.manner == :chaotic) }

pub fn Column.has_all_run_away(self) -> Bool { @cycles.is_empty() and @undecided.is_empty() }

// Returns the period of each cycle, from the smallest.
pub fn Column.periods(self) -> List<Int> { @cycles.map(cycle => cycle.period()).sorted() }

// Most formulas lose some starts, so a runaway is only named if nothing else is left.
pub fn Column.label(self) -> Text {
  if @has_all_run_away() { return "runaway" }

  var parts: List<Text> = @periods().map(period => "period {period}")
  if not @undecided.is_empty() {
    parts.push(if @looks_chaotic() { "undecided (looks chaotic)" } else { "undecided" })
  }

  parts.join(" + ")
}

// Returns the columns whose settings are from `low` to `high`.
pub fn Sweep.columns_in(self, low: F64, high: F64) -> [Column] {
  rest = @columns[@columns.partition_point(column => column.setting < low)..]
  rest[..rest.partition_point(column => column.setting <= high)]
}

// Returns a CSV file with a line for each column.
pub fn Sweep.csv(self) -> Text {
  var text = "setting,label,undecided_starts,runaway_starts\n"
  for column in @columns {
    text.add("{column.setting},{column.label()},{column.undecided.size},{column.runaways}\n")
  }

  text
}

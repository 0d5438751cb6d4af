// What the formula does at one chosen setting, with its values in the order that they come.
import ./formula { Formula, value_after }
import ./orbit { Cycle, Wandering }
import ./sweep { Column, Study }

pub const fewest_steps = 64
const most_steps = 256

// The values that are drawn and played for one cycle, or with no period, for an undecided start.
pub data Voice { period: Int?, values: List<F64> }

// `laps` holds the column's cycles, each from its lowest value. Only `Beat.of` makes one, so its
// claims hold for every beat that's shown.
pub type Beat {
  pub readonly formula: Formula,
  pub readonly column: Column,
  pub readonly laps: List<Cycle>,
  pub readonly voices: List<Voice>,
}
  // No cycle is left out, and none is made up.
  claim @laps.size == @column.cycles.size
  claim every cycle in @column.cycles {
    any lap in @laps { is_from_lowest(lap.points, cycle.points) }
  }

  claim every lap in @laps {
    any cycle in @column.cycles { is_from_lowest(lap.points, cycle.points) }
  }

  claim every i in 1..@laps.size { may_precede(@laps[i - 1], @laps[i]) }

  // Each lap is a voice, in the same order, and an undecided start's comes last.
  claim @voices.size == @laps.size + if @column.undecided.is_empty() { 0 } else { 1 }
  claim every i, lap in @laps { is_repeat_of(@voices[i], lap.points) }
  claim if not @column.undecided.is_empty() {
    any i, recorded in @column.undecided {
      is_heard(@column.undecided, i)
        and is_record_of(@voices[@laps.size], @formula, @column.setting, recorded)
    }
  }

  claim every voice in @voices { voice.values.size == steps_for(@laps) }

// The lap visits just these points, in the same order, and begins at the lowest.
spec fn is_from_lowest(lap: [F64], points: [F64]) -> Bool {
  any first in 0..points.size {
    identical(lap, points[first..] + points[..first])
      and every point in points { points[first] <= point }
  }
}

spec fn may_precede(a: Cycle, b: Cycle) -> Bool {
  a.points.size < b.points.size or a.points.size == b.points.size and a.points[0] <= b.points[0]
}

spec fn is_repeat_of(voice: Voice, lap: [F64]) -> Bool {
  voice.period == lap.size
    and lap.size > 0
    and every step, value in voice.values { identical(value, lap[step % lap.size]) }
}

// This start is the first that looks chaotic, or the first of all if none does.
spec fn is_heard(undecided: [Wandering], chosen: Int) -> Bool {
  0 <= chosen < undecided.size
    and if undecided[chosen].manner == :chaotic {
      every earlier in undecided[..chosen] { earlier.manner != :chaotic }
    } else {
      chosen == 0 and every other in undecided { other.manner != :chaotic }
    }
}

spec fn is_record_of(voice: Voice, formula: Formula, setting: F64, recorded: Wandering) -> Bool {
  voice.period is none and every step, value in voice.values {
    identical(value, value_after(formula, setting, recorded.first, step))
  }
}

// The longest lap is the last.
spec fn steps_for(laps: [Cycle]) -> Int {
  longest = laps.last() else return 64
  if longest.points.size <= 32 { 64 } else { min(2 * longest.points.size, 256) }
}

pub fn at(study: Study, setting: F64) -> Beat {
  claim identical(result.formula, study.formula) and identical(result.column, study.column(setting))
  claim identical(result.column.setting, setting) and study.explains(result.column)

  Beat.of(study.formula, study.column(setting))
}

pub fn Beat.of(take formula: Formula, take column: Column) -> Beat {
  claim identical(result.formula, formula) and identical(result.column, column)

  laps = column.cycles.map(from_lowest).sorted_by(lap => (lap.period(), lap.points[0]))
  longest = laps.last()?.period() else 0
  steps = (2 * longest).clamp(fewest_steps, most_steps)

  var voices = laps.map(lap => repeated(lap, steps))
  if not column.undecided.is_empty() {
    heard = column.undecided.find_where(recorded => recorded.manner == :chaotic) else 0
    voices.push(replayed(formula, column.setting, column.undecided[heard], steps))
  }

  Beat { formula, column, laps, voices }
}

fn from_lowest(cycle: Cycle) -> Cycle {
  claim is_from_lowest(result.points, cycle.points)

  first = cycle.points.find_min_by(point => point) else panic("a cycle has a point")
  Cycle { points: cycle.points[first..] + cycle.points[..first] }
}

// The formula isn't applied again, since its values could drift from the ones that are printed.
fn repeated(lap: Cycle, steps: Size) -> Voice {
  claim is_repeat_of(result, lap.points) and result.values.size == steps

  Voice {
    period: lap.period(),
    values: List.filled_by(steps, step => lap.points[step % lap.period()]),
  }
}

// Even the fewest --steps record 400 values, so a voice never goes past them.
fn replayed(formula: Formula, setting: F64, recorded: Wandering, steps: Size) -> Voice {
  claim is_record_of(result, formula, setting, recorded) and result.values.size == steps

  var values = List<F64>(), x = recorded.first
  for step in 0..steps {
    invariant values.size == step
      and identical(x, value_after(formula, setting, recorded.first, step))

    values.push(x)
    x = formula.next(setting, x)
  }

  Voice { period: none, values }
}

// What the formula does at one chosen setting, with its values in the order that they come.
import ./orbit { Cycle }
import ./sweep { Column, Study }

// `laps` holds the column's cycles, each from its lowest value. Only `Beat.of` makes one, so its
// claims hold for every beat that's shown.
pub type Beat { pub readonly column: Column, pub readonly laps: List<Cycle> }
  // No cycle is left out, and none is made up.
  claim @laps.size == @column.cycles.size
  claim every cycle in @column.cycles {
    any lap in @laps { is_from_lowest(lap.points, cycle.points) }
  }

  claim every lap in @laps {
    any cycle in @column.cycles { is_from_lowest(lap.points, cycle.points) }
  }

  claim every i in 1..@laps.size { may_precede(@laps[i - 1], @laps[i]) }

// The lap visits just these points, in the same order, and begins at the lowest.
spec fn is_from_lowest(lap: [F64], points: [F64]) -> Bool {
  any first in 0..points.size {
    identical(lap, points[first..] + points[..first])
      and every point in points { points[first] <= point }
  }
}

spec fn may_precede(a: Cycle, b: Cycle) -> Bool {
  a.points.size < b.points.size or a.points.size == b.points.size and a.points[0] <= b.points[0]
}

pub fn at(study: Study, setting: F64) -> Beat {
  claim identical(result.column, study.column(setting))
  claim identical(result.column.setting, setting) and study.explains(result.column)

  Beat.of(study.column(setting))
}

pub fn Beat.of(take column: Column) -> Beat {
  claim identical(result.column, column)

  laps = column.cycles.map(from_lowest).sorted_by(lap => (lap.period(), lap.points[0]))
  Beat { column, laps }
}

fn from_lowest(cycle: Cycle) -> Cycle {
  claim is_from_lowest(result.points, cycle.points)

  first = cycle.points.find_min_by(point => point) else panic("a cycle has a point")
  Cycle { points: cycle.points[first..] + cycle.points[..first] }
}

// Works out where a sweep's values land in a frame: a dot for each point of a cycle, and shading
// for the orbits that didn't settle.
import parallel
import ./formula { Formula }
import ./orbit { Wandering }
import ./span { Span }
import ./sweep { Column, Sweep }

// Shade 0 is blank, and this one is the darkest.
pub const darkest_shade = 20

// `cycle` is 0 for a cycle that's alone at its setting, and counts from 1 where there are several.
// Cycles aren't shaded, so one that few starts reach shows as well as any other.
pub data Dot { value: F64, cycle: Int }

// `shades` has one for each row, from the bottom.
pub data Stripe { dots: List<Dot>, shades: List<u8> }

pub data Plot { view: Span, height: Int, stripes: List<Stripe> }

// Returns a view that holds every cycle and every orbit that stays put, with a little room.
pub fn fitted_view(sweep: Sweep) -> Span {
  var staying = List<F64>(), growing = List<F64>()
  for column in sweep.columns {
    for cycle in column.cycles { staying.extend(cycle.points) }
    for orbit in column.undecided {
      edit ends = if orbit.manner == :growing { growing } else { staying }
      ends.extend([orbit.low, orbit.high])
    }
  }

  view_around(if staying.is_empty() { growing } else { staying }, 0.03)
}

// Values that differ only by what's left of their settling are shown as the flat line that they
// are.
pub fn view_around(values: [F64], margin: F64) -> Span {
  low = values.min_by(value => value) else 0.0
  high = values.max_by(value => value) else 0.0
  scale = max(1.0, max(low.abs(), high.abs()))
  if high - low < 1e-9 * scale { return Span { low: low - scale, high: high + scale } }
  Span.around(low, high, margin)
}

pub fn draw(formula: Formula, sweep: Sweep, view: Span, height: Int) -> Plot {
  require height >= 1

  densities = parallel.map(sweep.columns, column => density(formula, column, view, height))
  typical = typical_density(densities)
  stripes = parallel.filled_by(sweep.columns.size, i => Stripe {
    dots: dots(sweep.columns[i], view),
    shades: densities[i].map(density => shade(F64(density) / typical)),
  })

  Plot { view, height, stripes }
}

fn dots(column: Column, view: Span) -> List<Dot> {
  // Every point of every cycle gets a dot if it's in view, and no dot is anywhere else.
  claim every cycle in column.cycles {
    every point in cycle.points {
      if view.low <= point <= view.high {
        any dot in result { dot.value == point }
      }
    }
  }

  claim every dot in result {
    view.low <= dot.value <= view.high
      and any cycle in column.cycles { cycle.points.has(dot.value) }
  }

  var found = List<Dot>()
  for cycle in column.cycles {
    // Ranking by height keeps a cycle's color from one column to the next.
    rank = column.cycles.count(other => other.mean() < cycle.mean())
    for point in cycle.points {
      if view.low <= point <= view.high {
        found.push(Dot { value: point, cycle: if column.cycles.size == 1 { 0 } else { rank + 1 } })
      }
    }
  }

  found
}

// Returns how often each row is visited, where 1 is as often as if the visits filled the view
// evenly.
fn density(formula: Formula, column: Column, view: Span, height: Int) -> List<F32> {
  var visits = List.filled(height, 0)
  for orbit in column.undecided {
    record_visits(formula, column.setting, orbit, view, edit visits)
  }

  total = column.undecided.sum(orbit => orbit.steps)
  visits.map(count => if count == 0 { 0.0 } else { F32(F64(count * height) / F64(total)) })
}

fn record_visits(formula: Formula, setting: F64, orbit: Wandering, view: Span, edit visits: [Int]) {
  var x = orbit.first
  for _ in 0..orbit.steps {
    if view.cell_of(x, visits.size) is some(row) { visits[row] += 1 }
    x = formula.next(setting, x)
  }
}

// Returns the density that gets a middling shade, which is the geometric mean of the visited
// pixels. The cap keeps thin lines dark in a picture that has nothing else.
fn typical_density(densities: [List<F32>]) -> F64 {
  var log_total = 0.0, visited = 0
  for rows in densities {
    for density in rows {
      if density > 0.0 {
        log_total += F64(density).ln()
        visited += 1
      }
    }
  }

  if visited == 0 { 1.0 } else { min((log_total / F64(visited)).exp(), 2.0) }
}

// The curve rises slowly, to keep detail in dense bands. Rounding up gives even one visit the
// lightest shade.
fn shade(relative_density: F64) -> u8 {
  darkness = relative_density / (relative_density + 1.7)
  u8((darkness * F64(darkest_shade)).ceil().to_int_clamped(0, darkest_shade))
}

// Works out where a sweep's values land in a frame: a dot for each point of a cycle, and shading
// for the orbits that didn't settle.
import parallel
import ./formula { Formula, value_after }
import ./orbit { Wandering }
import ./span { Span }
import ./sweep { Column, Sweep }

// Shade 0 is blank, and this one is the darkest.
pub const darkest_shade = 20

// `cycle` is 0 for a cycle that's alone at its setting, and counts from 1 where there are several.
// Cycles aren't shaded, so one that few starts reach shows as well as any other.
pub data Dot { value: F64, cycle: Int }

// `shades` has one for each row, from the bottom.
pub data Stripe { dots: List<Dot>, shades: List<u8> }

pub data Plot { view: Span, height: Int, stripes: List<Stripe> }

pub spec fn holds_cycles(view: Span, columns: [Column]) -> Bool {
  every column in columns {
    every cycle in column.cycles {
      every point in cycle.points { view.holds(point) }
    }
  }
}

// Returns a view that holds every cycle and every orbit that stays put, with a little room.
pub fn fitted_view(columns: [Column]) -> Span {
  claim holds_cycles(result, columns)

  var staying = List<F64>(), growing = List<F64>()
  for i, column in columns {
    invariant every value in staying { value.abs() <= 1e12 }
    invariant every done in columns[..i] {
      every cycle in done.cycles {
        every point in cycle.points { staying.has(point) }
      }
    }

    for cycle in column.cycles { staying.extend(cycle.points) }
    for orbit in column.undecided {
      edit ends = if orbit.manner == :growing { growing } else { staying }
      ends.extend([orbit.low, orbit.high])
    }
  }

  view_around(if staying.is_empty() { growing } else { staying }, 0.03)
}

// Values that differ only by what's left of their settling are shown as the flat line that they
// are.
pub fn view_around(values: [F64], margin: F64) -> Span {
  claim if 0.0 <= margin <= 1.0 and values.all(value => value.abs() <= 1e12) {
    every value in values { result.holds(value) }
  }

  low = values.min_by(value => value) else 0.0
  high = values.max_by(value => value) else 0.0
  scale = max(1.0, max(low.abs(), high.abs()))
  if high - low < 1e-9 * scale { return Span { low: low - scale, high: high + scale } }
  Span.around(low, high, margin)
}

// Every point of every cycle has a dot if it's in view, and no dot is anywhere else.
pub spec fn are_dots_of(dots: [Dot], column: Column, view: Span) -> Bool {
  (every cycle in column.cycles {
    every point in cycle.points {
      if view.holds(point) {
        any dot in dots { dot.value == point }
      }
    }
  })
    and every dot in dots {
      view.holds(dot.value) and any cycle in column.cycles { cycle.points.has(dot.value) }
    }
}

// One of the orbit's recorded values is in this row.
spec fn reaches(
  formula: Formula,
  setting: F64,
  orbit: Wandering,
  view: Span,
  row: Int,
  height: Int,
) -> Bool {
  any step in 0..orbit.steps {
    view.covers(row, height, value_after(formula, setting, orbit.first, step))
  }
}

spec fn is_visited(formula: Formula, column: Column, view: Span, row: Int, height: Int) -> Bool {
  opaque
  any orbit in column.undecided { reaches(formula, column.setting, orbit, view, row, height) }
}

// Each column has its dots, and is only shaded where a start that didn't run away has been.
pub spec fn Plot.shows(self, formula: Formula, columns: [Column]) -> Bool {
  opaque
  @stripes.size == columns.size and every i, stripe in @stripes {
    are_dots_of(stripe.dots, columns[i], @view)
      and stripe.shades.size == @height
      and every row, shade in stripe.shades {
        shade <= darkest_shade
          and if shade > 0 { is_visited(formula, columns[i], @view, row, @height) }
      }
  }
}

pub fn draw(formula: Formula, sweep: Sweep, view: Span, height: Int) -> Plot {
  require height >= 1

  claim identical(result.view, view) and result.height == height
  claim result.shows(formula, sweep.columns)

  densities = parallel.map(sweep.columns, column => density(formula, column, view, height))
  typical = typical_density(densities)
  stripes = parallel.filled_by(sweep.columns.size, i => Stripe {
    dots: dots(sweep.columns[i], view),
    shades: densities[i].map(density => shade(density, typical)),
  })

  Plot { view, height, stripes }
}

fn dots(column: Column, view: Span) -> List<Dot> {
  claim are_dots_of(result, column, view)

  var found = List<Dot>()
  for i, cycle in column.cycles {
    // Ranking by height keeps a cycle's color from one column to the next.
    lower = column.cycles.count(other => other.mean() < cycle.mean())
    rank = lower + column.cycles[..i].count(earlier => earlier.mean() == cycle.mean())
    for point in cycle.points {
      if view.low <= point <= view.high {
        found.push(Dot { value: point, cycle: if column.cycles.size == 1 { 0 } else { rank + 1 } })
      }
    }
  }

  found
}

// Returns how often each row is visited, where 1 is as often as if the visits filled the view
// evenly.
fn density(formula: Formula, column: Column, view: Span, height: Int) -> List<F32> {
  claim result.size == height
  claim every row, density in result {
    density == 0.0 or is_visited(formula, column, view, row, height)
  }

  var visits = List.filled(height, 0)
  for orbit in column.undecided {
    invariant visits.size == height and every row, count in visits {
      count == 0 or is_visited(formula, column, view, row, height)
    }

    record_visits(formula, column.setting, orbit, view, edit visits)
  }

  total = column.undecided.sum(orbit => orbit.steps)
  visits.map(count => if count == 0 { 0.0 } else { F32(F64(count * height) / F64(total)) })
}

fn record_visits(formula: Formula, setting: F64, orbit: Wandering, view: Span, edit visits: [Int]) {
  claim every row, count in visits {
    count == (old visits)[row] or reaches(formula, setting, orbit, view, row, visits.size)
  }

  var x = orbit.first
  for step in 0..orbit.steps {
    invariant identical(x, value_after(formula, setting, orbit.first, step))

    if view.cell_of(x, visits.size) is some(row) { visits[row] += 1 }
    x = formula.next(setting, x)
  }
}

// Returns the density that gets a middling shade, which is the geometric mean of the visited
// pixels. The cap keeps thin lines dark in a picture that has nothing else.
fn typical_density(densities: [List<F32>]) -> F64 {
  var log_total = 0.0, visited = 0
  for rows in densities {
    for density in rows {
      if density > 0.0 {
        log_total += F64(density).ln()
        visited += 1
      }
    }
  }

  if visited == 0 { 1.0 } else { min((log_total / F64(visited)).exp(), 2.0) }
}

// The curve rises slowly, to keep detail in dense bands. Rounding up gives even one visit the
// lightest shade.
fn shade(density: F32, typical: F64) -> u8 {
  claim result <= darkest_shade and if density == 0.0 { result == 0 }

  if density == 0.0 { return 0 }

  relative_density = F64(density) / typical
  darkness = relative_density / (relative_density + 1.7)
  u8((darkness * F64(darkest_shade)).ceil().to_int_clamped(0, darkest_shade))
}

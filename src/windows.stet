// Finds the calm windows in a sweep's chaos. The columns only say where to start looking, so a
// window's ends and period don't depend on where they fell.
import parallel
import ./formula { Formula }
import ./plot
import ./span { Span }
import ./stretch { Stretch }
import ./sweep { Column, Study, Sweep }

// A calm stretch that takes up more of the sweep than this is in plain view, and not hidden.
const widest_share = 1.0 / 3.0

// `period` is the window's shortest, and `sample` is a column that has a cycle of that period.
pub data Window { settings: Span, period: Int, sample: Column }

// Returns up to `count` windows, from the widest.
pub fn widest(study: Study, sweep: Sweep, count: Size) -> List<Window> {
  // A closer look can only narrow a stretch or split it. So once the widest one is known well
  // enough, none of the others can overtake it, and most of them are never measured.
  var pending: List<Stretch> = [stretch.enclosing(sweep.settings)], found = List<Window>()
  while found.size < count {
    index = pending.find_max_by(each => each.settings().size()) else break
    if doubts(pending[index], sweep).is_empty() {
      if as_window(pending.swap_remove(index), sweep) is some(window) { found.push(window) }
      continue
    }

    // Those that are nearly as wide would be next, and taking them along keeps the cores busy.
    least = pending[index].settings().size() * 0.75
    wide = pending.filter(each => each.settings().size() >= least)
    pending.retain(each => each.settings().size() < least)
    for parts in parallel.map(wide, each => each.split(study, sweep, doubts(each, sweep))) {
      pending.extend(parts)
    }
  }

  found
}

fn doubts(calm: Stretch, sweep: Sweep) -> List<F64> {
  calm.doubts(sweep, is_window: as_window(calm, sweep) is not none)
}

// Returns the window that a stretch is, going by what has been tried so far.
fn as_window(calm: Stretch, sweep: Sweep) -> Window? {
  settings = calm.settings()
  is_hidden = calm.is_in_chaos()
    and sweep.settings.low <= settings.low
    and settings.high <= sweep.settings.high
    and settings.size() <= widest_share * sweep.settings.size()
  if not is_hidden { return none }

  period = try calm.period()
  Window { settings, period, sample: calm.sample(period) }
}

// The margin is wide enough to show the window's own bands of chaos merge back into the rest.
pub fn Window.surroundings(self) -> Span { Span.around(@settings.low, @settings.high, 0.5) }

// Returns a view of the branch that crosses the formula's hump, which is a small copy of the whole
// diagram. If several do, or none does, it's the tallest of them.
pub fn Window.branch_view(self, formula: Formula, enlarged: Sweep) -> Span {
  points = @branches(enlarged).max_by(points => prominence(formula, @sample.setting, points))
    else panic("a window's sample has a cycle of its period")
  hump = points.min_by(point => formula.next_sloped(@sample.setting, point).slope.abs())
    else panic("a branch holds its point from the sample")

  // The branch's own chaos reaches about half as far again from the hump as its cycles do.
  var reach = 0.0
  for point in points { reach = max(reach, (point - hump).abs()) }
  plot.view_around([hump - reach, hump + reach], 0.4)
}

// Returns the points of each of the window's own branches, from the lowest. A point belongs to the
// branch whose point in the sample is nearest.
fn Window.branches(self, enlarged: Sweep) -> List<List<F64>> {
  var roots = List<(F64, Int)>()
  for cycle in @sample.cycles {
    roots.extend(cycle.points.map(point => (point, cycle.period())))
  }

  var branches = roots.map(root => List.filled(1, root.0))
  for column in enlarged.columns {
    if not (@settings.low <= column.setting <= @settings.high) { continue }
    for point in column.cycles.flat_map(cycle => cycle.points) {
      nearest =
        roots.find_min_by(root => (root.0 - point).abs()) else panic("the sample has a cycle")
      branches[nearest].push(point)
    }
  }

  var own = List<List<F64>>()
  for i, root in roots {
    if root.1 == @period { own.push(branches[i].sorted_by(point => point)) }
  }

  own
}

// Returns whether the slope changes sign across a branch, and the branch's height.
fn prominence(formula: Formula, setting: F64, sorted_points: [F64]) -> (Bool, F64) {
  low = sorted_points[0]
  high = sorted_points[sorted_points.size - 1]
  slopes = formula.next_sloped(setting, low).slope * formula.next_sloped(setting, high).slope
  (slopes < 0.0, high - low)
}

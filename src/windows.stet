// Finds the calm windows in a sweep's chaos.
import parallel
import ./formula { Formula }
import ./plot
import ./span { Span }
import ./sweep { Column, Study, Sweep }

// A calm stretch that takes up more of the sweep than this is in plain view, and not hidden.
const widest_share = 1.0 / 3.0

// This finds each edge to more places than are printed, even in a sweep of a few columns.
const edge_halvings = 16

// `period` is the window's shortest, and `sample` is a column that has a cycle of that period.
pub data Window { settings: Span, period: Int, sample: Column }

type Mood = calm | chaotic | runaway

// The columns from `start` up to `end`, which is left out.
data Run { start: Int, end: Int }

fn mood(column: Column) -> Mood {
  if column.looks_chaotic() {
    :chaotic
  } else if column.has_all_run_away() {
    :runaway
  } else {
    :calm
  }
}

// Returns up to `count` windows, from the widest.
pub fn widest(study: Study, sweep: Sweep, count: Size) -> List<Window> {
  runs = calm_runs(sweep.columns.map(mood))
  var found = parallel
    .map(runs, run => measure(study, sweep.columns, run))
    .filter_map(window => window)
    .filter(window => window.settings.size() <= widest_share * sweep.settings.size())
  found.sort_by(window => -window.settings.size())
  found.truncate(count)
  found
}

spec fn is_window(moods: [Mood], start: Int, end: Int) -> Bool {
  0 < start < end < moods.size
    and moods[start - 1] == :chaotic
    and moods[end] == :chaotic
    and every i in start..end { moods[i] == :calm }
}

fn calm_runs(moods: [Mood]) -> List<Run> {
  // These are the calm stretches that have chaos on both sides, and none is missed.
  claim every run in result { is_window(moods, run.start, run.end) }
  claim every start in 0..moods.size {
    every end in 0..moods.size {
      if is_window(moods, start, end) { result.has(Run { start, end }) }
    }
  }

  var runs = List<Run>(), start = 0
  for end, here in moods {
    invariant 0 <= start <= end and (start == 0 or moods[start - 1] != :calm)

    if here == :calm { continue }
    if 0 < start < end and moods[start - 1] == :chaotic and here == :chaotic {
      runs.push(Run { start, end })
    }

    start = end + 1
  }

  runs
}

// It's none if the run has no cycle of its own. One that's also there in the chaos on both sides is
// only passing through.
fn measure(study: Study, columns: [Column], run: Run) -> Window? {
  before = columns[run.start - 1]
  after = columns[run.end]
  inside = columns[run.start..run.end]
  period = try inside
    .flat_map(column => column.periods())
    .filter(period => not (before.periods().has(period) and after.periods().has(period)))
    .min()

  samples = inside.filter(column => column.periods().has(period))
  opens = edge(study, inside[0].setting, before.setting)
  closes = edge(study, inside[inside.size - 1].setting, after.setting)
  Window { settings: Span.around(opens, closes, 0.0), period, sample: samples[samples.size / 2] }
}

// Returns where the calm ends between two settings.
fn edge(study: Study, calm_setting: F64, chaotic_setting: F64) -> F64 {
  var inside = calm_setting, outside = chaotic_setting
  for _ in 0..edge_halvings {
    middle = (inside + outside) / 2.0
    if mood(study.column(middle)) == :calm { inside = middle } else { outside = middle }
  }

  (inside + outside) / 2.0
}

// The margin is wide enough to show the window's own bands of chaos merge back into the rest.
pub fn Window.surroundings(self) -> Span { Span.around(@settings.low, @settings.high, 0.5) }

// Returns a view of the branch that crosses the formula's hump, which is a small copy of the whole
// diagram. If several do, or none does, it's the tallest of them.
pub fn Window.branch_view(self, formula: Formula, enlarged: Sweep) -> Span {
  points = @branches(enlarged).max_by(points => prominence(formula, @sample.setting, points))
    else panic("a window's sample has a cycle of its period")
  hump = points.min_by(point => formula.next_sloped(@sample.setting, point).slope.abs())
    else panic("a branch holds its point from the sample")

  // The branch's own chaos reaches about half as far again from the hump as its cycles do.
  var reach = 0.0
  for point in points { reach = max(reach, (point - hump).abs()) }
  plot.view_around([hump - reach, hump + reach], 0.4)
}

// Returns the points of each of the window's own branches, from the lowest. A point belongs to the
// branch whose point in the sample is nearest.
fn Window.branches(self, enlarged: Sweep) -> List<List<F64>> {
  var roots = List<(F64, Int)>()
  for cycle in @sample.cycles {
    roots.extend(cycle.points.map(point => (point, cycle.period())))
  }

  var branches = roots.map(root => List.filled(1, root.0))
  for column in enlarged.columns {
    if not (@settings.low <= column.setting <= @settings.high) { continue }
    for point in column.cycles.flat_map(cycle => cycle.points) {
      nearest =
        roots.find_min_by(root => (root.0 - point).abs()) else panic("the sample has a cycle")
      branches[nearest].push(point)
    }
  }

  var own = List<List<F64>>()
  for i, root in roots {
    if root.1 == @period { own.push(branches[i].sorted_by(point => point)) }
  }

  own
}

// Returns whether the slope changes sign across a branch, and the branch's height.
fn prominence(formula: Formula, setting: F64, sorted_points: [F64]) -> (Bool, F64) {
  low = sorted_points[0]
  high = sorted_points[sorted_points.size - 1]
  slopes = formula.next_sloped(setting, low).slope * formula.next_sloped(setting, high).slope
  (slopes < 0.0, high - low)
}

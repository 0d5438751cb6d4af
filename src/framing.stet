// Chooses what a window's two enlargements show.
import ./formula { Formula }
import ./plot
import ./span { Span }
import ./sweep { Sweep }
import ./windows { Window }

// One of the lines that run through a window's picture, with all that it forks into. The captions
// call it a branch. `root` is its point in the window's sample, on a cycle of `period` steps.
data Strand { root: F64, period: Int, points: List<F64> }

// The margin is wide enough to show the window's own bands of chaos merge back into the rest.
pub fn surroundings(window: Window) -> Span {
  Span.around(window.settings.low, window.settings.high, 0.5)
}

// Returns a view of the strand that crosses the formula's hump, which is a small copy of the whole
// diagram. If several do, or none does, it's the tallest of them.
pub fn close_up_view(window: Window, formula: Formula, enlarged: Sweep) -> Span {
  setting = window.sample.setting
  strand = own_strands(window, enlarged).max_by(strand => strand.prominence(formula, setting))
    else panic("a window's sample has a cycle of its period")
  hump = strand.points.min_by(point => formula.next_sloped(setting, point).slope.abs())
    else panic("a strand holds its root")

  // The strand's own chaos reaches about half as far again from the hump as its cycles do.
  var reach = 0.0
  for point in strand.points { reach = max(reach, (point - hump).abs()) }
  plot.view_around([hump - reach, hump + reach], 0.4)
}

// Returns the strands of the window's period, each with its points in order from the lowest. A
// point belongs to the strand whose root is nearest.
fn own_strands(window: Window, enlarged: Sweep) -> List<Strand> {
  var strands = window.sample.cycles.flat_map(cycle => {
    cycle.points.map(root => Strand { root, period: cycle.period(), points: [root] })
  })

  for column in enlarged.columns_in(window.settings.low, window.settings.high) {
    for point in column.cycles.flat_map(cycle => cycle.points) {
      nearest = strands.find_min_by(strand => (strand.root - point).abs())
        else panic("the sample has a cycle")
      strands[nearest].points.push(point)
    }
  }

  strands.retain(strand => strand.period == window.period)
  for edit strand in strands { strand.points.sort_by(point => point) }
  strands
}

// Returns whether the slope changes sign across the strand, and its height.
fn Strand.prominence(self, formula: Formula, setting: F64) -> (Bool, F64) {
  low = @points[0]
  high = @points[@points.size - 1]
  slopes = formula.next_sloped(setting, low).slope * formula.next_sloped(setting, high).slope
  (slopes < 0.0, high - low)
}

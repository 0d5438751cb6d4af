import random
import ./orbit { Effort }
import ./parser
import ./plain_logistic

const logistic = "r x (1 - x)"

pub fn windows_of(text: Str, from: F64, to: F64, width: Size, count: Size = 3) -> List<Window> {
  study = Study { formula: parser.parse(text), starts: [0.07, 0.62] }
  widest(study, study.sweep(Span { low: from, high: to }, width), count)
}

test "the logistic map's widest windows have periods 3, 6 and 5" {
  found = windows_of(logistic, 3.5, 4.0, 200)
  expect found.map(window => window.period) == [3, 6, 5]

  // Period 3 opens at 1 + sqrt(8), and its doublings pile up at 3.84943.
  expect found[0].settings.low.is_near(1.0 + 8.0.sqrt(), 1e-5)
  expect found[0].settings.high.is_near(3.84943, 1e-4)
}

test "windows of one column each are ranked by their true widths" {
  // The columns are 3.74, 3.7875 and 3.835, with chaos on each side of them.
  found = windows_of(logistic, 3.66875, 3.90625, 5)
  expect found.map(window => window.period) == [3, 5]
}

fn Window.row(self) -> Text {
  "{@period} {@settings.low.to_fixed(4)} {@settings.high.to_fixed(4)}"
}

test "a column in a small window next door doesn't stretch a window" {
  // The README's columns at 3.6325 and 3.6335 are both calm, and there's chaos between them.
  expect windows_of(logistic, 3.62, 3.65, 30, 1).map(window => window.row()) == ["6 3.6266 3.6327"]
}

test "a window has its shortest period, even if no column shows it" {
  expect windows_of(logistic, 2.3, 3.76, 200, 2).map(window => window.period) == [6, 5]
}

test "small windows beyond a window's end don't raise its rank" {
  expect windows_of("1 - a x^2", 0.5, 1.7, 120, 2).map(window => window.row())
    == ["6 1.4747 1.4828", "5 1.6244 1.6310"]
}

test "a narrow window isn't given the chaos around it" {
  expect windows_of("x^2 + c", -1.9, 0.2, 200, 4).map(window => window.row())
    == ["3 -1.7798 -1.7500", "6 -1.4828 -1.4747", "7 -1.6747 -1.6740", "20 -1.4223 -1.4222"]
}

// The logistic map's widest windows, worked out apart from this program. Each opens where its cycle
// first attracts, and closes at the limit of its doublings.
const known_windows: List<(Int, F64, F64)> = [
  (3, 3.82842712, 3.84943368),
  (6, 3.62655316, 3.63271979),
  (5, 3.73817238, 3.74300553),
  (12, 3.58202300, 3.58329070),
  (10, 3.60520807, 3.60637110),
  (4, 3.96010188, 3.96119827),
  (5, 3.90557187, 3.90645363),
  (7, 3.70164076, 3.70248906),
]

fn expect_true_logistic_window(window: Window) {
  Span { low, high } = window.settings
  limit = (high - low) / 500.0
  steps = 2000 * window.period
  inside = List.filled_by(499, i => low + limit * F64(i + 1))
  expect not inside.any(r => plain_logistic.is_chaotic(r, steps))
  expect inside.filter_map(r => plain_logistic.period(r, steps)).min() == window.period

  shares = [0.6, 0.7, 0.8, 0.9, 1.0]
  expect shares.any(share => plain_logistic.is_chaotic(low - share * limit, steps))
  expect shares.any(share => plain_logistic.is_chaotic(high + share * limit, steps))
}

test "whatever the range and width, the windows are true ones, in order, and none is missed" {
  set_time_limit(120s)
  var rng = random.new(each(0..16))
  range = Span { low: 3.62 - 0.8 * rng.float().powi(3), high: 3.75 + 0.3 * rng.float() }
  width = 1 + rng.below(150)
  found = windows_of(logistic, range.low, range.high, width)
  for window in found { expect_true_logistic_window(window) }
  expect found.map(window => -window.settings.size()).is_sorted()
  for i, window in found {
    expect found[..i].all(
      wider => wider.settings.high < window.settings.low
        or window.settings.high < wider.settings.low
    )
  }

  columns = List.filled_by(width, i => range.center_of(i, width))
  for (period, low, high) in known_windows {
    is_landed_in = range.low < low and high < range.high and columns.any(r => low < r < high)
    is_outranked = found.size == 3 and found[2].settings.size() > 1.004 * (high - low)
    if is_landed_in and not is_outranked {
      expect found.any(window => window.is_about(period, low, high))
    }
  }
}

fn Window.is_about(self, period: Int, low: F64, high: F64) -> Bool {
  limit = (high - low) / 500.0
  @period == period
    and (@settings.low - low).abs() <= limit
    and (@settings.high - high).abs() <= limit
}

test "a window is the same from any column that lands in it, even with no chaotic column nearby" {
  set_time_limit(120s)
  (text, period, low, high) = each(
    ("exp(-6.2x^2) + b", 5, -0.400248, -0.390444),
    ("r x - x^3", 3, 2.450441, 2.467161),
    ("r x^2 (1 - x)", 3, 6.172786, 6.208235),
    ("mod(x + r - 1.3 sin(2 pi x) / (2 pi), 1)", 2, 0.440050, 0.559950),
  )
  var rng = random.new(each(0..4))
  column = low + (high - low) * rng.float()
  reach = (high - low) * (2.0 + 30.0 * rng.float())
  found = windows_of(text, column - reach, column + reach, 1)
  expect found.size == 1 and found[0].is_about(period, low, high)
}

test "a window of long period ends where its faint chaos begins" {
  set_time_limit(120s)
  found = windows_of(logistic, 3.57005, 3.57009, 1)
  expect found.size == 1 and found[0].is_about(96, 3.5700643312, 3.5700768317)
}

test "a start that wanders for a long time before it settles doesn't split a narrow window" {
  set_time_limit(120s)
  found = windows_of(logistic, 3.9986413, 3.9986421, 40, 1)
  expect found.size == 1 and found[0].is_about(8, 3.9986416153, 3.9986417532)
}

test "few steps for the columns don't move a window's ends" {
  set_time_limit(120s)
  effort = Effort { steps: 1000, max_period: 64 }
  study = Study { formula: parser.parse(logistic), starts: [0.62], effort }
  (period, low, high) = known_windows[each(0..known_windows.size)]
  around = Span.around(low, high, 2.0)
  found = widest(study, study.sweep(around, 1), 1)
  expect found.size == 1 and found[0].is_about(period, low, high)
}

test "no more windows are returned than were asked for" {
  count = each(0, 1)
  expect windows_of(logistic, 3.66875, 3.90625, 5, count).size == count
}

test "calm that runs off the edge isn't a window" {
  expect windows_of(logistic, 2.8, 3.56, 10).is_empty()
  expect windows_of(logistic, 3.81, 3.84, 6).is_empty()
}

test "the calm between two roads to chaos is a window" {
  set_time_limit(120s)
  found = windows_of(logistic, -2.0, 4.0, 12)
  expect found.size == 1 and found[0].is_about(1, -1.56994567, 3.56994567)
}

test "a window needs chaos on both sides" {
  // Chaos is below 1, calm from 1 to 2, and above 2 there's chaos again or a runaway.
  (beyond, count) = each(("3.9", 1), ("5", 0))
  text = "(3.9 - 1.4 min(floor(r), 1) + ({beyond} - 2.5) min(floor(r / 2), 1)) x (1 - x)"
  expect windows_of(text, 0.1, 3.9, 8).size == count
}

test "a cycle that's there all along doesn't hide a window or name it" {
  // Here 0 always attracts.
  expect windows_of("r x^2 (1 - x)", 6.0, 6.6, 100, 1).map(window => window.period) == [3]
}

test "a cycle that's there all along doesn't hide a window's own cycle of the same period" {
  // From -2 to 2 the factor passes a doubling of period 1, and beyond them it jumps into chaos.
  text = "max(5.2 + 0.15r, 6.5 min(floor(abs(r) / 2), 1)) x^2 (1 - x)"
  expect windows_of(text, -7.0, 7.0, 7).map(window => window.period) == [1]
}

test "a cycle that's all there is in the middle of a window names it" {
  // From -1.8 to 1.8 everything goes to 0. Period 2 comes and goes at the very ends.
  text = "(1 + 4.5 min(floor(abs(r) / 1.8), 1) + min(floor(abs(r) / 2), 1)) x^2 (1 - x)"
  expect windows_of(text, -7.0, 7.0, 7).map(window => window.period) == [1]
}

test "a start that sits on a cycle that repels doesn't hide the windows" {
  set_time_limit(120s)
  study = Study { formula: parser.parse(logistic), starts: [0.0, 0.62] }
  expect study.column(2.5).label() == "period 1 + undecided"

  sweep = study.sweep(Span { low: 3.66875, high: 3.90625 }, 5)
  expect widest(study, sweep, 1).map(window => window.row()) == ["3 3.8284 3.8494"]
}

test "a window is listed however tightly the range fits it, but not if the range cuts it" {
  set_time_limit(120s)
  var rng = random.new(each(0..3))
  (period, low, high) = known_windows[each(0..3)]

  // These are shares of the window's width, from each of its ends to the range's.
  (below, above) = each((1.0, 1.0), (0.1, 0.1), (0.001, 0.001), (-0.01, 0.1), (0.1, -0.01))
  margin = (high - low) * (0.1 + 0.9 * rng.float())
  found = windows_of(logistic, low - below * margin, high + above * margin, 3 + rng.below(10), 1)
  expect found.any(window => window.is_about(period, low, high)) == (below > 0.0 and above > 0.0)
}

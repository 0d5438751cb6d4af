import ./parser

const logistic = "r x (1 - x)"

fn windows_of(text: Str, from: F64, to: F64, width: Size, count: Size = 3) -> List<Window> {
  study = Study { formula: parser.parse(text), starts: [0.07, 0.62] }
  widest(study, study.sweep(Span { low: from, high: to }, width), count)
}

test "a window needs chaos on both sides" {
  moods: List<Mood> = [
    :calm,
    :chaotic,
    :calm,
    :calm,
    :chaotic,
    :chaotic,
    :calm,
    :runaway,
    :calm,
    :chaotic,
    :calm,
  ]
  expect calm_runs(moods) == [Run { start: 2, end: 4 }]
}

test "the logistic map's widest windows have periods 3, 6 and 5" {
  found = windows_of(logistic, 3.5, 4.0, 200)
  expect found.map(window => window.period) == [3, 6, 5]

  // Period 3 opens at 1 + sqrt(8), and its doublings pile up at 3.84943.
  expect found[0].settings.low.is_near(1.0 + 8.0.sqrt(), 1e-5)
  expect found[0].settings.high.is_near(3.84943, 1e-4)
}

test "windows of one column each are ranked by their true widths" {
  // The columns are 3.74, 3.7875 and 3.835, with chaos on each side of them.
  found = windows_of(logistic, 3.66875, 3.90625, 5)
  expect found.map(window => window.period) == [3, 5]
}

fn Window.row(self) -> Text {
  "{@period} {@settings.low.to_fixed(4)} {@settings.high.to_fixed(4)}"
}

test "a column in a small window next door doesn't stretch a window" {
  // The README's columns at 3.6325 and 3.6335 are both calm, and there's chaos between them.
  expect windows_of(logistic, 3.62, 3.65, 30, 1).map(window => window.row()) == ["6 3.6266 3.6327"]
}

test "a window has its shortest period, even if no column shows it" {
  expect windows_of(logistic, 2.3, 3.76, 200, 2).map(window => window.period) == [6, 5]
}

test "small windows beyond a window's end don't raise its rank" {
  expect windows_of("1 - a x^2", 0.5, 1.7, 120, 2).map(window => window.row())
    == ["6 1.4747 1.4828", "5 1.6244 1.6310"]
}

test "a narrow window isn't given the chaos around it" {
  expect windows_of("x^2 + c", -1.9, 0.2, 200, 4).map(window => window.row())
    == ["3 -1.7798 -1.7500", "6 -1.4828 -1.4747", "7 -1.6747 -1.6740", "20 -1.4223 -1.4222"]
}

test "no more windows are returned than were asked for" {
  count = each(0, 1)
  expect windows_of(logistic, 3.66875, 3.90625, 5, count).size == count
}

test "calm that's in plain view, or that runs off the edge, isn't a window" {
  expect windows_of(logistic, 2.8, 3.56, 10).is_empty()
  expect windows_of(logistic, 3.81, 3.84, 6).is_empty()
  expect windows_of(logistic, -2.0, 4.0, 12).is_empty()
}

test "a cycle that's there all along doesn't hide a window or name it" {
  // Here 0 always attracts.
  expect windows_of("r x^2 (1 - x)", 6.0, 6.6, 100, 1).map(window => window.period) == [3]
}

test "the close-up is of the middle branch of period 3" {
  study = Study { formula: parser.parse(logistic), starts: [0.62] }
  window = windows_of(logistic, 3.66875, 3.90625, 5)[0]
  view = window.branch_view(study.formula, study.sweep(window.surroundings(), 60))
  expect 0.35 < view.low < 0.44 and 0.56 < view.high < 0.65
}

test "the close-up is of the hump, and not of a flat tail" {
  // The hump is at 1/r, and the cycle's highest point is far out where the slope is also small.
  text = "x exp(r (1 - x))"
  study = Study { formula: parser.parse(text), starts: [0.62] }
  window = windows_of(text, 2.8, 3.5, 20)[0]
  view = window.branch_view(study.formula, study.sweep(window.surroundings(), 40))
  expect window.period == 3 and view.low < 0.31 < view.high < 1.0
}

import ./parser
import ./sweep { Study }
import ./windows { windows_of }

const logistic = "r x (1 - x)"

test "the close-up is of the middle branch of period 3" {
  study = Study { formula: parser.parse(logistic), starts: [0.62] }
  window = windows_of(logistic, 3.66875, 3.90625, 5)[0]
  view = close_up_view(window, study.formula, study.sweep(surroundings(window), 60))
  expect 0.35 < view.low < 0.44 and 0.56 < view.high < 0.65
}

test "the close-up is of the hump, and not of a flat tail" {
  // The hump is at 1/r, and the cycle's highest point is far out where the slope is also small.
  text = "x exp(r (1 - x))"
  study = Study { formula: parser.parse(text), starts: [0.62] }
  window = windows_of(text, 2.8, 3.5, 20)[0]
  view = close_up_view(window, study.formula, study.sweep(surroundings(window), 40))
  expect window.period == 3 and view.low < 0.31 < view.high < 1.0
}

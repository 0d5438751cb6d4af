import random
import ./orbit { Effort }
import ./parser
import ./sweep { Study }

const logistic = "r x (1 - x)"

fn sweep_of(text: Str, from: F64, to: F64, width: Size) -> Sweep {
  Study { formula: parser.parse(text) }.sweep(Span { low: from, high: to }, width)
}

// Draws just the column at this setting, in 100 rows.
fn stripe(text: Str, setting: F64, low: F64, high: F64) -> Stripe {
  column = sweep_of(text, setting - 1e-9, setting + 1e-9, 1)
  draw(parser.parse(text), column, Span { low, high }, 100).stripes[0]
}

fn Stripe.is_blank(self) -> Bool { @dots.is_empty() and @shades.all(shade => shade == 0) }

test "chaos shades just the rows that it reaches, and most darkly at its edges" {
  // At 3.9, values lie from 0.0951 to 0.975.
  shades = stripe(logistic, 3.9, 0.0, 1.0).shades
  for row, shade in shades { expect (shade > 0) == (9 <= row <= 97) }
  expect shades[9] > shades[25] and shades[97] > shades[25]
}

test "values outside the view don't pile up on its border" {
  expect stripe(logistic, 3.9, 0.98, 2.0).is_blank()
  expect stripe(logistic, 3.2, 0.6, 0.7).is_blank()

  // The density is nearly even here, though nine tenths of the values are outside.
  shades = stripe(logistic, 3.9999, 0.45, 0.55).shades
  expect shades.all(shade => 5 <= shade <= 11)
}

test "in any view, the marked rows are just those that plain repetition visits" {
  var rng = random.new(each(0..50))
  formula = parser.parse(logistic)
  study = Study { formula, starts: [0.3], effort: Effort { steps: 1000, max_period: 8 } }
  sweep = study.sweep(Span { low: 3.95, high: 3.95 + 0.05 * rng.float() }, 1)
  (low, size, height) = (1.2 * rng.float() - 0.2, rng.float(), 1 + rng.below(300))

  // The second half of the steps is shaded, less the last 100.
  var x = 0.3, is_visited = List.filled(height, false)
  for step in 0..900 {
    x = sweep.columns[0].setting * x * (1.0 - x)
    row = ((x - low) / size * F64(height)).floor().to_int() else panic("x is from 0 to 1")
    if step >= 500 and 0 <= row < height { is_visited[row] = true }
  }

  // A setting may land in a calm window, whose cycle gets dots and no shading.
  drawn = draw(formula, sweep, Span { low, high: low + size }, height).stripes[0]
  is_shaded = drawn.shades.map(shade => shade > 0)
  if sweep.columns[0].cycles.is_empty() {
    expect is_shaded == is_visited and drawn.dots.is_empty()
  } else {
    dotted = drawn.dots.map(dot => ((dot.value - low) / size * F64(height)).floor())
    expect List.filled_by(height, row => dotted.has(F64(row))) == is_visited
    expect not is_shaded.has(true)
  }
}

test "a runaway leaves no mark, however long it lingered" {
  expect stripe(logistic, each(4.0001, 4.5), -10.0, 10.0).is_blank()
}

test "a slow runaway doesn't stretch the view" {
  // Values close in on 1 for r below 1. At 1.0005 they only reach some thousands.
  view = fitted_view(sweep_of("r x + 1 - r", 0.992, 1.002, 10).columns)
  expect view.low > -1.0 and view.high < 3.0
}

test "the fitted view holds the whole diagram with little to spare" {
  view = fitted_view(sweep_of(logistic, 3.0, 4.4, 21).columns)
  expect -0.03 < view.low < 0.03 and 0.99 < view.high < 1.03
}

test "a sweep with nothing to draw, or one flat line, still has a view" {
  expect fitted_view(sweep_of(logistic, 5.0, 6.0, 3).columns) == Span { low: -1.0, high: 1.0 }
  expect fitted_view(sweep_of("r x", 0.1, 0.9, 3).columns).size().is_near(2.0, 1e-6)
}

test "two cycles at one setting are both drawn, and told apart" {
  both = stripe("r x - x^3", 1.25, -1.0, 1.0).dots.sorted_by(dot => dot.value)
  expect both.map(dot => (dot.value.round_to(6), dot.cycle)) == [(-0.5, 1), (0.5, 2)]
  expect stripe(logistic, 3.2, 0.0, 1.0).dots.map(dot => dot.cycle) == [0, 0]
}

test "two cycles around the same middle are told apart" {
  formula = parser.parse("r - x")
  sweep = Study { formula, starts: [0.25, 0.375] }.sweep(Span { low: 0.5, high: 1.5 }, 1)
  both = draw(formula, sweep, Span { low: 0.0, high: 1.0 }, 10).stripes[0].dots
  expect both.sorted_by(dot => dot.value).map(dot => dot.cycle) == [1, 2, 2, 1]
}

test "a cycle is drawn beside chaos" {
  mixed = stripe("r x^2 (1 - x)", 6.5, -0.1, 1.0)
  expect mixed.dots.size == 1 and mixed.shades.count(shade => shade > 0) > 50
}

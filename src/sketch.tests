import ./parser

const unit = Span { low: 0.0, high: 1.0 }

fn Sketch.places(self) -> List<(F64, F64)> { @dots.map(dot => (dot.x, dot.y)) }

fn ends_of(lines: [Line]) -> List<(F64, F64, F64, F64)> {
  lines.map(line => (line.from.x, line.from.y, line.to.x, line.to.y))
}

test "values are joined in order, at the scale's ends too" {
  drawn = against_step([0.0, 1.0, 0.5], unit)
  expect drawn.places() == [(1.0, 0.0), (2.0, 1.0), (3.0, 0.5)]
  expect ends_of(drawn.lines) == [(1.0, 0.0, 2.0, 1.0), (2.0, 1.0, 3.0, 0.5)]
}

test "a value outside the scale has no dot, and its lines stop where they meet the frame" {
  drawn = against_step([0.5, 2.5, 3.0, -1.0, 1.0], unit)
  expect drawn.places() == [(1.0, 0.5), (5.0, 1.0)]
  expect ends_of(drawn.lines)
    == [(1.0, 0.5, 1.25, 1.0), (3.5, 1.0, 3.75, 0.0), (4.5, 0.0, 5.0, 1.0)]
}

test "a line crosses even the narrowest scale" {
  drawn = against_step([-1e12, 1e12], Span { low: 0.0, high: 5e-324 })
  expect drawn.dots.is_empty() and ends_of(drawn.lines) == [(1.5, 0.0, 1.5, 5e-324)]
}

test "a cobweb goes from the diagonal to the curve and back" {
  drawn = cobweb([0.25, 0.75, 0.5], unit)
  expect drawn.places() == [(0.25, 0.75), (0.75, 0.5)]
  expect ends_of(drawn.lines) == [
    (0.25, 0.25, 0.25, 0.75),
    (0.25, 0.75, 0.75, 0.75),
    (0.75, 0.75, 0.75, 0.5),
    (0.75, 0.5, 0.5, 0.5),
  ]
}

test "a cobweb leaves the frame and comes back, with nothing along it" {
  drawn = cobweb([0.25, 7.0, 1e12, -3.0, 0.5], unit)
  expect drawn.dots.is_empty()
  expect ends_of(drawn.lines) == [(0.25, 0.25, 0.25, 1.0), (0.0, 0.5, 0.5, 0.5)]
}

// Returns where each unbroken stretch of a curve begins and ends, for x from -2 to 2 and r = 1.
fn stretches_of(text: Str) -> Text {
  lines = curve(parser.parse(text), 1.0, Span { low: -2.0, high: 2.0 })
  var stretches = List<Line>()
  for line in lines {
    if edit stretches.last() is some(last) and last.to == line.from {
      last.to = line.to
    } else if line.from != line.to {
      stretches.push(line)
    }
  }

  stretches.map(line => "{line.from.rounded()} to {line.to.rounded()}").join(", ")
}

fn Point.rounded(self) -> (F64, F64) { (@x.round_to(2) + 0.0, @y.round_to(2) + 0.0) }

test "a curve is whole where it's only steep, and is cut at the frame" {
  (text, stretches) = each(
    ("r x / 2", "(-2, -1) to (2, 1)"),
    ("r tanh(1000000 (x - 0.123))", "(-2, -1) to (2, 1)"),
    ("4r - x^2", "(-2, 0) to (-1.41, 2), (1.41, 2) to (2, 0)"),
    ("r exp(1000 x)", "(-2, 0) to (0, 2)"),
    ("x + 9r", ""),
  )
  expect stretches_of(text) == stretches
}

test "a curve has a gap where it's undefined or jumps, whether or not a sample lands there" {
  (text, stretches) = each(
    ("r sqrt(x^2 - 1.1)", "(-2, 1.7) to (-1.05, 0), (1.05, 0) to (2, 1.7)"),
    ("r ln(x - 0.123) / 10", "(0.12, -2) to (2, 0.06)"),
    ("r / x", "(-2, -0.5) to (-0.5, -2), (0.5, 2) to (2, 0.5)"),
    ("r / (x - 0.123)", "(-2, -0.47) to (-0.38, -2), (0.62, 2) to (2, 0.53)"),
    ("r tan(x)", "(-1.11, -2) to (1.11, 2)"),
    ("r mod(x + 0.123, 3) / 2", "(-2, 0.56) to (-0.12, 1.5), (-0.12, 0) to (2, 1.06)"),
    ("sqrt(-r - x^2)", ""),
  )
  expect stretches_of(text) == stretches
}

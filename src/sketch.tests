const unit = Span { low: 0.0, high: 1.0 }

fn Sketch.places(self) -> List<(F64, F64)> { @dots.map(dot => (dot.x, dot.y)) }

fn ends_of(lines: [Line]) -> List<(F64, F64, F64, F64)> {
  lines.map(line => (line.from.x, line.from.y, line.to.x, line.to.y))
}

test "values are joined in order, at the scale's ends too" {
  drawn = against_step([0.0, 1.0, 0.5], unit)
  expect drawn.places() == [(1.0, 0.0), (2.0, 1.0), (3.0, 0.5)]
  expect ends_of(drawn.lines) == [(1.0, 0.0, 2.0, 1.0), (2.0, 1.0, 3.0, 0.5)]
}

test "a value outside the scale has no dot, and its lines stop where they meet the frame" {
  drawn = against_step([0.5, 2.5, 3.0, -1.0, 1.0], unit)
  expect drawn.places() == [(1.0, 0.5), (5.0, 1.0)]
  expect ends_of(drawn.lines)
    == [(1.0, 0.5, 1.25, 1.0), (3.5, 1.0, 3.75, 0.0), (4.5, 0.0, 5.0, 1.0)]
}

test "a line crosses even the narrowest scale" {
  drawn = against_step([-1e12, 1e12], Span { low: 0.0, high: 5e-324 })
  expect drawn.dots.is_empty() and ends_of(drawn.lines) == [(1.5, 0.0, 1.5, 5e-324)]
}

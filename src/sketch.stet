// Works out the dots and lines of a beat's picture, and cuts them at the ends of its scale.
import ./span { Span }

pub data Point { x: F64, y: F64 }
pub data Line { from: Point, to: Point }
pub data Sketch { dots: List<Point>, lines: List<Line> }

// Returns the values against their steps, which count from 1.
pub fn against_step(values: [F64], scale: Span) -> Sketch {
  // Each value in the scale has a dot at its own step, and there are no other dots.
  claim every i, value in values {
    if scale.holds(value) {
      any dot in result.dots { dot.x == F64(i + 1) and dot.y == value }
    }
  }

  claim every dot in result.dots {
    scale.holds(dot.y) and any i, value in values { dot.x == F64(i + 1) and dot.y == value }
  }

  claim every line in result.lines { scale.holds(line.from.y) and scale.holds(line.to.y) }

  var dots = List<Point>(), lines = List<Line>()
  for i, value in values {
    point = Point { x: F64(i + 1), y: value }
    if scale.low <= value <= scale.high { dots.push(point) }
    if i == 0 { continue }

    previous = Point { x: F64(i), y: values[i - 1] }
    if cut(previous, point, scale) is some(line) { lines.push(line) }
  }

  Sketch { dots, lines }
}

// Returns the part of a straight line whose heights are within the scale. There's none if either
// end is undefined.
fn cut(from: Point, to: Point, scale: Span) -> Line? {
  claim if result is some(line) { scale.holds(line.from.y) and scale.holds(line.to.y) }
  claim if scale.holds(from.y) and scale.holds(to.y) { identical(result, some(Line { from, to })) }

  if not (from.y.is_finite() and to.y.is_finite()) { return none }
  if max(from.y, to.y) < scale.low or min(from.y, to.y) > scale.high { return none }
  Line { from: entry(from, to, scale), to: entry(to, from, scale) }
}

// Returns the first point within the scale, on the way from one end of a line to the other.
fn entry(from: Point, to: Point, scale: Span) -> Point {
  if scale.low <= from.y <= scale.high { return from }

  edge = if from.y < scale.low { scale.low } else { scale.high }
  Point { x: from.x + (to.x - from.x) * ((edge - from.y) / (to.y - from.y)), y: edge }
}

// Works out the dots and lines of a beat's picture, and cuts them at the ends of its scale.
import ./formula { Formula }
import ./span { Span }

// The curve is made of this many straight pieces, which is two for each pixel.
const curve_pieces = 1120

// A piece is halved this often, at most, to tell a steep rise from a break.
const most_halvings = 60

pub data Point { x: F64, y: F64 }
pub data Line { from: Point, to: Point }
pub data Sketch { dots: List<Point>, lines: List<Line> }

// Returns the values against their steps, which count from 1.
pub fn against_step(values: [F64], scale: Span) -> Sketch {
  // Each value in the scale has a dot at its own step, and there are no other dots.
  claim every i, value in values {
    if scale.holds(value) {
      any dot in result.dots { dot.x == F64(i + 1) and dot.y == value }
    }
  }

  claim every dot in result.dots {
    scale.holds(dot.y) and any i, value in values { dot.x == F64(i + 1) and dot.y == value }
  }

  claim every line in result.lines { scale.holds(line.from.y) and scale.holds(line.to.y) }

  var dots = List<Point>(), lines = List<Line>()
  for i, value in values {
    point = Point { x: F64(i + 1), y: value }
    if scale.low <= value <= scale.high { dots.push(point) }
    if i == 0 { continue }

    previous = Point { x: F64(i), y: values[i - 1] }
    if cut(previous, point, scale) is some(line) { lines.push(line) }
  }

  Sketch { dots, lines }
}

// Returns the path that goes from the diagonal to each next value, and across to the diagonal
// again. It has a dot where it turns at the curve, without which a period of 1 wouldn't show.
pub fn cobweb(values: [F64], scale: Span) -> Sketch {
  // Each value and the next have a dot if both are in the scale, and there are no other dots.
  claim every i in 1..values.size {
    if scale.holds(values[i - 1]) and scale.holds(values[i]) {
      any dot in result.dots { dot.x == values[i - 1] and dot.y == values[i] }
    }
  }

  claim every dot in result.dots {
    scale.holds(dot.x)
      and scale.holds(dot.y)
      and any i in 1..values.size { dot.x == values[i - 1] and dot.y == values[i] }
  }

  claim if values.all(value => not value.is_nan()) {
    every line in result.lines {
      scale.holds(line.from.x)
        and scale.holds(line.from.y)
        and scale.holds(line.to.x)
        and scale.holds(line.to.y)
    }
  }

  var dots = List<Point>(), lines = List<Line>()
  for i in 1..values.size {
    (now, next) = (values[i - 1], values[i])
    (is_now_in, is_next_in) = (scale.low <= now <= scale.high, scale.low <= next <= scale.high)
    turn = Point { x: now, y: next }
    if is_now_in and is_next_in { dots.push(turn) }

    // These lines are upright or level, so the frame cuts them straight across.
    if is_now_in {
      end = Point { x: now, y: next.clamp(scale.low, scale.high) }
      lines.push(Line { from: Point { x: now, y: now }, to: end })
    }

    if is_next_in {
      start = Point { x: now.clamp(scale.low, scale.high), y: next }
      lines.push(Line { from: start, to: Point { x: next, y: next } })
    }
  }

  Sketch { dots, lines }
}

// Returns the formula's curve across the scale, with a gap wherever it's undefined or jumps.
pub fn curve(formula: Formula, setting: F64, scale: Span) -> List<Line> {
  points = List.filled_by(curve_pieces + 1, i => {
    point_at(formula, setting, scale.low + scale.size() * (F64(i) / F64(curve_pieces)))
  })

  var lines = List<Line>()
  for i in 1..points.size {
    (from, to) = (points[i - 1], points[i])
    pieces: List<Line> = match break_between(formula, setting, from, to, scale) {
      some(gap) => [Line { from, to: gap.from }, Line { from: gap.to, to }]
      none => [Line { from, to }]
    }

    lines.append(pieces.filter_map(piece => cut(piece.from, piece.to, scale)))
  }

  lines
}

fn point_at(formula: Formula, setting: F64, x: F64) -> Point {
  Point { x, y: formula.next(setting, x) }
}

// Returns the two sides of a break in the curve. Samples almost never land on one, and joining them
// would draw a wall through the pole of r/x. So this closes in on the steepest part: a mere rise
// shrinks to nothing, and a break doesn't.
fn break_between(formula: Formula, setting: F64, from: Point, to: Point, scale: Span) -> Line? {
  var left = from, right = to
  for _ in 0..most_halvings {
    if jump(left, right) <= scale.size() / F64(curve_pieces) { return none }

    middle = point_at(formula, setting, (left.x + right.x) / 2.0)
    if jump(left, middle) >= jump(middle, right) { right = middle } else { left = middle }
  }

  Line { from: left, to: right }
}

// Where the formula stops being defined, the jump is infinite.
fn jump(a: Point, b: Point) -> F64 {
  match (a.y.is_finite(), b.y.is_finite()) {
    (true, true) => (a.y - b.y).abs()
    (false, false) => 0.0
    else => F64.infinity()
  }
}

// Returns the part of a straight line whose heights are within the scale. There's none if either
// end is undefined.
fn cut(from: Point, to: Point, scale: Span) -> Line? {
  claim if result is some(line) { scale.holds(line.from.y) and scale.holds(line.to.y) }
  claim if scale.holds(from.y) and scale.holds(to.y) { identical(result, some(Line { from, to })) }

  if not (from.y.is_finite() and to.y.is_finite()) { return none }
  if max(from.y, to.y) < scale.low or min(from.y, to.y) > scale.high { return none }
  Line { from: entry(from, to, scale), to: entry(to, from, scale) }
}

// Returns the first point within the scale, on the way from one end of a line to the other.
fn entry(from: Point, to: Point, scale: Span) -> Point {
  if scale.low <= from.y <= scale.high { return from }

  edge = if from.y < scale.low { scale.low } else { scale.high }
  Point { x: from.x + (to.x - from.x) * ((edge - from.y) / (to.y - from.y)), y: edge }
}

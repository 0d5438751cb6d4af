// Where a formula's values lie, and how to tell how far apart two of them are.

// A circle's values are from 0 up to its size, and those two are one point.
pub type Space = line | circle(F64)

// A value near 0 on a circle may have come all the way round, so rounding can have moved it by this
// share of the circle.
const circle_rounding = 1e-14

// The tolerance is absolute for values up to 1 and relative beyond, as a float's precision is. On a
// circle, either way round will do.
pub spec fn Space.are_within(self, a: F64, b: F64, tolerance: F64) -> Bool {
  larger = max(a.abs(), b.abs())
  allowed = if larger > 1.0 { tolerance * larger } else { tolerance }
  :circle(size) = self else return (a - b).abs() <= allowed
  apart = min((a - b).abs(), (size - (a - b).abs()).abs())
  apart <= allowed or apart <= min(tolerance, 1e-14) * size
}

pub fn Space.is_close(self, a: F64, b: F64, tolerance: F64) -> Bool {
  claim result == @are_within(a, b, tolerance)

  apart = (a - b).abs()
  allowed = tolerance * max(1.0, max(a.abs(), b.abs()))
  :circle(size) = self else return apart <= allowed
  shortest = min(apart, (size - apart).abs())
  shortest <= allowed or shortest <= min(tolerance, circle_rounding) * size
}

// Returns the shortest move from one value to another.
pub fn Space.offset(self, from: F64, to: F64) -> F64 {
  match self {
    :line => to - from
    :circle(size) => to - from - size * ((to - from) / size).round()
  }
}

pub fn Space.moved(self, x: F64, offset: F64) -> F64 {
  match self {
    :line => x + offset
    :circle(size) => (x + offset).floor_mod(size)
  }
}

test "the tolerance is absolute up to 1, and relative beyond" {
  expect Space.line.is_close(1e6, 1e6 + 0.5, 1e-6) and not Space.line.is_close(1e6, 1e6 + 2.0, 1e-6)
  expect Space.line.is_close(0.0, 5e-7, 1e-6) and not Space.line.is_close(0.0, 2e-6, 1e-6)
}

test "the short way round a circle may cross 0" {
  circle = Space.circle(4.0)
  expect circle.is_close(3.9375, 0.0625, 0.04) and not circle.is_close(3.9375, 0.0625, 0.03)
  expect circle.offset(3.5, 0.25) == 0.75 and circle.offset(0.25, 3.5) == -0.75
  expect circle.offset(1.0, 2.5) == 1.5
  expect circle.moved(3.5, 0.75) == 0.25 and circle.moved(0.25, -0.75) == 3.5
}

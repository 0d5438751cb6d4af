import ./parser

test "each slope matches a finite difference" {
  text = each(
    "r sin(2x)",
    "r cos(2x)",
    "r tan(x)",
    "atan(r x)",
    "tanh(r x)",
    "exp(-r x)",
    "ln(r x)",
    "sqrt(r x)",
    "abs(1 - r x)",
    "floor(r x)",
    "x / (r + x)",
    "(-x)^2 r",
    "x^3 - r",
    "x^r",
    "r^x",
    "x^x + r",
    "min(r x, 1 - x)",
    "max(r x, 1 - x)",
    "mod(r x, 1)",
    "mod(r, x)",
    "x + sqrt(0r)",
  )
  formula = parser.parse(text)
  x = each(0.13, 0.71)
  rise = formula.next(2.5, x + 1e-6) - formula.next(2.5, x - 1e-6)
  sloped = formula.next_sloped(2.5, x)
  expect sloped.value == formula.next(2.5, x)
  expect sloped.slope.is_near(rise / 2e-6, 1e-6)
}

test "a trip multiplies its steps' slopes" {
  expect parser.parse("r x^2").trip(2.0, 1.0, 2) == Sloped { value: 8.0, slope: 32.0 }
}

test "min and max don't hide an undefined value" {
  text = each("min(ln(x), r)", "min(r, ln(x))", "max(ln(x), r)", "max(r, ln(x))")
  expect parser.parse(text).next(1.0, -1.0).is_nan()
}

test "a part that's infinite, or infinitely steep, doesn't spoil a slope that exists" {
  // Each of these is 0 where x is 0.
  part = each(
    "sqrt(x)",
    "x^0.7",
    "sqrt(sin(x))",
    "x^(x + 2)",
    "exp(-1 / x^2)",
    "1 / (1 + exp(1000 + x))",
    "x / (2 + x)^2000",
  )
  whole = each(
    "x (_)",
    "(_) sin(x)",
    "(_)^3",
    "max(_, 0.3)",
    "1 + min(-0.3, _)",
    "x / (1 + _)",
    "2^(_) x",
  )
  formula = parser.parse("r x + " + whole.replace("_", part))
  steps = each(1, 2)
  sloped = formula.trip(0.5, 0.0, steps)
  rise = formula.trip(0.5, 1e-10, steps).value - sloped.value
  expect sloped.slope.is_near(rise / 1e-10, 1e-3)
}

test "values lie on a circle just if the whole formula is mod of a positive constant" {
  (text, expected) = each(
    ("mod(x + r, 1)", Space.circle(1.0)),
    ("(mod(x + r, 2π))", Space.circle(6.283185307179586)),
    ("mod(x + r, -(1 - sqrt(9)))", Space.circle(2.0)),
    ("mod(x + r, -1)", Space.line),
    ("mod(x + r, 0)", Space.line),
    ("mod(x + r, 1/0)", Space.line),
    ("mod(x, 1 + r)", Space.line),
    ("mod(r, exp(x))", Space.line),
    ("mod(x, 1) + r", Space.line),
    ("min(x + r, 1)", Space.line),
  )
  expect parser.parse(text).space() == expected
}

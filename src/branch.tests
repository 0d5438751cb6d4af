import ./parser

// Follows the fixed point near `x` from one setting toward another, and returns where it ends and
// the period that doubling gives it there.
fn ending(text: Str, from: F64, x: F64, to: F64) -> (F64, Int?) {
  formula = parser.parse(text)
  start = solve(formula, from, x, 1) else panic("there's no fixed point here")
  :ended(end) = start.advance(formula, to) else panic("it didn't end")
  (end.setting.round_to(7), end.doubled(formula, (to - from).sign())?.period)
}

test "a cycle is followed to a setting where it still attracts" {
  formula = parser.parse("r x (1 - x)")
  start = solve(formula, 1.5, 0.3, 1) else panic("there's no fixed point here")
  expect start.advance(formula, 2.5) is :arrived(end) and end.x.is_near(0.6, 1e-14)
}

test "a cycle doubles as the setting rises or falls" {
  expect ending("r x (1 - x)", 2.5, 0.6, 4.0) == (3.0, 2)
  expect ending("x^2 + c", 0.0, 0.0, -2.0) == (-0.75, 2)
}

test "a cycle doubles at a corner of the formula" {
  expect ending("r + min(0.5x, -1.5x)", -1.0, -2.0, 1.0) == (0.0, 2)
}

test "a cycle that only just doubles before it halves again is found" {
  expect ending("(r^2 - 1.0016) x + x^3", -0.5, 0.0, 0.0) == (-0.04, 2)
}

test "a cycle that ends some other way hasn't doubled" {
  expect ending("x^2 + c", 0.0, 0.0, 1.0) == (0.25, none)  // It vanishes.

  // It splits into two cycles of period 1.
  expect ending("r x - x^3", 0.5, 0.0, 2.0) == (1.0, none)
  expect ending("r x", -0.5, 0.0, -2.0) == (-1.0, none)        // It alternates and runs away.
  expect ending("1 - r abs(x)", 0.5, 0.6, 2.0) == (1.0, none)  // It goes straight to chaos.
}

test "a cycle is carried on by one that it splits into, and not by one that it jumps to" {
  (text, from, x, to, size) = each(
    ("r x - x^3", 0.5, 0.0, 2.0, some(0.1)),
    ("r x (1 - x)", 0.5, 0.0, 2.0, some(0.0)),
    ("r + 2tanh(x)", -1.0, -3.0, 1.0, none),
    ("r x (1 - x)", 2.5, 0.6, 4.0, none),
  )
  formula = parser.parse(text)
  start = solve(formula, from, x, 1) else panic("there's no fixed point here")
  :ended(end) = start.advance(formula, to) else panic("it didn't end")
  expect end.carried_on(formula, 1.0).map(heir => heir.x.abs().round_to(1)) == size
}

test "a cycle that only repels on alternate sides hasn't doubled, wherever rounding falls" {
  center = F64(each(0..20)) / 7.0
  text = each("_ - r (x - _) - (x - _)^3", "_ - r (x - _)").replace("_", "{center}")
  expect ending(text, 0.5, center, 2.0) == (1.0, none)
}

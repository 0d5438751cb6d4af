import ./parser

// Follows the fixed point near `x` from one setting toward another, until it ends.
fn ending_of(formula: Formula, from: F64, x: F64, to: F64) -> Ending {
  start = branch.solve(formula, from, x, 1) else panic("there's no fixed point here")
  :ended(last) = start.advance(formula, to) else panic("it didn't end")
  Ending { last, direction: if from < to { :rising } else { :falling } }
}

// Returns where that fixed point ends, and the period that doubling gives it there.
fn outcome(text: Str, from: F64, x: F64, to: F64) -> (F64, Int?) {
  formula = parser.parse(text)
  ending = ending_of(formula, from, x, to)
  (ending.last.setting.round_to(7), doubled(formula, ending, 1.0)?.period)
}

test "a cycle doubles as the setting rises or falls" {
  expect outcome("r x (1 - x)", 2.5, 0.6, 4.0) == (3.0, 2)
  expect outcome("x^2 + c", 0.0, 0.0, -2.0) == (-0.75, 2)
}

test "a cycle doubles at a corner of the formula" {
  expect outcome("r + min(0.5x, -1.5x)", -1.0, -2.0, 1.0) == (0.0, 2)
}

test "a cycle that only just doubles before it halves again is found" {
  expect outcome("(r^2 - 1.0016) x + x^3", -0.5, 0.0, 0.0) == (-0.04, 2)
}

test "a cycle that ends some other way hasn't doubled" {
  expect outcome("x^2 + c", 0.0, 0.0, 1.0) == (0.25, none)  // It vanishes.

  // It splits into two cycles of period 1.
  expect outcome("r x - x^3", 0.5, 0.0, 2.0) == (1.0, none)
  expect outcome("r x", -0.5, 0.0, -2.0) == (-1.0, none)        // It alternates and runs away.
  expect outcome("1 - r abs(x)", 0.5, 0.6, 2.0) == (1.0, none)  // It goes straight to chaos.
}

test "a cycle is carried on by one that it splits into, and not by one that it jumps to" {
  (text, from, x, to, size) = each(
    ("r x - x^3", 0.5, 0.0, 2.0, some(0.1)),
    ("r x (1 - x)", 0.5, 0.0, 2.0, some(0.0)),
    ("r + 2tanh(x)", -1.0, -3.0, 1.0, none),
    ("r x (1 - x)", 2.5, 0.6, 4.0, none),
  )
  formula = parser.parse(text)
  ending = ending_of(formula, from, x, to)
  expect carried_on(formula, ending, 1.0).map(heir => heir.x.abs().round_to(1)) == size
}

test "a cycle that only repels on alternate sides hasn't doubled, wherever rounding falls" {
  center = F64(each(0..20)) / 7.0
  text = each("_ - r (x - _) - (x - _)^3", "_ - r (x - _)").replace("_", "{center}")
  expect outcome(text, 0.5, center, 2.0) == (1.0, none)
}

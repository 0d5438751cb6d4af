import ./parser

test "a cycle is followed to a setting where it still attracts" {
  formula = parser.parse("r x (1 - x)")
  start = solve(formula, 1.5, 0.3, 1) else panic("there's no fixed point here")
  expect start.advance(formula, 2.5) is :arrived(end) and end.x.is_near(0.6, 1e-14)
}

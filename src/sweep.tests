import ./parser

fn study(text: Str) -> Study { Study { formula: parser.parse(text) } }

test "each kind of column has its label" {
  (setting, label) = each(
    (2.5, "period 1"),
    (3.5, "period 4"),
    (3.0, "undecided"),
    (3.9, "undecided (looks chaotic)"),
    (4.2, "runaway"),
  )
  expect study("r x (1 - x)").column(setting).label() == label
}

test "two different cycles at one setting are both kept" {
  expect study("r x - x^3").column(1.5).label() == "period 1 + period 1"
  expect study("r x - x^3").column(2.1).label() == "period 2 + period 2"
  expect study("exp(-6.2x^2) + b").column(-0.78).cycles.size == 2
}

test "rounding doesn't split one cycle into two" {
  fine = Study { ..study("r x (1 - x)"), effort: Effort { tolerance: 1e-12 } }
  expect fine.column(each(3.850375, 3.906375, 3.5705375)).cycles.size == 1
}

test "a cycle doesn't hide a start that hasn't settled" {
  expect study("r x^2 (1 - x)").column(6.5).label() == "period 1 + undecided (looks chaotic)"
}

// The period at a setting, by running far longer than the program does and comparing with one
// value.
fn plain_logistic_period(r: F64) -> Int? {
  var x = 0.5
  for _ in 0..200_000 { x = r * x * (1.0 - x) }

  first = x
  for period in 1..=128 {
    x = r * x * (1.0 - x)
    if (x - first).abs() < 1e-9 { return period }
  }

  none
}

test "every period in a sweep matches a long plain run" {
  columns = study("r x (1 - x)").sweep(Span { low: 2.9, high: 3.9 }, 100).columns
  for column in columns {
    match plain_logistic_period(column.setting) {
      some(period) => expect column.label() == "period {period}"
      none => expect column.label() == "undecided (looks chaotic)"
    }
  }
}

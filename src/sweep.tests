import random
import ./parser
import ./plain_logistic

fn study(text: Str) -> Study { Study { formula: parser.parse(text) } }

test "each kind of column has its label" {
  (setting, label) = each(
    (2.5, "period 1"),
    (3.5, "period 4"),
    (3.0, "undecided"),
    (3.9, "undecided (looks chaotic)"),
    (4.2, "runaway"),
  )
  expect study("r x (1 - x)").column(setting).label() == label
}

test "two different cycles at one setting are both kept" {
  expect study("r x - x^3").column(1.5).label() == "period 1 + period 1"
  expect study("r x - x^3").column(2.1).label() == "period 2 + period 2"
  expect study("exp(-6.2x^2) + b").column(-0.78).cycles.size == 2
}

test "rounding doesn't split one cycle into two" {
  fine = Study { ..study("r x (1 - x)"), effort: Effort { tolerance: 1e-12 } }
  expect fine.column(each(3.850375, 3.906375, 3.5705375)).cycles.size == 1
}

test "a cycle doesn't hide a start that hasn't settled" {
  expect study("r x^2 (1 - x)").column(6.5).label() == "period 1 + undecided (looks chaotic)"
}

test "every period in a sweep matches a long plain run" {
  columns = study("r x (1 - x)").sweep(Span { low: 2.9, high: 3.9 }, 100).columns
  for column in columns {
    match plain_logistic.period(column.setting, steps: 200_000) {
      some(period) => expect column.label() == "period {period}"
      none => expect column.label() == "undecided (looks chaotic)"
    }
  }
}

// The circle map, on a circle of this size that's been turned back by `shift`, with its starts.
fn turned_circle(size: F64, turn: F64, shift: F64, tolerance: F64) -> Study {
  pull = "{size} K sin(2 pi (x + {shift}) / {size}) / (2 pi)"
  Study {
    formula: parser.parse("mod(x + {turn * size} - {pull}, {size})"),
    starts: usual_starts.map(start => (start * size - shift).floor_mod(size)),
    effort: Effort { max_period: 16, tolerance },
  }
}

test "wherever a circle wraps, its cycles are the same, and a value that's there is 0" {
  var rng = random.new(each(0..12))
  size = each(1.0, 6.283185307179586, 360.0, 0.01, 1e6)
  (turn, low, high) = each((0.0, 0.05, 1.95), (0.0, 2.1, 3.4), (0.5, 0.2, 1.39), (0.35, 0.9, 1.2))
  (setting, tolerance) = (low + (high - low) * rng.float(), [1e-12, 1e-9, 1e-5][rng.below(3)])

  // This circle wraps away from its cycles. Then it's turned to wrap at one of their values.
  aside = 0.0123 * size
  plain = turned_circle(size, turn, aside, 1e-12).column(setting)
  points = plain.cycles.flat_map(cycle => cycle.points)
  chosen = points[rng.below(points.size)]
  column = turned_circle(size, turn, aside + chosen, tolerance).column(setting)
  expect column.label() == plain.label()

  turned = column.cycles.flat_map(cycle => cycle.points)
  expect turned.count(value => value == 0.0) == 1
  for point in points {
    expect turned.any(
      value => value.is_near((point - chosen).floor_mod(size), 1e-8 * max(size, 1.0))
    )
  }
}

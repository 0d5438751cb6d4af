import random
import ./branch { Direction }
import ./parser
import ./span { Span }

const logistic = "r x (1 - x)"

fn cascades_of(
  text: Str,
  from: F64,
  to: F64,
  width: Size,
  max_period: Int = 16,
  starts: [F64] = sweep.usual_starts,
  steps: Int = 20_000,
  tolerance: F64 = 1e-9,
) -> List<Cascade> {
  effort = Effort { steps, max_period, tolerance }
  study = Study { formula: parser.parse(text), starts, effort }
  cascades(study, study.sweep(Span { low: from, high: to }, width))
}

fn Cascade.settings(self, places: Int) -> List<F64> {
  @doublings.map(doubling => doubling.setting.round_to(places))
}

test "the logistic map's doublings are the published ones, at any width" {
  [cascade] =
    cascades_of(logistic, 2.0, 3.57, each(2, 7, 100), 128) else panic("expected one cascade")
  expect cascade.direction == :rising
  expect cascade.doublings.map(doubling => doubling.period) == [1, 2, 4, 8, 16, 32, 64]
  expect cascade.settings(7)
    == [3.0, 3.4494897, 3.5440904, 3.5644073, 3.5687594, 3.5696916, 3.5698913]
  expect cascade.doublings[1].setting.is_near(1.0 + 6.0.sqrt(), 1e-13)
  expect cascade.ratio(6) is some(ratio) and ratio.is_near(4.6692, 1e-3)
  expect cascade.gap(0) == none and cascade.ratio(1) == none
}

test "a window has a cascade of its own" {
  [cascade] = cascades_of(logistic, 3.82, 3.85, 10) else panic("expected one cascade")
  expect cascade.doublings[0].period == 3 and cascade.settings(6) == [3.841499, 3.847611]
}

test "only doublings inside the range are listed" {
  expect cascades_of(logistic, 3.1, 3.55, 4).map(cascade => cascade.settings(4))
    == [[3.4495, 3.5441]]
  expect cascades_of(logistic, 1.1, 2.99, 4).is_empty()
}

test "a doubling between an end of the range and the nearest column is listed" {
  expect cascades_of(logistic, 2.99, 3.5, 3).map(cascade => cascade.settings(4)) == [[3.0, 3.4495]]
  expect cascades_of("x^2 + c", -1.0, -0.74, 3).map(cascade => cascade.settings(4)) == [[-0.75]]
}

test "a doubling that's exactly at the start of the range is listed" {
  (text, from, to, doubling) = each(
    (logistic, 3.0, 3.000000000001, 3.0),
    (logistic, 3.0, 3.001, 3.0),
    (logistic, 3.0, 3.1, 3.0),
    (logistic, 3.0, 3.4, 3.0),
    ("x^2 + c", -1.0, -0.75, -0.75),
    ("r x - x^3", 2.0, 2.2, 2.0),
    ("(r / 100 + 2.99) x (1 - x)", 1.0, 1.000001, 1.0),
    ("(3 + r / 100000) x (1 - x)", 0.0, 1.0, 0.0),
  )
  expect cascades_of(text, from, to, 3).map(cascade => cascade.settings(9)) == [[doubling]]
}

test "a cascade can run toward lower settings" {
  [cascade] = cascades_of("x^2 + c", -1.3, 0.2, 5) else panic("expected one cascade")
  expect cascade.direction == :falling and cascade.settings(11) == [-0.75, -1.25]
}

test "a rhythm that doubles and then halves is listed from both sides" {
  found = cascades_of("(r^2 - 1.25) x + x^3", -1.0, 1.0, 8)
  expect found.map(cascade => (cascade.direction.name, cascade.doublings[0].setting.round_to(9)))
    == [("rising", -0.5), ("falling", 0.5)]
}

test "mirrored cycles are listed once, and their split isn't a doubling" {
  [cascade] = cascades_of("r x - x^3", 0.5, 2.25, 10) else panic("expected one cascade")
  expect cascade.settings(9) == [2.0, 5.0.sqrt().round_to(9)]
}

test "plain repetition finds the period before each doubling, and twice that after it" {
  (text, from, to) = each(("r sin(pi x)", 0.5, 0.865), ("x exp(r (1 - x))", 1.5, 2.69))
  study = Study { formula: parser.parse(text), starts: [0.4] }
  [cascade] = cascades_of(text, from, to, 5) else panic("expected one cascade")
  expect cascade.doublings.size == 4
  for i, doubling in cascade.doublings {
    room = (cascade.gap(i) else 0.1) / 50.0
    expect study.column(doubling.setting - room).periods() == [doubling.period]
    expect study.column(doubling.setting + room).periods() == [2 * doubling.period]
  }
}

test "a doubling is found in a sweep so narrow that no column settles" {
  (from, to, expected) = each((2.9999, 3.0001, 3.0), (3.544089, 3.544091, 3.54409036))
  expect cascades_of(logistic, from, to, 4).map(cascade => cascade.settings(8)) == [[expected]]
}

// The logistic map's first doublings, as they're published.
const published: List<F64> = [
  3.0, 3.4494897428, 3.5440903596, 3.5644072661, 3.5687594195, 3.5696916098, 3.5698912594,
]

// Settings crowd toward the start of chaos as the doublings do.
fn drawn_setting(edit rng: random.Rng) -> F64 { 3.56994 - 1.5 * 5.0.pow(-7.0 * rng.float()) }

test "whatever the range, width and longest period, just the doublings in reach are listed" {
  var rng = random.new(each(0..100))
  ends = [drawn_setting(edit rng), drawn_setting(edit rng)].sorted_by(r => r)
  (width, max_period) = (1 + rng.below(12), 1 + rng.below(140))
  (text, direction) = each((logistic, Direction.rising), ("x^2 + c", Direction.falling))
  (from, to) = if direction == :rising {
    (ends[0], ends[1])
  } else {
    (as_quadratic(ends[1]), as_quadratic(ends[0]))
  }

  found = cascades_of(text, from, to, width, max_period, starts: [0.4])
  var expected = List<Doubling>()
  for i, r in published {
    if ends[0] < r < ends[1] and (2 << i) <= max_period {
      setting = if direction == :rising { r } else { as_quadratic(r) }
      expected.push(Doubling { setting, period: 1 << i })
    }
  }

  expect found.size == min(expected.size, 1)
  for cascade in found {
    expect cascade.direction == direction and cascade.doublings.size == expected.size
    for i, doubling in cascade.doublings {
      expect doubling.period == expected[i].period
      expect doubling.setting.is_near(expected[i].setting, 1e-9)
    }
  }
}

// A change of variable turns the logistic map at r into the quadratic map at this setting.
fn as_quadratic(r: F64) -> F64 { r / 2.0 - r * r / 4.0 }

test "the doublings are the same at any tolerance" {
  var rng = random.new(each(0..40))
  ends = [drawn_setting(edit rng), drawn_setting(edit rng)].sorted_by(r => r)
  width = 1 + rng.below(12)
  tables = [1e-9, [1e-12, 1e-5, 1e-3, 0.03, 0.9][rng.below(5)]].map(tolerance => {
    found = cascades_of(logistic, ends[0], ends[1], width, 128, starts: [0.4], tolerance: tolerance)
    found.map(cascade => cascade.settings(9))
  })

  expect tables[1] == tables[0]
}

test "a doubling that's exactly at the end of the range is listed" {
  expect cascades_of("1 - a x^2", 0.0, 1.25, each(3, 5)).map(cascade => cascade.settings(9))
    == [[0.75, 1.25]]
}

test "a sweep up to a doubling lists it, from any distance and at any width" {
  (text, doubling, back) = each(
    (logistic, 3.0, -1.0),
    (logistic, -1.0, 1.0),
    ("x^2 + c", -0.75, 1.0),
    ("x^2 + c", -1.25, 1.0),
    ("1 - a x^2", 1.25, -1.0),
    ("r x - x^3", 2.0, -1.0),
    ("x exp(r (1 - x))", 2.0, -1.0),
  )
  var rng = random.new(each(0..8))
  from = doubling + back * 0.4 * rng.float()
  found = cascades_of(text, min(from, doubling), max(from, doubling), 1 + rng.below(8))
  expect found.map(cascade => cascade.settings(11)) == [[doubling]]
}

test "at either end, a doubling is listed once if it's within a billionth of the range, or else not" {
  // The next doubling is `gap` further on.
  (text, doubling, period, direction, gap) = each(
    (logistic, 3.0, 1, Direction.rising, 0.449489743),
    (logistic, 1.0 + 6.0.sqrt(), 2, Direction.rising, 0.094600617),
    (logistic, -1.0, 1, Direction.falling, 0.449489743),
    ("(r + 3) x (1 - x)", 0.0, 1, Direction.rising, 0.449489743),
    ("x^2 + c", -0.75, 1, Direction.falling, 0.5),
    ("x^2 + c", -1.25, 2, Direction.falling, 0.118098939),
    ("r x - x^3", 2.0, 1, Direction.rising, 0.236067977),
    ("r x^2 (1 - x)", 16.0 / 3.0, 1, Direction.rising, 0.430314281),
    ("min(r, 4x(1 - x))", 0.75, 1, Direction.rising, 0.154508497),
  )
  (inward, billionths_outside) = (each(1.0, -1.0), each(-0.9, 0.0, 0.9, 1.1))
  var rng = random.new(each(0..2))
  size = gap * each(1.1, 0.03, 0.0007) * (1.0 + rng.float())
  end = doubling + inward * billionths_outside * 1e-9 * size
  (from, to) = (min(end, end + inward * size), max(end, end + inward * size))
  found = cascades_of(text, from, to, 1 + rng.below(8))

  listed = found.flat_map(cascade => cascade.doublings)
  expect listed.all(each => from <= each.setting <= to)
  expect listed.count(each => each.setting.is_near(doubling, 1e-8))
    == if billionths_outside < 1.0 { 1 } else { 0 }

  if billionths_outside < 1.0 and inward == F64(direction.step) {
    expect found[0].direction == direction and found[0].doublings[0].period == period
    if size > gap {
      expect found[0].gap(1) is some(first) and first.is_near(gap, 1e-8)
    }
  }
}

test "a doubling at the start is listed even if the rhythm has halved again by the first column" {
  found = cascades_of("(3 + r (0.1 - r)) x (1 - x)", 0.0, 0.5, each(1, 2, 5))
  expect found.count(cascade => cascade.direction == :rising and cascade.settings(9) == [0.0]) == 1
}

test "doublings that are listed at the same end have no ratio" {
  [cascade] =
    cascades_of("max(r, 2) x (1 - x)", -1e6, 3.5696, 1, 128) else panic("expected one cascade")
  last = cascade.doublings.size - 1
  expect cascade.doublings[last] == Doubling { setting: 3.5696, period: 64 }
  expect cascade.gap(last) == 0.0 and cascade.ratio(last) == none
}

test "a doubling is listed even if the new cycle is very small, or soon gone" {
  small = cascades_of("r x (1 - 1e6x)", 3.5695, 3.5698, 3, 128, starts: [3e-7])
  expect small.map(cascade => cascade.settings(7)) == [[3.5696916]]

  brief = cascades_of("min(r, 4x(1 - x))", 0.5, 10.0, 1)
  expect brief.map(cascade => cascade.settings(6)) == [[0.75, 0.904508, 0.925109, 0.92624]]
}

test "the doublings are the same whatever the units of x, and wherever the setting counts from" {
  (text, from, to, max_period) =
    each(("(_) y (1 - y)", 2.8, 3.57, 128), ("min(_, 4y (1 - y))", 0.6, 0.9263, 16))
  changed = (each(1e-6, 1e-3, 1e6), each(0.0, 100.0))
  tables = [(1.0, 0.0), changed].map(((unit, origin)) => {
    rescaled = "{unit} " + text.replace("_", "r - {origin}").replace("y", "(x / {unit})")
    found = cascades_of(rescaled, origin + from, origin + to, 3, max_period, starts: [0.4 * unit])
    found[0].doublings.map(doubling => (doubling.setting - origin).round_to(6))
  })

  expect tables[1] == tables[0]
}

test "a population that nearly dies out in each lap has its doublings" {
  found = cascades_of("x exp(r (1 - x))", 4.545, 4.5975, 1, 32)
  expect found.map(cascade => cascade.settings(6)) == [[4.572824, 4.573923]]
}

test "a window's doublings are the same whichever point of its cycle a column ends on" {
  (text, from, to, period, doubling) = each(
    ("x exp(r (1 - x))", 4.571, 4.5742, 8, 4.57282417),
    (logistic, 3.829, 3.849, 3, 3.84149901),
  )
  formula = parser.parse(text)
  range = Span {
    low: from - (to - from) * F64(each(0..4)) / 20.0,
    high: doubling + (to - from) / 100.0,
  }

  start = formula.trip(range.center_of(0, 1), 0.22, 20_000 + each(0..period)).value
  found = cascades_of(text, range.low, range.high, 1, starts: [start])
  expect found.map(cascade => cascade.settings(8)) == [[doubling]]
}

test "a circle map's doublings are each listed once" {
  circle = "mod(x + r - 1.3 sin(2 pi x) / (2 pi), 1)"
  found = cascades_of(circle, 0.4104427647229857, 0.7872541019662231, 27, 64)
  expect found.flat_map(cascade => cascade.settings(8)).count(r => r == 0.70339363) == 1
}

test "a rhythm that halves and then doubles again starts a new cascade, at any width" {
  var rng = random.new(each(0..40))

  // The factor rises past the doubling of period 2, falls back, and then rises past the next too.
  text = "(3.45 + 0.1(r^3 - r)) x (1 - x)"
  (from, width) = (-1.2 - 0.3 * rng.float(), 4 + rng.below(20))
  found = cascades_of(text, from, 1.32 + 0.03 * rng.float(), width)
  expect found.map(cascade => cascade.settings(1)) == [[-1.0], [0.0], [1.0, 1.3]]

  longer = cascades_of(text, from, 1.365, width)
  expect longer.map(cascade => cascade.settings(1)) == [[-1.0], [0.0], [1.0, 1.3, 1.4]]
}

test "a doubling at an end isn't hidden by another cycle at that setting" {
  (text, from, to, doubling) = each(
    ("exp(-6.2x^2) + b", -0.7245723545041545, -0.724, -0.724572355),
    ("r x - x^3 + 0.0001", 1.9998499962497653, 1.9999, 1.999849996),
    ("r x - x^3 - 0.0001", 1.9998499962497653, 1.9999, 1.999849996),
  )
  expect cascades_of(text, from, to, 3).map(cascade => cascade.settings(9)) == [[doubling]]
}

test "where cycles share settings, a wide sweep's doublings are also listed from either end" {
  (text, from, to) = each(
    ("exp(-6.2x^2) + b", -1.0, -0.7135),
    ("r x^2 (1 - x)", 5.0, 5.8877),
    ("r x - x^3 + 0.0001", 1.5, 2.3),
    ("r sin(x) - 0.0002", 1.5, 2.71),
  )
  known = cascades_of(text, from, to, 20, 64).flat_map(cascade => cascade.doublings)
  expect known.size >= 5

  var rng = random.new(each(0..3))
  for doubling in known {
    for inward in [1.0, -1.0] {
      other_end = doubling.setting + inward * 1e-4.pow(rng.float())
      (low, high) = (min(doubling.setting, other_end), max(doubling.setting, other_end))
      listed = cascades_of(text, low, high, 1 + rng.below(8), 64).flat_map(each => each.doublings)
      here = listed.filter(each => each.setting.is_near(doubling.setting, 1e-10))
      expect here.map(each => each.period) == [doubling.period]
    }
  }
}

test "wherever a circle wraps, its doublings are the same" {
  var rng = random.new(each(0..30))
  (turn, to) = each((0.0, 3.1), (0.3, 3.3))
  width = 1 + rng.below(6)

  // The first wraps away from the cycles. The second wraps at one of them, or where one passes.
  tables = [0.0, [0.5, 0.3 + 0.5 * rng.float()][rng.below(2)]].map(shift => {
    text = "mod(x + {turn} + K sin(2 pi (x + {shift})) / (2 pi), 1)"
    shifted = sweep.usual_starts.map(start => start - shift)
    cascades_of(text, 1.9, to, width, starts: shifted).map(each => each.settings(9))
  })

  expect not tables[0].is_empty() and tables[1] == tables[0]
}

test "the full ranges of two cubic maps each begin with one cascade of seven doublings" {
  (text, from, to) = each(("r x^2 (1-x)", 4.0, 6.75), ("x^3 - r x", 0.0, 3.0))
  found = cascades_of(text, from, to, 1200, 128, starts: [0.6247])
  expect found[0].doublings.map(doubling => doubling.period) == [1, 2, 4, 8, 16, 32, 64]
}

test "whatever the range and width, an unbroken cascade is one table with all of its rows" {
  // Each range starts on the first cycle, from `early` to `first`, and ends from `last` to `late`.
  (text, early, first, last, late) = each(
    // These have other cycles beside them, or further on.
    ("r x^2 (1 - x)", 4.2, 5.3333, 5.8878, 7.0),
    ("r x^2 exp(-x)", 4.5, 6.6952, 10.4260, 40.0),
    ("r cos(x)", 0.0, 1.3192, 1.9741, 7.0),
    ("r - 4.9 + exp(-4.9x^2)", 3.9, 4.0636, 4.3317, 4.5),
    // These split into a mirrored pair, or very nearly do.
    ("x^3 - r x", 0.0, 1.0, 2.3023, 3.2),
    ("(x - 0.3)^3 - r (x - 0.3) + 0.3", 0.0, 1.0, 2.3023, 3.2),
    ("x^3 - r x + 0.0001", 0.0, 1.0, 2.3020, 3.2),
    ("-r sin(x)", 0.0, 1.0, 2.7193, 6.0),
    ("mod(x - r sin(2 pi x) / (2 pi), 1)", 0.1, 2.0, 3.5315, 4.0),
  )
  var rng = random.new(each(0..16))
  from = early + (first - early) * 0.99 * rng.float()
  to = late + (last - late) * 0.99 * rng.float()
  width = 1 + rng.below(40)
  found = cascades_of(text, from, to, width, 128, starts: [0.07, 0.62, -0.41], steps: 2000)
  [cascade] = found.filter(
    cascade => cascade.settings(4).has(first) or cascade.settings(4).has(last)
  ) else panic("expected one cascade")
  expect cascade.doublings.map(doubling => doubling.period) == [1, 2, 4, 8, 16, 32, 64]
  expect cascade.settings(4)[0] == first and cascade.settings(4)[6] == last
}

test "if the columns show a cycle and the doubled one, that doubling is listed, however brief" {
  var rng = random.new(each(0..12))

  // A smooth map's cycle of 2 is born at 1, and lasts for the square of half its cubic term.
  (cubic, center) = (0.03 + 0.15 * rng.float(), [0.0, rng.float()][rng.below(2)])
  smooth = "{center} - r y + {cubic} y^3 - y^5".replace("y", "(x - {center})")
  (text, start, doubling, period, life) = each(
    (smooth, center + 0.05, 1.0, 1, cubic * cubic / 4.0),
    (smooth.replace("- r", "+ r"), center + 0.05, -1.0, 1, -cubic * cubic / 4.0),
    ("min(4x (1 - x), r)", 0.6, 0.9262402239, 8, 4e-6),
    ("min(4x (1 - x), r)", 0.6, 0.9262446116, 16, 6e-11),
    ("max(-r, min(r, x^3 - 3x))", 0.6, 1.6360736681, 8, 3e-8),
    ("r + min(0.5x, -1.9x) - 1e6x^2", 0.0, 0.0, 1, 1e-8),
  )
  (before, after) = (doubling - life * (2.0 + rng.float()), doubling + life * (1.0 + rng.float()))
  effort = Effort { steps: 200_000, max_period: 32 }
  study = Study { formula: parser.parse(text), starts: [start], effort }
  shown =
    study.sweep(Span { low: min(before, after), high: max(before, after) }, 10 + rng.below(10))
  expect [period, 2 * period].all(each => shown.columns.any(column => column.periods() == [each]))

  listed = cascades(study, shown).flat_map(cascade => cascade.doublings)
  expect listed.count(each => each.period == period and each.setting.is_near(doubling, 1e-10)) == 1
}

test "rounding in a very long lap doesn't cut a cascade in two, or end it early" {
  (text, low, high, width, longest) = each(
    ("r x^2 (1 - x)", 5.887869801451681, 5.887870429543509, 30, 4096),
    ("r x^2 (1 - x)", 5.887869885945029, 5.887870464743373, 10, 4096),
    (logistic, 3.5699, 3.57, 1, 16_384),
  )
  found = cascades_of(text, low, high, width, longest, starts: [0.6], steps: 400_000)
  expect found.map(cascade => cascade.doublings.last()?.period else 0) == [longest / 2]
}

import random
import ./branch
import ./parser

const logistic = "r x (1 - x)"

fn fate(text: Str, setting: F64, start: F64 = 0.3, effort: Effort = Effort {}) -> Fate {
  follow(parser.parse(text), setting, start, effort)
}

fn Fate.period(self) -> Int? {
  if self is :settled(cycle) { cycle.period() } else { none }
}

fn Fate.manner(self) -> Manner? {
  if self is :undecided(orbit) { orbit.manner } else { none }
}

test "the logistic map's well-known periods" {
  (setting, period) = each(
    (0.5, 1),
    (2.8, 1),
    (3.2, 2),
    (3.5, 4),
    (3.56, 8),
    (3.567, 16),
    (3.835, 3),
    (3.74, 5),
    (3.63, 6),
  )
  expect fate(logistic, setting).period() == period
}

test "a cycle's points are the exact ones" {
  :settled(cycle) = fate(logistic, 3.2) else panic("it didn't settle")
  root = (0.2 * 4.2).sqrt()
  expect cycle.is_same_as(Cycle { points: [(4.2 - root) / 6.4, (4.2 + root) / 6.4] }, :line, 1e-9)
}

test "slow settling just before a doubling never passes for the doubled period" {
  tolerance = each(1e-3, 1e-6, 1e-9, 1e-12)
  (doubling, period) = each((3.0, 1), (1.0 + 6.0.sqrt(), 2))
  for i in 0..60 {
    found = fate(logistic, doubling - 0.8.powi(i) / 50.0, effort: Effort { tolerance })
    expect found.period() == period or found.manner() == :calm
  }
}

test "an orbit that's still settling is undecided until it's given more steps" {
  expect fate(logistic, 2.9999).manner() == :calm
  expect fate(logistic, 2.9999, effort: Effort { steps: 400_000 }).period() == 1
}

test "a long pause before a window opens isn't a cycle" {
  opening = 1.0 + 8.0.sqrt()
  expect fate(logistic, opening - 1e-9, 0.514, Effort { tolerance: 1e-4 }).period() == none
}

test "a loose tolerance merges points that are closer than it" {
  expect fate(logistic, 3.567, effort: Effort { tolerance: 0.03 }).period() == 8
}

test "a period that's longer than the longest tested is undecided" {
  expect fate(logistic, 3.56, effort: Effort { max_period: 8 }).period() == 8
  expect fate(logistic, 3.56, effort: Effort { max_period: 7 }).manner() == :calm
}

test "chaos, endless circling and drift are told apart" {
  expect fate(logistic, 3.9).manner() == :chaotic
  expect fate("mod(x + r, 1)", 0.5.sqrt()).manner() == :calm
  expect fate("x + r", 0.001).manner() == :growing
  expect fate("r x", -1.001).manner() == :growing
}

test "a cycle that neither attracts nor repels counts, and one that repels doesn't" {
  expect fate("r - x", 1.0).period() == 2
  expect fate(logistic, 3.2, start: 0.0) is :undecided(_)
}

test "huge and undefined values run away" {
  expect fate(logistic, 4.1) == :runaway
  expect fate(logistic, 3.2, start: -0.1) == :runaway
  expect fate("ln(x) + r", 0.0) == :runaway
  expect fate("r / (x - x)", 1.0) == :runaway
}

test "a runaway that has only just begun isn't recorded" {
  // This creeps up to 1, and then doubles in each of the last 30 steps.
  :undecided(orbit) =
    fate("x + r + floor(min(x, 1)) x", 1.0 / 19_970.0, 0.0) else panic("it was decided")
  expect orbit.first + F64(orbit.steps) / 19_970.0 < 1.0
}

test "rare spikes don't widen an orbit's extent" {
  :undecided(orbit) = fate("x / 2 - r / x", 0.5) else panic("it was decided")
  expect orbit.manner == :chaotic and -100.0 < orbit.low < -5.0 and 5.0 < orbit.high < 100.0
}

test "cycles are the same whichever point they begin at" {
  cycle = Cycle { points: [0.1, 0.5, 0.9] }
  expect cycle.is_same_as(Cycle { points: [0.9, 0.1, 0.5] }, :line, 1e-9)
  expect not cycle.is_same_as(Cycle { points: [0.1, 0.5, 0.8] }, :line, 1e-9)
  expect not cycle.is_same_as(Cycle { points: [0.1] }, :line, 1e-9)
  expect not cycle.is_same_as(Cycle { points: [0.9, 0.5, 0.1] }, :line, 1e-9)
}

test "a cycle settles even if a part of the formula is infinitely steep there" {
  expect fate("r x sqrt(x) (1 - x)", 2.0).period() == 1
  expect fate("max(0, r - sqrt(x))", 0.5).period() == 2
  expect fate("r - 1 / (1 + exp(-1000x))", -0.9).period() == 1
}

test "a cycle that repels on one side of a corner isn't settled, however the corner is written" {
  text = each("max(0, r x (1 - x))", "max(r x (1 - x), 0)")
  expect fate(text, 2.5, start: -0.3) is :undecided(_)
  expect fate(text, 0.5, start: -0.3).period() == 1
}

test "a cycle on a corner is settled just if plain repetition brings back a nudge to either side" {
  below = each(-3.0, -0.5, 0.0, 0.5, 3.0)
  above = each(-3.0, -0.25, 0.0, 0.25, 3.0)
  chooser = if below < above { "max" } else { "min" }
  text = each(
    "r {chooser}({below}x, {above}x)",
    "r {chooser}({above}x, {below}x)",
    "r ({(above + below) / 2.0}x + {(above - below) / 2.0}abs(x))",
  )
  formula = parser.parse(text)
  attracts = [-1e-3, 1e-3].all(nudge => {
    var x = nudge
    for _ in 0..200 { x = formula.next(1.0, x) }
    x.abs() < 1e-9
  })

  expect (fate(text, 1.0, start: 0.0) is :settled(_)) == attracts
}

test "an orbit that only crawls isn't given a period" {
  // This one creeps away from 0, and then bursts.
  expect fate("mod(x + x^r, 1)", 4.0, start: 5e-5).period() == none

  // These two close in on a fixed point.
  expect fate(logistic, 2.999999999, start: 0.6666666).period() == none
  fine = Effort { steps: 1_000_000, tolerance: 1e-12 }
  expect fate(logistic, 2.9999375, effort: fine).period() != 2
}

test "before a doubling, no start or tolerance gives the doubled period" {
  var rng = random.new(each(0..400))
  (period, doubling) = [
    (1, 3.0),
    (2, 3.449489742783),
    (3, 3.8414990075),
    (8, 3.564407266),
    (32, 3.5696916098),
  ][rng.below(5)]
  setting = doubling - 10.0.pow(-4.0 - 7.0 * rng.float())
  formula = parser.parse(logistic)

  // A start that's this close to the cycle stands for any number of steps toward it.
  guess = formula.trip(setting, 0.5, 2000).value
  cycle = branch.solve(formula, setting, guess, period) else panic("the cycle is there")
  start = cycle.x + 10.0.pow(-5.0 - 8.0 * rng.float())
  effort = Effort { steps: 2000, tolerance: [1e-6, 1e-9, 1e-12][rng.below(3)] }
  if follow(formula, setting, start, effort).period() is some(found) { expect found == period }
}

test "an orbit that crawls toward a point, or away from it, isn't settled somewhere else" {
  text = each("x + r x^_", "x - r x^_", "-x + r x^_").replace("_", each("2", "3", "4"))
  start = 0.5.powi(each(4..28))
  expect fate(text, 1.0, start, Effort { steps: 1000, max_period: 16 }).period() == none
}

test "a true cycle isn't taken for rounding errors" {
  share = F64(each(1..200)) / 199.0
  expect fate("r - x", 200.0 * share).period() == 2
  expect fate("abs(x - r)", 0.2 * share) is :settled(_)

  // This magnifies an error hugely along each lap, and then its flat top wipes that out.
  expect fate("min(r, 4x(1 - x))", 1.0 - 0.1 * share, effort: Effort { max_period: 500 })
    is :settled(_)
}

test "a rotation that comes back after 100 steps has that period" {
  expect fate("mod(x + r, 1)", 0.03).period() == 100
}

test "a rotation by a fraction has its denominator as its period, and one that's just off has none" {
  var rng = random.new(each(0..200))
  denominator = 2 + rng.below(127)
  numerator = 1 + rng.below(denominator - 1)
  (turn, start) = (F64(numerator) / F64(denominator), rng.float())
  effort = Effort { steps: 1024 }
  expect fate("mod(x + r, 1)", turn, start, effort).period()
    == denominator / denominator.gcd(numerator)
  expect fate("mod(x + r, 1)", turn + 1e-13, start, effort).period() == none
}

test "a start that nearly repeats is judged in time, even when periods may be very long" {
  effort = Effort { steps: 400_000, max_period: 50_000 }
  expect fate(logistic, 2.5, 0.0, effort).manner() == :stuck
}

test "a value that's only near where a circle wraps isn't moved there, at any tolerance" {
  point = each(1e-8, 1.0 - 1e-8, 0.995)
  effort = Effort { tolerance: each(1e-12, 1e-9, 0.1) }
  expect fate("mod(x - 0.1 sin(2 pi (x - r)), 1)", point, effort: effort) is :settled(cycle)
    and cycle.period() == 1
    and cycle.points[0].is_near(point, 1e-12)
}

test "a value that rounding holds just short of where a circle wraps is 0" {
  effort = Effort { steps: 1_000_000, tolerance: 1e-12 }
  expect fate("mod(x - r sin(2 pi x) / (2 pi), 1)", 1e-5, 1.0 - 1e-9, effort)
    == :settled(Cycle { points: [0.0] })
}

test "a rotation that passes through 0 has its own period" {
  steps = each(2..40)
  expect fate("mod(x + r, 1)", 1.0 / F64(steps), 0.0) is :settled(cycle)
    and cycle.period() == steps
    and cycle.points.has(0.0)
}

test "a start that closes in on a jump where a circle wraps gets no longer period" {
  found = fate("mod(r x + (1 - r) * _, _)".replace("_", each("1", "360")), F64(each(1..20)) / 20.0)
  expect found == :settled(Cycle { points: [0.0] }) or found.manner() == :stuck
}

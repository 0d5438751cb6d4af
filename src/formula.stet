// A formula in x and one adjustable number, and how to work out its value and its slope.
import ./space { Space }

pub type Operator = add | subtract | multiply | divide | power | min | max | mod
pub type Function = sin | cos | tan | atan | tanh | exp | ln | sqrt | abs | floor

pub type Expression =
  | number(F64)
  | x
  | setting
  | negate(Expression)
  | call(Function, Expression)
  | combine(Operator, Expression, Expression)

// `text` is the formula as it was given, and `setting_name` is its name for the adjustable number.
pub data Formula { text: Text, setting_name: Text, body: Expression }

// A value, and how fast it changes as x changes.
pub data Sloped { value: F64, slope: F64 }

// Returns the value that follows x. It's NaN or infinite where the formula isn't defined.
pub fn Formula.next(self, setting: F64, x: F64) -> F64 { @body.value(setting, x) }

// Returns the value that follows x, with the formula's exact derivative there. At a corner, that's
// the slope just above x.
pub fn Formula.next_sloped(self, setting: F64, x: F64) -> Sloped {
  @body.sloped(setting, Sloped { value: x, slope: 1.0 })
}

// Values lie on a circle if the whole formula is mod(…, m), for a positive constant m.
pub fn Formula.space(self) -> Space {
  :combine(:mod, _, divisor) = @body else return :line
  if not divisor.is_constant() { return :line }

  size = divisor.value(0.0, 0.0)
  if size > 0.0 and size.is_finite() { :circle(size) } else { :line }
}

pub spec fn value_after(formula: Formula, setting: F64, start: F64, steps: Int) -> F64 {
  if steps <= 0 {
    start
  } else {
    formula.next(setting, value_after(formula, setting, start, steps - 1))
  }
}

// Returns where x is after `steps` steps, with the derivative of that whole trip.
pub fn Formula.trip(self, setting: F64, x: F64, steps: Int) -> Sloped {
  claim identical(result.value, value_after(self, setting, x, steps))

  @carry(setting, Sloped { value: x, slope: 1.0 }, steps)
}

// Returns what each lap of a cycle multiplies a small error by, in the long run. If the cycle is on
// a corner, that's for an error to the worse side.
pub fn Formula.multiplier(self, setting: F64, x: F64, lap: Int) -> F64 {
  above = @trip(setting, x, lap).slope
  below = -@carry(setting, Sloped { value: x, slope: -1.0 }, lap).slope

  // If both are negative, the error changes sides with each lap.
  if above < 0.0 and below < 0.0 { -(above * below).sqrt() } else { max(above, below) }
}

fn Formula.carry(self, setting: F64, start: Sloped, steps: Int) -> Sloped {
  claim identical(result.value, value_after(self, setting, start.value, steps))

  var end = start
  for step in 0..steps {
    invariant identical(end.value, value_after(self, setting, start.value, step))

    end = @body.sloped(setting, end)
  }

  end
}

fn Expression.is_constant(self) -> Bool {
  match self {
    :number(_) => true
    :x | :setting => false
    :negate(inner) | :call(_, inner) => inner.is_constant()
    :combine(_, a, b) => a.is_constant() and b.is_constant()
  }
}

fn Expression.value(self, setting: F64, x: F64) -> F64 {
  match self {
    :number(number) => number
    :x => x
    :setting => setting
    :negate(inner) => -inner.value(setting, x)
    :call(function, inner) => function.apply(inner.value(setting, x))
    :combine(operator, a, b) => operator.apply(a.value(setting, x), b.value(setting, x))
  }
}

fn Expression.sloped(self, setting: F64, x: Sloped) -> Sloped {
  // The doublings are found with the same formula as the columns are.
  claim identical(result.value, @value(setting, x.value))

  match self {
    :number(number) => Sloped { value: number, slope: 0.0 }
    :x => x
    :setting => Sloped { value: setting, slope: 0.0 }
    :negate(inner) => {
      a = inner.sloped(setting, x)
      Sloped { value: -a.value, slope: -a.slope }
    }
    :call(function, inner) => {
      a = inner.sloped(setting, x)
      value = function.apply(a.value)
      Sloped { value, slope: times(function.slope(a, value), a.slope) }
    }
    :combine(operator, left, right) => {
      a = left.sloped(setting, x)
      b = right.sloped(setting, x)
      value = operator.apply(a.value, b.value)
      Sloped { value, slope: operator.slope(a, b, value) }
    }
  }
}

// Multiplies two factors of a slope. If one is 0 there's no slope, even if the other is infinite,
// as in x sqrt(x) at 0.
fn times(a: F64, b: F64) -> F64 {
  if a == 0.0 or b == 0.0 { 0.0 } else { a * b }
}

fn Function.apply(self, a: F64) -> F64 {
  match self {
    :sin => a.sin()
    :cos => a.cos()
    :tan => a.tan()
    :atan => a.atan()
    :tanh => a.tanh()
    :exp => a.exp()
    :ln => a.ln()
    :sqrt => a.sqrt()
    :abs => a.abs()
    :floor => a.floor()
  }
}

// Returns the derivative on the side that `argument` moves to. The function's result is `value`.
fn Function.slope(self, argument: Sloped, value: F64) -> F64 {
  a = argument.value
  match self {
    :sin => a.cos()
    :cos => -a.sin()
    :tan => 1.0 + value * value
    :atan => 1.0 / (1.0 + a * a)
    :tanh => 1.0 - value * value
    :exp => value
    :ln => 1.0 / a
    :sqrt => 0.5 / value
    :abs => 1.0.copysign(if a == 0.0 { argument.slope } else { a })
    :floor => 0.0
  }
}

fn Operator.apply(self, a: F64, b: F64) -> F64 {
  match self {
    :add => a + b
    :subtract => a - b
    :multiply => a * b
    :divide => a / b
    :power => raise(a, b)
    :min => if a <= b or a.is_nan() { a } else { b }
    :max => if a >= b or a.is_nan() { a } else { b }
    :mod => a.floor_mod(b)
  }
}

fn Operator.slope(self, a: Sloped, b: Sloped, value: F64) -> F64 {
  match self {
    :add => a.slope + b.slope
    :subtract => a.slope - b.slope
    :multiply => times(a.slope, b.value) + times(a.value, b.slope)
    :divide => times(a.slope - times(value, b.slope), 1.0 / b.value)
    :power => {
      from_base = times(raise(a.value, b.value - 1.0), times(b.value, a.slope))
      if b.slope == 0.0 {
        from_base
      } else {
        from_base + times(times(value, a.value.ln()), b.slope)
      }
    }
    :min | :max if a.value == b.value => @apply(a.slope, b.slope)
    :min | :max => if value == a.value { a.slope } else { b.slope }
    :mod => a.slope - times((a.value / b.value).floor(), b.slope)
  }
}

// Small powers are by far the commonest, and multiplying is much faster than `pow`.
fn raise(base: F64, exponent: F64) -> F64 {
  if exponent == 1.0 { return base }
  if exponent == 2.0 { return base * base }
  if exponent == 3.0 { return base * base * base }
  base.pow(exponent)
}

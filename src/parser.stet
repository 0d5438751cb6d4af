// Reads a formula as it's written on a blackboard, such as "μx(1 − x)" or "exp(-6.2x^2) + b".
import math
import scan
import ./formula { Expression, Formula, Function, Operator }

// Reading and evaluating a formula recurse, so this keeps them well within the stack.
const max_formula_chars = 2000

const letters = ascii_set_where(c => c is 'a'..='z' | 'A'..='Z')
const digits = ascii_set("0123456789")
const number_chars = ascii_set("0123456789.")

const raised_digits = ['⁰', '¹', '²', '³', '⁴', '⁵', '⁶', '⁷', '⁸', '⁹']
const micro_sign = "\u{b5}"

// These two are in the same order. Pi is left out, since it's a constant.
const greek_letters = "α β γ δ ε ζ η θ ι κ λ μ ν ξ ο ρ σ τ υ φ χ ψ ω"
const greek_names = """
  alpha beta gamma delta epsilon zeta eta theta iota kappa lambda mu nu xi omicron rho sigma tau
  upsilon phi chi psi omega
  """

type Parser { input: scan.Scanner, setting_name: Text? = none, has_x: Bool = false }

// How a factor is written, apart from any sign before it.
type Form = plain_number | e | in_parentheses | other

data Factor { expression: Expression, form: Form }

// One character stands for one, and there's only one line, so an error's column is its place in
// what was pasted. Times isn't read as a star, since two of those make a power.
table read_as(sign: Char) -> Char {
  '−' or '–'                     => '-'
  '·' or '⋅'                     => '×'
  '\u{a0}' or '\u{2009}' or '\n' => ' '
  else                           => sign
}

pub fn parse(pasted: Str) -> Formula fails scan.ParseError {
  text = pasted.replace(micro_sign, "μ")
  plain = text.chars.map(sign => "{read_as(sign)}").join("")
  var parser = Parser { input: scan.new(plain) }
  if text.char_count() > max_formula_chars {
    fail parser.input.error("it's longer than {max_formula_chars} characters")
  }

  body = parser.sum()
  if parser.input.skip_to_token() is not none { fail parser.input.error("expected an operator") }
  if not parser.has_x {
    fail parser.input.error_at(0, "it has to use x (for r times x, write r*x and not rx)")
  }

  setting_name = parser.setting_name
    else fail parser.input.error_at(0, "it needs an adjustable number, such as r")
  Formula { text: text.words().list().join(" "), setting_name, body }
}

fn Parser.sum(edit self) -> Expression {
  var total = @product()
  loop {
    if @input.eat_token("+") {
      total = :combine(:add, total, @product())
    } else if @input.eat_token("-") {
      total = :combine(:subtract, total, @product())
    } else {
      return total
    }
  }
}

fn Parser.product(edit self) -> Expression {
  var total = @signed().expression
  loop {
    if @input.eat_token("*") or @input.eat_token("×") or @is_at_implied_factor() {
      total = :combine(:multiply, total, @signed().expression)
    } else if @input.eat_token("/") {
      total = :combine(:divide, total, @signed().expression)

      // People read 1/2x both as x/2 and as 1/(2x), so neither is guessed.
      if @is_at_implied_factor() {
        fail @input.error("write * or parentheses, to show whether this is part of the divisor")
      }
    } else {
      return total
    }
  }
}

// A number isn't an implied factor, since x2 is more likely a slip for x^2 than for 2x.
fn Parser.is_at_implied_factor(edit self) -> Bool {
  @input.skip_to_token() == '(' or @is_at_name() or @input.peek() == '√'
}

fn Parser.is_at_name(self) -> Bool {
  @input.peek() is some(next) and (next is 'a'..='z' | 'A'..='Z' or is_greek(next))
}

fn is_greek(letter: Char) -> Bool { letter is 'α'..='ω' | 'Ω' }

// A power binds tighter than a sign and groups to the right, so -x^2^3 is -(x^(2^3)).
fn Parser.signed(edit self) -> Factor {
  if @input.eat_token("-") {
    inner = @signed()
    return Factor { expression: :negate(inner.expression), form: inner.form }
  }

  if @input.eat_token("+") { return @signed() }

  base = @operand()
  if @raised_exponent() is some(raised) {
    // It's plain where raised digits end, so any factor can follow them. But x²^3 could be x^8 or
    // x^6.
    if @is_at_power() {
      fail @input.error("write parentheses, to show what this power is of")
    }

    return Factor { expression: :combine(:power, base.expression, raised), form: :other }
  }

  has_power = @input.eat_token("^") or @input.eat_token("**")
  if not has_power { return base }

  exponent = @signed()
  if @is_at_implied_factor() and not has_plain_end(base.form, exponent.form) {
    fail @input.error("write * or parentheses, to show whether this is part of the exponent")
  }

  Factor { expression: :combine(:power, base.expression, exponent.expression), form: :other }
}

fn Parser.is_at_power(edit self) -> Bool {
  @input.skip_to_token() == '^' or @input.rest.starts_with("**") or @is_at_raised()
}

fn Parser.is_at_raised(self) -> Bool {
  @input.peek() is some(next) and (next == '⁻' or raised_digits.has(next))
}

// Reads an exponent such as ² or ⁻⁸, if one comes next.
fn Parser.raised_exponent(edit self) -> Expression? {
  base_end = @input.offset()
  _ = @input.skip_to_token()
  if not @is_at_raised() { return none }

  start = @input.offset()
  is_negative = @input.eat("⁻")
  var lowered = ""
  while @input.peek() is some(next) and raised_digits.find(next) is some(digit) {
    lowered.add_int(digit)
    _ = @input.next()
  }

  // In r ³√x, the digit is likely to mean a cube root.
  if start > base_end and @input.eat_token("√") {
    fail @input.error_at(start, "write a power next to its base, and a cube root as ^(1/3)")
  }

  number = lowered.to_float() else fail @input.error_at(start, "this isn't a number")
  if is_negative { :negate(:number(number)) } else { :number(number) }
}

// People read e^2x both as e^(2x) and as (e^2)x, but nobody takes the r of x^2 r for its exponent.
table has_plain_end(base: Form, exponent: Form) -> Bool {
  _                   | :in_parentheses => true
  :e or :plain_number | _               => false
  _                   | :plain_number   => true
  _                   | _               => false
}

fn Parser.operand(edit self) -> Factor {
  if @input.eat_token("(") {
    return Factor { expression: @sum_before(")"), form: :in_parentheses }
  }

  if @input.eat_token("√") { return Factor { expression: @root(), form: :other } }

  match @input.skip_to_token() {
    some(byte) if number_chars.has(byte) => Factor { expression: @number(), form: :plain_number }
    some(_) if @is_at_name() => {
      start = @input.offset()
      expression = @named()
      Factor { expression, form: if @input.text_since(start) == "e" { :e } else { :other } }
    }
    else => fail @input.error("expected a number, a name or (")
  }
}

// A pasted root has lost the bar that showed where it ends, so √2x and √x² can be read two ways.
fn Parser.root(edit self) -> Expression {
  inner = @operand()
  if inner.form != :in_parentheses and (@is_at_implied_factor() or @is_at_power()) {
    fail @input.error("write parentheses, to show whether this is under the root")
  }

  :call(:sqrt, inner.expression)
}

fn Parser.sum_before(edit self, closer: Str) -> Expression {
  inner = @sum()
  if not @input.eat_token(closer) { fail @input.error("expected {closer}") }
  inner
}

fn Parser.number(edit self) -> Expression {
  start = @input.offset()
  @input.skip_while(number_chars)

  // An e only starts an exponent if digits follow, since 2e^x is a product.
  var ahead = copy @input
  if ahead.eat("e") or ahead.eat("E") {
    _ = ahead.eat("-") or ahead.eat("+")
    if not ahead.eat_while(digits).is_empty() { @input = ahead }
  }

  number =
    @input.text_since(start).to_float() else fail @input.error_at(start, "this isn't a number")
  :number(number)
}

table two_argument_function(name: Str) -> Operator? {
  "min" => :min
  "max" => :max
  "mod" => :mod
  else  => none
}

// A Greek letter is a whole name, so it needs no space beside another.
fn Parser.eat_name(edit self) -> Text {
  if @input.peek() is some(letter) and is_greek(letter) {
    _ = @input.next()
    return "{letter}"
  }

  @input.eat_while(letters)
}

fn Parser.named(edit self) -> Expression {
  start = @input.offset()
  name = @eat_name()
  if Function.from_name(if name == "log" { "ln" } else { name }) is some(function) {
    @open_arguments(name)
    return :call(function, @sum_before(")"))
  }

  if two_argument_function(name) is some(operator) {
    @open_arguments(name)
    first = @sum_before(",")
    return :combine(operator, first, @sum_before(")"))
  }

  match name {
    "pi" | "π" => :number(math.pi)
    "e" => :number(1.0.exp())
    "x" => {
      @has_x = true
      :x
    }
    else => {
      if not can_name_setting(name) {
        rule = "the adjustable number is one letter or a Greek name such as mu"
        advice = "a product needs a space or * between names"
        fail @input.error_at(start, "{name} is unknown: {rule}, and {advice}")
      }

      if @setting_name is some(known) and spelled_out(known) != spelled_out(name) {
        fail @input.error_at(
          start,
          "{known} and {name} are both unknown, and only one can be adjusted",
        )
      }

      // If it's written both as mu and as μ, it's called μ.
      if @setting_name is none or not name.is_ascii() { @setting_name = name }
      :setting
    }
  }
}

// Any other word is likely to be names that have run together, as in rx.
fn can_name_setting(word: Str) -> Bool {
  word.char_count() == 1 or greek_names.words().has(word[..1].lower_ascii() + word[1..])
}

// Returns a Greek letter's English name, and any other name as it is.
fn spelled_out(name: Str) -> Text {
  if name == "Ω" { return "Omega" }
  position = greek_letters.words().list().find(name) else return name
  greek_names.words().list()[position]
}

fn Parser.open_arguments(edit self, name: Str) {
  if not @input.eat_token("(") { fail @input.error("expected ( after {name}") }
}

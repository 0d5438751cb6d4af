import math
import random
import tasks

// The formula's value where the adjustable number is 3 and x is 2.
fn value(text: Str) -> F64 { parse(text).next(3.0, 2.0) }

fn complaint(text: Str) -> Text {
  _ = parse(text) catch e { return "{e.column}: {e.message}" }
  "accepted"
}

test "operators bind as they do on a blackboard" {
  expect value("r*x*(1-x)") == -6.0
  expect value("r - x - 1") == 0.0
  expect value("r + x * 4") == 11.0
  expect value("r / x / 2") == 0.75
  expect value("-x^2 + r") == -1.0
  expect value("x^r^2") == 512.0
  expect value("r * x**-1") == 1.5
  expect value("e^r * (1 - x)").is_near(-(3.0.exp()), 1e-12)
  expect value("r x e^-x").is_near(6.0 / 2.0.exp(), 1e-12)
  expect value("e^-x^2 + b").is_near(1.0 / 4.0.exp() + 3.0, 1e-12)
}

test "a product needs no star" {
  expect value("r x (1 - x)") == -6.0
  expect value("2x^2 + mu") == 11.0
  expect value("x^2 r") == 12.0
  expect value("(1 - x)^-2 r") == 3.0
  expect value("1.5e1x + r") == 33.0
  expect value("2e^x + 0r").is_near(14.7781121978613, 1e-12)
}

test "functions and constants" {
  expect value("r sin(pi x / 4)") == 3.0
  expect value("r log(e^x)").is_near(6.0, 1e-12)
  expect value("min(r, x) + 10max(r, x)") == 32.0
  expect value("mod(-x, r)") == 1.0
  expect value("floor(r / x) + abs(-x) + sqrt(8x)") == 7.0
}

// How tightly a part of a formula holds together, from the loosest.
type Binding = sum | product | signed | power | operand

// Whether a part is a power, with or without a sign, and if so whether a factor can follow it.
type Exponent = absent | ended | open

// A part of a formula, and its value where r is 3 and x is 2, worked out as it's written.
data Written { text: Text, value: F64, binding: Binding = :operand, exponent: Exponent = :absent }

// Returns the text, in parentheses only if it binds more loosely than this.
fn Written.at(self, binding: Binding) -> Text {
  if Int(@binding) < Int(binding) { "({@text})" } else { @text }
}

fn Written.before_factor(self) -> Text {
  @at(if @exponent == :open { :operand } else { :signed })
}

fn Written.as_exponent_of(self, base: Written) -> Exponent {
  unsigned = @at(:signed).replace("-", "")
  is_plain = unsigned.to_float() is not none and base.at(:operand).to_float() is none
  if @exponent == :absent and (unsigned.starts_with("(") or is_plain) { :ended } else { :open }
}

fn drawn_formula(edit rng: random.Rng, depth: Int) -> Written {
  if depth == 0 {
    leaves = [("x", 2.0), ("r", 3.0), ("pi", math.pi), ("0.7", 0.7), ("1", 1.0), ("25e-1", 2.5)]
    (text, value) = leaves[rng.below(leaves.size)]
    return Written { text, value }
  }

  a = drawn_formula(edit rng, depth - 1)
  b = drawn_formula(edit rng, rng.below(depth))
  (x, y) = (a.value, b.value)
  (text, value, binding) = match rng.below(9) {
    0 => ("{a.text} + {b.at(:product)}", x + y, Binding.sum)
    1 => ("{a.text}-{b.at(:product)}", x - y, Binding.sum)
    2 => ("{a.at(:product)}*{b.at(:signed)}", x * y, Binding.product)
    3 => ("{a.at(:product)} / {b.at(:signed)}", x / y, Binding.product)
    4 => ("{a.at(:operand)}^{b.at(:signed)}", x.pow(y), Binding.power)
    5 => ("-{a.at(:signed)}", -x, Binding.signed)
    6 => ("({a.before_factor()} r)", x * 3.0, Binding.operand)
    7 => ("({a.before_factor()}({b.text}))", x * y, Binding.operand)
    else => {
      calls = [
        ("sin", x.sin()),
        ("cos", x.cos()),
        ("tan", x.tan()),
        ("atan", x.atan()),
        ("tanh", x.tanh()),
        ("exp", x.exp()),
        ("ln", x.ln()),
        ("log", x.ln()),
        ("sqrt", x.sqrt()),
        ("abs", x.abs()),
        ("floor", x.floor()),
      ]
      (name, called) = calls[rng.below(calls.size)]
      ("{name}({a.text})", called, Binding.operand)
    }
  }

  exponent: Exponent = match binding {
    :power => b.as_exponent_of(a)
    :signed => a.exponent
    else => :absent
  }

  Written { text, value, binding, exponent }
}

test "a formula with no spare parentheses has the value that it's written to have" {
  var rng = random.new(each(0..2000))
  written = drawn_formula(edit rng, 1 + rng.below(4))
  found = value("{written.text} + 0r x")
  if written.value.is_finite() {
    expect found.is_near(written.value, 1e-9 * max(written.value.abs(), 1.0))
  } else {
    expect not found.is_finite()
  }
}

// Swaps about half of the typed signs for pasted ones.
fn respelled(edit rng: random.Rng, typed: Str) -> Text {
  swaps = [
    ("-", ["−", "–"][rng.below(2)]),
    ("*", ["×", "·", "⋅"][rng.below(3)]),
    (" ", ["\u{a0}", "\u{2009}"][rng.below(2)]),
    ("sqrt", "√"),
    ("pi", "π"),
    ("mu", ["\u{b5}", "\u{3bc}"][rng.below(2)]),
  ]
  var text: Text = typed
  for (sign, pasted) in swaps {
    var swapped = ""
    for i, part in text.split_text(sign) {
      if i > 0 { swapped.add([sign, pasted][rng.below(2)]) }
      swapped.add(part)
    }

    text = swapped
  }

  text
}

test "pasted signs can be mixed with typed ones, and change nothing" {
  var rng = random.new(each(0..2000))
  written = drawn_formula(edit rng, 1 + rng.below(4))
  renamed = "{written.text} + 0r x".replace("r", "mu")
  typed = renamed.replace("sqmut", "sqrt").replace("floomu", "floor")
  expect reads_alike(respelled(edit rng, typed), typed)
}

test "a factor after a power multiplies it if the exponent has plainly ended, or else is refused" {
  numbers = ["2", "0.5", "3.", "25e-1"]
  enclosed = ["(2)", "(-2x)", "(x^r)", "((r) - 1)"]
  others = ["x", "r", "e", "pi", "sin(x)", "min(r, 2)", "x^2", "2^2", "(x)^2", "x^(2)", "(x)^(2)"]
  base = each("x", "r", "pi", "e", "2", "0.5", "25e-1", "(e)", "(2)", "(5 - x)", "exp(x)")
  (before, operator) = (each("", "-", "2x * "), each("^", "**", " ^ "))
  for exponent in numbers[..] + enclosed[..] + others[..] {
    has_ended =
      enclosed.has(exponent) or (numbers.has(exponent) and base != "e" and not numbers.has(base))
    for sign in ["", "-", "+", "- -"] {
      power = "0r x + {before}{base}{operator}{sign}{exponent}"
      for factor in ["(1 - x)", " (1 - x)", "x", "  r", " sin(x)", " x^2"] {
        if factor == "x" and exponent[exponent.size - 1].is_letter() { continue }  // It's one word.

        product = value("{power} * {factor}")
        if has_ended {
          expect value(power + factor) == product
        } else {
          place = 1 + power.size + factor.size - factor.trim_start().size
          expect complaint(power + factor)
            == "{place}: write * or parentheses, to show whether this is part of the exponent"
        }
      }
    }
  }
}

test "a mistake is named, with its place" {
  expect complaint("") == "1: expected a number, a name or ("
  expect complaint("r*x*(1-x") == "9: expected )"
  expect complaint("r*x2") == "4: expected an operator"
  expect complaint("r*sin x") == "7: expected ( after sin"
  expect complaint("min(r)") == "6: expected ,"
  expect complaint("1.2.3 + r x") == "1: this isn't a number"
  expect complaint("1e999 + r x") == "1: this isn't a number"
  expect complaint("r*sinn(x)").starts_with("3: sinn is unknown")
  expect complaint("r*mu(x)") == "3: r and mu are both unknown, and only one can be adjusted"
  expect complaint("4x(1-x)") == "1: it needs an adjustable number, such as r"
  expect complaint("rx")
    == "1: rx is unknown: the adjustable number is one letter or a Greek name "
      + "such as mu, and a product needs a space or * between names"
  expect complaint("r") == "1: it has to use x (for r times x, write r*x and not rx)"
  expect complaint("r/2x").starts_with("4: write * or parentheses")
  expect complaint("e^-6.2x^2 + b").starts_with("7: write * or parentheses")
  expect complaint("r/e^2x").ends_with("part of the exponent")
  expect complaint("(".repeat(2001)) == "1: it's longer than 2000 characters"
}

const greek_alphabet = """
  alpha beta gamma delta epsilon zeta eta theta iota kappa lambda mu nu xi omicron pi rho sigma tau
  upsilon phi chi psi omega
  """

const own_words = "x e pi sin cos tan atan tanh exp ln log sqrt abs floor min max mod"

fn capitalized(word: Str) -> Text { word[..1].upper_ascii() + word[1..] }

test "a word names the adjustable number just if it's one letter or a Greek letter" {
  latin: List<Text> = "abcdefghijklmnopqrstuvwxyz".chars.map(letter => "{letter}")
  greek: List<Text> = greek_alphabet.words().map(word => "{word}")
  own: List<Text> = own_words.words().map(word => "{word}")
  names = (latin + greek).filter(name => name != "pi").flat_map(name => [name, capitalized(name)])

  // These are all the words that mean something, alone or run together with another.
  pieces = latin + greek + own
  first = pieces[each(0..pieces.size)]
  for joined in [first] + pieces.map(second => first + second) {
    for word in [joined, capitalized(joined), joined.upper_ascii()] {
      if own.has(word) { continue }
      text = "1 + {word}(x)"
      if names.has(word) {
        expect parse(text).setting_name == word and value(text) == 7.0
      } else {
        expect complaint(text).starts_with("5: {word} ")
      }
    }
  }
}

// Formulas with the same body give the same numbers, to the last bit.
fn reads_alike(pasted: Str, typed: Str) -> Bool { parse(pasted).body == parse(typed).body }

test "a pasted minus, times or space is the typed one" {
  (minus, times, space) = (each("−", "–"), each("×", "·", "⋅"), each("\u{a0}", "\u{2009}"))
  typed = each(
    "r*x*(1-x)",
    " -x^-2 + r - -1 ",
    "r x (1 - x)",
    "r * sin (pi x) / 2 * x",
    "25e-1 r x",
    "2e - 1 + r x",
    "2e-x + r",
    "e^-2*x + min(r , x)",
  )
  expect reads_alike(typed.replace("-", minus).replace("*", times).replace(" ", space), typed)
}

test "only two typed stars make a power" {
  expect complaint("r x{each("××", "··", "⋅⋅", "*×", "·*")}2")
    == "5: expected a number, a name or ("
}

test "a place is counted in characters, from the formula's start" {
  expect complaint("r·x\u{2009}(1−x") == "9: expected )"
  expect complaint("r⋅x − 1.2.3") == "7: this isn't a number"
  expect complaint("r·x\n− 1 ± 1") == "9: expected an operator"
  expect complaint("r·x\r\n− 1 ± 1") == "10: expected an operator"
}

test "a formula's length is counted in characters" {
  expect value("−".repeat(1996) + "r ×x") == 6.0
  expect complaint("−".repeat(1998) + "r×x") == "1: it's longer than 2000 characters"
}

test "a Greek letter needs no space beside a name" {
  (pasted, typed) = each(
    ("μx(1−x)", "mu x (1 - x)"),
    ("xλ", "x lambda"),
    ("Ωsin(πx)", "Omega sin(pi x)"),
    ("2πμμx", "2 pi mu mu x"),
    ("rπxπe", "r pi x pi e"),
    ("2eμpi + x", "2 e mu pi + x"),
    ("π^2μx", "pi^2 mu x"),
  )
  expect reads_alike(pasted, typed)
}

test "a Greek letter is the same adjustable number as its English name, and no other" {
  names: List<Text> = greek_alphabet.words().map(word => "{word}")
  pairs = "αβγδεζηθικλμνξοπρστυφχψω".char_list()
  i = each(0..=24)
  (letter, own_name) = if i == 24 { ('Ω', "Omega") } else { (pairs[i], names[i]) }
  if letter == 'π' { return }

  expect parse("{letter}x").setting_name == "{letter}" and value("{letter}x") == 6.0
  for name in names.filter(name => name != "pi").flat_map(name => [name, capitalized(name)]) {
    for text in ["{letter}x + {name}", "{name} + {letter}x + {name}"] {
      if name == own_name {
        expect parse(text).setting_name == "{letter}"
        expect reads_alike(text, text.replace("{letter}", "{name} "))
      } else {
        expect complaint(text).ends_with("are both unknown, and only one can be adjusted")
      }
    }
  }
}

test "the micro sign is the letter mu" {
  formula = parse("\u{b5}x − \u{3bc} + mu")
  expect formula.setting_name == "\u{3bc}" and formula.text == "\u{3bc}x − \u{3bc} + mu"
}

test "a Greek letter is refused wherever its name would be" {
  expect complaint("πx") == "1: it needs an adjustable number, such as r"
  expect complaint("μλx") == "2: μ and λ are both unknown, and only one can be adjusted"
  expect complaint("σx + ς") == "6: σ and ς are both unknown, and only one can be adjusted"
  expect complaint("μ2 + x") == "2: expected an operator"
  expect complaint("πrx").starts_with("2: rx is unknown")
  expect complaint("μsinπx") == "5: expected ( after sin"
  expect complaint("μx/2π")
    == "5: write * or parentheses, to show whether this is part of the divisor"
  expect complaint("e^xμ")
    == "4: write * or parentheses, to show whether this is part of the exponent"
}

test "raised digits are a power" {
  (raised, typed) = each(
    ("²", "2"),
    ("⁻⁸", "-8"),
    ("⁰", "0"),
    ("¹⁰", "10"),
    (" ³", "3"),
    ("⁻⁰¹²³⁴⁵⁶⁷⁸⁹", "-0123456789"),
  )
  base = each("x", "μ", "π", "e", "2", "25e-1", "(1 + x)", "sin(x)", "−x", "2x", "1/x", "e^−x")
  after = each("", " + 1", "−1", "/2", "×2")
  expect reads_alike("μx + {base}{raised}{after}", "μx + {base}^{typed}{after}")
}

test "a factor after raised digits multiplies the power" {
  (pasted, typed) = each(
    ("μx²(1−x)", "mu x^2 (1 - x)"),
    ("x²μ²", "x^2 mu^2"),
    ("e²x + r", "e^2 * x + r"),
    ("10⁻³x + r", "10^-3 * x + r"),
    // Neither of these has a number such as 2e-1 in it.
    ("r x²e−1", "r x^2 * e - 1"),
    ("2e⁻¹x + r", "2 * e^-1 * x + r"),
  )
  expect reads_alike(pasted, typed)
}

test "a raised power that's unfinished, or can be read two ways, is refused" {
  expect complaint("r x²{each("^3", "**3", "⁻¹")}")
    == "5: write parentheses, to show what this power is of"
  expect complaint("r x² ³") == "6: write parentheses, to show what this power is of"
  expect complaint("r x{each("⁻", "⁻2", "⁻ ²", "⁻⁻²", "⁹".repeat(400))}")
    == "4: this isn't a number"
  expect complaint("r x²{each("3", ".5")}") == "5: expected an operator"
  expect complaint("r x^²") == "5: expected a number, a name or ("
  expect complaint("r sin²(x)") == "6: expected ( after sin"
  expect complaint("r/x²x").starts_with("5: write * or parentheses")
  expect complaint("e^−x² r").starts_with("7: write * or parentheses")
}

test "a root covers one number, name or call, or what's in parentheses, and needs no star" {
  (pasted, typed) = each(
    ("r√x", "r sqrt(x)"),
    ("r(1 − x) √ x", "r (1 - x) sqrt(x)"),
    ("2√(1 − x)μ", "2 sqrt(1 - x) mu"),
    ("x²√(μ)√x", "x^2 sqrt(mu) sqrt(x)"),
    ("−√x/2 − √μ·x + √25e−1", "-sqrt(x)/2 - sqrt(mu) x + sqrt(2.5)"),
    ("√sin(πx) + √√r", "sqrt(sin(pi x)) + sqrt(sqrt(r))"),
    ("r√(1 − x)³", "r sqrt(1 - x)^3"),
    ("r/√x + e^−√x", "r / sqrt(x) + e^-sqrt(x)"),
  )
  expect reads_alike(pasted, typed)
}

test "a root with no parentheses is refused before a factor or a power" {
  inner = each("2", "x", "μ", "π", "sin(x)", "√x")
  space = each("", " ")
  follower = each("μ", "(1 − x)", "√x", "²", "⁻¹", "^2", "**2")
  before = "μx + √{inner}{space}"
  expect complaint(before + follower)
    == "{before.char_count() + 1}: write parentheses, to show whether this is under the root"
}

test "a root that's empty, a cube root, or loosely after a divisor or an exponent, is refused" {
  expect complaint("r x√{each("", "−x", "²")}") == "5: expected a number, a name or ("
  expect complaint("r ³√x") == "3: write a power next to its base, and a cube root as ^(1/3)"
  expect complaint("r·³√x") == "3: expected a number, a name or ("
  expect complaint("r/2√x")
    == "4: write * or parentheses, to show whether this is part of the divisor"
  expect complaint("e^r√x")
    == "4: write * or parentheses, to show whether this is part of the exponent"
}

test "no sign is taken but those that are listed" {
  listed = "−–×·⋅\u{a0}\u{2009}αβγδεζηθικλμνξοπρςστυφχψωΩ\u{b5}⁰¹²³⁴⁵⁶⁷⁸⁹⁻√".char_list()
  for code in 0x80..0x2300 {
    sign = Char.of(u32(code)) else panic("expected a character")
    if listed.has(sign) { continue }
    expect complaint("μx{sign}1") == "3: expected an operator"
    expect complaint("x−{sign}") == "3: expected a number, a name or ("
  }
}

test "the deepest formulas fit on the stack" {
  expect value("(".repeat(998) + "r*x" + ")".repeat(998)) == 6.0
  expect value("-".repeat(1996) + "r*x") == 6.0
  expect value("√".repeat(1997) + "r*x") == 2.0
}

test "a damaged formula doesn't hang or panic" (position: u8, replacement: Char) {
  whole = each("-1.5e-2r max(x^2, sin(pi x)) / (1 + e)", "−1.5e−2μ√(x²·sin(πx)) / (1 + √e)⁻¹⁰")
  var chars = whole.char_list()
  chars[Int(position) % chars.size] = replacement
  text = chars.map(char => "{char}").join("")
  _ = tasks.isolated(limits: tasks.Limits { cpu: :total(1s) }, () => complaint(text))
}

import random
import ./cascade { Doubling }
import ./parser
import ./plot { Dot, Stripe }
import ./span { Span }
import ./sweep { Study }
import ./viewing { between, group, number, texts_in }

fn svg_of(text: Str, from: F64, to: F64, width: Size) -> Text {
  formula = parser.parse(text)
  sweep = Study { formula }.sweep(Span { low: from, high: to }, width)
  plot = plot.draw(formula, sweep, Span { low: -1.0, high: 1.0 }, 100)
  Chart { formula, caption: "a < b", sweep, plot }.svg()
}

test "shades and dots are drawn at their own rows" {
  formula = parser.parse("r x")
  sweep = Study { formula }.sweep(Span { low: 0.0, high: 1.0 }, 2)
  stripes: List<Stripe> = [
    Stripe { dots: [], shades: [20, 20, 0, 20, 0] },
    Stripe { dots: [Dot { value: 0.25, cycle: 0 }], shades: [0, 0, 0, 0, 20] },
  ]
  plot = Plot { view: Span { low: 0.0, high: 1.0 }, height: 5, stripes }
  svg = Chart { formula, caption: "", sweep, plot }.svg()
  expect group(svg, "id=\"shading\"").contains("\"#14123a\" d=\"M0.5 5v-2m0-1v-1M1.5 1v-1\"")
  expect group(svg, "id=\"cycles\"").contains("d=\"M1.5 3.8h0\"")
}

// Returns the color and the data of each path in a group.
fn paths_in(svg: Str, id: Str) -> List<(Text, Text)> {
  var paths = List<(Text, Text)>()
  for line in group(svg, "id=\"{id}\"").lines() {
    element = line.cut_text("<path ").1 else continue
    ["stroke=", color, " d=", data, "/>"] =
      element.split('"').list() else panic("it's not a plain path")
    paths.push((color, data))
  }

  paths
}

// Follows the shading's paths as a browser would. Returns each pixel that's painted, as its column,
// its row from the top and its color.
fn painted_pixels(svg: Str) -> List<(F64, F64, Text)> {
  var painted = List<(F64, F64, Text)>()
  for (color, data) in paths_in(svg, "shading") {
    var x = 0.0, y = 0.0
    spaced = data.replace("-", " -").replace("M", ",M ").replace("m", ",m ").replace("v", ",v ")
    for command in spaced.trim_prefix(",").split(',') {
      match command.words().list() {
        ["M", to_x, to_y] => (x, y) = (number(to_x), number(to_y))
        ["m", by_x, by_y] => (x, y) = (x + number(by_x), y + number(by_y))
        ["v", by_y] => {
          end = y + number(by_y)
          while y > end {
            y -= 1.0
            painted.push((x - 0.5, y, color))
          }
        }
        else => panic("{command} isn't expected")
      }
    }
  }

  painted.sorted_by(pixel => (pixel.0, pixel.1))
}

test "the picture holds just the plot's dots and shades, when it's read back" {
  var rng = random.new(each(0..100))
  (width, height) = (1 + rng.below(6), 1 + rng.below(12))
  var stripes = List<Stripe>(), pixels = List<(F64, F64, Text)>(), dots = List<(Text, Text)>()
  for column in 0..width {
    var stripe = Stripe { dots: [], shades: [] }
    for row in 0..height {
      shade = [0, 0, 1, 7, 20][rng.below(5)]
      stripe.shades.push(u8(shade))
      if shade > 0 {
        pixels.push((F64(column), F64(height - 1 - row), shade_color(shade)))
      }
    }

    for _ in 0..rng.below(4) {
      (down, cycle) = (rng.below(height + 1), rng.below(7))
      stripe.dots.push(Dot { value: F64(height - down), cycle })
      dots.push((cycle_colors[[0, 1, 2, 3, 4, 1, 2][cycle]], "{column}.5 {down}h0"))
    }

    stripes.push(stripe)
  }

  formula = parser.parse("r x")
  sweep = Study { formula }.sweep(Span { low: 0.0, high: 0.5 }, width)
  plot = Plot { view: Span { low: 0.0, high: F64(height) }, height, stripes }
  svg = Chart { formula, caption: "", sweep, plot }.svg()
  expect painted_pixels(svg) == pixels.sorted_by(pixel => (pixel.0, pixel.1))

  var drawn = List<(Text, Text)>()
  for (color, data) in paths_in(svg, "cycles") {
    for dot in data.trim_prefix("M").split('M') { drawn.push((color, dot)) }
  }

  expect drawn.sorted() == dots.sorted()
}

test "two cycles at one setting get two colors" {
  cycles = group(svg_of("r x - x^3", 1.2, 1.3, 1), "id=\"cycles\"")
  expect cycles.contains("\"#0b8a8f\" d=\"M0.5 75h0\"")
  expect cycles.contains("\"#d1345b\" d=\"M0.5 25h0\"")
}

test "each column is marked in the row for its label" {
  // The settings are 2.5, 3, 3.5, 4 and 4.5.
  svg = svg_of("r x (1 - x)", 2.25, 4.75, 5)
  marks = ["period", "undecided", "runaway"].map(name => {
    row = group(svg, "class=\"{name}\"")
    [0, 1, 2, 3, 4].filter(x => row.contains("<rect x=\"{x}\"")).map(x => "{x}").join(" ")
  })

  expect marks == ["0 2", "1 3", "4"]
  expect svg.contains("x=\"1\" width=\"1\" height=\"13\" fill=\"{unsettled_color}\"")
}

test "a wide run shows its period" {
  expect group(svg_of("r x (1 - x)", 3.1, 3.3, 12), "class=\"period\"").contains(">2</text>")
}

test "a doubling is only marked where its own cycle can be seen" {
  formula = parser.parse("r x (1 - x)")
  sweep = Study { formula, starts: [0.3] }.sweep(Span { low: 3.46, high: 3.98 }, 104)
  plot = plot.draw(formula, sweep, Span { low: 0.0, high: 1.0 }, 10)
  cascades = [3.54409, 3.96077].map(setting => {
    Cascade { direction: :rising, doublings: [Doubling { setting, period: 4 }] }
  })

  marks = group(Chart { formula, caption: "", sweep, plot, cascades }.svg(), "id=\"doublings\"")
  expect marks.count("<text") == 1 and marks.contains("x=\"16.8\"")
}

test "a box's label keeps clear of other labels and of the frame" {
  expect free_place([], 50.0, 40.0, 60.0, 100.0) == (50.0, 76.0)
  expect free_place([(80.0, 70.0)], 50.0, 40.0, 60.0, 100.0) == (50.0, 33.0)
  expect free_place([], 50.0, 0.0, 100.0, 100.0) == (50.0, 16.0)
}

fn chart_marking(beat_settings: [F64]) -> Text {
  formula = parser.parse("r x")
  sweep = Study { formula, starts: [0.3] }.sweep(Span { low: 0.0, high: 0.5 }, 100)
  plot = plot.draw(formula, sweep, Span { low: 0.0, high: 1.0 }, 10)
  Chart { formula, caption: "", sweep, plot, beat_settings }.svg()
}

test "each beat is marked at its setting, and no number hides another" {
  svg = chart_marking([0.5, 0.0, 0.5, 0.45, 0.25])
  marks = between(svg, "<g id=\"beats\"", "\n")
  expect texts_in(marks) == ["beat", "1", "2", "3", "4", "5"]
  expect marks.split_text("translate(").list()[1..].map(badge => badge.cut_text(")").0)
    == ["100 -34", "0 -34", "100 -58", "90 -82", "50 -34"]
  expect marks.contains("d=\"M50 -34V-19m0 16v13\"") and not marks.contains("dash")

  // The plot moves down, to keep three rows clear of the caption.
  expect svg.contains("<g transform=\"translate(110 172)\">")
}

test "with no beats, no room is made for them" {
  svg = chart_marking([])
  expect svg.contains("<g transform=\"translate(110 100)\">") and not svg.contains("beat")
}

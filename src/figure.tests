import ./orbit { Cycle }
import ./parser
import ./sweep { Column, Study }
import ./viewing { between, panel, strokes_in, texts_in, voices_in }

const unit = Span { low: 0.0, high: 1.0 }

fn svg_at(text: Str, setting: F64, scale: Span = unit) -> Text {
  svg(beat.at(Study { formula: parser.parse(text) }, setting), "A heading", scale)
}

fn svg_of_cycles(cycles: [List<F64>]) -> Text {
  column = Column { setting: 1.0, cycles: cycles.map(points => Cycle { points }) }
  svg(Beat.of(parser.parse("r - x"), column), "A heading", unit)
}

test "the picture is headed by the formula, and its axes are numbered" {
  picture = svg_at("r x (1 - x)", 3.2)
  expect texts_in(picture)[..2] == ["x → r x (1 - x)", "A heading"]
  expect texts_in(panel(picture, "steps")).join(" ")
    == "0.0 0.2 0.4 0.6 0.8 1.0 0 10 20 30 40 50 60 step x"
  expect texts_in(panel(picture, "cobweb")).join(" ")
    == "0.0 0.2 0.4 0.6 0.8 1.0 0.0 0.2 0.4 0.6 0.8 1.0 x next x"
}

test "a voice is drawn as joined dots, one for each step" {
  [voice] = voices_in(svg_of_cycles([[0.75, 0.25]]), "steps") else panic("expected one voice")
  expect voice.dots == List.filled_by(64, i => {
    ((F64(i + 1) / 65.0 * 800.0).round_to(2), [420.0, 140.0][i % 2])
  })

  expect voice.strokes == [voice.dots]
}

test "a line isn't drawn along the frame, from where it leaves to where it comes back" {
  voice = voices_in(svg_of_cycles([[0.5, 1.5]]), "steps")[0]
  expect voice.dots.size == 32 and voice.dots.all(dot => dot.1 == 280.0)
  heights = voice.strokes.map(stroke => stroke.map(corner => corner.1))
  expect heights.size == 32 and heights[0] == [280.0, 0.0]
  expect heights[1..].all(stroke => stroke == [0.0, 280.0, 0.0])
}

test "voices take colors in turn, and the key has the same ones" {
  picture = svg_of_cycles(List.filled_by(8, i => [F64(i) / 8.0]))
  colors = voices_in(picture, "steps").map(voice => voice.color)
  expect Set.of(colors).size == 6 and colors[6..] == colors[..2]
  expect voices_in(picture, "cobweb").map(voice => voice.color) == colors

  swatches = panel(picture, "key").split_text("<rect").list()[1..]
  expect swatches.map(swatch => between(swatch, "fill=\"", "\"")) == colors
}

test "the key gives each voice's period, or says that there's none" {
  (setting, meanings) = each((5.5, "period 1, period 2"), (6.5, "period 1, undecided"))
  expect texts_in(panel(svg_at("r x^2 (1 - x)", setting), "key")).join(", ") == meanings
  expect texts_in(panel(svg_at("r x (1 - x)", 4.5), "key")) == ["Every start ran away."]
}

test "a long heading or formula is broken into rows, and none of it is lost" {
  expect rows_of("period 2 + period 2", 10) == ["period 2 +", "period 2"]
  expect rows_of("x → r*x*(1-x)*x", 6) == ["x →", "r*x*(1", "-x)*x"]
}

test "a cycle of two is a square in the cobweb" {
  voice = voices_in(svg_of_cycles([[0.75, 0.25]]), "cobweb")[0]
  square = [(140.0, 420.0), (140.0, 140.0), (420.0, 140.0), (420.0, 420.0)]
  expect voice.strokes == [List.filled_by(127, i => square[i % 4])]
  expect voice.dots == List.filled_by(63, i => square[1 + i % 2 * 2])
}

test "a runaway's picture still has the curve and the diagonal" {
  picture = svg_at("r x (1 - x)", 4.5)
  expect voices_in(picture, each("steps", "cobweb")).is_empty()
  expect picture.contains("class=\"diagonal\" y1=\"560\" x2=\"560\"")

  // The hump is above the scale, from x = 1/3 to 2/3.
  strokes = strokes_in(between(picture, "class=\"curve\"", "</g>"))
  expect strokes.map(stroke => (stroke[0], stroke[stroke.size - 1]))
    == [((0.0, 560.0), (186.67, 0.0)), ((373.33, 0.0), (560.0, 560.0))]
  for (across, down) in strokes[0] + strokes[1] {
    x = across / 560.0
    expect (1.0 - down / 560.0).is_near(4.5 * x * (1.0 - x), 1e-4)
  }
}

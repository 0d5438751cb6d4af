// Writes a beat as an SVG picture, in type that's large enough for a projector.
import markup
import unicode/wrapping
import ./beat { Beat, Voice }
import ./sketch { Line, Point, Sketch }
import ./span { Span }
import ./ticks { Tick, ticks }

const margin = 40
const panel_height = 560
const steps_width = 800
const digit_width = 13  // This is for the numbers on an axis.
const title_row_height = 44
const key_entry_width = 220
const key_row_height = 36

const ink = "#14123a"
const voice_colors: List<Text> = ["#0b8a8f", "#d1345b", "#5b9a1e", "#9146c9", "#e07b00", "#2563c9"]

// A frame whose top left corner is the origin. The beats' scale runs up its side.
data Panel { width: Int, x_span: Span, y_span: Span }

pub fn svg(beat: Beat, heading: Str, scale: Span) -> Text {
  left = margin + label_room(scale)
  cobweb_left = left + steps_width + left
  page_width = cobweb_left + panel_height + margin
  text_width = page_width - 2 * margin

  title = "x → {beat.formula.text}"
  titles = rows_of(title, text_width / 19)
  headings = rows_of(heading, text_width / 17)
  key_top = 60 + (titles.size + headings.size) * title_row_height
  per_row = text_width / key_entry_width
  top = key_top + max(beat.voices.size.ceil_div(per_row), 1) * key_row_height + 20
  page_height = top + panel_height + label_depth(scale) + 50

  page: Html = """
    <svg xmlns="http://www.w3.org/2000/svg" width="{page_width}" height="{page_height}" viewBox="0 0 {page_width} {page_height}" font-family="Helvetica, Arial, sans-serif" font-size="22" fill="#2b2940">
    <title>{title}. {heading}</title>
    <rect width="100%" height="100%" fill="#fffdf8"/>
    <g font-family="Georgia, serif" font-size="34" font-style="italic">{text_rows(titles, 56)}</g>
    <g font-size="30">{text_rows(headings, 60 + titles.size * title_row_height)}</g>
    <g id="key" transform="translate({margin} {key_top})" font-size="26">{key(beat.voices, per_row)}</g>
    <g id="steps" transform="translate({left} {top})">{steps_panel(beat.voices, scale)}</g>
    <g id="cobweb" transform="translate({cobweb_left} {top})">{cobweb_panel(beat, scale)}</g>
    </svg>

    """
  page.xml()
}

// Breaks text at its spaces, and anywhere in a word that's too long for a row.
fn rows_of(text: Str, most_bytes: Int) -> List<Text> {
  var rows = List<Text>()
  for whole in wrapping.at_spaces(text, F64(most_bytes), word => F64(word.size)) {
    var rest: Str = whole
    while not rest.is_empty() {
      row = rest.first_bytes(most_bytes)
      rows.push(row)
      rest = rest[row.size..]
    }
  }

  rows
}

fn text_rows(rows: [Text], first_baseline: Int) -> List<Html> {
  List.filled_by(rows.size, i => {
    "<text x=\"{margin}\" y=\"{first_baseline + i * title_row_height}\">{rows[i]}</text>"
  })
}

fn voice_color(index: Size) -> Text { voice_colors[index % voice_colors.size] }

fn key(voices: [Voice], per_row: Int) -> List<Html> {
  if voices.is_empty() {
    return ["<text font-weight=\"bold\">Every start ran away.</text>"]
  }

  var entries = List<Html>()
  for i, voice in voices {
    (x, y) = (i % per_row * key_entry_width, i / per_row * key_row_height)
    meaning = voice.period.map(period => "period {period}") else "undecided"
    entries.push("""
      <rect x="{x}" y="{y - 15}" width="30" height="12" fill="{voice_color(i)}"/><text x="{x + 40}" y="{y}">{meaning}</text>
      """)
  }

  entries
}

fn steps_panel(voices: [Voice], scale: Span) -> List<Html> {
  steps = voices.first()?.values.size else beat.fewest_steps
  x_span = Span { low: 0.0, high: F64(steps + 1) }
  panel = Panel { width: steps_width, x_span, y_span: scale }
  radius = if steps <= 128 { 5 } else { 3 }

  var parts: List<Html> = [panel.axes("step", "x")]
  for i, voice in voices {
    parts.push(panel.voice(sketch.against_step(voice.values, scale), voice_color(i), radius))
  }

  parts
}

fn cobweb_panel(beat: Beat, scale: Span) -> List<Html> {
  panel = Panel { width: panel_height, x_span: scale, y_span: scale }
  curve = sketch.curve(beat.formula, beat.column.setting, scale)
  var parts: List<Html> = [
    panel.axes("x", "next x"),
    """
      <line class="diagonal" y1="{panel_height}" x2="{panel_height}" stroke="#8a869c" stroke-width="2"/>
      <g class="curve">{panel.path(curve, ink, 4)}</g>
      """,
  ]
  for i, voice in beat.voices {
    parts.push(panel.voice(sketch.cobweb(voice.values, scale), voice_color(i), 6))
  }

  parts
}

fn Panel.across(self, x: F64) -> F64 { (@x_span.share(x) * F64(@width)).round_to(2) }

fn Panel.down(self, y: F64) -> F64 { ((1.0 - @y_span.share(y)) * F64(panel_height)).round_to(2) }

fn Panel.voice(self, drawn: Sketch, color: Str, radius: Int) -> Html {
  dots: List<Html> = drawn.dots.map(dot => {
    "<circle cx=\"{@across(dot.x)}\" cy=\"{@down(dot.y)}\" r=\"{radius}\"/>"
  })

  "<g class=\"voice\" fill=\"{color}\">{@path(drawn.lines, color, 2)}{dots}</g>\n"
}

// The pen is lifted wherever a line doesn't begin at the end of the one before.
fn Panel.path(self, lines: [Line], color: Str, thickness: Int) -> Html {
  var moves = "", pen: Point? = none
  for line in lines {
    if pen != line.from { moves.add("M{@across(line.from.x)} {@down(line.from.y)}") }
    moves.add("L{@across(line.to.x)} {@down(line.to.y)}")
    pen = line.to
  }

  """
    <path d="{moves}" fill="none" stroke="{color}" stroke-width="{thickness}" stroke-linejoin="round"/>
    """
}

// With fewer than five wanted, an axis could be left with just one number.
fn ticks_of(span: Span) -> List<Tick> { ticks(span, 7) }

fn label_width(span: Span) -> Int {
  digit_width * (ticks_of(span).map(tick => tick.label.size).max() else 0)
}

// Returns the width that an upright axis takes, with its numbers and its name.
fn label_room(span: Span) -> Int { 60 + label_width(span) }

// Long numbers would run together along a level axis, so they're slanted.
fn are_slanted(span: Span) -> Bool { label_width(span) > 5 * digit_width }

// Returns how far below a level axis its numbers reach.
fn label_depth(span: Span) -> Int {
  40 + if are_slanted(span) { label_width(span) / 2 } else { 0 }
}

fn Panel.axes(self, x_name: Str, y_name: Str) -> Html {
  var parts = List<Html>()
  for tick in ticks_of(@y_span) {
    y = @down(tick.value)
    parts.push("""
      <line x1="-8" x2="0" y1="{y}" y2="{y}" stroke="{ink}"/><text x="-14" y="{y}" dy="8" text-anchor="end">{tick.label}</text>
      """)
  }

  (angle, anchor) = if are_slanted(@x_span) { (-30, "end") } else { (0, "middle") }
  for tick in ticks_of(@x_span) {
    parts.push("""
      <g transform="translate({@across(tick.value)} {panel_height})"><line y2="8" stroke="{ink}"/><text transform="translate(0 32) rotate({angle})" text-anchor="{anchor}">{tick.label}</text></g>
      """)
  }

  """

    <rect width="{@width}" height="{panel_height}" fill="none" stroke="#66637a" stroke-width="1.5"/>{parts}
    <g font-size="26" font-style="italic" text-anchor="middle"><text x="{@width / 2}" y="{panel_height + label_depth(@x_span) + 30}">{x_name}</text><text transform="translate({20 - label_room(@y_span)} {panel_height / 2}) rotate(-90)">{y_name}</text></g>

    """
}

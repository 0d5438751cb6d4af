// Writes a plot as an SVG picture, with its axes and a label under every column.
import markup
import ./cascade { Cascade }
import ./formula { Formula }
import ./plot { Plot, darkest_shade }
import ./span { Span }
import ./sweep { Column, Sweep, periods_of }
import ./ticks { ticks }

// The plot's top left corner is the origin, and these are the margins around it.
const left = 110
const right = 40
const top = 100
const bottom = 170
const narrowest_page = 1040  // The key needs this much.

const row_height = 15      // This is for each row of labels under the plot.
const pin_row_height = 24  // This is for each row of beats' numbers over it.

// The first is for a cycle that's alone, and cycles that share a setting take the others in turn.
const cycle_colors: List<Text> = ["#14123a", "#0b8a8f", "#d1345b", "#5b9a1e", "#9146c9"]

const period_colors: List<Text> = [
  "#cfe3f7", "#93bfea", "#5b97d6", "#3570b8", "#24539a", "#16356b", "#0b1a3a",
]

const unsettled_color = "#f29d12"
const chaotic_color = "#b9b4cf"
const runaway_color = "#8c5a48"
const doubling_color = "#3570b8"
const inset_color = "#d9480f"
const beat_color = "#b0178f"

// A part of the picture that's enlarged in another.
pub data Inset { label: Text, settings: Span, view: Span }

pub data Chart {
  formula: Formula,
  caption: Text,
  sweep: read Sweep,
  plot: Plot,
  cascades: [Cascade] = [],
  insets: [Inset] = [],
  beat_settings: [F64] = [],
}

pub fn Chart.svg(self) -> Text {
  width = @width()
  height = @plot.height
  page_width = max(left + width + right, narrowest_page)
  pins = @pins()
  plot_top = top + pin_row_height * (pins.map(pin => pin.row + 1).max() else 0)
  page_height = plot_top + height + bottom
  title = "x → {@formula.text}"
  page: Html = """
    <svg xmlns="http://www.w3.org/2000/svg" width="{page_width}" height="{page_height}" viewBox="0 0 {page_width} {page_height}" font-family="Helvetica, Arial, sans-serif" font-size="14" fill="#2b2940">
    <title>{title}</title>
    <rect width="100%" height="100%" fill="#fffdf8"/>
    <text x="{left}" y="38" font-family="Georgia, serif" font-size="26" font-style="italic">{title}</text>
    <text x="{left}" y="62" fill="#66637a">{@caption}</text>
    <g transform="translate({left} {plot_top})">
    <g id="doublings" font-size="13" text-anchor="middle" fill="{doubling_color}">{@doubling_marks()}</g>
    <g id="shading" fill="none" shape-rendering="crispEdges">{@shading()}</g>{beat_marks(pins, height)}
    <g id="cycles" fill="none" stroke-width="1.7" stroke-linecap="round">{@cycles()}</g>
    <rect x="-0.5" y="-0.5" width="{width + 1}" height="{height + 1}" fill="none" stroke="#c9c5d6"/>
    <g id="insets" font-size="13" font-weight="bold" text-anchor="middle">{@inset_boxes()}</g>
    {@value_axis()}
    <g transform="translate(0 {height + 8})">{@column_labels()}</g>
    <g transform="translate(0 {height + 12 + 3 * row_height})">{@setting_axis()}</g>
    <g transform="translate(0 {height + bottom - 28})">{key()}</g>
    </g>
    </svg>

    """
  page.xml()
}

fn Chart.width(self) -> Int { @sweep.columns.size }

fn Chart.across(self, setting: F64) -> F64 {
  (@sweep.settings.share(setting) * F64(@width())).round_to(1)
}

fn Chart.down(self, value: F64) -> F64 {
  // A value is put at its true height, to a tenth of a pixel.
  claim if @plot.view.holds(value) and 1 <= @plot.height <= 16_384 {
    share = (value - @plot.view.low) / (@plot.view.high - @plot.view.low)
    (result - (1.0 - share) * F64(@plot.height)).abs() <= 0.051
  }

  ((1.0 - @plot.view.share(value)) * F64(@plot.height)).round_to(1)
}

// Returns each longest stretch of equal items, as its start, its length and the item.
fn runs<T: Equal + Copy>(items: [T]) -> List<(Int, Int, T)> {
  claim every (start, length, item) in result {
    0 <= start < start + length <= items.size
      and every i in start..start + length { items[i] == item }
  }

  claim every i in 0..items.size {
    any (start, length, _) in result { start <= i < start + length }
  }

  var found = List<(Int, Int, T)>(), start = 0
  for i, item in items {
    invariant 0 <= start <= i and (i < items.size or start == i)
    invariant every done in 0..start {
      any (first, length, _) in found { first <= done < first + length }
    }

    if i + 1 == items.size or items[i + 1] != item {
      found.push((start, i + 1 - start, item))
      start = i + 1
    }
  }

  found
}

// Each shade is one path of upward strokes. Moving from stroke to stroke keeps the file small.
fn Chart.shading(self) -> List<Html> {
  var paths = List<Text>.filled(darkest_shade + 1, "")
  for column, stripe in @plot.stripes {
    var pens = List<Int?>.filled(darkest_shade + 1, none)
    for (row, length, shade) in strokes(stripe.shades) {
      edit path = paths[Int(shade)]
      match pens[Int(shade)] {
        some(pen) => path.add("m0-{row - pen}v-{length}")
        none => path.add("M{column}.5 {@plot.height - row}v-{length}")
      }

      pens[Int(shade)] = row + length
    }
  }

  var drawn = List<Html>()
  for shade, path in paths {
    if not path.is_empty() {
      drawn.push("<path stroke=\"{shade_color(shade)}\" d=\"{path}\"/>\n")
    }
  }

  drawn
}

// Returns a column's strokes, each as its lowest row, its length and its shade.
fn strokes(shades: [u8]) -> List<(Int, Int, u8)> {
  // A stroke only covers rows of its own shade, and never a blank one.
  claim every (row, length, shade) in result {
    shade > 0
      and 0 <= row < row + length <= shades.size
      and every covered in row..row + length { shades[covered] == shade }
  }

  claim every shaded, shade in shades {
    if shade > 0 {
      any (row, length, _) in result { row <= shaded < row + length }
    }
  }

  runs(shades).filter(((_, _, shade)) => shade > 0)
}

// Shades run from a pale blue through violet to the ink of a lone cycle.
fn shade_color(shade: Int) -> Text {
  stops = [[244, 243, 246], [176, 190, 228], [110, 112, 196], [66, 50, 136], [20, 18, 58]]
  position = shade * (stops.size - 1)
  stop = min(position / darkest_shade, stops.size - 2)
  part = position - stop * darkest_shade

  var color = "#"
  for channel in 0..3 {
    mixed = stops[stop][channel] * (darkest_shade - part) + stops[stop + 1][channel] * part
    color.add((mixed / darkest_shade).hex(2))
  }

  color
}

// Where a dot is in the picture, and which of `cycle_colors` it has.
data Mark { column: Int, down: F64, color: Int }

// Every mark is in its color's path, and there are no other paths.
fn Chart.cycles(self) -> List<Html> {
  claim every mark in @marks() {
    any path in result { identical(path, dotted_path(@marks(), mark.color)) }
  }

  claim every path in result {
    any color in 0..cycle_colors.size { identical(path, dotted_path(@marks(), color)) }
  }

  marks = @marks()
  var drawn = List<Html>()
  for color in 0..cycle_colors.size {
    if marks.any(mark => mark.color == color) { drawn.push(dotted_path(marks, color)) }
  }

  drawn
}

// Every dot has a mark in its own column and at its own height, and there are no others.
fn Chart.marks(self) -> List<Mark> {
  claim every column, stripe in @plot.stripes {
    every dot in stripe.dots {
      any mark in result {
        mark.column == column and identical(mark.down, @down(dot.value))
      }
    }
  }

  claim every mark in result {
    0 <= mark.color < cycle_colors.size
      and 0 <= mark.column < @plot.stripes.size
      and any dot in @plot.stripes[mark.column].dots { identical(mark.down, @down(dot.value)) }
  }

  var marks = List<Mark>()
  for column, stripe in @plot.stripes {
    for dot in stripe.dots {
      color = if dot.cycle == 0 { 0 } else { 1 + (dot.cycle - 1).floor_mod(cycle_colors.size - 1) }
      marks.push(Mark { column, down: @down(dot.value), color })
    }
  }

  marks
}

fn dotted_path(marks: [Mark], color: Int) -> Html {
  "<path stroke=\"{cycle_colors[color]}\" d=\"{dot_moves(marks, color)}\"/>\n"
}

spec fn dot_at(mark: Mark) -> [u8] {
  opaque
  "M{mark.column}.5 " + "{mark.down}h0"
}

// A dot is a line of no length, with round ends.
fn dot_moves(marks: [Mark], color: Int) -> Text {
  claim result == marks.filter(mark => mark.color == color).flat_map(mark => dot_at(mark))

  var moves = ""
  for mark in marks {
    if mark.color == color { moves.add(mark.moves()) }
  }

  moves
}

fn Mark.moves(self) -> Text {
  claim result == dot_at(self)

  // The prover only follows a float at the start of a string.
  "M{@column}.5 " + "{@down}h0"
}

// Marks a doubling if its cycle is a few columns wide and there's room to write the new period.
fn Chart.doubling_marks(self) -> List<Html> {
  var marks = List<Html>(), taken = List<F64>()
  for cascade in @cascades {
    for doubling in cascade.doublings {
      cell = @sweep.settings.cell_of(doubling.setting, @width()) else continue
      nearby = @sweep.columns[max(cell - 12, 0)..min(cell + 13, @width())]
      if nearby.count(column => column.periods().has(doubling.period)) < 6 { continue }

      x = @across(doubling.setting)
      if taken.any(other => (other - x).abs() < 18.0) { continue }
      taken.push(x)
      marks.push("""
        <text x="{x}" y="-7">{2 * doubling.period}</text><path d="M{x} -3v{@plot.height + 3}" stroke="{doubling_color}" stroke-opacity="0.5" stroke-dasharray="2 4"/>
        """)
    }
  }

  marks
}

// Where a beat's number goes. Rows count up from the plot.
data Pin { across: F64, row: Int }

// Each number takes the lowest row where it hides no other, so a repeated setting makes a stack.
fn Chart.pins(self) -> List<Pin> {
  claim result.size == @beat_settings.size
  claim every i, setting in @beat_settings { identical(result[i].across, @across(setting)) }

  room = F64(pin_width(@beat_settings.size) + 2)
  var pins = List<Pin>()
  for setting in @beat_settings {
    across = @across(setting)
    taken = Set.of(pins.filter(other => (other.across - across).abs() < room).map(pin => pin.row))
    var row = 0
    while taken.has(row) { row += 1 }
    pins.push(Pin { across, row })
  }

  pins
}

fn pin_width(highest_number: Int) -> Int { 14 + 8 * "{highest_number}".size }

// A beat's line is solid, and its number is on a badge. The line skips the doublings' numbers.
fn beat_marks(pins: [Pin], height: Int) -> List<Html> {
  if pins.is_empty() { return [] }

  width = pin_width(pins.size)
  var lines = List<Html>(), badges = List<Html>()
  for i, pin in pins {
    y = -34 - pin_row_height * pin.row
    lines.push("<path d=\"M{pin.across} {y}V-19m0 16v{height + 3}\"/>")
    badges.push("""
      <g transform="translate({pin.across} {y})"><rect x="{-width / 2}" y="-11" width="{width}" height="22" rx="11"/><text y="5" fill="#fff">{i + 1}</text></g>
      """)
  }

  [
    """

      <g id="beats" font-weight="bold" text-anchor="middle" fill="{beat_color}"><text x="{-width / 2 - 6}" y="-29" text-anchor="end">beat</text><g stroke="{beat_color}" stroke-width="1.5" stroke-opacity="0.7">{lines}</g>{badges}</g>
      """,
  ]
}

// A box is cut off at the frame, and left out if it's wholly outside.
fn Chart.inset_boxes(self) -> List<Html> {
  var boxes = List<Html>(), labels = List<(F64, F64)>()
  for inset in @insets {
    x1 = max(@across(inset.settings.low), 0.0)
    x2 = min(@across(inset.settings.high), F64(@width()))
    y1 = max(@down(inset.view.high), 0.0)
    y2 = min(@down(inset.view.low), F64(@plot.height))
    if y1 > y2 { continue }

    (x, y) = free_place(labels, ((x1 + x2) / 2.0).round(), y1, y2, F64(@plot.height))
    labels.push((x, y))
    boxes.push("""
      <path d="M{x1} {y1}H{x2}V{y2}H{x1}z" fill="none" stroke="{inset_color}" stroke-width="1.5"/>
      <text x="{x}" y="{y}" fill="{inset_color}" stroke="#fffdf8" stroke-width="4" stroke-linejoin="round" paint-order="stroke">{inset.label}</text>
      """)
  }

  boxes
}

// Puts a box's label under it if that's free and in the frame, or else over it, or else inside it.
fn free_place(
  labels: [(F64, F64)],
  x: F64,
  box_top: F64,
  box_bottom: F64,
  height: F64,
) -> (F64, F64) {
  for y in [box_bottom + 16.0, box_top - 7.0, box_bottom + 32.0, box_top - 23.0] {
    is_taken = labels.any(other => (other.0 - x).abs() < 66.0 and (other.1 - y).abs() < 15.0)
    if 14.0 <= y <= height - 4.0 and not is_taken { return (x, y.round()) }
  }

  (x, (box_top + 16.0).round())
}

fn Chart.value_axis(self) -> List<Html> {
  var parts: List<Html> = [
    "<text x=\"-12\" y=\"-14\" text-anchor=\"end\" font-size=\"18\" font-style=\"italic\">x</text>",
  ]
  for tick in ticks(@plot.view, max(@plot.height / 60, 2)) {
    y = @down(tick.value)
    parts.push("""
      <line x1="-6" x2="0" y1="{y}" y2="{y}" stroke="#66637a"/><text x="-10" y="{y}" dy="5" text-anchor="end">{tick.label}</text>
      """)
  }

  parts
}

fn Chart.setting_axis(self) -> List<Html> {
  var parts = List<Html>()
  for tick in ticks(@sweep.settings, max(@width() / 100, 2)) {
    x = @across(tick.value)
    parts.push("""
      <line x1="{x}" x2="{x}" y2="6" stroke="#66637a"/><text x="{x}" y="22" text-anchor="middle">{tick.label}</text>
      """)
  }

  parts.push("""
    <line x2="{@width()}" stroke="#66637a"/><text x="{@width() / 2}" y="46" text-anchor="middle" font-size="18" font-style="italic">{@formula.setting_name}</text>
    """)
  parts
}

// How one column looks in one row of labels. Its text is shown if the run has room for it.
data Badge { color: Text, text: Text = "", text_color: Text = "#14123a" }

fn period_badge(column: Column) -> Badge? {
  claim match result {
    some(badge) =>
      badge.text == periods_of(column.cycles).map(period => signed_decimal(period)).join(" and ")
    none => column.cycles.is_empty()
  }

  periods = column.periods()
  longest = try periods.last()
  depth = min(F64(longest).log2().ceil().to_int_clamped(0), period_colors.size - 1)
  text = periods.map(period => "{period}").join(" and ")
  Badge {
    color: period_colors[depth],
    text,
    text_color: if depth < 3 { "#14123a" } else { "#fff" },
  }
}

fn undecided_badge(column: Column) -> Badge? {
  claim (result is none) == column.undecided.is_empty()

  if column.undecided.is_empty() { return none }
  if column.looks_chaotic() {
    Badge { color: chaotic_color }
  } else {
    Badge { color: unsettled_color }
  }
}

fn runaway_badge(column: Column) -> Badge? {
  if column.has_all_run_away() { Badge { color: runaway_color } } else { none }
}

fn Chart.column_labels(self) -> List<Html> {
  [
    label_row(0, "period", @sweep.columns.map(period_badge)),
    label_row(1, "undecided", @sweep.columns.map(undecided_badge)),
    label_row(2, "runaway", @sweep.columns.map(runaway_badge)),
  ]
}

fn label_row(row: Int, name: Literal, badges: [Badge?]) -> Html {
  var parts = List<Html>()
  for (start, length, shown) in runs(badges) {
    badge = shown else continue
    parts.push(
      "<rect x=\"{start}\" width=\"{length}\" height=\"{row_height - 2}\" fill=\"{badge.color}\"/>"
    )
    if not badge.text.is_empty() and length >= 7 * badge.text.size + 2 {
      parts.push("""
        <text x="{F64(start) + F64(length) / 2.0}" y="11" text-anchor="middle" fill="{badge.text_color}">{badge.text}</text>
        """)
    }
  }

  """
    <g class="{name}" transform="translate(0 {row * row_height})" font-size="12" shape-rendering="crispEdges"><text x="-10" y="11" text-anchor="end">{name}</text>{parts}</g>

    """
}

fn key() -> List<Html> {
  [
    key_entry(0, unsettled_color, unsettled_color, "undecided: not settled yet"),
    key_entry(215, chaotic_color, chaotic_color, "undecided: looks chaotic"),
    key_entry(425, cycle_colors[1], cycle_colors[2], "different cycles at the same setting"),
    """
      <path d="M700 -2v16" stroke="{doubling_color}" stroke-dasharray="2 2"/><text x="710" y="11" font-size="13">a doubling, under its new period</text>
      """,
  ]
}

fn key_entry(x: Int, upper_color: Str, lower_color: Str, meaning: Str) -> Html {
  """
    <rect x="{x}" width="18" height="6" fill="{upper_color}"/><rect x="{x}" y="6" width="18" height="6" fill="{lower_color}"/><text x="{x + 25}" y="11" font-size="13">{meaning}</text>
    """
}

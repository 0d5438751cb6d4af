// Words what was found, for people to read.
import unicode
import ./beat { Beat }
import ./cascade { Cascade }
import ./span { Span }
import ./sweep { Sweep }
import ./windows { Window }

// `to_fixed` writes no more places than this.
const most_fixed_places = 100

// Returns nine places finer than the size of the sweep, or as many as floats allow.
fn exact_places(settings: Span) -> Int {
  size = max(settings.size(), 1e-3 * max(settings.low.abs(), settings.high.abs()))
  9 - size.log10().floor().to_int_clamped(-91, 9)
}

fn exact(setting: F64, settings: Span) -> Text { fixed(setting, exact_places(settings)) }

// A number that rounds to zero is written without a sign.
fn fixed(number: F64, places: Int) -> Text {
  // Only a tiny number needs more places than `to_fixed` has, so the first of them are zeros.
  zeros = max(places - most_fixed_places, 0)
  shifted = number * F64.from_decimal(1, zeros)
  text = shifted.to_fixed(places - zeros).replace(".", "." + "0".repeat(zeros))
  if text.to_float() == 0.0 { text.trim_prefix("-") } else { text }
}

// Returns the distance from a cascade's first doubling to its last, in units of the table's last
// place.
fn table_length(cascade: Cascade, settings: Span) -> Int {
  distance = cascade.doublings[cascade.doublings.size - 1].setting - cascade.doublings[0].setting
  (distance.abs() * F64.from_decimal(1, exact_places(settings))).round().to_int()
    else panic("a cascade is within the settings")
}

// Cascades of the same length keep their order.
pub fn longest_first(cascades: [Cascade], settings: Span) -> List<Cascade> {
  cascades.sorted_by(cascade => -table_length(cascade, settings))
}

pub fn doubling_table(cascades: [Cascade], name: Str, settings: Span) -> Text {
  if cascades.is_empty() { return "No doubling points were found.\n" }
  cascades.map(cascade => cascade_table(cascade, name, settings)).join("\n")
}

fn cascade_table(cascade: Cascade, name: Str, settings: Span) -> Text {
  var rows: List<List<Text>> = [["period", name, "gap", "ratio of gaps"]]
  for i, doubling in cascade.doublings {
    var row: List<Text> = [
      "{doubling.period} → {2 * doubling.period}",
      exact(doubling.setting, settings),
    ]
    if cascade.gap(i) is some(gap) { row.push(exact(gap, settings)) }
    if cascade.ratio(i) is some(ratio) { row.push(ratio.to_fixed(4)) }
    rows.push(row)
  }

  verb = if cascade.direction == :rising { "rises" } else { "falls" }
  heading = "Doublings of period {cascade.doublings[0].period}, as {name} {verb}"
  "{heading}\n{unicode.format_table(rows, [:left, :right, :right, :right])}"
}

pub fn first_cascade(cascades: [Cascade], name: Str, settings: Span) -> Text {
  table = doubling_table(cascades.first_items(1), name, settings)
  if cascades.size <= 1 { return table }
  others = (cascades.size - 1).with_noun("more cascade is", "more cascades are")
  "{table}{others} in doublings.txt.\n"
}

// Returns enough places that one unit in the last is at most a tenth of the window's width.
fn window_places(window: Span, settings: Span) -> Int {
  // An edge is judged by repetition, so it has fewer good places than a doubling has.
  var places = max(exact_places(settings) - 5, 0)
  while F64.from_decimal(10, -places) > window.size() { places += 1 }
  places
}

pub fn window_table(windows: [Window], name: Str, settings: Span) -> Text {
  if windows.is_empty() { return "No calm windows were found in chaos.\n" }

  var rows: List<List<Text>> = [["picture", "period", "from {name}", "to {name}"]]
  for i, window in windows {
    ends = window.settings
    places = window_places(ends, settings)
    rows.push([
      "window-{i + 1}.svg",
      "{window.period}",
      fixed(ends.low, places),
      fixed(ends.high, places),
    ])
  }

  "The widest calm windows\n{unicode.format_table(rows, [:left, :right, :right, :right])}"
}

// Counts each column once. It's only settled if no start is undecided.
pub fn column_summary(sweep: Sweep) -> Text {
  columns = sweep.columns
  undecided = columns.count(column => not column.undecided.is_empty())
  chaotic = columns.count(column => column.looks_chaotic())
  runaway = columns.count(column => column.has_all_run_away())
  shared = columns.count(column => column.cycles.size > 1)

  var text =
    "{columns.size.with_noun("column", "columns")}: {columns.size - undecided - runaway} settled, "
  text.add("{undecided} undecided ({chaotic} looking chaotic), {runaway} runaway.\n")
  if shared > 0 {
    text.add("Different cycles share a setting in {shared} of them.\n")
  }

  moving = columns.count(column => not column.moving().is_empty())
  if moving - chaotic > columns.size / 2 {
    text.add("Most columns haven't settled. More --steps or a higher --max-period may help.\n")
  }

  if runaway == columns.size {
    text.add("Every start ran away. Try another range, or --start.\n")
  }

  text
}

pub fn beat_heading(beat: Beat, number: Int) -> Text {
  setting = if beat.column.setting == 0.0 { 0.0 } else { beat.column.setting }  // -0 has no sign.
  "Beat {number}, at {beat.formula.setting_name} = {setting}: {beat.column.label()}"
}

pub fn beat_block(beat: Beat, number: Int) -> Text {
  places = beat_places(beat.laps.flat_map(lap => lap.points))
  var text = "{beat_heading(beat, number)}\n"
  for lap in beat.laps {
    text.add("  {lap.points.map(point => fixed(point, places)).join(" ")}\n")
  }

  text
}

// Returns the fewest places, from 6 up to 15, at which no two of the values print alike.
fn beat_places(values: [F64]) -> Int {
  for places in 6..15 {
    if Set.of(values.map(value => fixed(value, places))).size == values.size { return places }
  }

  15
}

expect exact(3.449489742783, Span { low: 2.8, high: 4.0 }) == "3.449489743"
expect exact(3.449489742783, Span { low: 3.44948, high: 3.44949 }) == "3.449489742783"
expect exact(-1e-17, Span { low: -50.0, high: 50.0 }) == "0.0000000"

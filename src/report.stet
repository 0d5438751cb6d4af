// Words what was found, for people to read.
import unicode
import ./doubling { Cascade }
import ./span { Span }
import ./sweep { Sweep }

// Writes a setting to nine places finer than the size of the sweep, or as near as floats allow.
fn exact(setting: F64, settings: Span) -> Text {
  size = max(settings.size(), 1e-3 * max(settings.low.abs(), settings.high.abs()))
  fixed(setting, 9 - size.log10().floor().to_int_clamped(-91, 9))
}

// A number that rounds to zero is written without a sign.
fn fixed(number: F64, places: Int) -> Text {
  text = number.to_fixed(places)
  if text.to_float() == 0.0 { text.trim_prefix("-") } else { text }
}

pub fn doubling_table(cascades: [Cascade], name: Str, settings: Span) -> Text {
  if cascades.is_empty() { return "No doubling points were found.\n" }
  cascades.map(cascade => cascade_table(cascade, name, settings)).join("\n")
}

fn cascade_table(cascade: Cascade, name: Str, settings: Span) -> Text {
  var rows: List<List<Text>> = [["period", name, "gap", "ratio of gaps"]]
  for i, doubling in cascade.doublings {
    var row: List<Text> = [
      "{doubling.period} → {2 * doubling.period}",
      exact(doubling.setting, settings),
    ]
    if cascade.gap(i) is some(gap) { row.push(exact(gap, settings)) }
    if cascade.ratio(i) is some(ratio) { row.push(ratio.to_fixed(4)) }
    rows.push(row)
  }

  verb = if cascade.direction == :rising { "rises" } else { "falls" }
  heading = "Doublings of period {cascade.doublings[0].period}, as {name} {verb}"
  "{heading}\n{unicode.format_table(rows, [:left, :right, :right, :right])}"
}

// Counts each column once. It's only settled if no start is undecided.
pub fn column_summary(sweep: Sweep) -> Text {
  columns = sweep.columns
  undecided = columns.count(column => not column.undecided.is_empty())
  chaotic = columns.count(column => column.looks_chaotic())
  runaway = columns.count(column => column.has_all_run_away())
  shared = columns.count(column => column.cycles.size > 1)

  var text =
    "{columns.size.with_noun("column", "columns")}: {columns.size - undecided - runaway} settled, "
  text.add("{undecided} undecided ({chaotic} looking chaotic), {runaway} runaway.\n")
  if shared > 0 {
    text.add("Different cycles share a setting in {shared} of them.\n")
  }

  if runaway == columns.size {
    text.add("Every start ran away. Try another range, or --start.\n")
  }

  text
}

expect exact(3.449489742783, Span { low: 2.8, high: 4.0 }) == "3.449489743"
expect exact(3.449489742783, Span { low: 3.44948, high: 3.44949 }) == "3.449489742783"
expect exact(-1e-17, Span { low: -50.0, high: 50.0 }) == "0.0000000"

// The command line, and the files that it saves.
import cli
import io
import scan
import system
import ./chart { Chart }
import ./doubling
import ./formula { Formula }
import ./orbit { Effort }
import ./parser
import ./plot
import ./report
import ./span { Span }
import ./sweep { Study }

type Number = F64 where it.abs() <= orbit.escape_bound, "has to be from -1e12 to 1e12"
type Tolerance = F64 where 0.0 < it < 1.0, "has to be above 0 and below 1"
type Pixels = Int where 1 <= it <= 16_384
type Steps = Int where 1000 <= it <= 10_000_000
type Period = Int where it >= 1

// Draws the road to chaos of a repeated formula.
data Options {
  formula: cli.AnyText,         // the next x, from x and one adjustable number, as in "r*x*(1-x)"
  from: Number,                 // the adjustable number at the left edge
  to: Number,                   // the adjustable number at the right edge
  out: cli.File,                // the folder to save in
  width: Pixels = 1200,         // how many pixel columns to try
  height: Pixels = 640,         // how many pixel rows to draw
  view: (Number, Number)?,      // the lowest and highest x to show, in place of a fitted range
  starts: List<Number>,         // a first x, in place of the usual twelve
  steps: Steps = 20_000,        // how long to wait for each start to settle
  max_period: Period = 128,     // the longest period to test for
  tolerance: Tolerance = 1e-9,  // how close two values are to count as the same
}
  where from < to, "--from has to be below --to",
    view is none or view is some((low, high)) and low < high,
    "--view's first number has to be below its second",
    steps / 8 >= max_period, "--steps has to be at least 8 times --max-period"

Options is cli.Cli {
  formula as "FORMULA", out as "-o --out FOLDER", view as "--view LOW HIGH", starts as "--start X"
}

fn Options.study(self, formula: Formula) -> Study {
  starts = if @starts.is_empty() { sweep.usual_starts } else { @starts.map(start => F64(start)) }
  effort = Effort { steps: @steps, max_period: @max_period, tolerance: @tolerance }
  Study { formula, starts, effort }
}

fn run(options: Options, study: Study) {
  folder = options.out.path()
  io.make_folders(folder)
  whole = study.sweep(Span { low: options.from, high: options.to }, options.width)
  io.save("{folder}/columns.csv", whole.csv())

  name = study.formula.setting_name
  cascades = doubling.cascades(study.formula, whole, options.max_period)
  io.save("{folder}/doublings.txt", report.doubling_table(cascades, name, whole.settings))

  view = if options.view is some((low, high)) {
    Span { low, high }
  } else {
    plot.fitted_view(whole)
  }

  diagram = Chart {
    formula: study.formula,
    caption: "Where x lands as {name} goes from {options.from} to {options.to}. Darker places are visited more often.",
    sweep: whole,
    plot: plot.draw(study.formula, whole, view, options.height),
    cascades,
  }

  io.save("{folder}/diagram.svg", diagram.svg())

  var summary = report.column_summary(whole) + "\n"
  summary.add(report.doubling_table(cascades.first_items(1), name, whole.settings))
  if cascades.size > 1 {
    summary.add(
      "{(cascades.size - 1).with_noun("more cascade is", "more cascades are")} in doublings.txt.\n"
    )
  }

  io.write_stdout(summary)
}

fn report_bad_formula(error: scan.ParseError) -> u8 {
  message = system.unquoted_line(error.message)
  io.report(2, "chaos: in the formula, at character {error.column}: {message}")
}

fn main() -> u8 {
  options = cli.read<Options>("chaos") catch e { return cli.report(e) }
  formula = parser.parse(options.formula.text()) catch e { return report_bad_formula(e) }
  run(options, options.study(formula)) catch e { return io.report(1, "chaos: {e}") }
  0
}

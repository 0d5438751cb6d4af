// The command line, and the files that it saves.
import cli
import io
import scan
import system
import ./atlas { Page, Request }
import ./formula { Formula }
import ./orbit { Effort }
import ./parser
import ./span { Span }
import ./sweep { Study }

type Number = F64 where it.abs() <= orbit.escape_bound, "has to be from -1e12 to 1e12"

// Below this, rounding errors would pass for longer periods and for different cycles.
type Tolerance = F64 where 1e-12 <= it < 1.0, "has to be at least 1e-12 and below 1"

type Pixels = Int where 1 <= it <= 16_384
type Steps = Int where 1000 <= it <= 10_000_000
type Period = Int where it >= 1

// Draws the road to chaos of a repeated formula.
data Options {
  formula: cli.AnyText,         // the next x, from x and one adjustable number, as in "r*x*(1-x)"
  from: Number,                 // the adjustable number at the left edge
  to: Number,                   // the adjustable number at the right edge
  out: cli.File,                // the folder to save in
  width: Pixels = 1200,         // how many pixel columns to try
  height: Pixels = 640,         // how many pixel rows to draw
  view: (Number, Number)?,      // the lowest and highest x to show, in place of a fitted range
  windows: Size = 3,            // how many calm windows to enlarge
  at: List<Number>,             // a setting whose beat to print, draw and play
  starts: List<Number>,         // a first x, in place of the usual twelve
  steps: Steps = 20_000,        // how long to wait for each start to settle
  max_period: Period = 128,     // the longest period to test for
  tolerance: Tolerance = 1e-9,  // how close two values are to count as the same
}
  where from < to, "--from has to be below --to",
    at.all(setting => from <= setting <= to), "--at has to be between --from and --to",
    view is none or view is some((low, high)) and low < high,
    "--view's first number has to be below its second",
    steps / 8 >= max_period, "--steps has to be at least 8 times --max-period"

Options is cli.Cli {
  formula as "FORMULA", out as "-o --out FOLDER", view as "--view LOW HIGH", starts as "--start X"
}

fn Options.study(self, formula: Formula) -> Study {
  starts = if @starts.is_empty() { sweep.usual_starts } else { @starts.map(start => F64(start)) }
  effort = Effort { steps: @steps, max_period: @max_period, tolerance: @tolerance }
  Study { formula, starts, effort }
}

fn Options.request(self) -> Request {
  Request {
    settings: Span { low: @from, high: @to },
    view: @view.map(((low, high)) => Span { low, high }),
    width: @width,
    height: @height,
    window_count: @windows,
    beat_settings: @at.map(setting => F64(setting)),
  }
}

spec fn is_asked_for(study: Study, request: Request, options: Options) -> Bool {
  (study.effort.steps, study.effort.max_period) == (options.steps, options.max_period)
    and study.effort.tolerance == options.tolerance
    and (request.settings.low, request.settings.high) == (options.from, options.to)
    and (request.width, request.height) == (options.width, options.height)
    and request.window_count == options.windows
    and request.beat_settings.size == options.at.size
    and (every i, setting in options.at { request.beat_settings[i] == setting })
    and (if options.starts.is_empty() {
      identical(study.starts, sweep.usual_starts)
    } else {
      study.starts.size == options.starts.size
        and every i, start in options.starts { study.starts[i] == start }
    })
    and match options.view {
      some((low, high)) => request.view is some(view) and view.low == low and view.high == high
      none => request.view is none
    }
}

// Files are only touched in these four ways, and only in the --out folder. The limits in
// package.stet have to allow more than that.
claim never uses files except [io.make_folders, io.list_names, io.save, io.remove]

claim before io.make_folders(folder, _) {
  any cli.read<Options>(_, _, _, _, _) returned options { folder == options.out.path() }
}

claim before io.list_names(folder) {
  any cli.read<Options>(_, _, _, _, _) returned options { folder == options.out.path() }
}

claim before io.save(path, _, _) {
  any cli.read<Options>(_, _, _, _, _) returned options {
    any name: Text { path == file_in(options.out.path(), name) }
  }
}

claim before io.remove(path, _) {
  any cli.read<Options>(_, _, _, _, _) returned options {
    any name: Text {
      path == file_in(options.out.path(), name) and atlas.is_numbered_page(name)
    }
  }
}

// This is only for the claims. A name fills one part of a path, so it can't lead out of the folder.
fn file_in(folder: Path, name: Str) -> Path { "{folder}/{name}" }

fn run(options: Options, formula: Formula) {
  // What's made is what was asked for.
  claim before atlas.make(study, request) {
    identical(study.formula, formula) and is_asked_for(study, request, options)
  }

  // A run that succeeds has saved every page.
  claim if succeeds {
    any atlas.make(_, _) returned made {
      every page in made.pages {
        any io.save(path, contents, _) returned _ {
          path == file_in(options.out.path(), page.name) and contents == page.contents
        }
      }
    }
  }

  // The folder is made first, so that a mistake in its name shows before the long wait.
  folder = options.out.path()
  io.make_folders(folder)

  made = atlas.make(options.study(formula), options.request())
  for i, page in made.pages {
    invariant every saved in made.pages[..i] {
      any io.save(path, contents, _) returned _ {
        path == file_in(folder, saved.name) and contents == saved.contents
      }
    }

    io.save("{folder}/{page.name}", page.contents)
  }

  remove_stale_pages(folder, made.pages)
  io.write_stdout("{made.summary}\nSaved {made.pages.size} files in {options.out.text()}.\n")
}

// An earlier run's extra enlargements and beats would pass for part of this one.
fn remove_stale_pages(folder: Path, pages: [Page]) {
  claim before io.remove(path, _) {
    any name: Text {
      path == file_in(folder, name) and every page in pages { page.name != name }
    }
  }

  for name in io.list_names(folder) {
    if atlas.is_numbered_page(name) and not pages.any(page => page.name == name) {
      io.remove("{folder}/{name}")
    }
  }
}

fn report_bad_formula(error: scan.ParseError) -> u8 {
  message = system.unquoted_line(error.message)
  io.report(2, "chaos: in the formula, at character {error.column}: {message}")
}

fn main() -> u8 {
  options = cli.read<Options>("chaos") catch e { return cli.report(e) }
  formula = parser.parse(options.formula.text()) catch e { return report_bad_formula(e) }
  run(options, formula) catch e { return io.report(1, "chaos: {e}") }
  0
}

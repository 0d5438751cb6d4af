// Makes everything that one run saves and prints.
import parallel
import ./beat { Beat }
import ./cascade { Cascade }
import ./chart { Chart, Inset }
import ./doubling
import ./figure
import ./framing
import ./orbit { Effort }
import ./plot
import ./report
import ./sound
import ./span { Span }
import ./sweep { Column, Study, Sweep }
import ./windows { Window }

// With no `view`, the pictures are fitted to what they show.
pub data Request {
  settings: Span,
  view: Span?,
  width: Size,
  height: Int,
  window_count: Size,
  beat_settings: List<F64>,
}

pub data Page { name: Text, contents: List<u8> }
pub data Atlas { pages: List<Page>, summary: Text }

data Enlargement { pages: List<Page>, inset: Inset }

spec fn has_page(pages: [Page], name: [u8], contents: [u8]) -> Bool {
  any page in pages { page.name == name and page.contents == contents }
}

spec fn is_whole(sweep: Sweep, study: Study, request: Request) -> Bool {
  identical(sweep.settings, request.settings)
    and sweep.columns.size == request.width
    and every column in sweep.columns { study.explains(column) }
}

spec fn is_beat_at(chosen: Beat, study: Study, setting: F64) -> Bool {
  identical(chosen.formula, study.formula)
    and identical(chosen.column, study.column(setting))
    and study.explains(chosen.column)
}

pub fn make(study: Study, request: Request) -> Atlas {
  // Every sweep that's drawn follows the study. An enlargement's only takes more steps.
  claim before Chart.svg(chart) {
    any Study.sweep(used, _, _) returned sweep {
      identical(sweep, chart.sweep)
        and identical(used, Study { ..study, effort: used.effort })
        and identical(used.effort.tolerance, study.effort.tolerance)
        and used.effort.max_period == study.effort.max_period
        and used.effort.steps >= study.effort.steps
    }
  }

  // Every picture shows its own sweep, at the size that was asked for.
  claim before Chart.svg(chart) {
    chart.plot.shows(study.formula, chart.sweep.columns)
      and (chart.sweep.columns.size, chart.plot.height) == (request.width, request.height)
  }

  // The diagram and the CSV file are of the range and width that were asked for, and a fitted view
  // leaves out no cycle.
  claim if succeeds {
    any Chart.svg(chart) returned svg {
      has_page(result.pages, "diagram.svg", svg)
        and is_whole(chart.sweep, study, request)
        and match request.view {
          some(view) => identical(chart.plot.view, view)
          none => plot.holds_cycles(chart.plot.view, chart.sweep.columns)
        }
    }
  }

  claim if succeeds {
    any Sweep.csv(sweep) returned csv {
      has_page(result.pages, "columns.csv", csv) and is_whole(sweep, study, request)
    }
  }

  // The rules for doublings and windows hold for those that are listed.
  claim before report.doubling_table(listed, _, _) {
    every cascade in listed { cascade.is_sound(request.settings, study.effort.max_period) }
  }

  claim before report.window_table(listed, _, _) {
    windows.are_sound(listed, study, request.settings, request.window_count)
      and every enlarge(_, _, _, window, number) returned _ {
        1 <= number <= listed.size and identical(window, listed[number - 1])
      }
  }

  // Each chosen setting has a beat, which is just what a column there would be. They share a scale,
  // and one that's fitted leaves out none of their cycles.
  claim if succeeds {
    any beat_pages(shown, scale) returned made {
      shown.size == request.beat_settings.size
        and (every i, setting in request.beat_settings { is_beat_at(shown[i], study, setting) })
        and (every page in made { has_page(result.pages, page.name, page.contents) })
        and match request.view {
          some(view) => identical(scale, view)
          none => every chosen in shown { plot.holds_cycles(scale, [chosen.column]) }
        }
    }
  }

  // The beat that's printed under a number is the one that's drawn and played under it.
  claim before report.beat_block(printed, number) {
    any beat_pages(shown, _) returned _ {
      1 <= number <= shown.size and identical(printed, shown[number - 1])
    }
  }

  whole = study.sweep(request.settings, request.width)
  cascades = doubling.cascades(study, whole)
  widest = windows.widest(study, whole, request.window_count)
  beats = parallel.map(request.beat_settings, setting => beat.at(study, setting))

  var pages = List<Page>(), insets = List<Inset>()
  for i, window in widest {
    enlargement = enlarge(study, request, cascades, window, i + 1)
    pages.extend(enlargement.pages)
    insets.push(enlargement.inset)
  }

  name = study.formula.setting_name
  range = "as {name} goes from {request.settings.low} to {request.settings.high}"
  diagram = Chart {
    formula: study.formula,
    caption: "Where x lands {range}. Darker places are visited more often.",
    sweep: whole,
    plot: plot.draw(study.formula, whole, request.view_of(whole.columns), request.height),
    cascades,
    insets,
    beat_settings: request.beat_settings,
  }

  ranked = report.longest_first(cascades, whole.settings)
  pages.push(Page { name: "diagram.svg", contents: diagram.svg().into_bytes() })
  pages.push(Page { name: "columns.csv", contents: whole.csv().into_bytes() })
  pages.push(Page {
    name: "doublings.txt",
    contents: report.doubling_table(ranked, name, whole.settings).into_bytes(),
  })

  scale = request.view_of(whole.columns + beats.map(chosen => chosen.column))
  pages.append(beat_pages(beats, scale))

  var parts: List<Text> = [
    report.column_summary(whole),
    report.first_cascade(ranked, name, whole.settings),
  ]
  if request.window_count > 0 {
    parts.push(report.window_table(widest, name, whole.settings))
  }

  for i, chosen in beats { parts.push(report.beat_block(chosen, i + 1)) }

  Atlas { pages, summary: parts.join("\n") }
}

fn Request.view_of(self, columns: [Column]) -> Span { @view else plot.fitted_view(columns) }

fn beat_pages(beats: [Beat], scale: Span) -> List<Page> {
  // Each beat is drawn on that scale, and played on it if it has a voice.
  claim if succeeds {
    every i, chosen in beats {
      any figure.svg(drawn, _, used) returned svg {
        identical(drawn, chosen)
          and identical(used, scale)
          and has_page(result, "beat-{i + 1}.svg", svg)
      }
    }
  }

  claim if succeeds {
    every i, chosen in beats {
      chosen.voices.is_empty() or any sound.wav(voices, used) returned wav {
        identical(voices, chosen.voices)
          and identical(used, scale)
          and has_page(result, "beat-{i + 1}.wav", wav)
      }
    }
  }

  var pages = List<Page>()
  for i, chosen in beats {
    picture = figure.svg(chosen, report.beat_heading(chosen, i + 1), scale)
    pages.push(Page { name: "beat-{i + 1}.svg", contents: picture.into_bytes() })
    if not chosen.voices.is_empty() {
      pages.push(Page { name: "beat-{i + 1}.wav", contents: sound.wav(chosen.voices, scale) })
    }
  }

  pages
}

fn enlarge(
  study: Study,
  request: Request,
  cascades: [Cascade],
  window: Window,
  number: Int,
) -> Enlargement {
  // Both pictures span the whole window.
  claim before Chart.svg(chart) {
    chart.sweep.settings.holds(window.settings.low)
      and chart.sweep.settings.holds(window.settings.high)
  }

  survivors = study.starts.size - window.sample.runaways
  effort = Effort { ..study.effort, steps: study.effort.steps * step_factor(survivors) }
  enlarged = Study { ..study, effort }.sweep(framing.surroundings(window), request.width)
  close_up_view = framing.close_up_view(window, study.formula, enlarged)
  zoom = (request.settings.size() / enlarged.settings.size()).to_fixed(1)

  full_height = Chart {
    formula: study.formula,
    caption: "Window {number}, of period {window.period}, drawn {zoom} times as wide.",
    sweep: enlarged,
    plot: plot.draw(study.formula, enlarged, request.view_of(enlarged.columns), request.height),
    cascades,
  }

  close_up = Chart {
    formula: study.formula,
    caption: "One branch of window {number}, of period {window.period}, drawn {zoom} times as wide.",
    sweep: enlarged,
    plot: plot.draw(study.formula, enlarged, close_up_view, request.height),
    cascades,
  }

  Enlargement {
    pages: [
      Page { name: "window-{number}.svg", contents: full_height.svg().into_bytes() },
      Page { name: "window-{number}-branch.svg", contents: close_up.svg().into_bytes() },
    ],
    inset: Inset { label: "window {number}", settings: enlarged.settings, view: close_up_view },
  }
}

// A close-up sees only some of the values, so an enlargement takes more steps to shade it smoothly.
// Where most starts survive there are values enough already, and more would only be slow.
table step_factor(survivors: Int) -> Int {
  1..=5 => 3
  6..=8 => 2
  else  => 1
}

// Whether some run could have saved an enlargement, or a beat's picture or sound, by this name.
pub fn is_numbered_page(name: Str) -> Bool {
  is_numbered(name, "window-", ".svg")
    or is_numbered(name, "window-", "-branch.svg")
    or is_numbered(name, "beat-", ".svg")
    or is_numbered(name, "beat-", ".wav")
}

fn is_numbered(name: Str, prefix: Str, suffix: Str) -> Bool {
  number = name.trim_prefix(prefix).trim_suffix(suffix).to_int() else return false
  number >= 1 and name == "{prefix}{number}{suffix}"
}

expect ["window-1.svg", "window-12-branch.svg", "beat-1.svg", "beat-12.wav"].all(is_numbered_page)

expect not ["1.svg", "window-1", "window-01.svg", "window-0.svg", "window-1-mine.svg"].any(
  is_numbered_page
)

expect not ["beat-01.svg", "beat-0.wav", "beat-+1.wav", "beat-1-branch.svg", "window-1.wav"].any(
  is_numbered_page
)

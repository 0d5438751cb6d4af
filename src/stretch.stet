// A stretch of settings with no chaos found in it yet, and how to look at it more closely.
//
// Every setting that's tried is a multiple of a power of two, and a sweep's columns only say where
// to look. So a window is tried at the same settings whichever sweep found it, and even a sliver of
// chaos is either always seen or never.
import parallel
import ./orbit { Effort, Wandering, wanders }
import ./span { Span, size_around }
import ./sweep { Column, Study, Sweep }

// These are the widest gaps that are left between probes, as shares of the stretch. A band of chaos
// that's a five-hundredth of a window gets two probes, since one could land in a window of its own.
const window_gap = 1.0 / 1000.0
const change_gap = 1.0 / 4000.0
const end_gap = 1.0 / 32_000.0
const edge_gap = 1e-6

// The search around a column that hasn't settled stops at this share of the column's width, unless
// it has found a cycle.
const least_unsettled_share = 1.0 / 1000.0

// A second look takes so many times a column's steps, or so many laps of the longest period if
// that's more, within these bounds.
const second_look_factor = 12
const second_look_laps = 2000
const least_second_look = 256_000
const most_second_look = 10_000_000

// The two settings that enclose the whole search are `untried`.
type Mood = calm | chaotic | runaway | untried

data Probe { column: Column, mood: Mood }

// The probes from `start` up to `end`, which is left out.
data Run { start: Int, end: Int }

// The probes are in order of their settings. All are calm but the first and the last.
pub type Stretch { probes: List<Probe> } where probes.size >= 2
  claim -1e15 <= @probes[0].column.setting and @probes[@probes.size - 1].column.setting <= 1e15
  claim every probe in @probes {
    @probes[0].column.setting <= probe.column.setting <= @probes[@probes.size - 1].column.setting
  }
  claim every i in 1..@probes.size - 1 { @probes[i].mood == :calm }

// One of the study's starts looks chaotic at this setting, in its own steps or as it carries on.
pub spec fn shows_chaos(study: Study, setting: F64) -> Bool {
  opaque
  any start in study.starts {
    any suspect: Wandering {
      wanders(study.formula, setting, start, study.effort, suspect)
        and is_or_turns_chaotic(study, setting, suspect)
    }
  }
}

spec fn is_or_turns_chaotic(study: Study, setting: F64, suspect: Wandering) -> Bool {
  suspect.manner == :chaotic or any longer: Effort {
    any later: Wandering {
      longer.steps >= 256_000
        and later.manner == :chaotic
        and wanders(study.formula, setting, suspect.first, longer, later)
    }
  }
}

spec fn Probe.is_from(self, study: Study) -> Bool {
  opaque
  match @mood {
    :calm => study.explains(@column)
    :chaotic => shows_chaos(study, @column.setting)
    :runaway | :untried => true
  }
}

pub spec fn Stretch.is_from(self, study: Study) -> Bool {
  opaque
  every probe in @probes { probe.is_from(study) }
}

pub spec fn Stretch.low(self) -> F64 { @probes[0].column.setting }

pub spec fn Stretch.high(self) -> F64 { @probes[@probes.size - 1].column.setting }

pub spec fn Stretch.width(self) -> F64 { size_around(@low(), @high()) }

// Returns a stretch that holds all of these settings.
pub fn enclosing(settings: Span) -> Stretch {
  claim every study: Study { result.is_from(study) }

  cell = 2.0.pow(settings.size().log2().ceil())
  ends = Span {
    low: (settings.low / cell).floor() * cell,
    high: (settings.high / cell).ceil() * cell,
  }

  Stretch { probes: [untried(ends.low), untried(ends.high)] }
}

fn untried(setting: F64) -> Probe { Probe { column: Column { setting }, mood: :untried } }

fn Stretch.before(self) -> read Probe { @probes[0] }

fn Stretch.after(self) -> read Probe { @probes[@probes.size - 1] }

fn Stretch.inside(self) -> [Probe] { @probes[1..@probes.size - 1] }

pub fn Stretch.settings(self) -> Span {
  claim result.hugs(@low(), @high()) and result.size() == @width()

  Span.around(@before().column.setting, @after().column.setting, 0.0)
}

pub fn Stretch.is_in_chaos(self) -> Bool {
  claim every study: Study {
    if result and @is_from(study) { shows_chaos(study, @low()) and shows_chaos(study, @high()) }
  }

  @before().mood == :chaotic and @after().mood == :chaotic
}

// Returns the shortest period. It's none if the stretch has no cycle of its own.
pub fn Stretch.period(self) -> Int? {
  own = try @inside().flat_map(probe => @own_periods(probe.column)).min()

  // Between two slivers of chaos, the cycle that passes through is nearly all that there is.
  middle = nearest(@inside(), @settings().center_of(0, 1))
  if middle.moving().is_empty() and @own_periods(middle).is_empty() {
    return (middle.periods() + [own]).min()
  }

  own
}

// A cycle that's also there in the chaos on both sides is only passing through.
fn Stretch.own_periods(self, column: Column) -> List<Int> {
  column.periods().filter(period => {
    passing = min(count_cycles(@before().column, period), count_cycles(@after().column, period))
    count_cycles(column, period) > passing
  })
}

fn count_cycles(column: Column, period: Int) -> Int {
  column.cycles.count(cycle => cycle.period() == period)
}

// Returns a column from the middle of those that have a cycle of this period.
pub fn Stretch.sample(self, period: Int) -> Column {
  claim @low() <= result.setting <= @high()
    and any cycle in result.cycles { cycle.points.size == period }
  claim every study: Study {
    if @is_from(study) { study.explains(result) }
  }

  samples = @inside().filter(probe => count_cycles(probe.column, period) > 0)
  nearest(samples, (samples[0].column.setting + samples[samples.size - 1].column.setting) / 2.0)
}

fn nearest(probes: [Probe], setting: F64) -> Column {
  claim any probe in probes { identical(probe.column, result) }

  probe = probes.min_by(each => (each.column.setting - setting).abs())
    else panic("a period comes from a probe")
  probe.column
}

// Returns the settings to try next, which halve the gaps that are too wide. It's empty once the
// stretch is known well enough.
pub fn Stretch.doubts(self, sweep: Sweep, is_window: Bool) -> List<F64> {
  claim every setting in result { @low() < setting < @high() }

  whole = @settings()
  if whole.size() < least_unsettled_share * sweep.settings.size() / F64(sweep.columns.size)
      and @period() is none
      and sweep.columns_in(whole.low, whole.high).all(column => column.cycles.is_empty()) {
    return []
  }

  var doubts = List<F64>()
  for i in 1..@probes.size {
    left = @probes[i - 1].column
    right = @probes[i].column

    // Chaos is riddled with small windows, so one calm probe near an end shows little. The gaps
    // shrink toward each end, where it would take a long row of lucky probes to overshoot.
    from_end = min(left.setting - whole.low, whole.high - right.setting) / whole.size()
    allowed = if is_window {
      gap_to_measure(left, right, from_end)
    } else {
      between = sweep.columns_in(left.setting, right.setting)
      min(gap_to_search(left, right, from_end, between), gap_near_edge(left, right, whole, sweep))
    }

    middle = (left.setting + right.setting) / 2.0
    if right.setting - left.setting > allowed * whole.size()
        and left.setting < middle < right.setting {
      doubts.push(middle)
    }
  }

  doubts
}

// This mustn't depend on the sweep's columns.
fn gap_to_measure(left: Column, right: Column, from_end: F64) -> F64 {
  widest = if left.periods() == right.periods() { window_gap } else { change_gap }
  (from_end / 2.0).clamp(end_gap, widest)
}

// A stretch that isn't a window may still hold one, behind chaos that no probe has landed in.
fn gap_to_search(left: Column, right: Column, from_end: F64, between: [Column]) -> F64 {
  if between.any(column => column.looks_chaotic()) { return end_gap }

  rhythms = ([left.periods(), right.periods()] + between.map(column => column.periods())).filter(
    periods => not periods.is_empty()
  )
  if rhythms.any(periods => periods != rhythms[0]) { return change_gap }
  max(from_end / 2.0, window_gap)
}

// A stretch that seems to run off the range may end just inside it, so the gaps also shrink toward
// the range's edges.
fn gap_near_edge(left: Column, right: Column, whole: Span, sweep: Sweep) -> F64 {
  Span { low, high } = sweep.settings
  if right.setting <= low or high <= left.setting { return 1.0 }
  max(min(left.setting - low, high - right.setting) / whole.size() / 2.0, edge_gap)
}

// Tries these settings, and returns the parts of the stretch that a calm column lands in.
pub fn Stretch.split(self, study: Study, sweep: Sweep, settings: [F64]) -> List<Stretch> {
  proved require @is_from(study), every setting in settings { @low() < setting < @high() }

  claim every part in result { part.is_from(study) and part.width() <= @width() }

  var probes = @probes + parallel.map(settings, setting => probe_at(study, setting))
  prove every probe in probes {
    probe.is_from(study) and @low() <= probe.column.setting <= @high()
  }

  probes.sort_by(probe => probe.column.setting)
  parts = calm_parts(probes)
  prove every part in parts {
    part.is_from(study) and @low() <= part.low() <= part.high() <= @high()
  }

  prove every part in parts { part.width() <= @width() } by {
    span.part_is_narrower(@low(), part.low(), part.high(), @high())
  }

  parts.filter(part => part.has_calm_column(sweep))
}

// Returns each calm run, with the probe on each side of it.
fn calm_parts(probes: [Probe]) -> List<Stretch> {
  proved require every i, probe in probes {
    -1e15 <= probe.column.setting <= 1e15
      and every earlier in 0..i { probes[earlier].column.setting <= probe.column.setting }
  }

  claim every part in result {
    every kept in part.probes {
      any probe in probes { identical(probe, kept) }
    }
  }

  calm_runs(probes.map(probe => probe.mood))
    .map(run => Stretch { probes: copy probes[run.start - 1..run.end + 1] })
}

fn Stretch.has_calm_column(self, sweep: Sweep) -> Bool {
  sweep.columns_in(@before().column.setting, @after().column.setting)
    .any(column => not column.looks_chaotic() and not column.has_all_run_away())
}

spec fn is_calm_run(moods: [Mood], start: Int, end: Int) -> Bool {
  0 < start <= end < moods.size
    and moods[start - 1] != :calm
    and moods[end] != :calm
    and every i in start..end { moods[i] == :calm }
}

// A run may be empty, since a window can lie between two chaotic probes.
fn calm_runs(moods: [Mood]) -> List<Run> {
  // These are the whole calm runs between two probes that aren't calm, and none is missed.
  claim every run in result { is_calm_run(moods, run.start, run.end) }
  claim every start in 0..moods.size {
    every end in 0..moods.size {
      if is_calm_run(moods, start, end) { result.has(Run { start, end }) }
    }
  }

  var runs = List<Run>(), start = 0
  for end, here in moods {
    invariant 0 <= start <= end and (start == 0 or moods[start - 1] != :calm)

    if here == :calm { continue }
    if start > 0 { runs.push(Run { start, end }) }
    start = end + 1
  }

  runs
}

fn probe_at(study: Study, setting: F64) -> Probe {
  claim identical(result.column.setting, setting) and result.is_from(study)

  column = study.column(setting)
  suspects = if column.looks_chaotic() {
    column.undecided.filter(wandering => wandering.manner == :chaotic)
  } else {
    copy column.moving().first_items(1)
  }

  mood: Mood = if suspects.any(suspect => is_chaotic_at_second_look(study, setting, suspect)) {
    :chaotic
  } else if column.has_all_run_away() {
    :runaway
  } else {
    :calm
  }

  Probe { column, mood }
}

// A column's steps can mislead both ways. In a narrow window, a start wanders for a long time
// before it falls in. And just past a window of long period, chaos is too faint to show.
fn is_chaotic_at_second_look(study: Study, setting: F64, suspect: Wandering) -> Bool {
  claim if result { is_or_turns_chaotic(study, setting, suspect) }

  wanted = max(second_look_factor * study.effort.steps, second_look_laps * study.effort.max_period)
  effort = Effort { ..study.effort, steps: wanted.clamp(least_second_look, most_second_look) }
  match orbit.follow(study.formula, setting, suspect.first, effort) {
    :settled(_) => false
    :undecided(later) if later.manner != :growing => later.manner == :chaotic
    else => suspect.manner == :chaotic
  }
}

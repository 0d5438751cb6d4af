// Finds the calm windows in a sweep's chaos. The columns only say where to start looking, so a
// window's ends and period don't depend on where they fell.
import parallel
import ./span { Span }
import ./stretch { Stretch, shows_chaos }
import ./sweep { Column, Study, Sweep }

// `period` is the window's shortest, and `sample` is a column that has a cycle of that period.
pub data Window { settings: Span, period: Int, sample: Column }

spec fn Window.has_chaos_on_both_sides(self, study: Study) -> Bool {
  any below: F64 {
    any above: F64 {
      @settings.hugs(below, above) and shows_chaos(study, below) and shows_chaos(study, above)
    }
  }
}

// Some start settles on a cycle of the window's period, at a setting inside it.
spec fn Window.has_its_period(self, study: Study) -> Bool {
  @settings.holds(@sample.setting)
    and study.explains(@sample)
    and any cycle in @sample.cycles { cycle.points.size == @period }
}

spec fn Window.is_sound(self, study: Study, range: Span) -> Bool {
  opaque
  range.holds(@settings.low)
    and range.holds(@settings.high)
    and @has_chaos_on_both_sides(study)
    and @has_its_period(study)
}

pub spec fn are_sound(windows: [Window], study: Study, range: Span, count: Int) -> Bool {
  windows.size <= count
    and (every window in windows { window.is_sound(study, range) })
    and every i in 1..windows.size { windows[i - 1].settings.size() >= windows[i].settings.size() }
}

// Returns up to `count` windows, from the widest.
pub fn widest(study: Study, sweep: Sweep, count: Size) -> List<Window> {
  claim are_sound(result, study, sweep.settings, count)

  // A closer look can only narrow a stretch or split it. So once the widest one is known well
  // enough, none of the others can overtake it, and most of them are never measured.
  var pending: List<Stretch> = [stretch.enclosing(sweep.settings)], found = List<Window>()
  while found.size < count {
    invariant are_sound(found, study, sweep.settings, count)
    invariant every calm in pending { calm.is_from(study) }
    invariant every calm in pending {
      if found.last() is some(narrowest) { calm.width() <= narrowest.settings.size() }
    }

    index = pending.find_max_by(each => each.settings().size()) else break
    width = pending[index].settings().size()
    prove every calm in pending { calm.width() <= width }
    if not doubts(pending[index], sweep).is_empty() {
      look_closer(edit pending, study, sweep, width)
    } else if as_window(pending.swap_remove(index), sweep) is some(window) {
      found.push(window)
    }
  }

  found
}

// Splits the widest stretch, whose size is `width`. Those that are nearly as wide would be next,
// and taking them along keeps the cores busy.
fn look_closer(edit pending: List<Stretch>, study: Study, sweep: Sweep, width: F64) {
  proved require every calm in pending { calm.is_from(study) and calm.width() <= width }

  claim every calm in pending { calm.is_from(study) and calm.width() <= width }

  var wide = List<Stretch>()
  for calm in replace(edit pending, []) {
    invariant every each in wide { each.is_from(study) and each.width() <= width }

    if calm.settings().size() >= width * 0.75 { wide.push(calm) } else { pending.push(calm) }
  }

  splits = parallel.map(wide, calm => calm.split(study, sweep, doubts(calm, sweep)))
  for parts in splits { pending.extend(parts) }
}

fn doubts(calm: Stretch, sweep: Sweep) -> List<F64> {
  claim every setting in result { calm.low() < setting < calm.high() }

  calm.doubts(sweep, is_window: as_window(calm, sweep) is not none)
}

// Returns the window that a stretch is, going by what has been tried so far.
fn as_window(calm: Stretch, sweep: Sweep) -> Window? {
  claim if result is some(window) { window.settings.size() == calm.width() }
  claim every study: Study {
    if result is some(window) and calm.is_from(study) { window.is_sound(study, sweep.settings) }
  }

  settings = calm.settings()
  is_enclosed = calm.is_in_chaos()
    and sweep.settings.low <= settings.low
    and settings.high <= sweep.settings.high
  if not is_enclosed { return none }

  period = try calm.period()
  Window { settings, period, sample: calm.sample(period) }
}

// Finds the doubling points of the cycles in a sweep. The columns only say where to start looking,
// so a point is exact, and the doublings that crowd into a single column are found too.
import parallel
import ./branch { Ending }
import ./cascade { Cascade, Doubling }
import ./orbit { Effort }
import ./seeds
import ./settling
import ./sweep { Study, Sweep }
import ./tracking { Tracker }

// Returns the cascades in order of their first period, and then of their first setting.
pub fn cascades(study: Study, shown: Sweep) -> List<Cascade> {
  claim every cascade in result {
    not cascade.doublings.is_empty() and cascade.is_sound(shown.settings, study.effort.max_period)
  }

  // A loose tolerance merges points and cycles, and only the true ones can be followed.
  tolerance = min(study.effort.tolerance, settling.loosest_tolerance)
  exact = Study { ..study, effort: Effort { ..study.effort, tolerance } }
  sweep = if tolerance == study.effort.tolerance {
    shown
  } else {
    exact.sweep(shown.settings, shown.columns.size)
  }

  tracker = Tracker(study.formula, sweep)
  var endings = parallel
    .map(seeds.branches(exact, sweep), seed => tracker.endings_near(seed))
    .flat_map(near => near)
  endings.sort_by(ending => (ending.last.period, ending.last.setting))

  // Mirrored cycles double together, and a cascade's later cycles are seen in columns of their own.
  var found = List<Cascade>()
  for ending in endings {
    invariant every cascade in found {
      not cascade.doublings.is_empty()
        and cascade.is_sound(tracker.searched, study.effort.max_period)
    }

    if found.any(cascade => cascade.includes(ending)) { continue }
    cascade = cascade_from(tracker, ending, study.effort.max_period)
    if not cascade.doublings.is_empty() { found.push(cascade) }
  }

  found.map(cascade => cascade.own_part(found).moved_into(shown.settings))
}

// Follows one doubling after another from `first`. It's empty if the cycle doesn't double there.
fn cascade_from(tracker: Tracker, first: Ending, max_period: Int) -> Cascade {
  proved require tracker.searched.holds(first.last.setting)

  claim result.is_sound(tracker.searched, max_period)

  direction = first.direction
  var doublings = List<Doubling>(), last = copy first.last
  while last.period <= max_period / 2 {
    invariant if doublings.last() is some(latest) {
      last.period == 2 * latest.period and direction.leads(latest.setting, last.setting)
    }

    child = tracker.doubled(Ending { last, direction }) else break
    doublings.push(Doubling { setting: last.setting, period: last.period })
    ending = tracker.end_of_period(child, direction, :keep_going) else break
    last = ending.last
  }

  Cascade { direction, doublings }
}

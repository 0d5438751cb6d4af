test "calm runs are cut by anything that isn't calm, and may be empty" {
  moods: List<Mood> = [
    :untried,
    :calm,
    :chaotic,
    :calm,
    :calm,
    :chaotic,
    :chaotic,
    :calm,
    :runaway,
    :calm,
  ]
  expect calm_runs(moods).map(run => (run.start, run.end)) == [(1, 2), (3, 5), (6, 6), (7, 8)]
}

test "the search starts from multiples of a power of two" {
  (low, high, ends) = each(
    (2.8, 4.0, [2.0, 4.0]),
    (-1.9, 0.2, [-4.0, 4.0]),
    (3.62, 3.65, [3.59375, 3.65625]),
    (0.0, 5e-324, [0.0, 5e-324]),
  )
  expect enclosing(Span { low, high }).probes.map(probe => probe.column.setting) == ends
}

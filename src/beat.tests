import ./parser
import ./span { Span }

fn beat_of_cycles(cycles: [List<F64>]) -> Beat {
  Beat.of(Column { setting: 1.0, cycles: cycles.map(points => Cycle { points }) })
}

test "cycles are ordered by period and then by lowest value, and begin at that value" {
  beat = beat_of_cycles([[0.9, 0.2, 0.5], [0.3, 0.4], [7.0], [0.8, 0.1], [-1.0]])
  expect beat.laps.map(lap => lap.points)
    == [[-1.0], [7.0], [0.1, 0.8], [0.3, 0.4], [0.2, 0.5, 0.9]]
}

test "a beat at a column's setting has that column's label and cycles" {
  study = Study { formula: parser.parse("r x^2 (1 - x)") }
  for column in study.sweep(Span { low: 3.5, high: 7.0 }, 14).columns {
    beat = at(study, column.setting)
    expect beat.column == column
    expect beat.laps.map(lap => lap.period()) == column.periods()
  }
}

import ./orbit { Effort, Manner }
import ./parser
import ./span { Span }

fn beat_of_cycles(cycles: [List<F64>]) -> Beat {
  Beat.of(parser.parse("r x"), Column {
    setting: 1.0,
    cycles: cycles.map(points => Cycle { points }),
  })
}

test "cycles are ordered by period and then by lowest value, and begin at that value" {
  beat = beat_of_cycles([[0.9, 0.2, 0.5], [0.3, 0.4], [7.0], [0.8, 0.1], [-1.0]])
  expect beat.laps.map(lap => lap.points)
    == [[-1.0], [7.0], [0.1, 0.8], [0.3, 0.4], [0.2, 0.5, 0.9]]
}

test "a beat at a column's setting has that column's label and cycles" {
  study = Study { formula: parser.parse("r x^2 (1 - x)") }
  for column in study.sweep(Span { low: 3.5, high: 7.0 }, 14).columns {
    beat = at(study, column.setting)
    expect beat.column == column
    expect beat.laps.map(lap => lap.period()) == column.periods()
  }
}

test "each cycle is a voice, repeated from its lowest value" {
  voices = beat_of_cycles([[0.9, 0.2, 0.5], [7.0]]).voices
  expect voices.map(voice => voice.period else 0) == [1, 3]
  expect voices[0].values == List.filled(64, 7.0)
  expect voices[1].values[..5] == [0.2, 0.5, 0.9, 0.2, 0.5] and voices[1].values[63] == 0.2
}

test "voices last 64 steps, or two laps of the longest cycle, up to 256" {
  (period, steps) = each((1, 64), (32, 64), (33, 66), (128, 256), (129, 256), (300, 256))
  voices = beat_of_cycles([List.filled_by(period, i => F64(i)), [0.5]]).voices
  expect voices.map(voice => voice.values.size) == [steps, steps]
}

test "the last voice is the first chaotic start's, or else the first undecided one's" {
  (second, third, first_value) = each(
    (Manner.chaotic, Manner.chaotic, 2.0),
    (Manner.growing, Manner.chaotic, 3.0),
    (Manner.calm, Manner.growing, 1.0),
  )
  undecided = [(1.0, Manner.stuck), (2.0, second), (3.0, third)].map(((first, manner)) => {
    Wandering { first, steps: 400, low: 0.0, high: 1.0, manner }
  })

  column = Column { setting: 10.0, cycles: [Cycle { points: [0.5] }], undecided }
  voices = Beat.of(parser.parse("x + r"), column).voices
  expect voices.size == 2 and voices[1].period is none
  expect voices[1].values == List.filled_by(64, step => first_value + 10.0 * F64(step))
}

test "a chaotic voice is the second half of a plain run, from its beginning" {
  effort = Effort { steps: 1000, max_period: 8 }
  study = Study { formula: parser.parse("r x (1 - x)"), starts: [2.0, 0.0, 0.3, 0.4], effort }
  var x = 0.3, values = List<F64>()
  for _ in 0..1000 {
    x = 3.9 * x * (1.0 - x)
    values.push(x)
  }

  expect at(study, 3.9).voices == [Voice { period: none, values: values[500..564] }]
}

test "a runaway has no voice" {
  expect at(Study { formula: parser.parse("r x (1 - x)") }, each(4.0001, 4.5)).voices.is_empty()
}

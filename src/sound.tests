import ./listening { steps_in, tune_of }

const scale = Span { low: -1.0, high: 3.0 }

fn wav_of(voices: [List<F64>]) -> List<u8> {
  wav(voices.map(values => Voice { period: none, values }), scale)
}

test "the header says 16-bit mono PCM, at 16,000 samples a second" {
  file = wav_of([[0.0]])
  expect file.size == 4044 and file[..4] == "RIFF" and file[8..16] == "WAVEfmt "
  expect [4, 16, 24, 28, 40].map(at => file.le32(at) else 0) == [4036, 16, 16_000, 32_000, 4000]
  expect [20, 22, 32, 34].map(at => file.le16(at) else 0) == [1, 1, 2, 16]
  expect file[36..40] == "data"
}

test "the pitch rises two octaves, from the scale's bottom to its top" {
  expect tune_of(wav_of([[-1.0, 0.0, 1.0, 3.0, 2.0]])) == [220.0, 311.0, 440.0, 880.0, 622.0]
}

test "a value outside the scale is a silent step" {
  outside = each(-1.0000001, 3.0000001, 1e12, F64.infinity(), F64.nan())
  expect tune_of(wav_of([[1.0, outside, 1.0]])) == [440.0, 0.0, 440.0]
}

test "voices play in turn, with 8,000 silent samples between them" {
  rest = List.filled(4, 0.0)
  expect tune_of(wav_of([[-1.0, 1.0], [9.0, 9.0], [3.0, 1.0]]))
    == [220.0, 440.0] + rest + [0.0, 0.0] + rest + [880.0, 440.0]
}

test "a note is a sine, faded in and out" {
  (value, pitch) = each((-1.0, 220.0), (1.0, 440.0), (3.0, 880.0))
  samples = steps_in(wav_of([[value]]))[0]
  expect samples[0] == 0 and samples[1999] == 0
  expect (samples[..16] + samples[1984..]).all(sample => sample.abs() < 2000)
  for i in 160..1840 {
    expect F64(samples[i]).is_near(20_000.0 * (tau * pitch * F64(i) / 16_000.0).sin(), 0.51)
  }
}

test "a sound that a WAV file can't hold is refused" {
  voice = Voice { period: 1, values: List.filled(256, 0.0) }
  expect wav(List.filled(4130, voice), scale) fails error.Error { .. }
}

// Reads a WAV file back, as a listener would hear it.

// Returns the samples of each step.
pub fn steps_in(wav: [u8]) -> List<List<Int>> {
  expect wav.le32(4) == u32(wav.size - 8) and wav.le32(40) == u32(wav.size - 44)
  expect (wav.size - 44) % 4000 == 0
  List.filled_by((wav.size - 44) / 4000, step => List.filled_by(2000, i => {
    Int(i16.wrap(wav.le16(44 + 4000 * step + 2 * i) else panic("the file is cut short")))
  }))
}

// Times the rises through zero, away from the fades. A step of silence has no pitch.
pub fn pitch_of(samples: [Int]) -> F64? {
  if samples.all(sample => sample == 0) { return none }

  var rises = List<F64>()
  for i in 200..1800 {
    (now, next) = (samples[i], samples[i + 1])
    if now < 0 <= next { rises.push(F64(i) + F64(now) / F64(now - next)) }
  }

  16_000.0 * F64(rises.size - 1) / (rises[rises.size - 1] - rises[0])
}

// Returns each step's pitch to the nearest Hz, or 0 for silence.
pub fn tune_of(wav: [u8]) -> List<F64> {
  steps_in(wav).map(samples => (pitch_of(samples) else 0.0).round())
}

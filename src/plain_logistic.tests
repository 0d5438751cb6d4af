// A slow, plain model of the logistic map, which shares no code or constant with the program. It
// starts from the hump, which is drawn to any cycle that attracts.

pub fn is_chaotic(r: F64, steps: Int) -> Bool {
  var x = 0.5, log_magnification = 0.0
  for _ in 0..steps { x = r * x * (1.0 - x) }
  for _ in 0..steps {
    log_magnification += (r * (1.0 - 2.0 * x)).abs().ln()
    x = r * x * (1.0 - x)
  }

  log_magnification > 20.0
}

// Waits for `steps` steps, and then counts the steps until that value comes back.
pub fn period(r: F64, steps: Int) -> Int? {
  var x = 0.5
  for _ in 0..steps { x = r * x * (1.0 - x) }

  first = x
  for count in 1..=128 {
    x = r * x * (1.0 - x)
    if (x - first).abs() < 1e-10 { return count }
  }

  none
}

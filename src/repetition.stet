// Tests a run of values for repetition.

// The tolerance is absolute for values up to 1 and relative beyond, as a float's precision is.
pub spec fn are_within(a: F64, b: F64, tolerance: F64) -> Bool {
  larger = max(a.abs(), b.abs())
  (a - b).abs() <= if larger > 1.0 { tolerance * larger } else { tolerance }
}

pub fn is_close(a: F64, b: F64, tolerance: F64) -> Bool {
  claim result == are_within(a, b, tolerance)

  (a - b).abs() <= tolerance * max(1.0, max(a.abs(), b.abs()))
}

// Every value comes back, within tolerance, `period` steps later.
pub spec fn comes_back(values: [F64], period: Int, tolerance: F64) -> Bool {
  period >= 1
    and every i in 0..values.size - period { are_within(values[i], values[i + period], tolerance) }
}

pub spec fn is_smallest_period(values: [F64], period: Int, tolerance: F64) -> Bool {
  comes_back(values, period, tolerance)
    and every shorter in 1..period { not comes_back(values, shorter, tolerance) }
}

pub fn repeats(values: [F64], period: Int, tolerance: F64) -> Bool {
  require period >= 1
  claim result == comes_back(values, period, tolerance)

  for i in 0..values.size - period {
    if not is_close(values[i], values[i + period], tolerance) { return false }
  }

  true
}

// Only a period that's seen at least twice in full counts, so it's at most half of the values.
pub fn smallest_period(values: [F64], tolerance: F64) -> Int? {
  claim match result {
    some(period) => 1 <= period <= values.size / 2 and is_smallest_period(values, period, tolerance)
    none => every period in 1..=values.size / 2 { not comes_back(values, period, tolerance) }
  }

  for period in 1..values.size / 2 + 1 {
    if repeats(values, period, tolerance) { return period }
  }

  none
}

expect smallest_period([1.0, 2.0, 1.0, 2.0, 1.0, 2.0, 1.0, 2.0], 0.0) == 2
expect smallest_period([1.0, 2.0, 3.0, 1.0, 2.0], 0.0) == none
expect smallest_period([], 0.1) == none
expect smallest_period([F64.nan(), F64.nan()], 0.1) == none

test "one value that comes back early doesn't make a period" {
  expect smallest_period([0.5, 0.1, 0.5, 0.9, 0.5, 0.1, 0.5, 0.9], 1e-9) == 4
}

test "the tolerance decides whether nearby values are one" {
  values = [0.5, 0.501, 0.5, 0.501]
  expect smallest_period(values, 1e-2) == 1
  expect smallest_period(values, 1e-4) == 2
  expect is_close(1e6, 1e6 + 0.5, 1e-6) and not is_close(1e6, 1e6 + 2.0, 1e-6)
  expect is_close(0.0, 5e-7, 1e-6) and not is_close(0.0, 2e-6, 1e-6)
}

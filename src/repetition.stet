// Tests a run of values for repetition.
import ./space { Space }

// Every value comes back, within tolerance, `period` steps later.
pub spec fn comes_back(space: Space, values: [F64], period: Int, tolerance: F64) -> Bool {
  period >= 1 and every i in 0..values.size - period {
    space.are_within(values[i], values[i + period], tolerance)
  }
}

pub spec fn is_smallest_period(space: Space, values: [F64], period: Int, tolerance: F64) -> Bool {
  comes_back(space, values, period, tolerance)
    and every shorter in 1..period { not comes_back(space, values, shorter, tolerance) }
}

pub fn repeats(space: Space, values: [F64], period: Int, tolerance: F64) -> Bool {
  require period >= 1
  claim result == comes_back(space, values, period, tolerance)

  for i in 0..values.size - period {
    if not space.is_close(values[i], values[i + period], tolerance) { return false }
  }

  true
}

// Only a period that's seen at least twice in full counts, so it's at most half of the values.
pub fn smallest_period(space: Space, values: [F64], tolerance: F64) -> Int? {
  claim match result {
    some(period) =>
      1 <= period <= values.size / 2 and is_smallest_period(space, values, period, tolerance)
    none => every period in 1..=values.size / 2 { not comes_back(space, values, period, tolerance) }
  }

  for period in 1..values.size / 2 + 1 {
    if repeats(space, values, period, tolerance) { return period }
  }

  none
}

expect smallest_period(:line, [1.0, 2.0, 1.0, 2.0, 1.0, 2.0, 1.0, 2.0], 0.0) == 2
expect smallest_period(:line, [1.0, 2.0, 3.0, 1.0, 2.0], 0.0) == none
expect smallest_period(:line, [], 0.1) == none
expect smallest_period(:line, [F64.nan(), F64.nan()], 0.1) == none

test "one value that comes back early doesn't make a period" {
  expect smallest_period(:line, [0.5, 0.1, 0.5, 0.9, 0.5, 0.1, 0.5, 0.9], 1e-9) == 4
}

test "the tolerance decides whether nearby values are one" {
  values = [0.5, 0.501, 0.5, 0.501]
  expect smallest_period(:line, values, 1e-2) == 1
  expect smallest_period(:line, values, 1e-4) == 2
}

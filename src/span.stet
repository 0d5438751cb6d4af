// A range of numbers, cut into equal cells: a picture's columns or its rows.

// Settings and values are within ±1e12, which leaves room for any margin around them.
pub data Span { low: F64, high: F64 } where -1e15 <= low < high <= 1e15

pub spec fn Span.holds(self, value: F64) -> Bool { @low <= value <= @high }

pub spec fn Span.encloses(self, other: Span) -> Bool { @holds(other.low) and @holds(other.high) }

pub fn Span.size(self) -> F64 { @high - @low }

// The span's ends are these two, to twelve digits.
pub spec fn Span.hugs(self, low: F64, high: F64) -> Bool {
  slack = max(low.abs(), high.abs()) * 1e-12 + 1e-50
  low - slack <= @low <= low <= high <= @high <= high + slack
}

// Returns the span from `low` to `high`, with a margin of that share of its size at each end. Ends
// that floats can barely tell apart get a wider one.
pub fn Span.around(low: F64, high: F64, share: F64) -> Span {
  claim if -1e15 <= low <= high <= 1e15 and 0.0 <= share <= 1.0 {
    result.holds(low) and result.holds(high)
  }

  claim if -1e15 <= low <= high <= 1e15 and share == 0.0 {
    result.hugs(low, high) and result.size() == size_around(low, high)
  }

  least = max(max(low.abs(), high.abs()) * 1e-13, 1e-300)
  margin = max((high - low) * share, least)
  Span { low: low - margin, high: high + margin }
}

// The size of the tightest span around two ends.
pub spec fn size_around(low: F64, high: F64) -> F64 {
  opaque
  (high + least_margin(low, high)) - (low - least_margin(low, high))
}

spec fn least_margin(low: F64, high: F64) -> F64 { max(max(low.abs(), high.abs()) * 1e-13, 1e-300) }

// Rounding never makes the span around a part wider than the one around the whole.
pub proof fn part_is_narrower(low: F64, part_low: F64, part_high: F64, high: F64) {
  require -1e15 <= low <= part_low <= part_high <= high <= 1e15
  claim size_around(part_low, part_high) <= size_around(low, high)

  margin = least_margin(low, high)
  part_margin = least_margin(part_low, part_high)
  prove max(part_low.abs(), part_high.abs()) * 1e-13 <= max(low.abs(), high.abs()) * 1e-13
  prove part_margin <= margin
  prove part_high + part_margin <= high + margin
  prove part_low - part_margin >= low - margin
}

// Returns how far along the span a value is, from 0 at its low end to 1 at its high end.
pub fn Span.share(self, value: F64) -> F64 { (value - @low) / @size() }

pub fn Span.center_of(self, cell: Int, cells: Int) -> F64 {
  claim if 0 <= cell < cells { @holds(result) }

  min(@low + @size() * (F64(cell) + 0.5) / F64(cells), @high)
}

// Rounding may give two cells the same center, but never puts them out of order.
pub proof fn centers_rise(span: Span, cell: Int, cells: Size) {
  require 1 <= cell < cells
  claim span.center_of(cell - 1, cells) <= span.center_of(cell, cells)

  earlier = F64(cell - 1) + 0.5
  later = F64(cell) + 0.5
  prove 0.0 <= span.size() <= 3e15
  prove earlier <= later
  prove span.size() * earlier <= span.size() * later
  prove span.size() * earlier / F64(cells) <= span.size() * later / F64(cells)
}

// The value is in this one of the span's cells, or on its edge.
pub spec fn Span.covers(self, cell: Int, cells: Int, value: F64) -> Bool {
  place = (value - @low) / (@high - @low) * F64(cells)
  @holds(value) and F64(cell) <= place <= F64(cell) + 1.0
}

pub fn Span.cell_of(self, value: F64, cells: Int) -> Int? {
  require 1 <= cells <= 1 << 48

  // What's outside the span, or undefined, has no cell. It isn't moved to the nearest one.
  claim (result is not none) == (@low <= value and value <= @high)
  claim if result is some(cell) { 0 <= cell < cells and @covers(cell, cells, value) }

  if not (@low <= value <= @high) { return none }

  // Only the high end itself, or a value that rounds to it, needs the clamp.
  (@share(value) * F64(cells)).to_int_clamped(0, cells - 1)
}

test "values fall in their cells, and those outside in none" {
  span = Span { low: 2.0, high: 4.0 }
  expect [2.0, 2.49, 2.5, 3.99, 4.0].map(value => span.cell_of(value, 4) else -1) == [0, 0, 1, 3, 3]
  expect span.cell_of(each(1.999, 4.001, F64.nan(), F64.infinity()), 4) == none
  expect span.center_of(0, 4) == 2.25 and span.center_of(3, 4) == 3.75
}

test "a span around one value isn't empty" {
  value = each(0.0, -1e12, 1e-320)
  expect Span.around(value, value, 0.5).cell_of(value, 3) == 1
}

// Chooses round numbers to label an axis with.
import ./span { Span }

pub data Tick { value: F64, label: Text }

// Returns at most about `wanted` ticks, which are 1, 2 or 5 times a power of ten apart. A span
// whose ends floats can barely tell apart may have none.
pub fn ticks(span: Span, wanted: Int) -> List<Tick> {
  least_gap = span.size() / F64(wanted)
  power = least_gap.log10().floor().to_int() else return []
  (digit, exponent) = [(1, power), (2, power), (5, power)].first_where(
    ((digit, _)) => F64.from_decimal(digit, power) >= least_gap * 0.999
  ) else (1, power + 1)
  gap = F64.from_decimal(digit, exponent)
  first = (span.low / gap).floor().to_int(-(1 << 53), 1 << 53) else return []

  var found = List<Tick>()
  for count in first..=first + wanted + 1 {
    value = F64.from_decimal(count * digit, exponent)
    if span.low <= value <= span.high {
      label = if -16 <= exponent <= 5 { value.to_fixed(max(-exponent, 0)) } else { "{value}" }
      found.push(Tick { value, label })
    }
  }

  found
}

fn labels(low: F64, high: F64, wanted: Int) -> Text {
  ticks(Span { low, high }, wanted).map(tick => tick.label).join(" ")
}

expect labels(2.8, 4.0, 6) == "2.8 3.0 3.2 3.4 3.6 3.8 4.0"
expect labels(-0.03, 1.03, 4) == "0.0 0.5 1.0"
expect labels(-25.0, 12.0, 4) == "-20 -10 0 10"
expect labels(3.84001, 3.84004, 3) == "3.84001 3.84002 3.84003 3.84004"
expect labels(0.0, 2e-30, 2) == "0 1e-30 2e-30"
expect labels(0.0, 5e-324, 9) == ""

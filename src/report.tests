import random
import ./cascade { Doubling }
import ./orbit { Cycle }
import ./parser
import ./sweep { Column }

fn table_of(ends: [Span], range: Span) -> Text {
  windows =
    ends.map(settings => Window { settings, period: 3, sample: Column { setting: settings.low } })
  window_table(windows, "r", range)
}

test "each window has its own places, and the columns stay aligned to the right" {
  ends = [
    Span { low: 3.5, high: 3.5011 },
    Span { low: 3.6, high: 3.6009 },
    Span { low: -4e-9, high: 2e-6 },
  ]
  expect table_of(ends, Span { low: -1.0, high: 4.0 }) == """
    The widest calm windows
    picture       period     from r       to r
    window-1.svg       3     3.5000     3.5011
    window-2.svg       3    3.60000    3.60090
    window-3.svg       3  0.0000000  0.0000020

    """
}

test "a window of any size can be typed back, and has no more places than that takes" {
  var rng = random.new(each(0..200))
  (scale, usual_places) = each((1.0, 4), (1e11, 0), (1e4, 0), (1e-5, 9), (1e-92, 95), (1e-280, 95))
  width = scale * 1e-12.pow(rng.float())
  low = each(scale, -scale, -width) * rng.float()
  window = Span { low, high: low + width }

  row = table_of([window], Span { low: -2.0 * scale, high: 2.0 * scale })
  [_, _, from, to] = row.lines()[2].words().list() else panic("expected four cells")
  (some(typed_low), some(typed_high)) =
    (from.to_float(), to.to_float()) else panic("expected numbers")
  expect typed_low < typed_high

  places = from.cut('.').1?.size else 0
  expect (to.cut('.').1?.size else 0) == places and places >= usual_places

  unit = 10.0.pow(F64(-places))
  expect unit <= window.size() / 10.0 and (places == usual_places or unit > window.size() / 100.0)
  expect (typed_low - window.low).abs() <= 0.51 * unit
    and (typed_high - window.high).abs() <= 0.51 * unit
}

fn block_of(setting: F64, cycles: [List<F64>]) -> Text {
  column = Column { setting, cycles: cycles.map(points => Cycle { points }) }
  beat_block(Beat.of(parser.parse("mu x"), column), 7)
}

test "a beat's values have the fewest places that tell them apart, across all of its cycles" {
  (a, b, lines) = each(
    (0.25, 0.5, "0.250000 0.500000"),
    (0.25, 0.25000001, "0.25000000 0.25000001"),
    (0.25, 0.250000000000001, "0.250000000000000 0.250000000000001"),
    (1e-20, 2e-20, "0.000000000000000 0.000000000000000"),
    // These differ at six places, though not at seven.
    (0.00000049, 0.00000051, "0.000000 0.000001"),
    // A sign on zero doesn't tell two values apart.
    (-1e-7, 1e-7, "-0.0000001 0.0000001"),
    (-1e-7, 1e12, "0.000000 1000000000000.000000"),
  )
  expect block_of(1.5, [[b, a]]) == "Beat 7, at mu = 1.5: period 2\n  {lines}\n"
  expect block_of(1.5, [[b], [a]])
    == "Beat 7, at mu = 1.5: period 1 + period 1\n  {lines.replace(" ", "\n  ")}\n"
}

test "a beat's setting is in its shortest form" {
  (setting, text) = each((3.0, "3"), (-0.0, "0"), (-0.76, "-0.76"), (3.5699456718, "3.5699456718"))
  expect block_of(setting, []) == "Beat 7, at mu = {text}: runaway\n"
}

test "cascades that are equally long, to the table's places, keep their order" {
  ends = [(3.0, 3.0), (1.0, 1.5), (3.0, 2.4999999996), (2.0, 2.0000000004), (2.0, 2.5000000006)]
  cascades = List.filled_by(ends.size, i => {
    (first, last) = ends[i]
    Cascade {
      direction: if first <= last { :rising } else { :falling },
      doublings: [
        Doubling { setting: first, period: i + 1 },
        Doubling { setting: last, period: 2 * (i + 1) },
      ],
    }
  })

  ranked = longest_first(cascades, Span { low: 0.0, high: 4.0 })
  expect ranked.map(cascade => cascade.doublings[0].period) == [5, 2, 3, 1, 4]
}

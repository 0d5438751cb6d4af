// Tests the tables of doublings, through the whole command.
import random
import server/scenarios
import ../main { logistic, printed_by, saved, with_tool }
import ../viewing

test "the doubling points are printed, saved and marked" with scenarios {
  table = """
    Doublings of period 1, as r rises
    period             r           gap  ratio of gaps
    1 → 2   3.0000000000
    2 → 4   3.4494897428  0.4494897428
    4 → 8   3.5440903596  0.0946006168         4.7514

    """
  with_tool(() => {
    printed = printed_by("{logistic} --from 2.8 --to 3.56 --width 50")
    counts = "50 columns: 50 settled, 0 undecided (0 looking chaotic), 0 runaway."
    ending = "No calm windows were found in chaos.\n\nSaved 3 files in plots.\n"
    expect printed == "{counts}\n\n{table}\n{ending}"
    expect saved("doublings.txt") == table
    expect saved("diagram.svg").contains("<text x=\"13.2\" y=\"-7\">2</text>")
  })
}

test "a loose tolerance doesn't empty the table of doublings" with scenarios {
  with_tool(() => {
    options = "--from 3.565 --to 3.569 --tolerance 0.03 --width 2 --windows 0"
    expect printed_by("{logistic} {options}") == """
      2 columns: 2 settled, 0 undecided (0 looking chaotic), 0 runaway.

      Doublings of period 16, as r rises
      period                r  gap  ratio of gaps
      16 → 32  3.568759419544

      Saved 3 files in plots.

      """
  })
}

test "a doubling is printed even if no column settles" with scenarios {
  with_tool(() => {
    expect printed_by("{logistic} --from 2.9999 --to 3.0001 --width 2 --windows 0") == """
      2 columns: 0 settled, 2 undecided (0 looking chaotic), 0 runaway.
      Most columns haven't settled. More --steps or a higher --max-period may help.

      Doublings of period 1, as r rises
      period               r  gap  ratio of gaps
      1 → 2   3.000000000000

      Saved 3 files in plots.

      """
  })
}

test "a doubling is printed even if its new cycle is short-lived" with scenarios {
  with_tool(() => {
    options = "--from 0.99 --to 1.01 --width 10 --windows 0 --at 0.998 --at 1.002"
    expect printed_by("'-r x + 0.1x^3 - x^5' {options}") == """
      10 columns: 5 settled, 1 undecided (0 looking chaotic), 4 runaway.

      Doublings of period 1, as r rises
      period              r  gap  ratio of gaps
      1 → 2   1.00000000000

      Beat 1, at r = 0.998: period 1
        0.000000

      Beat 2, at r = 1.002: period 2
        -0.166251 0.166251

      Saved 7 files in plots.

      """
  })
}

test "the textbook range begins with the first doubling" with scenarios {
  with_tool(() => {
    options = "--from 3 --to 4 --width 100 --height 20 --windows 0"
    expect printed_by("{logistic} {options}") == """
      100 columns: 60 settled, 40 undecided (40 looking chaotic), 0 runaway.

      Doublings of period 1, as r rises
      period              r          gap  ratio of gaps
      1 → 2     3.000000000
      2 → 4     3.449489743  0.449489743
      4 → 8     3.544090360  0.094600617         4.7514
      8 → 16    3.564407266  0.020316907         4.6563
      16 → 32   3.568759420  0.004352153         4.6682
      32 → 64   3.569691610  0.000932190         4.6687
      64 → 128  3.569891259  0.000199650         4.6691
      2 more cascades are in doublings.txt.

      Saved 3 files in plots.

      """
  })
}

test "a doubling at the top of the range is printed, and one below the range isn't" with scenarios {
  with_tool(() => {
    options = "--width 10 --windows 0"
    expect printed_by("x^2+c --from -1.3 --to -0.75 {options}") == """
      10 columns: 10 settled, 0 undecided (0 looking chaotic), 0 runaway.

      Doublings of period 1, as c falls
      period              c           gap  ratio of gaps
      1 → 2   -0.7500000000
      2 → 4   -1.2500000000  0.5000000000

      Saved 3 files in plots.

      """
    expect printed_by("{logistic} --from 3.001 --to 3.5 {options}") == """
      10 columns: 10 settled, 0 undecided (0 looking chaotic), 0 runaway.

      Doublings of period 2, as r rises
      period             r  gap  ratio of gaps
      2 → 4   3.4494897428

      Saved 3 files in plots.

      """
  })
}

test "a cascade isn't cut in two by another cycle at its settings" with scenarios {
  with_tool(() => {
    options = "--from 3 --to 6.2 --width 200 --windows 0"
    expect printed_by("'r x^2 (1-x)' {options}") == """
      200 columns: 185 settled, 15 undecided (14 looking chaotic), 0 runaway.
      Different cycles share a setting in 123 of them.

      Doublings of period 1, as r rises
      period              r          gap  ratio of gaps
      1 → 2     5.333333333
      2 → 4     5.763647615  0.430314281
      4 → 8     5.861024758  0.097377144         4.4190
      8 → 16    5.882109649  0.021084891         4.6183
      16 → 32   5.886636024  0.004526375         4.6582
      32 → 64   5.887605920  0.000969896         4.6669
      64 → 128  5.887813665  0.000207744         4.6687
      4 more cascades are in doublings.txt.

      Saved 3 files in plots.

      """
  })
}

test "a mirrored pair carries on the cascade of the cycle that it split from" with scenarios {
  with_tool(() => {
    options = "--from 0.5 --to 2.3 --width 20 --windows 0"
    expect printed_by("'x^3 - r x' {options}") == """
      20 columns: 20 settled, 0 undecided (0 looking chaotic), 0 runaway.
      Different cycles share a setting in 3 of them.

      Doublings of period 1, as r rises
      period            r          gap  ratio of gaps
      1 → 2   1.000000000
      2 → 4   2.236067977  1.236067977
      4 → 8   2.288031754  0.051963777        23.7871
      8 → 16  2.299227940  0.011196185         4.6412

      Saved 3 files in plots.

      """
  })
}

test "the textbook close-up prints the main road to chaos" with scenarios {
  with_tool(() => {
    options = "--from 3.5 --to 4 --width 50 --windows 0"
    expect printed_by("'r x (1 - x)' {options}") == """
      50 columns: 10 settled, 40 undecided (40 looking chaotic), 0 runaway.

      Doublings of period 4, as r rises
      period               r           gap  ratio of gaps
      4 → 8     3.5440903596
      8 → 16    3.5644072661  0.0203169065
      16 → 32   3.5687594195  0.0043521534         4.6682
      32 → 64   3.5696916098  0.0009321903         4.6687
      64 → 128  3.5698912594  0.0001996496         4.6691
      2 more cascades are in doublings.txt.

      Saved 3 files in plots.

      """
  })
}

test "of two cascades that are equally long, the lower one is printed" with scenarios {
  with_tool(() => {
    expect printed_by("{logistic} --from -1.5 --to 3.5 --width 10 --windows 0") == """
      10 columns: 10 settled, 0 undecided (0 looking chaotic), 0 runaway.

      Doublings of period 1, as r falls
      period             r          gap  ratio of gaps
      1 → 2   -1.000000000
      2 → 4   -1.449489743  0.449489743
      1 more cascade is in doublings.txt.

      Saved 3 files in plots.

      """
  })
}

// Returns the distance from a table's first doubling to its last.
fn length_of(table: Str) -> F64 {
  settings = table.lines()[2..].map(row => viewing.number(row.words().list()[3]))
  (settings[settings.size - 1] - settings[0]).abs()
}

test "whatever the range, the cascades are saved from the longest, and that one is printed"
    with scenarios {
  seed = each(0..8)
  (formula, from, to) = each((logistic, 3.4, 4.0), ("x^2+c", -2.0, -1.2))
  with_tool(() => {
    var rng = random.new(seed)
    (low, high) = (from + 0.2 * rng.float(), to - 0.2 * rng.float())
    options = "--width {100 + rng.below(100)} --height 1 --windows 0 --start 0.3 --steps 2000"
    printed = printed_by("{formula} --from {low} --to {high} {options}")
    tables = saved("doublings.txt").split_text("\n\n").list()
    expect tables.size >= 2 and printed.contains(tables[0])

    // Each setting is rounded to ten places.
    expect every i in 1..tables.size { length_of(tables[i - 1]) >= length_of(tables[i]) - 2e-10 }
  })
}

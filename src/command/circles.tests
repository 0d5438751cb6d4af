// Tests formulas whose values lie on a circle, through the whole command.
import server/scenarios
import ../main { printed_by, with_tool }

test "a circle map's cycle through 0 is one cycle, with its own period" with scenarios {
  with_tool(() => {
    options = "--from 0.4 --to 1.4 --width 10 --windows 0 --at 0.5 --at 1.1"
    expect printed_by("'mod(x + 0.5 - K sin(2 pi x)/(2 pi), 1)' {options}") == """
      10 columns: 10 settled, 0 undecided (0 looking chaotic), 0 runaway.

      No doubling points were found.

      Beat 1, at K = 0.5: period 2
        0.000000 0.500000

      Beat 2, at K = 1.1: period 2
        0.000000 0.500000

      Saved 7 files in plots.

      """
  })
}

test "a circle map's fixed point at 0 has period 1 until it doubles" with scenarios {
  with_tool(() => {
    options = "--from 0 --to 3 --width 10 --windows 0 --at 0.2 --at 1.5 --at 2.5"
    expect printed_by("'mod(x - K sin(2 pi x)/(2 pi), 1)' {options}") == """
      10 columns: 10 settled, 0 undecided (0 looking chaotic), 0 runaway.

      Doublings of period 1, as K rises
      period            K  gap  ratio of gaps
      1 → 2   2.000000000

      Beat 1, at K = 0.2: period 1
        0.000000

      Beat 2, at K = 1.5: period 1
        0.000000

      Beat 3, at K = 2.5: period 2
        0.180021 0.819979

      Saved 9 files in plots.

      """
  })
}

test "a circle can be 2π around" with scenarios {
  with_tool(() => {
    options = "--from 0.4 --to 1.4 --width 10 --windows 0 --at 0.5 --at 1.1"
    expect printed_by("'mod(x + π − K sin(x), 2π)' {options}") == """
      10 columns: 10 settled, 0 undecided (0 looking chaotic), 0 runaway.

      No doubling points were found.

      Beat 1, at K = 0.5: period 2
        0.000000 3.141593

      Beat 2, at K = 1.1: period 2
        0.000000 3.141593

      Saved 7 files in plots.

      """
  })
}

test "a rotation in degrees comes back to 0" with scenarios {
  with_tool(() => {
    options = "--from 60 --to 180 --width 2 --windows 0 --start 0 --at 120 --at 144"
    expect printed_by("'mod(x + r, 360)' {options}") == """
      2 columns: 2 settled, 0 undecided (0 looking chaotic), 0 runaway.

      No doubling points were found.

      Beat 1, at r = 120: period 3
        0.000000 120.000000 240.000000

      Beat 2, at r = 144: period 5
        0.000000 144.000000 288.000000 72.000000 216.000000

      Saved 7 files in plots.

      """
  })
}

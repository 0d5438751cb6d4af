// Tests the table of calm windows, and their enlargements, through the whole command.
import server/scenarios
import ../main { logistic, printed_by, saved, two_windows, with_tool }

test "the widest windows are listed, boxed and enlarged" with scenarios {
  table = """
    The widest calm windows
    picture       period   from r     to r
    window-1.svg       3  3.82843  3.84943
    window-2.svg       5  3.73817  3.74301
    """
  with_tool(() => {
    expect printed_by(two_windows).contains(table)
    expect saved("diagram.svg").contains(">window 2</text>")
    expect saved("window-1.svg").contains("Window 1, of period 3, drawn 5.7 times as wide.")
    expect saved("window-2-branch.svg").contains("One branch of window 2, of period 5")
  })
}

test "a window that fills most of the range is listed" with scenarios {
  with_tool(() => {
    options = "--from 3.82 --to 3.86 --width 10 --windows 1"
    expect printed_by("'r x (1 - x)' {options}") == """
      10 columns: 5 settled, 5 undecided (5 looking chaotic), 0 runaway.

      Doublings of period 3, as r rises
      period               r            gap  ratio of gaps
      3 → 6    3.84149900754
      6 → 12   3.84761066118  0.00611165364
      12 → 24  3.84903631522  0.00142565405         4.2869
      24 → 48  3.84934827726  0.00031196204         4.5700
      48 → 96  3.84941537595  0.00006709869         4.6493

      The widest calm windows
      picture       period    from r      to r
      window-1.svg       3  3.828427  3.849434

      Saved 5 files in plots.

      """
  })
}

test "a window that runs off the range isn't listed" with scenarios {
  with_tool(() => {
    expect printed_by("{logistic} --from 3.81 --to 3.84 --width 6") == """
      6 columns: 2 settled, 4 undecided (4 looking chaotic), 0 runaway.

      No doubling points were found.

      No calm windows were found in chaos.

      Saved 3 files in plots.

      """
  })
}

// Tests the columns' labels, the diagram and the advice that's printed, through the whole command.
import server/scenarios
import ../main { logistic, printed_by, saved, with_tool }

test "every column is labeled" with scenarios {
  with_tool(() => {
    _ = printed_by("{logistic} --from 2.25 --to 4.75 --width 5 --start 0.3")
    expect saved("columns.csv") == """
      setting,label,undecided_starts,runaway_starts
      2.5,period 1,0,0
      3,undecided,1,0
      3.5,period 4,0,0
      4,undecided (looks chaotic),1,0
      4.5,runaway,0,1

      """
  })
}

test "the options decide a column's label" with scenarios {
  (options, label) = each(
    ("--from 3.566 --to 3.568", "period 16"),
    ("--from 3.566 --to 3.568 --tolerance 0.03", "period 8"),
    ("--from 3.566 --to 3.568 --max-period 15", "undecided"),
    ("--from 3.566 --to 3.568 --start 2", "runaway"),
    ("--from 2.9998 --to 3 --start 0.3", "undecided"),
    ("--from 2.9998 --to 3 --start 0.3 --steps 400000", "period 1"),
  )
  with_tool(() => {
    _ = printed_by("{logistic} {options} --width 1 --windows 0")
    expect saved("columns.csv").lines()[1].split(',').get(1) == label
  })
}

test "both of two cycles are in the diagram, and a runaway leaves it blank" with scenarios {
  with_tool(() => {
    size = "--width 1 --height 100 --view -1 1 --windows 0"
    _ = printed_by("r*x-x^3 --from 1.2 --to 1.3 {size}")
    expect ["M0.5 25h0", "M0.5 75h0"].all(dot => saved("diagram.svg").contains("d=\"{dot}\""))

    _ = printed_by("{logistic} --from 4 --to 4.0002 {size}")
    expect not saved("diagram.svg").contains("<path stroke=")
  })
}

test "the diagram shows the view that's asked for" with scenarios {
  with_tool(() => {
    size = "--width 1 --height 100"
    _ = printed_by("{logistic} --from 1.5 --to 2.5 {size} --view -1 1")
    expect saved("diagram.svg").contains("d=\"M0.5 25h0\"")
  })
}

test "a sweep where little settles says what to try" with scenarios {
  with_tool(() => {
    printed = printed_by("{logistic} --from 2.9999 --to 3.0001 --width 2")
    expect printed.contains("Most columns haven't settled. More --steps")
  })
}

test "more steps aren't advised for a start that's stuck" with scenarios {
  with_tool(() => {
    printed = printed_by("{logistic} --from 2 --to 2.5 --width 2 --start 0 --windows 0")
    counts = "2 columns: 0 settled, 2 undecided (0 looking chaotic), 0 runaway."
    expect printed.starts_with("{counts}\n\n")
  })
}

test "a sweep where everything runs away says so" with scenarios {
  with_tool(() => {
    expect printed_by("{logistic} --from 5 --to 6 --width 3") == """
      3 columns: 0 settled, 0 undecided (0 looking chaotic), 3 runaway.
      Every start ran away. Try another range, or --start.

      No doubling points were found.

      No calm windows were found in chaos.

      Saved 3 files in plots.

      """
  })
}

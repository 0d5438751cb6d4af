// Tests the ways to write a formula, typed or pasted, through the whole command.
import server/scenarios { CommandResult, run_command }
import ../main { printed_by, saved, with_tool }
import ../viewing

test "a factor can follow an exponent that plainly ends before it" with scenarios {
  with_tool(() => {
    options = "--width 10 --windows 0"
    expect printed_by("'r e^(-2x) x' --from 5 --to 14 {options}") == """
      10 columns: 10 settled, 0 undecided (0 looking chaotic), 0 runaway.

      Doublings of period 1, as r rises
      period             r          gap  ratio of gaps
      1 → 2    7.389056099
      2 → 4   12.509241934  5.120185835

      Saved 3 files in plots.

      """
    expect printed_by("'r x^2(1 - x)' --from 5 --to 5.8 {options}") == """
      10 columns: 10 settled, 0 undecided (0 looking chaotic), 0 runaway.
      Different cycles share a setting in 10 of them.

      Doublings of period 1, as r rises
      period             r           gap  ratio of gaps
      1 → 2   5.3333333333
      2 → 4   5.7636476145  0.4303142812

      Saved 3 files in plots.

      """
  })
}

test "a formula that starts with -o can follow --" with scenarios {
  with_tool(() => {
    stdout = """
      5 columns: 5 settled, 0 undecided (0 looking chaotic), 0 runaway.

      Doublings of period 1, as o rises
      period            o  gap  ratio of gaps
      1 → 2   0.750000000

      Saved 3 files in plots.

      """
    expect run_command("--from 0 --to 1 --width 5 --windows 0 --out plots -- '-o x^2 + 1'")
      == CommandResult { stdout }
  })
}

test "a Greek letter can name the adjustable number" with scenarios {
  with_tool(() => {
    expect printed_by("Omega(1-x)x --from 2.5 --to 3.5 --width 10 --windows 0") == """
      10 columns: 10 settled, 0 undecided (0 looking chaotic), 0 runaway.

      Doublings of period 1, as Omega rises
      period        Omega          gap  ratio of gaps
      1 → 2   3.000000000
      2 → 4   3.449489743  0.449489743

      Saved 3 files in plots.

      """
  })
}

test "the tables and the beats call the adjustable number by its Greek letter" with scenarios {
  with_tool(() => {
    expect printed_by("μx(1−x) --from 2.8 --to 3.56 --width 10 --windows 0 --at 3.5") == """
      10 columns: 10 settled, 0 undecided (0 looking chaotic), 0 runaway.

      Doublings of period 1, as μ rises
      period             μ           gap  ratio of gaps
      1 → 2   3.0000000000
      2 → 4   3.4494897428  0.4494897428
      4 → 8   3.5440903596  0.0946006168         4.7514

      Beat 1, at μ = 3.5: period 4
        0.382820 0.826941 0.500884 0.874997

      Saved 5 files in plots.

      """
    expect printed_by("'Ω × sin(πx)' --from 0.5 --to 0.85 --width 10 --windows 0 --at 0.8") == """
      10 columns: 10 settled, 0 undecided (0 looking chaotic), 0 runaway.
      Different cycles share a setting in 10 of them.

      Doublings of period 1, as Ω rises
      period             Ω           gap  ratio of gaps
      1 → 2   0.7199616830
      2 → 4   0.8332663537  0.1133046708

      Beat 1, at Ω = 0.8: period 2 + period 2
        -0.797566 -0.475163
        0.475163 0.797566

      Saved 5 files in plots.

      """
  })
}

test "a pasted dot, dash and raised digit are times, minus and a power" with scenarios {
  with_tool(() => {
    options = "--from 0.5 --to 2.2 --width 10 --windows 0 --at 2.2"
    expect printed_by("'r·x – x³' {options}") == """
      10 columns: 10 settled, 0 undecided (0 looking chaotic), 0 runaway.
      Different cycles share a setting in 7 of them.

      Doublings of period 1, as r rises
      period            r  gap  ratio of gaps
      1 → 2   2.000000000

      Beat 1, at r = 2.2: period 2 + period 2
        -1.248302 -0.801088
        0.801088 1.248302

      Saved 5 files in plots.

      """
  })
}

test "a raised minus is a negative power, and the micro sign is printed as mu" with scenarios {
  with_tool(() => {
    options = "--from 5 --to 20 --width 10 --windows 0 --start 0.2 --at 15"
    expect printed_by("'\u{b5}x(1 + x)⁻⁸' {options}") == """
      10 columns: 10 settled, 0 undecided (0 looking chaotic), 0 runaway.

      Doublings of period 1, as μ rises
      period           μ  gap  ratio of gaps
      1 → 2   9.98872123

      Beat 1, at μ = 15: period 2
        0.134237 0.735077

      Saved 5 files in plots.

      """
  })
}

test "a root sign is the square root" with scenarios {
  with_tool(() => {
    size = "--width 10 --windows 0 --at 2.3"
    expect printed_by("'r(1 − x)√x' --from 1 --to 2.3 {size}") == """
      10 columns: 10 settled, 0 undecided (0 looking chaotic), 0 runaway.

      Doublings of period 1, as r rises
      period            r  gap  ratio of gaps
      1 → 2   1.936491673

      Beat 1, at r = 2.3: period 2
        0.272223 0.873351

      Saved 5 files in plots.

      """
    expect printed_by("'α\u{a0}x⋅√(1\u{2009}−\u{2009}x)' --from 1.5 --to 2.33 {size}") == """
      10 columns: 10 settled, 0 undecided (0 looking chaotic), 0 runaway.

      Doublings of period 1, as α rises
      period             α  gap  ratio of gaps
      1 → 2   2.2360679775

      Beat 1, at α = 2.3: period 2
        0.695179 0.882769

      Saved 5 files in plots.

      """
  })
}

test "every picture has the pasted signs in its title, and the letter on its axis" with scenarios {
  with_tool(() => {
    options = "--from 3.8 --to 3.88 --width 5 --start 0.3 --at 3.83"
    _ = printed_by("'\u{b5}\u{a0}·\u{2009}x(1−x)' {options}")
    title = "x → μ\u{a0}·\u{2009}x(1−x)"
    for name in ["diagram.svg", "window-1.svg", "window-1-branch.svg"] {
      texts = viewing.texts_in(saved(name))
      expect texts[0] == title and texts.has("μ") and saved(name).contains("<title>{title}</title>")
    }

    expect viewing.texts_in(saved("beat-1.svg"))[..2] == [title, "Beat 1, at μ = 3.83: period 3"]
  })
}

// Tests how the beat at each --at is printed, drawn and played, through the whole command.
import random
import server/scenarios { read_file, read_file_bytes }
import ../listening
import ../main { logistic, printed_by, saved, two_windows, with_tool }
import ../viewing

test "each beat is printed in the order that its values are visited" with scenarios {
  with_tool(() => {
    range = "--from 2.8 --to 3.56 --width 10 --windows 0"
    expect printed_by("{logistic} {range} --at 2.9 --at 3.2 --at 3.50 --at 3.55") == """
      10 columns: 10 settled, 0 undecided (0 looking chaotic), 0 runaway.

      Doublings of period 1, as r rises
      period             r           gap  ratio of gaps
      1 → 2   3.0000000000
      2 → 4   3.4494897428  0.4494897428
      4 → 8   3.5440903596  0.0946006168         4.7514

      Beat 1, at r = 2.9: period 1
        0.655172

      Beat 2, at r = 3.2: period 2
        0.513045 0.799455

      Beat 3, at r = 3.5: period 4
        0.382820 0.826941 0.500884 0.874997

      Beat 4, at r = 3.55: period 8
        0.354800 0.812656 0.540475 0.881684 0.370326 0.827805 0.506031 0.887371

      Saved 11 files in plots.

      """
  })
}

test "beats come after the windows, in the order given, even if they repeat" with scenarios {
  with_tool(() => {
    expect printed_by("{two_windows} --at 3.9 --at 3.83 --at 3.9").contains("""
      window-2.svg       5  3.73817  3.74301

      Beat 1, at r = 3.9: undecided (looks chaotic)

      Beat 2, at r = 3.83: period 3
        0.156149 0.504666 0.957417

      Beat 3, at r = 3.9: undecided (looks chaotic)

      Saved
      """)
  })
}

test "each of a beat's cycles has a line" with scenarios {
  with_tool(() => {
    size = "--width 10 --windows 0"
    expect printed_by("r*x-x^3 --from 0.5 --to 2.2 {size} --at 0.5 --at 1.5 --at 2.2") == """
      10 columns: 10 settled, 0 undecided (0 looking chaotic), 0 runaway.
      Different cycles share a setting in 7 of them.

      Doublings of period 1, as r rises
      period            r  gap  ratio of gaps
      1 → 2   2.000000000

      Beat 1, at r = 0.5: period 1
        0.000000

      Beat 2, at r = 1.5: period 1 + period 1
        -0.707107
        0.707107

      Beat 3, at r = 2.2: period 2 + period 2
        -1.248302 -0.801088
        0.801088 1.248302

      Saved 9 files in plots.

      """
    mouse = "exp(-6.2x^2)+b --from -0.8 --to -0.75"
    expect printed_by("{mouse} {size} --view 0 0.3 --at -0.76") == """
      10 columns: 10 settled, 0 undecided (0 looking chaotic), 0 runaway.
      Different cycles share a setting in 10 of them.

      Doublings of period 2, as b rises
      period               b  gap  ratio of gaps
      2 → 4   -0.76055452282

      Beat 1, at b = -0.76: period 1 + period 4
        -0.719700
        -0.046646 0.226600 -0.032656 0.233410

      Saved 5 files in plots.

      """
  })
}

test "a beat that's undecided or runs away has just its label" with scenarios {
  with_tool(() => {
    expect printed_by("{logistic} --from 3 --to 4.5 --width 3 --windows 0 --at 3 --at 4.5") == """
      3 columns: 1 settled, 1 undecided (1 looking chaotic), 1 runaway.

      Doublings of period 1, as r rises
      period              r          gap  ratio of gaps
      1 → 2     3.000000000
      2 → 4     3.449489743  0.449489743
      4 → 8     3.544090360  0.094600617         4.7514
      8 → 16    3.564407266  0.020316907         4.6563
      16 → 32   3.568759420  0.004352153         4.6682
      32 → 64   3.569691610  0.000932190         4.6687
      64 → 128  3.569891259  0.000199650         4.6691

      Beat 1, at r = 3: undecided

      Beat 2, at r = 4.5: runaway

      Saved 6 files in plots.

      """
  })
}

test "a beat has the same starts and longest period as the columns" with scenarios {
  with_tool(() => {
    options = "--from 3.1 --to 3.52 --width 10 --windows 0 --start 0 --start 0.3 --max-period 2"
    expect printed_by("{logistic} {options} --at 3.2 --at 3.5") == """
      10 columns: 0 settled, 10 undecided (0 looking chaotic), 0 runaway.

      No doubling points were found.

      Beat 1, at r = 3.2: period 2 + undecided
        0.513045 0.799455

      Beat 2, at r = 3.5: undecided

      Saved 7 files in plots.

      """
  })
}

test "a beat's tiny values get more places" with scenarios {
  with_tool(() => {
    options = "--from 3.1 --to 3.3 --width 4 --windows 0 --start 0.0000004"
    expect printed_by("'r x (1 - 1000000 x)' {options} --at 3.2") == """
      4 columns: 4 settled, 0 undecided (0 looking chaotic), 0 runaway.

      No doubling points were found.

      Beat 1, at r = 3.2: period 2
        0.0000005 0.0000008

      Saved 5 files in plots.

      """
  })
}

test "each beat has a picture, under its setting and label" with scenarios {
  with_tool(() => {
    options = "--from 3 --to 4.5 --width 3 --windows 0 --at 3 --at 4.5"
    _ = printed_by("{logistic} {options}")
    expect saved("beat-1.svg").contains(">Beat 1, at r = 3: undecided</text>")
    expect saved("beat-2.svg").contains(">Beat 2, at r = 4.5: runaway</text>")
  })
}

test "beats are marked in the diagram, and not in the enlargements" with scenarios {
  with_tool(() => {
    _ = printed_by("{two_windows} --at 3.83")
    expect saved("diagram.svg").contains("<g transform=\"translate(3.4 -34)\">")
    expect not saved("window-1.svg").contains("id=\"beats\"")
  })
}

fn tune(number: Int) -> List<F64> {
  listening.tune_of(read_file_bytes("plots/beat-{number}.wav") else panic("there's no sound"))
}

test "a beat is played in the view's scale, and a runaway has no sound" with scenarios {
  with_tool(() => {
    options = "--from 3 --to 4.5 --width 1 --windows 0 --view 0.4 0.9 --at 3.5 --at 4.5"
    _ = printed_by("{logistic} {options}")

    // The values are 0.382820, 0.826941, 0.500884 and 0.874997.
    expect tune(1) == List.filled_by(64, step => [0.0, 719.0, 291.0, 821.0][step % 4])
    expect read_file_bytes("plots/beat-2.wav") is none
  })
}

test "the beats' scale is fitted to them and to the columns, and the diagram's isn't"
    with scenarios {
  with_tool(() => {
    // Values land on r, so the two columns are at 1 and 3.
    command = "0x+r --from 0 --to 4 --width 2 --height 106 --windows 0"
    _ = printed_by("{command} --at 4 --at 2.5")
    expect saved("diagram.svg").contains("d=\"M0.5 103h0M1.5 3h0\"")

    // The scale is from 0.91 to 4.09.
    expect tune(1) == List.filled(64, 846.0) and tune(2) == List.filled(64, 440.0)
  })
}

fn are_near(found: [F64], wanted: [F64], slack: F64) -> Bool {
  found.size == wanted.size and every i in 0..found.size { (found[i] - wanted[i]).abs() <= slack }
}

test "what's printed, drawn and played are the same values in the same order" with scenarios {
  seed = each(0..4)
  (formula, setting) =
    each((logistic, 3.55), (logistic, 3.83), ("r*x-x^3", 2.27), ("exp(-6.2x^2)+b", -0.76))
  with_tool(() => {
    var rng = random.new(seed)
    (low, high) = (F64(rng.below(200) - 160) / 100.0, F64(rng.below(100) + 50) / 100.0)
    range = "--from {setting} --to 4 --width 1 --windows 0 --view {low} {high}"
    block = viewing.between(printed_by("{formula} {range} --at {setting}"), "Beat 1", "\n\n")
    laps = block.lines().list()[1..].map(line => line.words().list().map(viewing.number))

    picture = saved("beat-1.svg")
    (steps, cobweb) = (viewing.voices_in(picture, "steps"), viewing.voices_in(picture, "cobweb"))
    expect laps.size >= 1 and steps.size == laps.size and cobweb.size == laps.size

    var pitches = List<F64>()
    for i, lap in laps {
      shares = List.filled_by(64, step => (lap[step % lap.size] - low) / (high - low))
      shown = List.filled_by(64, step => step).filter(step => 0.0 <= shares[step] <= 1.0)
      expect are_near(steps[i].dots.map(dot => dot.0 * 65.0 / 800.0 - 1.0), shown.map(F64), 0.001)
      expect are_near(
        steps[i].dots.map(dot => 1.0 - dot.1 / 560.0),
        shown.map(step => shares[step]),
        1e-4,
      )

      turns = shown.filter(step => shown.has(step + 1))
      expect are_near(
        cobweb[i].dots.map(dot => dot.0 / 560.0),
        turns.map(step => shares[step]),
        1e-4,
      )
      expect are_near(
        cobweb[i].dots.map(dot => 1.0 - dot.1 / 560.0),
        turns.map(step => shares[step + 1]),
        1e-4,
      )

      if i > 0 { pitches.grow_by(4, 0.0) }
      for step, share in shares {
        pitches.push(if shown.has(step) { 220.0 * 4.0.pow(share) } else { 0.0 })
      }
    }

    expect are_near(tune(1), pitches, 0.6)
  })
}

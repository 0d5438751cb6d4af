// Runs the real main on a simulated machine, to test its refusals and its --out folder. The tests
// of what it makes are in command/, by subject, and use the helpers here.
import server/scenarios { read_file, read_file_bytes, run_command, write_file }

pub const logistic = "r*x*(1-x)"

// Its five columns fall in the windows of periods 5 and 3, and in the chaos around them.
pub const two_windows = "{logistic} --from 3.66875 --to 3.90625 --width 5 --start 0.3"

pub fn with_tool(scene: fn()) { scenarios.run(main, autostart: false, scene) }

// Runs a command that has to succeed, and returns what it printed.
pub fn printed_by(command: Str) -> Text {
  result = run_command("{command} -o plots")
  expect result.exit_code == 0 and result.stderr == ""
  result.stdout
}

// Runs a command that has to be refused with nothing saved, and returns its message.
fn refusal_of(command: Str) -> Text {
  result = run_command("{command} -o plots")
  expect result.exit_code == 2 and result.stdout == "" and not is_there("diagram.svg")
  result.stderr
}

fn is_there(name: Str) -> Bool { read_file_bytes("plots/{name}") is not none }

pub fn saved(name: Str) -> Text { read_file("plots/{name}") else panic("{name} wasn't saved") }

// Refusals

test "a mistake in the formula is reported" with scenarios {
  with_tool(() => {
    expect refusal_of("r*x*(1-x --from 3 --to 4")
      == "chaos: in the formula, at character 9: expected )\n"
  })
}

test "names that run together are refused, and nothing is saved" with scenarios {
  (formula, word, place) = each(
    ("rx(1-x)", "rx", 1),
    ("rx-x^3", "rx", 1),
    ("rsin(x)", "rsin", 1),
    ("rate*x*(1-x)", "rate", 1),
    ("r*x*(1-xx)", "xx", 8),
  )
  with_tool(() => {
    refusal = refusal_of("{formula} --from 2.8 --to 4 --width 20 --windows 0")
    expect refusal.starts_with("chaos: in the formula, at character {place}: {word} ")
    expect refusal.contains("a product needs a space or * between names")
  })
}

test "an exponent that can be read two ways is refused, and nothing is saved" with scenarios {
  (sweep, place) =
    each(("'x e^r(1 - x)' --from 1.5 --to 3", 6), ("'r x e^-2x' --from 5 --to 14", 9))
  advice = "write * or parentheses, to show whether this is part of the exponent"
  with_tool(() => {
    expect refusal_of("{sweep} --width 10 --windows 0")
      == "chaos: in the formula, at character {place}: {advice}\n"
  })
}

test "any other sign is refused at its character, and nothing is saved" with scenarios {
  with_tool(() => {
    expect refusal_of("'μx(1−x) ± 1' --from 2.8 --to 3.56 --width 10 --windows 0")
      == "chaos: in the formula, at character 9: expected an operator\n"
  })
}

test "a mistake in the options is reported" with scenarios {
  (options, complaint) = each(
    ("--from 3 --to 3", "--from has to be below --to"),
    ("--from 3 --to 1e300", "from -1e12 to 1e12"),
    ("--from 3 --to 4 --tolerance 0", "at least 1e-12 and below 1"),
    ("--from 3 --to 4 --tolerance 1e-300", "at least 1e-12 and below 1"),
    ("--from 3 --to 4 --view 1 1", "--view's first number"),
    ("--from 3 --to 4 --width 0", "--width"),
    ("--from 3 --to 4 --steps 1000", "at least 8 times"),
  )
  with_tool(() => {
    expect refusal_of("{logistic} {options}").contains(complaint)
  })
}

test "a beat outside the range is refused, and nothing is saved" with scenarios {
  setting = each("3.6", "2.7999999", "1e300", "nan")
  with_tool(() => {
    options = "--from 2.8 --to 3.56 --width 10 --windows 0"
    expect refusal_of("{logistic} {options} --at 3.2 --at {setting}").contains("--at")
  })
}

// The --out folder

test "a folder that can't be made is reported" with scenarios {
  with_tool(() => {
    write_file("plots", "a file")
    result = run_command("{logistic} --from 3 --to 4 -o plots")
    expect result.exit_code == 1 and result.stdout == ""
    expect result.stderr.starts_with("chaos: \"plots\"")
  })
}

test "a later run removes the enlargements that it didn't make, and nothing else" with scenarios {
  with_tool(() => {
    _ = printed_by(two_windows)
    write_file("plots/window-2-notes.svg", "mine")
    _ = printed_by("{two_windows} --windows 1")
    names = ["window-1", "window-1-branch", "window-2", "window-2-branch", "window-2-notes"]
    kept = names.map(name => read_file("plots/{name}.svg") is not none)
    expect kept == [true, true, false, false, true]
  })
}

test "a later run removes the beats' files that it didn't make, and nothing else" with scenarios {
  command = "{logistic} --from 3 --to 4.5 --width 1 --windows 0"
  made = ["beat-1.svg", "beat-1.wav", "beat-2.svg", "beat-2.wav"]
  mine = ["beat-2.mp3", "beat-02.wav", "beat-2-notes.svg", "my-beat-2.wav", "beat.svg"]
  with_tool(() => {
    _ = printed_by("{command} --at 3.2 --at 3.5")
    for name in mine { write_file("plots/{name}", "mine") }

    // A run that's refused removes nothing.
    expect run_command("{command} --at 5 -o plots").exit_code == 2
    expect made.map(is_there) == [true, true, true, true]

    // A runaway mustn't be left with an earlier beat's sound.
    _ = printed_by("{command} --at 4.5")
    expect made.map(is_there) == [true, false, false, false]

    _ = printed_by(command)
    expect not made.any(is_there) and mine.all(name => saved(name) == "mine")
  })
}

// These tests run the real main on a simulated machine.
import server/scenarios { CommandResult, run_command }

fn with_tool(scene: fn()) { scenarios.run(main, autostart: false, scene) }

test "a mistake in the formula is reported" with scenarios {
  with_tool(() => {
    stderr = "chaos: in the formula, at character 9: expected )\n"
    expect run_command("r*x*(1-x") == CommandResult { exit_code: 2, stderr }
  })
}

// The command line.
import cli
import io
import scan
import system
import ./parser

// Draws the road to chaos of a repeated formula.
data Options {
  formula: cli.AnyText,  // the next x, from x and one adjustable number, as in "r*x*(1-x)"
}

Options is cli.Cli { formula as "FORMULA" }

fn report_bad_formula(error: scan.ParseError) -> u8 {
  message = system.unquoted_line(error.message)
  io.report(2, "chaos: in the formula, at character {error.column}: {message}")
}

fn main() -> u8 {
  options = cli.read<Options>("chaos") catch e { return cli.report(e) }
  formula = parser.parse(options.formula.text()) catch e { return report_bad_formula(e) }
  Console.print("x → {formula.text}")
  0
}

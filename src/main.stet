// walls PLAN
//
// Exits with 1 for a mistake in the plan, 2 for a bad command line or a plan that can't be read,
// and 3 if output was lost.
import cli
import io
import system
import ./layout { Layout }
import ./parser
import ./report
import ./survey { Survey }

// Works out how much of each room's walls, floor and ceiling faces outdoors, soil or another room.
data Options {
  plan: cli.FileOrDash,  // the site's rooms, or - for standard input
}

Options is cli.Cli { plan as "PLAN" }

fn output_for(source: [u8]) -> Text {
  layout = Layout.of(parser.parse(source))
  report.render(layout.plan.rooms, Survey.of(layout))
}

fn complain(exit_code: u8, message: Str) -> u8 {
  io.report(exit_code, "walls: {system.unquoted_line(message)}")
}

fn main() -> u8 {
  options = cli.read<Options>("walls") catch e { return cli.report(e) }
  source = io.reader_or_stdin(options.plan.path()).read_all() catch e { return complain(2, "{e}") }
  output = output_for(source) catch e {
    return complain(1, if e.line is some(line) { "line {line}: {e.message}" } else { e.message })
  }

  io.with_stdout(add => add(output)) catch e { return complain(3, "the output is incomplete: {e}") }

  0
}

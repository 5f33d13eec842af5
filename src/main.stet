// walls [--pieces | --heat] PLAN
//
// Exits with 1 for a mistake in the plan, 2 for a bad command line or a plan that can't be read,
// and 3 if output was lost.
import cli
import io
import system
import ./heat_report
import ./layout { Layout }
import ./listing
import ./parser
import ./report
import ./survey { Survey }

// Works out how much of each room's walls, floor and ceiling faces outdoors, soil or another room.
data Options {
  plan: cli.FileOrDash,  // the site's rooms, or - for standard input
  pieces: Bool,          // list every piece and its place as CSV, in place of the report
  heat: Bool,            // print the heat loss and rank the upgrades, in place of the report
} where not (pieces and heat), "--heat can't be used with --pieces"

Options is cli.Cli { plan as "PLAN" }

fn output_for(source: [u8], lists_pieces: Bool = false, shows_heat: Bool = false) -> Text {
  layout = Layout.of(parser.parse(source))
  survey = Survey.of(layout)
  if shows_heat { return heat_report.render(layout.plan, survey) }
  rooms = layout.plan.rooms
  if lists_pieces { listing.render(rooms, survey) } else { report.render(rooms, survey) }
}

fn complain(exit_code: u8, message: Str) -> u8 {
  io.report(exit_code, "walls: {system.unquoted_line(message)}")
}

fn main() -> u8 {
  options = cli.read<Options>("walls") catch e { return cli.report(e) }
  source = io.reader_or_stdin(options.plan.path()).read_all() catch e { return complain(2, "{e}") }
  output = output_for(source, options.pieces, options.heat) catch e {
    return complain(1, if e.line is some(line) { "line {line}: {e.message}" } else { e.message })
  }

  io.with_stdout(add => add(output)) catch e { return complain(3, "the output is incomplete: {e}") }

  0
}

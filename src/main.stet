// walls [--pieces | --heat] [--only TEXT] PLAN
//
// Exits with 1 for a mistake in the plan, 2 for a bad command line or a plan that can't be read,
// and 3 if output was lost.
import cli
import io
import system
import ./choice { BadChoice, Choice }
import ./output { Mode, output_for }
import ./plan { Mistake }

// Works out how much of each room's walls, floor and ceiling faces outdoors, soil or another room.
data Options {
  plan: cli.FileOrDash,  // the site's rooms, or - for standard input
  pieces: Bool,          // list every piece and its place as CSV, in place of the report
  heat: Bool,            // print the heat loss and rank the upgrades, in place of the report
  only: cli.AnyText?,    // show just the rooms whose names begin with TEXT
} where not (pieces and heat), "--heat can't be used with --pieces"

Options is cli.Cli { plan as "PLAN", only as "--only TEXT" }

fn Options.mode(self) -> Mode {
  if @pieces { :pieces } else if @heat { :heat } else { :areas }
}

fn Options.choice(self) -> Choice {
  if @only is some(prefix) { :only(prefix.text()) } else { :whole_site }
}

fn complain(exit_code: u8, message: Str) -> u8 {
  io.report(exit_code, "walls: {system.unquoted_line(message)}")
}

fn main() -> u8 {
  options = cli.read<Options>("walls") catch e { return cli.report(e) }
  source = io.reader_or_stdin(options.plan.path()).read_all() catch e { return complain(2, "{e}") }
  output = output_for(source, options.mode(), options.choice()) catch e {
    return match e {
      Mistake { line: some(line), message } => complain(1, "line {line}: {message}")
      Mistake { line: none, message } => complain(1, message)
      BadChoice { message } => complain(2, message)
    }
  }

  io.with_stdout(add => add(output)) catch e { return complain(3, "the output is incomplete: {e}") }

  0
}

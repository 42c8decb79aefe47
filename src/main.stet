// interlock replay LAYOUT [EVENTS]
import cli
import io
import system
import ./layout { Layout }
import ./lines { Mistake }
import ./notation
import ./railroad { Railroad }
import ./replay
import ./wording

// Checks a junction's old and new route-locking rules against each other, and for dangers.
type Command =
  | replay(Replay)  // play a list of events, from a file or standard input

data Replay { layout: cli.File, events: cli.File? }

Command is cli.Cli
Replay is cli.Cli { layout as "LAYOUT", events as "EVENTS" }

table Exit   | code: u8 {
  no_trouble | 0
  trouble    | 1
  bad_input  | 2
  no_report  | 4
}

data Report { lines: List<Text>, exit: Exit }
data Failure { message: Text, exit: Exit }

// Reads a file, or standard input if there's none, and parses it.
fn read_input<T: Owned>(file: cli.File?, parse: fn(Str) -> T fails Mistake) -> T {
  name = if file is some(named) { "{named}" } else { "standard input" }
  contents = io.reader_or_stdin(file?.path()).read_all() catch e {
    fail Failure { message: "{e.unquoted()}", exit: :bad_input }
  }

  text = contents.utf8() else fail Failure { message: "{name}: it isn't UTF-8", exit: :bad_input }
  parse(text) catch mistake {
    line = if mistake.line is some(number) { ":{number}" } else { "" }
    fail Failure { message: "{name}{line}: {mistake.message}", exit: :bad_input }
  }
}

fn read_layout(file: cli.File) -> Layout { read_input(file, text => notation.parse(text)) }

fn replay_events(options: Replay) -> Report {
  junction = read_layout(options.layout)
  events = read_input(options.events, text => replay.parse(junction, text))
  turns = replay.play(Railroad(junction), events)
  has_trouble = turns.any(turn => not turn.troubles().is_empty())
  Report {
    lines: wording.replay_report(junction, turns, unplayed: events.size - turns.size),
    exit: if has_trouble { :trouble } else { :no_trouble },
  }
}

fn run(command: Command) -> Exit {
  report = match command {
    :replay(options) => replay_events(options)
  }

  io.write_stdout(report.lines.join("\n") + "\n") catch e {
    fail Failure { message: "the report is incomplete: {e}", exit: :no_report }
  }

  report.exit
}

fn main() -> u8 {
  command = cli.read<Command>("interlock") catch e { return cli.report(e) }
  exit = run(command) catch e {
    return io.report(e.exit.code, "interlock: {system.unquoted_line(e.message)}")
  }

  exit.code
}

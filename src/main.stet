// interlock check LAYOUT [--max-states N]
// interlock replay LAYOUT [EVENTS]
import cli
import io
import sockets
import system
import ./checker
import ./layout { Layout }
import ./lines { Mistake }
import ./notation
import ./railroad { Railroad }
import ./replay
import ./wording

// Checks a junction's old and new route-locking rules against each other, and for dangers.
type Command =
  | check(Check)    // explore every reachable state, and show the shortest way to each trouble
  | replay(Replay)  // play a list of events, from a file or standard input

data Check {
  layout: cli.File,
  max_states: Size?,  // give up as unfinished after examining N states
}

data Replay { layout: cli.File, events: cli.File? }

Command is cli.Cli
Check is cli.Cli { layout as "LAYOUT", max_states as "--max-states N" }
Replay is cli.Cli { layout as "LAYOUT", events as "EVENTS" }

table Exit   | code: u8 {
  no_trouble | 0
  trouble    | 1
  bad_input  | 2
  unfinished | 3
  no_report  | 4
}

data Report { lines: List<Text>, exit: Exit }

type Failure { message: Text, exit: Exit }
  claim @exit == :bad_input or @exit == :no_report

// Reads a file, or standard input if there's none, and parses it.
fn read_input<T: Owned>(file: cli.File?, parse: fn(Str) -> T fails Mistake) -> T {
  name = if file is some(named) { "{named}" } else { "standard input" }
  contents = io.reader_or_stdin(file?.path()).read_all() catch e {
    fail Failure { message: "{e.unquoted()}", exit: :bad_input }
  }

  text = contents.utf8() else fail Failure { message: "{name}: it isn't UTF-8", exit: :bad_input }
  parse(text) catch mistake {
    line = if mistake.line is some(number) { ":{number}" } else { "" }
    fail Failure { message: "{name}{line}: {mistake.message}", exit: :bad_input }
  }
}

fn read_layout(file: cli.File) -> Layout { read_input(file, text => notation.parse(text)) }

// The layout that was read from the named file was surveyed, and README.md gives this exit code for
// what was found.
spec fn is_code_for(options: Check, code: u8) -> Bool {
  any read_layout(file) returned junction {
    file == options.layout and any checker.survey(railroad, limit) returned survey {
      railroad.junction == junction
        and limit == options.max_states
        and code == if survey.findings.size > 0 { 1 } else if survey.unexamined > 0 { 3 } else { 0 }
    }
  }
}

fn check_layout(options: Check) -> Report {
  claim if succeeds { is_code_for(options, result.exit.code) }

  junction = read_layout(options.layout)
  railroad = Railroad(junction)

  // A signal only cuts the search short, so that what it has found is still reported.
  (survey, _) = sockets.until_signal(
    [:int, :term, :hup, :xcpu],
    1m,
    () => checker.survey(railroad, options.max_states),
  ) catch e {
    events = e.orders.map(order => replay.spell(junction, order)).join(", ")
    fail Failure {
      message: "the old module answered differently in a replay of: {events}",
      exit: :no_report,
    }
  }

  Report { lines: wording.check_report(junction, survey), exit: exit_for(survey.verdict()) }
}

table exit_for(verdict: checker.Verdict) -> Exit {
  :passed     => :no_trouble
  :failed     => :trouble
  :unfinished => :unfinished
}

fn replay_events(options: Replay) -> Report {
  junction = read_layout(options.layout)
  sequences = read_input(options.events, text => replay.parse(junction, text))
  railroad = Railroad(junction)
  var report = Report { lines: [], exit: :no_trouble }
  for at, orders in sequences {
    turns = replay.play(railroad, orders)
    if at > 0 { report.lines.push("") }
    report.lines.append(wording.replay_report(junction, turns, unplayed: orders.size - turns.size))
    if replay.had_trouble(turns) { report.exit = :trouble }
  }

  report
}

fn run(command: Command) -> Exit {
  claim if succeeds and command is :check(options) { is_code_for(options, result.code) }

  report = match command {
    :check(options) => check_layout(options)
    :replay(options) => replay_events(options)
  }

  io.write_stdout(report.lines.join("\n") + "\n") catch e {
    fail Failure { message: "the report is incomplete: {e}", exit: :no_report }
  }

  report.exit
}

fn main() -> u8 {
  claim every run(_) returned exit { result == exit.code }
  claim if run failed _ { result != 0 }

  // A command line that can be read never exits with a verdict's code, unless that's the verdict.
  claim cli.read<Command> called
  claim after cli.read<Command>(_) returned command {
    if command is :check(options) { result == 2 or result == 4 or is_code_for(options, result) }
  }

  command = cli.read<Command>("interlock") catch e { return cli.report(e) }
  exit = run(command) catch e {
    return io.report(e.exit.code, "interlock: {system.unquoted_line(e.message)}")
  }

  exit.code
}

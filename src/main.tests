// Helpers for the tests in end_to_end/, which has a file for each subject. They run the real main,
// and the real Rust module, with a fake disk and fake streams.
import sockets
import system { FakeDisk, FakeEnv, FakeLog, FakeStdout }

pub data Run { code: u8, output: Text }

// Runs the command on a layout, which is in the file "layout", and events, in the file "events".
pub fn interlock(arguments: Str, junction: Str, events: Str = "") -> Run {
  with Env = FakeEnv.new(),
      Fs, Disk = FakeDisk.new(),
      Signals = sockets.FakeSignals.new(),
      Log = FakeLog.new(),
      Stdout, Console = FakeStdout.new() {
    Fs.files["layout"] = copy junction.bytes
    Fs.files["events"] = copy events.bytes
    Env.arguments = arguments.words().map(word => "{word}")
    code = main()
    Run { code, output: (Stdout.out.utf8_lossy() + Log.lines.join("\n")).trim_end() }
  }
}

// As README.md does, this tells a step by the space that its line begins with.
fn is_step(line: Str) -> Bool { line.starts_with(" ") }

fn steps_in(told: Str) -> List<Str> { told.lines().filter(line => is_step(line)) }

// Replays just the steps of what a replay should print, and expects all of it back.
pub fn expect_retold(junction: Str, code: u8, told: Str) {
  events = steps_in(told).map(step => step.cut('#').0).join("\n")
  expect interlock("replay layout events", junction, events) == Run { code, output: told }
}

// A trouble's headline in a report, the replay of its sequence, and what that says after the last
// event.
pub data Retelling { headline: Text, output: Text, ending: List<Text> }

// Checks a junction, and replays each sequence of its report by itself.
pub fn retell_each_trouble(junction: Str) -> List<Retelling> {
  report = interlock("check layout", junction)
  blocks = report.output.split_text("\n\n").map(block => "{block}")
  if report.code == 0 and blocks.size == 2 {
    expect blocks[0].lines().all(line => line.cut_text(": ").0 is "UNLOCKED" | "UNTESTED")
    return []
  }

  blocks[..blocks.size - 1].map(block => {
    (headline, some(events)) = block.cut('\n') else panic("a trouble has events")
    replayed = interlock("replay layout events", junction, events)
    expect replayed.code == 1 and steps_in(replayed.output) == events.lines()

    told = replayed.output.lines()
    last_event = told.find_last_where(line => is_step(line)) else panic("no events")
    ending = told[last_event + 1..].map(line => "{line}")
    Retelling { headline, output: replayed.output, ending }
  })
}

// Does what README.md's `check | grep '^ ' | replay` does.
pub fn replay_whole_report(junction: Str) -> Run {
  report = interlock("check layout", junction).output
  interlock("replay layout events", junction, steps_in(report).join("\n"))
}

// These tests run the real main, and the real Rust module, with a fake disk and fake streams.
import runtime
import sockets
import system { FakeDisk, FakeEnv, FakeLog, FakeStdout }
import ./junctions
import ./old_module { OldModule }
import ./samples

pub data Run { code: u8, output: Text }

// Runs the command on a layout, which is in the file "layout", and events, in the file "events".
pub fn interlock(arguments: Str, junction: Str, events: Str = "") -> Run {
  with Env = FakeEnv.new(),
      Fs, Disk = FakeDisk.new(),
      Signals = sockets.FakeSignals.new(),
      Log = FakeLog.new(),
      Stdout, Console = FakeStdout.new() {
    Fs.files["layout"] = copy junction.bytes
    Fs.files["events"] = copy events.bytes
    Env.arguments = arguments.words().map(word => "{word}")
    code = main()
    Run { code, output: (Stdout.out.utf8_lossy() + Log.lines.join("\n")).trim_end() }
  }
}

// As README.md does, this tells a step by the space that its line begins with.
fn is_step(line: Str) -> Bool { line.starts_with(" ") }

fn steps_in(told: Str) -> List<Str> { told.lines().filter(line => is_step(line)) }

// Replays just the steps of what a replay should print, and expects all of it back.
pub fn expect_retold(junction: Str, code: u8, told: Str) {
  events = steps_in(told).map(step => step.cut('#').0).join("\n")
  expect interlock("replay layout events", junction, events) == Run { code, output: told }
}

const shuttle = "track A B C\ntrain 1 at A facing east"

test "a layout passes once every state is examined, and is unfinished until then" {
  expect interlock(each("check layout", "check layout --max-states 6"), shuttle) == Run {
    code: 0,
    output: "PASSED: no danger and no disagreement. Every reachable state was examined (6 states).",
  }

  expect interlock("check layout --max-states 5", shuttle) == Run {
    code: 3,
    output: "UNFINISHED: no trouble so far. The search is unfinished: it examined 5 states, and left at least 1.",
  }

  expect interlock("check layout --max-states -1", shuttle).code == 2
}

test "a search that finds trouble and is cut short says both" {
  expect interlock("check layout --max-states 1", shuttle + "\ntrain 2 at B facing east") == Run {
    code: 1,
    output: """
      DANGER under both sets of rules: trains 1 and 2 collide in B
        1. move 1  # from A to B

      FAILED: 1 danger and 0 disagreements. The search is unfinished: it examined 1 state, and left at least 1.
      """,
  }
}

// A search takes no simulated time, so a fake signal can't reach one. test/run.sh sends real ones.
test "no layout passes if memory is too short to search it" {
  runtime.simulate_memory_shortage(true)
  result = interlock("check layout", samples.text(each(samples.names())))
  expect result.code == 3 and result.output.starts_with("UNFINISHED")
}

test "there's no verdict if the old module doesn't repeat itself" {
  OldModule.advance.answer_next(layout.Place { section: 2, heading: :east })
  expect interlock("check layout", shuttle) == Run {
    code: 4,
    output: "interlock: the old module answered differently in a replay of: move 1",
  }
}

test "a report shows the shortest way to each trouble" {
  expect interlock("check layout", samples.text("missing-conflict")) == Run {
    code: 1,
    output: """
      DISAGREEMENT: the old rules grant route East-Main, and the new rules refuse
        1. set West-Main  # signal W clears
        2. set East-Main  # signal E clears, granted by the old rules only

      DISAGREEMENT: the old rules grant route West-Main, and the new rules refuse
        1. set East-Main  # signal E clears
        2. set West-Main  # signal W clears, granted by the old rules only

      DANGER under the old rules only: trains Red and Blue collide in Main
        1. set West-Main  # signal W clears
        2. set East-Main  # signal E clears, granted by the old rules only
        3. move Red       # from West to P1
        4. move Red       # from P1 to Main
        5. move Blue      # from East to P2
        6. move Blue      # from P2 to Main

      FAILED: 1 danger and 2 disagreements. Every reachable state was examined (2,202 states).
      """,
  }
}

test "each sample's planted fault is found" {
  (name, code, first_line) = each(
    ("passing-loop", 0, "PASSED"),
    ("double-junction", 0, "PASSED"),
    ("crossover", 0, "PASSED"),
    ("one-way-junction", 0, "PASSED"),
    ("following-train", 1, "DANGER under both sets of rules: trains Up-1 and Up-2 collide in Up2"),
    (
      "needless-conflict",
      1,
      "DISAGREEMENT: the new rules grant route East-Loop, and the old rules refuse",
    ),
    ("short-route", 1, "DANGER under both sets of rules: trains Red and Blue collide in Platform"),
    (
      "dead-track-circuit",
      1,
      "DANGER under both sets of rules: switch P moves under train Shunter",
    ),
    (
      "wrong-switch",
      1,
      "DANGER under both sets of rules: train Shunter runs from Siding through switch P, which lies normal against it",
    ),
  )
  result = interlock("check layout", samples.text(name))
  expect result.code == code and result.output.starts_with(first_line)
}

test "a crossover fails if a route leaves out its second switch" {
  junction = samples.text("crossover").replace("PU=reverse PD=reverse", "PU=reverse")
  result = interlock("check layout", junction)
  expect result.code == 1 and result.output.starts_with("""
    DANGER under both sets of rules: train Red runs from PU through switch PD, which lies normal against it
      1. set Cross-E  # signal U1 clears, PU moves to reverse
      2. move Red     # from Up1 to PU
      3. move Red     # from PU to PD
    """)
}

test "a sample passes once its fault is mended" {
  (name, fault, mended) = each(
    ("short-route", "Home    over Bridge", "Home over Bridge Platform"),
    ("dead-track-circuit", "undetected P", ""),
    ("following-train", "U1 over PU   ", "U1 over PU Up2"),
    ("wrong-switch", "P=normal", "P=reverse"),
  )
  expect interlock("check layout", samples.text(name).replace(fault, mended)).code == 0
}

// A trouble's headline in a report, the replay of its sequence, and what that says after the last
// event.
pub data Retelling { headline: Text, output: Text, ending: List<Text> }

// Checks a junction, and replays each sequence of its report by itself.
pub fn retell_each_trouble(junction: Str) -> List<Retelling> {
  report = interlock("check layout", junction)
  blocks = report.output.split_text("\n\n").map(block => "{block}")
  if report.code == 0 and blocks.size == 2 {
    expect blocks[0].lines().all(line => line.cut_text(": ").0 is "UNLOCKED" | "UNTESTED")
    return []
  }

  blocks[..blocks.size - 1].map(block => {
    (headline, some(events)) = block.cut('\n') else panic("a trouble has events")
    replayed = interlock("replay layout events", junction, events)
    expect replayed.code == 1 and steps_in(replayed.output) == events.lines()

    told = replayed.output.lines()
    last_event = told.find_last_where(line => is_step(line)) else panic("no events")
    ending = told[last_event + 1..].map(line => "{line}")
    Retelling { headline, output: replayed.output, ending }
  })
}

test "each sequence in a report can be pasted into a replay, which ends in the same trouble" {
  for it in retell_each_trouble(samples.text(each(samples.names()))) {
    expect it.ending == [it.headline]
  }
}

test "a sequence of a hundred events or more can be pasted into a replay" {
  length = each(99, 100, 1000)
  names = List.filled_by(length + 1, id => "T{id}").join(" ")
  junction = """
    track {names}
    signal S at T{length} facing west
    train 1 at T0 facing east
    train 2 at T{length} facing west
    """
  headline = "DANGER under both sets of rules: trains 1 and 2 collide in T{length}"
  [retelling] = retell_each_trouble(junction) else panic("there's one trouble")
  expect retelling.headline == headline and retelling.ending == [headline]
}

// Here one event may cause several troubles, and the replay names them all.
test "the sequences for junctions that are drawn at random can be pasted into a replay" {
  set_time_limit(120s)
  for seed in 0..40 {
    for junction in [junctions.draw(seed), junctions.draw_open(seed)] {
      for it in retell_each_trouble(junctions.write(junction)) { expect it.ending.has(it.headline) }
    }
  }
}

// Does what README.md's `check | grep '^ ' | replay` does.
pub fn replay_whole_report(junction: Str) -> Run {
  report = interlock("check layout", junction).output
  interlock("replay layout events", junction, steps_in(report).join("\n"))
}

test "the sequences of a report can be replayed together, each from the start" {
  expect replay_whole_report(samples.text("needless-conflict")) == Run {
    code: 1,
    output: """
        1. set West-Main  # signal W clears
        2. set East-Loop  # signal E clears, P2 moves to reverse, granted by the new rules only
      DISAGREEMENT: the new rules grant route East-Loop, and the old rules refuse

        1. set East-Loop  # signal E clears, P2 moves to reverse
        2. set West-Main  # signal W clears, granted by the new rules only
      DISAGREEMENT: the new rules grant route West-Main, and the old rules refuse
      """,
  }
}

test "a whole report replays to just what its sequences do, one at a time" {
  set_time_limit(120s)
  drawn = List.filled_by(40, seed => junctions.write(junctions.draw(seed)))
    + List.filled_by(40, seed => junctions.write(junctions.draw_open(seed)))
  var with_several = 0
  for junction in drawn + samples.names().map(name => samples.text(name)) {
    retellings = retell_each_trouble(junction)
    if retellings.is_empty() { continue }
    if retellings.size > 1 { with_several += 1 }
    expect replay_whole_report(junction)
      == Run { code: 1, output: retellings.map(it => it.output).join("\n\n") }
  }

  expect with_several >= 10
}

// These tests run the real main, and the real Rust module, with a fake disk and fake streams.
import system { FakeDisk, FakeEnv, FakeLog, FakeStdout }
import ./old_module { OldModule }
import ./samples

with Env = FakeEnv.new(),
  Fs, Disk = FakeDisk.new(),
  Log = FakeLog.new(),
  Stdout, Console = FakeStdout.new()

data Run { code: u8, output: Text }

// Runs the command on a layout, which is in the file "layout", and events, in the file "events".
fn interlock(arguments: Str, junction: Str, events: Str = "") -> Run {
  Fs.files["layout"] = copy junction.bytes
  Fs.files["events"] = copy events.bytes
  Env.arguments = arguments.words().map(word => "{word}")
  Stdout.out.clear()
  Log.lines.clear()
  code = main()
  Run { code, output: (Stdout.out.utf8_lossy() + Log.lines.join("\n")).trim_end() }
}

test "a replay tells what each event does" {
  events = "move Red\nset West-Loop\nmove Red\nthrow P2\nset East-Main\ncancel East-Main"
  expect interlock("replay layout events", samples.text("passing-loop"), events) == Run {
    code: 0,
    output: """
        1. move Red          # refused
        2. set West-Loop     # signal W clears, P1 moves to reverse
        3. move Red          # from West to P1
        4. throw P2          # P2 moves to reverse
        5. set East-Main     # signal E clears, P2 moves to normal
        6. cancel East-Main  # the route is released
      No trouble in 6 events.
      """,
  }
}

test "a replay names each trouble, and stops at a danger" {
  junction = "track A B\ntrack X\ncrossing B X\ntrain 1 at A facing west\ntrain 2 at X facing east"
  expect interlock("replay layout events", junction, "move 1\nmove 1\nmove 2") == Run {
    code: 1,
    output: """
        1. move 1  # turns round in A
        2. move 1  # from A to B
      DANGER under both sets of rules: trains 1 and 2 collide where B crosses X
      Stopped at the danger, with 1 event left.
      """,
  }
}

test "a train that's sent off the layout is reported" {
  OldModule.advance.answer_next(layout.Place { section: 9, heading: :east })
  expect interlock("replay layout events", "track A B\ntrain 1 at A facing east", "move 1") == Run {
    code: 1,
    output: """
        1. move 1  # from A to unknown section 9
      DANGER under both sets of rules: the old module moves train 1 from A facing east to unknown section 9 facing east, which doesn't follow the track
      """,
  }
}

test "input that can't be used is refused, with its file and line" {
  expect interlock("replay layout events", "track A\ntrain 1 at B facing east")
    == Run { code: 2, output: "interlock: layout:2: there's no section named B" }
  expect interlock("replay layout events", "")
    == Run { code: 2, output: "interlock: layout: there's no train" }
  expect interlock("replay missing events", "")
    == Run { code: 2, output: "interlock: missing: no such file or folder" }

  wrong_event = interlock("replay layout events", samples.text("passing-loop"), "move Green")
  expect wrong_event.code == 2
    and wrong_event.output.starts_with("interlock: events:1: expected set")
}

const shuttle = "track A B C\ntrain 1 at A facing east"

test "a layout passes once every state is examined, and is unfinished until then" {
  expect interlock(each("check layout", "check layout --max-states 6"), shuttle) == Run {
    code: 0,
    output: "PASSED: no danger and no disagreement. Every reachable state was examined (6 states).",
  }

  expect interlock("check layout --max-states 5", shuttle) == Run {
    code: 3,
    output: "UNFINISHED: no trouble so far. The search is unfinished: it examined 5 states, and left at least 1.",
  }

  expect interlock("check layout --max-states -1", shuttle).code == 2
}

test "a search that finds trouble and is cut short says both" {
  expect interlock("check layout --max-states 1", shuttle + "\ntrain 2 at B facing east") == Run {
    code: 1,
    output: """
      DANGER under both sets of rules: trains 1 and 2 collide in B
        1. move 1  # from A to B

      FAILED: 1 danger and 0 disagreements. The search is unfinished: it examined 1 state, and left at least 1.
      """,
  }
}

test "there's no verdict if the old module doesn't repeat itself" {
  OldModule.advance.answer_next(layout.Place { section: 2, heading: :east })
  expect interlock("check layout", shuttle) == Run {
    code: 4,
    output: "interlock: the old module answered differently in a replay of: move 1",
  }
}

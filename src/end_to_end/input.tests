// Layouts and lists of events that can't be used, and text that isn't what it looks like.
import ../main { interlock, Run }
import ../samples

test "input that can't be used is refused, with its file and line" {
  expect interlock("replay layout events", "track A\ntrain 1 at B facing east")
    == Run { code: 2, output: "interlock: layout:2: there's no section named B" }
  expect interlock("replay layout events", "")
    == Run { code: 2, output: "interlock: layout: there's no train" }
  expect interlock("replay missing events", "")
    == Run { code: 2, output: "interlock: missing: no such file or folder" }

  wrong_event = interlock("replay layout events", samples.text("passing-loop"), "move Green")
  expect wrong_event.code == 2
    and wrong_event.output.starts_with("interlock: events:1: expected set")
}

test "a fork with no switch line is refused, with the line that made it" {
  expect interlock("check layout", "train Red at A facing east\ntrack A P B\ntrack P C\n") == Run {
    code: 2,
    output: "interlock: layout:3: the track forks at P, so it needs a switch line",
  }
}

test "an entry at an end that joins track is refused, with its line" {
  expect interlock("check layout", "track A B\nexit at B facing east\nentry Up at A facing west")
    == Run { code: 2, output: "interlock: layout:3: the east end of A joins track" }
}

test "a listed name that's taken is refused, with its line" {
  (names, other_line, message) = each(
    ("101 103", "entry Down at B facing west as 102 103", "3: there's already a train named 103"),
    ("101 Pilot", "train Pilot at B facing west", "3: there's already a train named Pilot"),
    (
      "101 Down-2",
      "entry Down at B facing west",
      "2: a train can't be named Down-2, since an arrival could be",
    ),
  )
  expect interlock("check layout", "track A B\nentry Up at A facing east as {names}\n{other_line}")
    == Run { code: 2, output: "interlock: layout:{message}" }
}

test "a replay of no events is refused, even with comments or blank lines" {
  events = each("", "\n", "# saved on Monday\n\n", "\u{feff} \t\r\n  # 1. set In")
  expect interlock("replay layout events", samples.text("short-route"), events)
    == Run { code: 2, output: "interlock: events: there are no events to replay" }
}

test "a # inside a name is refused, and doesn't cut the track" {
  junction = """
    track East Far
    track West Road#1 East
    train X at West facing east
    train Y at East facing west
    """
  result = interlock("check layout", junction)
  expect result.code == 2 and result.output.starts_with("interlock: layout:2: a comment can")
  expect interlock("check layout", junction.replace("#", "")).output.contains("FAILED: 3 dangers")
}

test "a # inside an event is refused, and doesn't move another train" {
  events = "set In #first\nmove Red#2\n"
  result = interlock("replay layout events", samples.text("short-route"), events)
  expect result.code == 2 and result.output.starts_with("interlock: events:2: a comment can")
}

test "a comment doesn't hide the events that follow it" {
  events = "set In  # clears\rmove Red\rmove Red\r"
  expect interlock("replay layout events", samples.text("short-route"), events) == Run {
    code: 2,
    output: "interlock: events:1: a line has to end with LF or CR LF, and not with U+000D",
  }
}

// In an editor, each of these looks like a layout whose two trains collide.
test "a layout doesn't pass because of a character that nobody can see" {
  trains = "train 1 at A facing east\ntrain 2 at C facing west\n"
  (junction, message) = each(
    (
      "track A B C\ntrain 1 at A facing east  # the first\rtrain 2 at C facing west",
      "layout:2: a line has to end with LF or CR LF, and not with U+000D",
    ),
    (
      "track A B\u{a0}\ntrack B C\n{trains}",
      "layout:1: a name has the character U+00A0, which can't be seen",
    ),
    (
      "track A B\ntrack \u{200b}B C\n{trains}",
      "layout:2: a name has the character U+200B, which can't be seen",
    ),
  )
  expect interlock("check layout", junction) == Run { code: 2, output: "interlock: {message}" }
}

test "a blank character in a name is refused, and doesn't cut the track" {
  (blank, code) = each(
    ("\u{2800}", "2800"),
    ("\u{1d159}", "1D159"),
    ("\u{16fe4}", "16FE4"),
    ("\u{13441}", "13441"),
    ("\u{fff9}", "FFF9"),
  )
  junction = "track A B\ntrack B{blank} C\ntrain X at A facing east\ntrain Y at C facing west\n"
  expect interlock("check layout", junction) == Run {
    code: 2,
    output: "interlock: layout:2: a name has the character U+{code}, which can't be seen",
  }
}

test "an accent names the same section, whether it's typed as one character or two" {
  junction = """
    track A Caf\u{e9}
    track Cafe\u{301} C
    train 1 at A facing east
    train 2 at C facing west
    """
  result = interlock("check layout", junction)
  expect result.code == 1 and result.output.contains("trains 1 and 2 collide in Caf\u{e9}")
}

test "a report spells an accent as one character, however it was typed" {
  junction = """
    track A Caf\u{e9}
    track Cafe\u{301} C
    signal S at C facing west
    train Red at A facing east
    train Blue at C facing west
    """
  expect interlock("check layout", junction) == Run {
    code: 1,
    output: """
      DANGER under both sets of rules: trains Red and Blue collide in C
        1. move Red  # from A to Caf\u{e9}
        2. move Red  # from Caf\u{e9} to C

      FAILED: 1 danger and 0 disagreements. Every reachable state was examined (2 states).
      """,
  }
}

// The verdicts of `check`, and the troubles that it reports.
import runtime
import ../layout
import ../main { interlock, Run }
import ../old_module { OldModule }
import ../samples

const shuttle = "track A B C\ntrain 1 at A facing east"

test "a layout passes once every state is examined, and is unfinished until then" {
  expect interlock(each("check layout", "check layout --max-states 6"), shuttle) == Run {
    code: 0,
    output: "PASSED: no danger and no disagreement. Every reachable state was examined (6 states).",
  }

  expect interlock("check layout --max-states 5", shuttle) == Run {
    code: 3,
    output: "UNFINISHED: no trouble so far. The search is unfinished: it examined 5 states, and left at least 1.",
  }

  expect interlock("check layout --max-states -1", shuttle).code == 2
}

test "a search that finds trouble and is cut short says both" {
  expect interlock("check layout --max-states 1", shuttle + "\ntrain 2 at B facing east") == Run {
    code: 1,
    output: """
      DANGER under both sets of rules: trains 1 and 2 collide in B
        1. move 1  # from A to B

      FAILED: 1 danger and 0 disagreements. The search is unfinished: it examined 1 state, and left at least 1.
      """,
  }
}

test "a search that's cut short names the trains of what it found" {
  junction = """
    track A B C
    train Red at A facing east
    train Blue at B facing east
    """
  expect interlock("check layout --max-states 1", junction) == Run {
    code: 1,
    output: """
      DANGER under both sets of rules: trains Red and Blue collide in B
        1. move Red  # from A to B

      FAILED: 1 danger and 0 disagreements. The search is unfinished: it examined 1 state, and left at least 1.
      """,
  }
}

// A search takes no simulated time, so a fake signal can't reach one. test/run.sh sends real ones.
test "no layout passes if memory is too short to search it" {
  runtime.simulate_memory_shortage(true)
  result = interlock("check layout", samples.text(each(samples.names())))
  expect result.code == 3 and result.output.starts_with("UNFINISHED")
}

test "there's no verdict if the old module doesn't repeat itself" {
  OldModule.advance.answer_next(layout.Place { section: 2, heading: :east })
  expect interlock("check layout", shuttle) == Run {
    code: 4,
    output: "interlock: the old module answered differently in a replay of: move 1",
  }
}

test "a report shows the shortest way to each trouble" {
  expect interlock("check layout", samples.text("missing-conflict")) == Run {
    code: 1,
    output: """
      DISAGREEMENT: the old rules grant route East-Main, and the new rules refuse
        1. set West-Main  # signal W clears
        2. set East-Main  # signal E clears, granted by the old rules only

      DISAGREEMENT: the old rules grant route West-Main, and the new rules refuse
        1. set East-Main  # signal E clears
        2. set West-Main  # signal W clears, granted by the old rules only

      DANGER under the old rules only: trains Red and Blue collide in Main
        1. set West-Main  # signal W clears
        2. set East-Main  # signal E clears, granted by the old rules only
        3. move Red       # from West to P1
        4. move Red       # from P1 to Main
        5. move Blue      # from East to P2
        6. move Blue      # from P2 to Main

      FAILED: 1 danger and 2 disagreements. Every reachable state was examined (2,202 states).
      """,
  }
}

test "only the old rules let a route cross a train on a diamond" {
  junction = """
    track Approach XU Beyond
    track XD
    crossing XU XD
    signal Home at Approach facing east
    signal Hold at XD facing west
    signal Stop at Beyond facing east
    route Across from Home over XU Beyond
    train Red at Approach facing east
    train Blue at XD facing west
    """
  expect interlock("check layout", junction) == Run {
    code: 1,
    output: """
      DISAGREEMENT: the old rules grant route Across, and the new rules refuse
        1. set Across  # signal Home clears, granted by the old rules only

      DANGER under the old rules only: trains Red and Blue collide where XU crosses XD
        1. set Across  # signal Home clears, granted by the old rules only
        2. move Red    # from Approach to XU

      FAILED: 1 danger and 1 disagreement. Every reachable state was examined (3 states).
      """,
  }
}

test "a switch with a dead track circuit can be thrown under a train" {
  junction = """
    track P Shed
    track P Siding
    switch P normal Shed reverse Siding
    undetected P
    signal Hold at P facing east
    train Wagon at P facing east
    """
  expect interlock("check layout", junction) == Run {
    code: 1,
    output: """
      DANGER under both sets of rules: switch P moves under train Wagon
        1. throw P  # P moves to reverse

      FAILED: 1 danger and 0 disagreements. Every reachable state was examined (1 state).
      """,
  }
}

test "a route that sets its switch the wrong way sends a train through it" {
  junction = """
    track Yard P Shed
    track P Siding
    switch P normal Shed reverse Siding
    signal S at Siding facing west
    signal Y at Yard facing west
    route Out from S over P Yard P=normal
    train Shunter at Siding facing west
    """
  expect interlock("check layout", junction) == Run {
    code: 1,
    output: """
      DANGER under both sets of rules: train Shunter runs from Siding through switch P, which lies normal against it
        1. set Out       # signal S clears
        2. move Shunter  # from Siding to P

      FAILED: 1 danger and 0 disagreements. Every reachable state was examined (3 states).
      """,
  }
}

test "each sample's planted fault is found" {
  (name, code, first_line) = each(
    ("passing-loop", 0, "PASSED"),
    ("double-junction", 0, "PASSED"),
    ("crossover", 0, "PASSED"),
    ("one-way-junction", 0, "PASSED"),
    ("following-train", 1, "DANGER under both sets of rules: trains Up-1 and Up-2 collide in Up2"),
    (
      "needless-conflict",
      1,
      "DISAGREEMENT: the new rules grant route East-Loop, and the old rules refuse",
    ),
    ("short-route", 1, "DANGER under both sets of rules: trains Red and Blue collide in Platform"),
    (
      "dead-track-circuit",
      1,
      "DANGER under both sets of rules: switch P moves under train Shunter",
    ),
    (
      "wrong-switch",
      1,
      "DANGER under both sets of rules: train Shunter runs from Siding through switch P, which lies normal against it",
    ),
  )
  result = interlock("check layout", samples.text(name))
  expect result.code == code and result.output.starts_with(first_line)
}

test "a crossover fails if a route leaves out its second switch" {
  junction = samples.text("crossover").replace("PU=reverse PD=reverse", "PU=reverse")
  result = interlock("check layout", junction)
  expect result.code == 1 and result.output.starts_with("""
    DANGER under both sets of rules: train Red runs from PU through switch PD, which lies normal against it
      1. set Cross-E  # signal U1 clears, PU moves to reverse
      2. move Red     # from Up1 to PU
      3. move Red     # from PU to PD
    """)
}

test "a sample passes once its fault is mended" {
  (name, fault, mended) = each(
    ("short-route", "Home    over Bridge", "Home over Bridge Platform"),
    ("dead-track-circuit", "undetected P", ""),
    ("following-train", "U1 over PU   ", "U1 over PU Up2"),
    ("wrong-switch", "P=normal", "P=reverse"),
  )
  expect interlock("check layout", samples.text(name).replace(fault, mended)).code == 0
}

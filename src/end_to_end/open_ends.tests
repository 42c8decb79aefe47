// Trains that arrive by an entry or leave by an exit, and the numbers that arrivals are given.
import random
import ../junctions
import ../layout { Layout }
import ../main { expect_retold, interlock, Run }
import ../notation
import ../old_module { OldModule }
import ../samples

const way_out = "track A B\nexit at B facing east\ntrain Red at A facing east"

test "a train leaves by an exit, for good" {
  expect interlock("replay layout events", way_out, "move Red\nmove Red\nmove Red") == Run {
    code: 0,
    output: """
        1. move Red  # from A to B
        2. move Red  # leaves from B
        3. move Red  # refused
      No trouble in 3 events, but 1 was refused.
      """,
  }

  expect interlock("check layout", way_out).output.ends_with("examined (3 states).")
}

test "the old module may take a train off only at an open end, and has to there" {
  OldModule.advance.answer_next(none)
  expect interlock("replay layout events", way_out, "move Red") == Run {
    code: 1,
    output: """
        1. move Red  # leaves from A
      DANGER under both sets of rules: the old module takes train Red off the layout from A facing east, which doesn't follow the track
      """,
  }

  OldModule.advance.answer_next(layout.Place { section: 1, heading: :west })
  expect interlock("replay layout events", way_out.replace("at A", "at B"), "move Red") == Run {
    code: 1,
    output: """
        1. move Red  # turns round in B
      DANGER under both sets of rules: the old module moves train Red from B facing east to B facing west, which doesn't follow the track
      """,
  }
}

test "old rules that hold a train at an exit disagree with the new" {
  OldModule.decide.answer_next([none])
  result = interlock("replay layout events", way_out.replace("at A", "at B"), "move Red")
  expect result.code == 1
    and result.output.lines().last()
      == "DISAGREEMENT: the new rules grant a move off the layout from B, and the old rules refuse"
}

test "a train that leaves by a one-way line is a danger, unless a signal holds it" {
  junction = """
    track A B C
    entry Up at A facing east
    signal Stop at A facing west
    route Away from Stop over C
    train Red at A facing west
    """
  expect interlock("replay layout events", junction, "move Red\nset Away\nmove Red") == Run {
    code: 1,
    output: """
        1. move Red  # refused
        2. set Away  # signal Stop clears
        3. move Red  # leaves from A
      DANGER under both sets of rules: train Red leaves from A against the traffic
      """,
  }
}

test "a route may send a train out against the traffic" {
  junction = """
    track A B C
    signal S at B facing west
    route Back from S over A
    entry Up at A facing east
    signal H at A facing east
    train Red at B facing west
    """
  expect interlock("check layout", junction) == Run {
    code: 1,
    output: """
      DANGER under both sets of rules: train Red leaves from A against the traffic
        1. set Back  # signal S clears
        2. move Red  # from B to A
        3. move Red  # leaves from A

      FAILED: 1 danger and 0 disagreements. Every reachable state was examined (4 states).
      """,
  }
}

test "each one-way end is a danger of its own, counted once" {
  junction = """
    track A
    entry Up at A facing east
    entry Down at A facing west
    train Red at A facing east
    """
  expect interlock("check layout", junction) == Run {
    code: 1,
    output: """
      DANGER under both sets of rules: train Red leaves from A against the traffic
        1. move Red  # leaves from A

      FAILED: 1 danger and 0 disagreements. Every reachable state was examined (1 state).
      """,
  }

  without_red = interlock("check layout", junction.replace("train", "#")).output
  expect without_red.contains("train Up-1 leaves from A against the traffic")
  expect without_red.contains("train Down-1 leaves from A against the traffic")
  expect without_red.contains("FAILED: 2 dangers")
}

test "any number of trains may arrive, and each has the next number" {
  expect interlock("check layout", "track A B\nentry Up at A facing east\nexit at B facing east")
    == Run {
      code: 1,
      output: """
        DANGER under both sets of rules: trains Up-1 and Up-2 collide in B
          1. enter Up   # Up-1 arrives in A
          2. move Up-1  # from A to B
          3. enter Up   # Up-2 arrives in A
          4. move Up-2  # from A to B

        FAILED: 1 danger and 0 disagreements. Every reachable state was examined (4 states).
        """,
    }
}

test "old rules that refuse an arrival disagree with the new" {
  OldModule.decide.answer_next([none])
  expect interlock("replay layout events", "track A\nentry Up at A facing east", "enter Up")
    == Run {
      code: 1,
      output: """
          1. enter Up  # Up-1 arrives in A, granted by the new rules only
        DISAGREEMENT: the new rules grant an arrival in A, and the old rules refuse
        """,
    }
}

test "a dead track circuit lets an arrival collide, and each sequence numbers afresh" {
  junction = """
    track A B C
    undetected A
    signal H at A facing east
    route In from H over B
    entry Up at A facing east
    exit at A facing west
    train Zed at C facing west
    """
  events =
    "1. enter Up\n2. enter Up\n3. move Zed\n" + "1. enter Up\n2. set In\n3. move Up-1\n4. move Zed"
  expect interlock("replay layout events", junction, events) == Run {
    code: 1,
    output: """
        1. enter Up  # Up-1 arrives in A
        2. enter Up  # Up-2 arrives in A
      DANGER under both sets of rules: trains Up-1 and Up-2 collide in A
      Stopped at the danger, with 1 event left.

        1. enter Up   # Up-1 arrives in A
        2. set In     # signal H clears
        3. move Up-1  # from A to B
        4. move Zed   # from C to B
      DANGER under both sets of rules: trains Zed and Up-1 collide in B
      """,
  }
}

test "the layout's own trains are told apart in a count of states, and arrivals aren't" {
  expect interlock("check layout", samples.open_loop()) == Run {
    code: 0,
    output: "PASSED: no danger and no disagreement. Every reachable state was examined (1,859 states).",
  }
}

test "the one-way junction passes with no train line, and every route is tested" {
  expect interlock("check layout", samples.text("one-way-junction")) == Run {
    code: 0,
    output: "PASSED: no danger and no disagreement. Every reachable state was examined (1,152 states).",
  }
}

test "the short route fails without Blue, once trains can arrive" {
  junction = samples.text("short-route").replace("train Blue", "#")
  expect interlock("check layout", junction).code == 0

  result = interlock("check layout", junction + "entry Up at Approach facing east")
  expect result.code == 1 and result.output.contains("trains Red and Up-1 collide in Platform")
}

test "a number is never reused, and a train that isn't there can't move" {
  expect_retold(samples.open_loop(), 0, """
      1. set Loop-West    # signal LW clears, P1 moves to reverse
      2. enter FromWest   # refused
      3. move Red         # from Loop to P1
      4. enter FromWest   # refused
      5. move Red         # from P1 to West
      6. enter FromWest   # refused
      7. move Red         # leaves from West
      8. move Red         # refused
      9. move FromWest-1  # refused
     10. enter FromWest   # FromWest-1 arrives in West
     11. enter FromWest   # refused
     12. set West-Main    # signal W clears, P1 moves to normal
     13. move FromWest-1  # from West to P1
     14. enter FromWest   # FromWest-2 arrives in West
     15. move FromWest-1  # from P1 to Main
     16. set Main-East    # signal ME clears
     17. move FromWest-1  # from Main to P2
     18. move FromWest-1  # from P2 to East
     19. move FromWest-1  # leaves from East
     20. enter FromEast   # FromEast-1 arrives in East
     21. set West-Loop    # signal W clears, P1 moves to reverse
     22. move FromWest-2  # from West to P1
     23. enter FromWest   # FromWest-3 arrives in West
     24. move FromWest-1  # refused
    No trouble in 24 events, but 7 were refused.

      1. enter FromWest   # FromWest-1 arrives in West
      2. move FromWest-2  # refused
    No trouble in 2 events, but 1 was refused.
    """)
}

test "a replay refuses any arrival that has yet to come, and no other name is known" {
  junction = "track A\nentry Up at A facing east"
  late = each("Up-1", "Up-123456789012345678901234567890")
  expect interlock("replay layout events", junction, "move {late}") == Run {
    code: 0,
    output: "  1. move {late}  # refused\nNo trouble in 1 event, but 1 was refused.",
  }

  wrong = each("move Up", "move Up-0", "move Up-01", "move Down-1", "enter Up-1", "move Up-1 Up-2")
  expect interlock("replay layout events", junction, wrong) == Run {
    code: 2,
    output: "interlock: events:1: expected set ROUTE, cancel ROUTE, throw SWITCH, enter ENTRY or move TRAIN from this layout, not {wrong}",
  }
}

test "a headline lists arrivals in the order that they came, whatever their entries" {
  junction = """
    track A
    track X
    crossing A X
    entry Up at A facing east
    entry Down at X facing west
    exit at A facing east
    """
  (events, trains) = each(
    ("enter Up\nenter Down", "Up-1 and Down-1"),
    ("enter Up\nmove Up-1\nenter Down\nenter Up", "Down-1 and Up-2"),
  )
  expect interlock("replay layout events", junction, events).output.lines().last()
    == "DANGER under both sets of rules: trains {trains} collide where A crosses X"
}

// Follows the trains by their names alone, as a reader would. Returns how many moves they made.
fn expect_names_follow_trains(junction: Layout, told: [Str]) -> Int {
  var sections = Map.of(junction.trains, it => (it.name, junction.sections[it.start.section].name))
  var counts = Map<Text, Int>(), moves = 0
  for line in told {
    match line.replace(",", "").words().map(word => "{word}") {
      [_, "enter", entry, "#", name, "arrives", "in", section, ..] => {
        counts.increment(entry)
        expect name == "{entry}-{counts[entry]}"
        sections[name] = section
      }
      [_, "move", name, "#", "from", from, "to", to, ..] => {
        expect sections.get(name) == from
        sections[name] = to
        moves += 1
      }
      [_, "move", name, "#", "turns", "round", "in", section, ..] =>
        expect sections.get(name) == section
      [_, "move", name, "#", "leaves", "from", section, ..] =>
        expect sections.swap_remove(name) == section
      [_, "move", name, "#", "refused"] => if sections.get(name) is some(section) {
        expect junction.signals.any(it => junction.sections[it.place.section].name == section)
      }
      else => {}
    }
  }

  moves
}

test "in random traffic, each train keeps its name from its arrival until it leaves" {
  set_time_limit(120s)
  var moves = 0
  for seed in 0..240 {
    var rng = random.new(seed)
    junction = if seed % 3 == 0 {
      notation.parse(samples.open_loop())
    } else {
      junctions.draw_open(seed)
    }

    events = junctions.draw_events(junction, 400, edit rng).join("\n")
    result = interlock("replay layout events", junctions.write(junction), events)
    expect result.code <= 1
    moves += expect_names_follow_trains(junction, result.output.lines())
  }

  expect moves >= 300
}

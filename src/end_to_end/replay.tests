// What `replay` prints for a list of events, and its exit code.
import random
import ../junctions
import ../layout
import ../main { expect_retold, interlock, Run }
import ../old_module { OldModule }
import ../samples

test "a replay tells what each event does" {
  events = "move Red\nset West-Loop\nmove Red\nthrow P2\nset East-Main\ncancel East-Main"
  expect interlock("replay layout events", samples.text("passing-loop"), events) == Run {
    code: 0,
    output: """
        1. move Red          # refused
        2. set West-Loop     # signal W clears, P1 moves to reverse
        3. move Red          # from West to P1
        4. throw P2          # P2 moves to reverse
        5. set East-Main     # signal E clears, P2 moves to normal
        6. cancel East-Main  # the route is released
      No trouble in 6 events, but 1 was refused.
      """,
  }
}

test "a route over a crossover moves both switches, and holds them until its train arrives" {
  events = "set Cross-E\nthrow PU\nthrow PD\nmove Red\nmove Red\nthrow PU\nmove Red\nthrow PD"
  expect interlock("replay layout events", samples.text("crossover"), events) == Run {
    code: 0,
    output: """
        1. set Cross-E  # signal U1 clears, PU moves to reverse, PD moves to reverse
        2. throw PU     # refused
        3. throw PD     # refused
        4. move Red     # from Up1 to PU
        5. move Red     # from PU to PD
        6. throw PU     # refused
        7. move Red     # from PD to Down2
        8. throw PD     # PD moves to normal
      No trouble in 8 events, but 3 were refused.
      """,
  }
}

// The owner has settled this. The old module does it, so the new rules have to as well.
test "a route is released by a turn in its last section, and by a move that's undetected" {
  junction = """
    track A B P C
    track P D
    switch P normal C reverse D
    undetected C
    signal S at A facing east
    route R from S over B P C P=normal
    train 1 at A facing east
    """
  (other_train, moves) = each(("", "move 1\nmove 1"), ("\ntrain 2 at C facing east", "move 2"))
  events = "set R\nmove 1\nthrow P\n{moves}\nthrow P"
  result = interlock("replay layout events", junction + other_train, events)
  throws = result.output.lines().filter(line => line.contains("throw P"))
  expect result.code == 0 and throws.size == 2
  expect throws[0].ends_with("# refused") and throws[1].ends_with("# P moves to reverse")
}

test "a replay names each trouble, and stops at a danger" {
  junction = "track A B\ntrack X\ncrossing B X\ntrain 1 at A facing west\ntrain 2 at X facing east"
  expect interlock("replay layout events", junction, "move 1\nmove 1\nmove 2") == Run {
    code: 1,
    output: """
        1. move 1  # turns round in A
        2. move 1  # from A to B
      DANGER under both sets of rules: trains 1 and 2 collide where B crosses X
      Stopped at the danger, with 1 event left.
      """,
  }
}

test "a train that's sent off the layout is reported" {
  OldModule.advance.answer_next(layout.Place { section: 9, heading: :east })
  expect interlock("replay layout events", "track A B\ntrain 1 at A facing east", "move 1") == Run {
    code: 1,
    output: """
        1. move 1  # from A to unknown section 9
      DANGER under both sets of rules: the old module moves train 1 from A facing east to unknown section 9 facing east, which doesn't follow the track
      """,
  }
}

test "a replay goes on past a disagreement under the rules that granted it, from lines with CR LF" {
  junction = """
    track Yard P Shed
    track P Siding
    switch P normal Shed reverse Siding
    signal Y at Yard facing east
    route To-Shed from Y over P Shed P=normal
    route To-Siding from Y over P Siding P=reverse
    train Shunter at Yard facing east
    """
  events = """
    throw P
    set To-Shed
    throw P
    cancel To-Shed
    set To-Siding
    set To-Shed
    cancel To-Siding
    move Shunter
    cancel To-Shed
    move Shunter
    move Shunter
    """
  expect interlock("replay layout events", junction, (events + "\n").replace("\n", "\r\n")) == Run {
    code: 1,
    output: """
        1. throw P           # P moves to reverse
        2. set To-Shed       # signal Y clears, P moves to normal
        3. throw P           # refused
        4. cancel To-Shed    # the route is released
        5. set To-Siding     # signal Y clears, P moves to reverse
        6. set To-Shed       # signal Y clears, P moves to normal, granted by the old rules only
      DISAGREEMENT: the old rules grant route To-Shed, and the new rules refuse
        7. cancel To-Siding  # the route is released
        8. move Shunter      # from Yard to P
        9. cancel To-Shed    # refused
       10. move Shunter      # from P to Shed
       11. move Shunter      # turns round in Shed
      """,
  }
}

// The real old module only ever disagrees about setting a route.
test "a disagreement about a throw, a move or a cancel is reported too" {
  (event, old_grants, headline) = each(
    ("throw P", false, "the new rules grant a throw of switch P, and the old rules refuse"),
    ("move Shunter", true, "the old rules grant a move from Yard to P, and the new rules refuse"),
    (
      "cancel To-Siding",
      true,
      "the old rules grant the canceling of route To-Siding, and the new rules refuse",
    ),
  )
  relays: old_module.Relays = [0, 0]
  OldModule.decide.answer_next([if old_grants { some(relays) } else { none }])
  result = interlock("replay layout events", samples.text("wrong-switch"), event)
  expect result.code == 1 and result.output.lines().last() == "DISAGREEMENT: {headline}"
}

test "a replay exits with 1 if any of its sequences has a trouble" {
  (crash, calm) = ("1. set In\n2. move Red\n3. move Red\n", "1. set In\n")
  (events, code) = each((crash + calm, 1), (calm + crash, 1), (calm + calm, 0))
  expect interlock("replay layout events", samples.text("short-route"), events).code == code
}

test "a replay's last line counts its own sequence's refusals, unless there's a trouble" {
  expect_retold(samples.text("short-route"), 1, """
      1. move Red  # refused
      2. move Red  # refused
    No trouble in 2 events, but 2 were refused.

      1. set In    # signal Home clears
      2. set Out   # refused
      3. move Red  # from Approach to Bridge
    No trouble in 3 events, but 1 was refused.

      1. set In  # signal Home clears
    No trouble in 1 event.

      1. move Red  # refused
      2. set In    # signal Home clears
      3. move Red  # from Approach to Bridge
      4. move Red  # from Bridge to Platform
    DANGER under both sets of rules: trains Red and Blue collide in Platform
    """)
}

// The line that should end a sequence with no trouble, going by its steps as they're printed.
fn calm_ending(steps: [Str]) -> Text {
  events = if steps.size == 1 { "1 event" } else { "{steps.size} events" }
  match steps.count(step => step.ends_with("# refused")) {
    0 => "No trouble in {events}."
    1 => "No trouble in {events}, but 1 was refused."
    refused => "No trouble in {events}, but {refused} were refused."
  }
}

test "no random sequence ends as if it had run in full, when an event of its own was refused" {
  set_time_limit(120s)
  var clean = 0, with_refusals = 0, troubled = 0
  for seed in 0..100 {
    var rng = random.new(seed), events = ""
    junction = junctions.draw_listed(seed)
    for length in 1..=8 {
      for at, event in junctions.draw_events(junction, length, edit rng) {
        events.add("{at + 1}. {event}\n")
      }
    }

    result = interlock("replay layout events", junctions.write(junction), events)
    var code: u8 = 0
    for sequence in result.output.split_text("\n\n") {
      told = sequence.lines()
      if sequence.contains("DANGER") or sequence.contains("DISAGREEMENT") {
        expect not sequence.contains("No trouble") and not sequence.contains("refused.")
        code = 1
        troubled += 1
      } else {
        expect told.last() == calm_ending(told[..told.size - 1])
        if sequence.contains("# refused") { with_refusals += 1 } else { clean += 1 }
      }
    }

    expect result.code == code
  }

  expect clean >= 10 and with_refusals >= 10 and troubled >= 10
}

// What a pass says that it hasn't shown: the routes that are untested, and the unlocked switches.
import random
import ../junctions
import ../layout { Layout }
import ../main { interlock, replay_whole_report, Run }
import ../samples

test "a pass names a route that a slip in the track keeps from being set" {
  junction = """
    track Approach Bridge
    track Brigde Platform
    signal Home at Approach facing east
    signal Starter at Platform facing west
    route In from Home over Bridge
    route Out from Starter over Bridge Approach
    conflict In with Out
    train Red at Approach facing east
    train Blue at Platform facing west
    """
  expect interlock("check layout", junction) == Run {
    code: 0,
    output: """
      UNTESTED: route Out can never be set

      PASSED: no danger and no disagreement, but 1 route is untested. Every reachable state was examined (6 states).
      """,
  }
}

test "a failure names no untested route, though Out can never be set" {
  junction = """
    track Approach Bridge Platform
    signal Home at Approach facing east
    signal Starter at Platform facing west
    route In from Home over Bridge
    route Out from Starter over Bridge Approach
    conflict In with Out
    train Red at Approach facing east
    train Blue at Platform facing west
    """
  expect interlock("check layout", junction) == Run {
    code: 1,
    output: """
      DANGER under both sets of rules: trains Red and Blue collide in Platform
        1. set In    # signal Home clears
        2. move Red  # from Approach to Bridge
        3. move Red  # from Bridge to Platform

      FAILED: 1 danger and 0 disagreements. Every reachable state was examined (3 states).
      """,
  }
}

const cut_short_of_platform = """
  track Approach Bridge
  track Brigde Platform
  signal Home at Approach facing east
  route In from Home over Bridge Platform
  train Red at Approach facing east
  """

test "a pass names a route whose end no train reaches, and an unfinished search doesn't" {
  expect interlock(each("check layout", "check layout --max-states 6"), cut_short_of_platform)
    == Run {
      code: 0,
      output: """
        UNTESTED: no train reaches the end of route In

        PASSED: no danger and no disagreement, but 1 route is untested. Every reachable state was examined (6 states).
        """,
    }

  expect interlock("check layout --max-states 5", cut_short_of_platform) == Run {
    code: 3,
    output: "UNFINISHED: no trouble so far. The search is unfinished: it examined 5 states, and left at least 1.",
  }
}

test "a train that passes the signal on another route doesn't count" {
  junction = """
    track Yard P Shed
    track P Siding
    switch P normal Shed reverse Siding
    signal Y at Yard facing east
    signal H at Shed facing west
    signal S at Siding facing west
    route To-Shed from Y over P Shed P=normal
    route From-Siding from S over P Yard P=reverse
    route From-Shed from H over P Yard P=normal
    conflict To-Shed with From-Siding From-Shed
    conflict From-Shed with From-Siding
    train Shunter at Yard facing east
    route Wide from Y over Yard P Siding P=reverse
    conflict Wide with To-Shed From-Siding From-Shed
    """
  expect interlock("check layout", junction) == Run {
    code: 0,
    output: """
      UNTESTED: no train passes the signal on route From-Siding
      UNTESTED: no train passes the signal on route Wide

      PASSED: no danger and no disagreement, but 2 routes are untested. Every reachable state was examined (18 states).
      """,
  }
}

test "untested routes are named in the layout's order, each with its first reason" {
  junction = """
    track Yard P Shed
    track P Siding
    track Spur SpurEnd
    track Stub
    switch P normal Shed reverse Siding
    signal Y at Yard facing east
    signal H at Shed facing west
    signal S at Siding facing west
    signal Z at Spur facing east
    route Spur-Out from Z over SpurEnd Stub
    route To-Siding from Y over P Siding P=reverse
    route To-Shed from Y over P Shed P=normal
    route From-Siding from S over P Yard P=reverse
    conflict To-Shed with To-Siding From-Siding
    conflict To-Siding with From-Siding
    train Shunter at Yard facing east
    train Wagon at Shed facing west
    train Crane at Spur facing east
    track Dock Quay
    signal D at Dock facing east
    route Dock-Out from D over Quay
    """
  expect interlock("check layout", junction) == Run {
    code: 0,
    output: """
      UNTESTED: no train reaches the end of route Spur-Out
      UNTESTED: route To-Shed can never be set
      UNTESTED: no train passes the signal on route Dock-Out

      PASSED: no danger and no disagreement, but 3 routes are untested. Every reachable state was examined (168 states).
      """,
  }
}

test "each route may be tested by a sequence of its own, or by a single move" {
  junction = """
    track Yard P Shed
    track P Siding
    track Shed Back
    switch P normal Shed reverse Siding
    signal Y at Yard facing east
    signal H at Shed facing east
    signal S at Siding facing west
    route To-Shed from Y over P Shed P=normal
    route To-Siding from Y over P Siding P=reverse
    route Onward from H over Back
    conflict To-Shed with To-Siding
    signal B at Back facing west
    train Shunter at Yard facing east
    """
  expect interlock("check layout", junction) == Run {
    code: 0,
    output: "PASSED: no danger and no disagreement. Every reachable state was examined (38 states).",
  }
}

test "arrivals test routes, and a pass names those that they don't" {
  junction = """
    track A B C
    signal H at A facing east
    signal S at B facing west
    route In from H over B C
    route Out from S over A
    entry Up at A facing east
    exit at A facing west
    exit at C facing east
    """
  expect interlock("check layout", junction) == Run {
    code: 0,
    output: """
      UNTESTED: no train passes the signal on route Out

      PASSED: no danger and no disagreement, but 1 route is untested. Every reachable state was examined (12 states).
      """,
  }
}

test "the safe samples have no untested route" {
  result =
    interlock("check layout", samples.text(each("passing-loop", "double-junction", "crossover")))
  expect result.output.starts_with("PASSED: no danger and no disagreement. Every")
}

test "a pass names a switch that a route runs over and doesn't set" {
  junction = samples.text("double-junction").replace("PD XD Down2     PD=normal", "PD XD Down2")
  result = interlock("check layout", junction)
  expect result.code == 0 and result.output.starts_with("""
    UNLOCKED: route DownMain-E runs over switch PD, and doesn't set it

    PASSED: no danger and no disagreement, but 1 route leaves a switch unlocked. Every reachable
    """)
}

const loose_fork = """
  #Road#1 is the main line
  track A P B #see plan#4
  track P C\t# the branch
  switch P normal B reverse C
  signal S at A facing east
  signal T at B facing west
  signal U at C facing west
  route R from S over P B
  train X at A facing east
  """

test "an unlocked switch is named by a pass, and not by an unfinished search" {
  expect interlock("check layout", loose_fork) == Run {
    code: 0,
    output: """
      UNLOCKED: route R runs over switch P, and doesn't set it

      PASSED: no danger and no disagreement, but 1 route leaves a switch unlocked. Every reachable state was examined (14 states).
      """,
  }

  expect interlock("check layout --max-states 13", loose_fork) == Run {
    code: 3,
    output: "UNFINISHED: no trouble so far. The search is unfinished: it examined 13 states, and left at least 1.",
  }
}

test "a failure names no unlocked switch" {
  junction = loose_fork.replace("over P B", "over P") + "\ntrain Y at B facing west"
  expect interlock("check layout", junction) == Run {
    code: 1,
    output: """
      DANGER under both sets of rules: trains X and Y collide in B
        1. set R   # signal S clears
        2. move X  # from A to P
        3. move X  # from P to B

      FAILED: 1 danger and 0 disagreements. Every reachable state was examined (14 states).
      """,
  }
}

test "unlocked switches come in the routes' order before untested routes, and routes are counted" {
  junction = """
    track Yard P1 P2 Shed
    track P1 Siding
    track P2 Dock
    switch P2 normal Shed reverse Dock
    switch P1 normal P2 reverse Siding
    signal Y at Yard facing east
    signal H at Shed facing west
    signal D at Dock facing west
    signal S at Siding facing west
    route To-Shed from Y over P1 P2 Shed
    route To-Dock from Y over P1 P2 Dock P2=reverse
    conflict To-Shed with To-Dock
    track Spur Stub
    signal Z at Spur facing east
    route Spur-Out from Z over Stub
    train Shunter at Yard facing east
    """
  expect interlock("check layout", junction) == Run {
    code: 0,
    output: """
      UNLOCKED: route To-Shed runs over switch P1, and doesn't set it
      UNLOCKED: route To-Shed runs over switch P2, and doesn't set it
      UNLOCKED: route To-Dock runs over switch P1, and doesn't set it
      UNTESTED: no train passes the signal on route Spur-Out

      PASSED: no danger and no disagreement, but 2 routes leave a switch unlocked and 1 route is untested. Every reachable state was examined (140 states).
      """,
  }
}

// Asks the rules themselves which of a route's switches can be thrown once it's set. The trains are
// taken away, since one would hold a switch too. Returns the line that a pass should have for each.
fn movable_switches(junction: Layout, route: layout.Route) -> List<Text> {
  empty = junctions.write(Layout { ..junction, trains: [] }) + "\ntrack Z\ntrain Z at Z facing east"
  route.sections.map(id => junction.sections[id]).filter_map(section => {
    events = "set {route.name}\nthrow {section.name}"
    told = interlock("replay layout events", empty, events).output
    if not told.contains("# {section.name} moves to") { return none }
    "UNLOCKED: route {route.name} runs over switch {section.name}, and doesn't set it"
  })
}

test "a pass of a random junction names just the switches that can move inside a set route" {
  set_time_limit(240s)
  var silent = 0, named = 0, several = 0
  for seed in 0..400 {
    var rng = random.new(seed), junction = junctions.draw(seed)
    junction.trains.truncate(1)
    for edit route in junction.routes { route.settings.retain(_ => rng.chance(0.7)) }
    result = interlock("check layout", junctions.write(junction))
    if result.code != 0 {
      expect not result.output.lower_ascii().contains("unlocked")
      continue
    }

    by_route = junction.routes.map(route => movable_switches(junction, route))
    expected = by_route.flat_map(lines => lines)
    told = result.output.lines().map(line => "{line}")
    expect told.filter(line => line.starts_with("UNLOCKED")) == expected
    expect told[..expected.size] == expected

    routes = by_route.count(lines => not lines.is_empty())
    expect result.output.contains(" a switch unlocked") == (routes > 0)
    expect routes == 0 or result.output.contains("but {routes} route")
    if routes == 0 { silent += 1 } else { named += 1 }
    if expected.size > routes { several += 1 }
  }

  expect silent >= 5 and named >= 5 and several >= 1
}

test "a pass has no events to replay" {
  expect replay_whole_report(each(samples.text("crossover"), loose_fork, cut_short_of_platform))
    == Run { code: 2, output: "interlock: events: there are no events to replay" }
}

import ./junctions
import ./model
import ./notation
import ./old_module { OldModule }
import ./samples
import ./layout

// One train shuttles along three sections, facing either way, so there are six states.
const shuttle = "track A B C\ntrain 1 at A facing east"

fn railroad_of(text: Str) -> Railroad { Railroad(notation.parse(text)) }

fn Survey.untested(self) -> List<Caveat> { @caveats.filter(it => it.reason is :untested(_)) }

test "a layout passes only if the limit lets every state be examined" {
  limit = each(0..=7)
  result = survey(railroad_of(shuttle), limit)
  expect result.examined == min(limit, 6)
  expect result.verdict() == if limit < 6 { Verdict.unfinished } else { Verdict.passed }
}

test "a search that's cut short still reports what it found" {
  result = survey(railroad_of("track A B C\ntrain 1 at A facing east\ntrain 2 at B facing east"), 1)
  expect result.verdict() == :failed and result.unexamined > 0
  expect result.findings.map(finding => finding.trouble)
    == [Trouble { problem: :danger(:collision(1, 1)), rules: :both }]
}

test "the passing loop is safe" {
  expect survey(Railroad(samples.load("passing-loop"))).verdict() == :passed
}

// The train passes the signal, but the track is cut before C.
const cut_line = """
  track A B
  track C
  signal S at A facing east
  route R from S over B C
  train 1 at A facing east
  """

test "only a pass has untested routes" {
  limit = each(0..=7)
  expected: List<Caveat> = if limit < 6 {
    []
  } else {
    [Caveat { route: 0, reason: :untested(:released) }]
  }

  expect survey(railroad_of(cut_line), limit).untested() == expected

  failed = survey(
    railroad_of(cut_line + "\ntrack D E\ntrain 2 at D facing east\ntrain 3 at E facing east")
  )
  expect failed.verdict() == :failed and failed.unexamined == 0 and failed.untested().is_empty()
}

test "a route is tested by whichever move releases it, even a turn or another train's" {
  junction = each(
    cut_line + "\nundetected C\ntrain 2 at C facing east",
    cut_line.replace("over B C", "over B"),
    "track A\nundetected A\nsignal S at A facing east\nroute R from S over A\ntrain 1 at A facing east",
  )
  result = survey(railroad_of(junction))
  expect result.verdict() == :passed and result.untested().is_empty()
}

test "a route isn't tested by a train that's in its last section before any passes its signal" {
  junction =
    "track A\ntrack B C\nsignal S at A facing east\nroute R from S over C\ntrain 1 at B facing east"
  expect survey(railroad_of(junction)).untested()
    == [Caveat { route: 0, reason: :untested(:signal_passed) }]
}

test "a sequence that doesn't replay is never shown" {
  OldModule.advance.answer_next(layout.Place { section: 2, heading: :east })
  expect survey(railroad_of(shuttle)) fails DidNotReplay { orders: [:move(:own(0))] }
}

// Each of the wrong sequences still ends its replay in the very step that the search saw.
test "a sequence is never shown if its replay refuses or doesn't reach one of its events" {
  held = railroad_of("""
    track A B
    signal S at B facing west
    train 1 at A facing east
    train 2 at B facing west
    """)
  crash = held.play(held.start(), [:move(0)])[0] else panic("no signal holds train 1")
  trouble = crash.troubles()[0]
  expect confirm(held, trouble, [:move(:own(0))], crash).turns.size == 1
  expect confirm(held, trouble, [:move(:own(1)), :move(:own(0))], crash) fails DidNotReplay { .. }
  expect confirm(held, trouble, [:move(:own(0)), :move(:own(0))], crash) fails DidNotReplay { .. }
}

test "two settled states tell where a safe move took its train, just as its step does" {
  var renumbered = 0
  for seed in 0..100 {
    junction = junctions.draw_open(seed)
    open = Railroad(junction)
    for state in explore(open, 30).search.states {
      events = all_events(junction, state.scene)
      for at, outcome in open.play(state, events) {
        (:move(train), some(step)) = (events[at], outcome) else continue
        if not step.dangers.is_empty() { continue }
        (to, after) = (step.after.scene.trains[train], step.after.settled(junction).scene)
        expect destination(state.scene, after) == to
        if after.place_of(train) != to { renumbered += 1 }
      }
    }
  }

  expect renumbered >= 20
}

// Returns the length of the shortest sequence that's shown for each problem that passes a test.
fn shortest(result: Survey, is_wanted: fn(Trouble) -> Bool) -> Map<railroad.Problem, Int> {
  var lengths = Map<railroad.Problem, Int>()
  for finding in result.findings {
    if is_wanted(finding.trouble) {
      _ = lengths.get_or_insert(finding.trouble.problem, finding.turns.size)
    }
  }

  lengths
}

fn expect_same_as_model(junction: layout.Layout) {
  expect_model_agrees(junction, survey(Railroad(junction)))
}

fn expect_model_agrees(junction: layout.Layout, result: Survey) {
  expect result.unexamined == 0

  // Shorter sequences come first, and no trouble is shown again, or after it was for both rules.
  expect result.findings.map(finding => finding.turns.size).is_sorted()
  for at, finding in result.findings {
    earlier = result.findings[..at].map(it => it.trouble)
    expect not earlier.has(finding.trouble)
    expect not earlier.has(Trouble { ..finding.trouble, rules: :both })
  }

  for rules in [railroad.Rules.old_only, railroad.Rules.new_only] {
    dangers =
      shortest(result, it => it.problem is :danger(_) and (it.rules == :both or it.rules == rules))
    expect dangers == model.explore(junction, rules).problems
  }

  agreed = model.explore(junction, :both)
  expect shortest(result, it => it.problem is :disagreement(_) or it.rules == :both)
    == agreed.problems
  if not agreed.problems.any((problem, _) => problem is :disagreement(_)) {
    expect result.examined == agreed.states
  }

  expect result.untested() == if agreed.problems.is_empty() { agreed.untested } else { [] }
}

test "each sample has the troubles that the model finds, by sequences as short" {
  set_time_limit(120s)
  expect_same_as_model(samples.load(each(samples.names())))
}

// This is safe as it stands, and small enough to explore hundreds of times.
const fork = """
  track A P B
  track P C
  switch P normal B reverse C
  signal A at A facing east
  signal B at B facing west
  signal C at C facing west
  route AB from A over P B P=normal
  route AC from A over P C P=reverse
  route BA from B over P A P=normal
  route CA from C over P A P=reverse
  conflict AB with AC BA CA
  conflict AC with BA CA
  conflict BA with CA
  train 1 at A facing east
  train 2 at B facing west
  """

type Pick = Size where it < 4  // One of the fork's four routes, or of its four sections.

type Fault =
  | no_conflict(Pick, Pick)
  | no_conflicts(Pick)
  | ends_short(Pick)
  | skips_switch_section(Pick)
  | runs_on_to(route: Pick, section: Pick)
  | no_setting(Pick)
  | wrong_setting(Pick)
  | undetected(Pick)
  | crossing(Pick, Pick)

fn plant(edit junction: layout.Layout, fault: Fault) {
  edit routes = junction.routes
  match fault {
    :no_conflict(a, b) => {
      routes[a].conflicts.retain(id => id != b)
      routes[b].conflicts.retain(id => id != a)
    }
    :no_conflicts(a) => for b in 0..4 { plant(edit junction, :no_conflict(a, b)) }
    :ends_short(route) => routes[route].sections.truncate(1)
    :skips_switch_section(route) => if routes[route].sections.size > 1 {
      _ = routes[route].sections.remove(0)
    }
    :runs_on_to(route, section) => { _ = routes[route].sections.push_unique(section) }
    :no_setting(route) => routes[route].settings.clear()
    :wrong_setting(route) => for edit it in routes[route].settings {
      it.position = it.position.opposite()
    }
    :undetected(section) => junction.sections[section].is_detected = false

    // The notation refuses trains that start on a crossing, as those in A and B would.
    :crossing(a, b) => if a != b and (min(a, b), max(a, b)) != (0, 2) {
      junction.crossings.push((a, b))
    }
  }
}

test "a junction with random faults has the troubles that the model finds" (faults: List<Fault>) {
  set_time_limit(120s)
  var junction = notation.parse(fork)
  for fault in faults { plant(edit junction, fault) }
  expect_same_as_model(junction)
}

test "a junction that's drawn at random has the troubles that the model finds" (seed: Int) {
  set_time_limit(120s)
  expect_same_as_model(junctions.draw(seed))
}

test "200 junctions have the troubles that the model finds, and those are of every kind" {
  set_time_limit(240s)
  var troubles = List<Trouble>(), passed = 0
  for seed in 0..200 {
    junction = junctions.draw(seed)
    result = survey(Railroad(junction))
    expect_model_agrees(junction, result)
    troubles.append(result.findings.map(finding => finding.trouble))
    if result.verdict() == :passed { passed += 1 }
  }

  expect passed >= 10
  expect troubles.any(it => it.problem is :danger(:collision(a, b)) and a == b)
  expect troubles.any(it => it.problem is :danger(:collision(a, b)) and a != b)
  expect troubles.any(it => it.problem is :danger(:switch_under_train(_)))
  expect troubles.any(it => it.problem is :danger(:off_track(_, _)))
  for rules in railroad.Rules.all {
    problems = troubles.filter(it => it.rules == rules).map(it => it.problem)
    expect problems.any(it => it is :danger(_))
    expect problems.any(it => it is :disagreement(_)) == (rules != :both)
  }
}

// Few drawn junctions pass, and more do with just one train.
test "junctions that pass have the untested routes that the model finds, for every reason" {
  set_time_limit(240s)
  var missed = List<caveats.Reason>(), tested = 0
  for seed in 0..400 {
    var junction = junctions.draw(seed)
    junction.trains.truncate(1)
    if not model.explore(junction, :both).problems.is_empty() { continue }
    result = survey(Railroad(junction))
    expect_model_agrees(junction, result)
    missed.append(result.untested().map(it => it.reason))
    tested += junction.routes.size - result.untested().size
  }

  expect tested >= 10
  for milestone in coverage.Milestone.all {
    expect missed.count(it => it == :untested(milestone)) >= 5
  }
}

test "a fork with open ends and random faults has the troubles that the model finds" (
  faults: List<Fault>,
) {
  set_time_limit(120s)
  var junction = notation.parse(
    fork + "\nentry Up at A facing east\nexit at A facing west\nexit at C facing east"
  )
  for fault in faults { plant(edit junction, fault) }
  expect_same_as_model(junction)
}

test "an open junction that's drawn at random has the troubles that the model finds" (seed: Int) {
  set_time_limit(120s)
  expect_same_as_model(junctions.draw_open(seed))
}

test "300 open junctions have what the model finds, and arrivals meet every kind of danger" {
  set_time_limit(240s)
  var dangers = List<safety.Danger>(), collided_on_arrival = 0, passed = 0
  for seed in 0..300 {
    junction = junctions.draw_open(seed)
    result = survey(Railroad(junction))
    expect_model_agrees(junction, result)
    if not junction.trains.is_empty() { continue }
    if result.verdict() == :passed { passed += 1 }
    for finding in result.findings {
      :danger(danger) = finding.trouble.problem else continue
      dangers.push(danger)
      if finding.turns.last()?.order is some(:enter(_)) { collided_on_arrival += 1 }
    }
  }

  expect passed >= 3 and collided_on_arrival >= 10
  expect dangers.any(it => it is :collision(a, b) and a == b)
  expect dangers.any(it => it is :collision(a, b) and a != b)
  expect dangers.any(it => it is :switch_under_train(_))
  expect dangers.any(it => it is :off_track(_, _))
  expect dangers.any(it => it is :against_traffic(_))
}

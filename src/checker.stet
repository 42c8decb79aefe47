// Explores every state that a junction can reach, and finds the shortest way to each trouble.
part proofs/checker, proofs/untested

import runtime
import tasks
import ./caveats { Caveat }
import ./coverage { Coverage, Milestone }
import ./event { Event, Order }
import ./layout { Layout, Place, Route, RouteId, SectionId }
import ./meaning { answers_as, Behavior, can_meet, causes, orders_cause }
import ./railroad { all_events, Railroad, State, Step, Trouble }
import ./replay { Turn }
import ./roster { Roster }
import ./safety { Scene }
import ./search { Search }

// A trouble, and the replay whose last turn causes it.
pub data Finding { trouble: Trouble, turns: List<Turn> }

pub data Survey {
  findings: List<Finding>,  // The shortest come first.
  examined: Size,
  unexamined: Size,  // These states were found, but the search was cut short before their turn.
  caveats: List<Caveat>,  // Only a pass has any.
}

pub type Verdict = passed | failed | unfinished

// The old module gave one answer in the search, and another in the replay.
pub data DidNotReplay { orders: List<Order> }

pub spec fn Finding.orders(self) -> [Order] { @turns.map(turn => turn.order) }

pub fn Survey.verdict(self) -> Verdict {
  claim (result == :passed) == (@findings.is_empty() and @unexamined == 0)
  claim (result == :failed) == (not @findings.is_empty())

  if not @findings.is_empty() { :failed } else if @unexamined > 0 { :unfinished } else { :passed }
}

// Stops early after examining `max_states`, if its task is canceled, or if memory runs short.
pub fn survey(railroad: Railroad, max_states: Size? = none) -> Survey {
  claim if succeeds and result.verdict() == :passed {
    any explore(_, _) returned found { found.search.is_finished() and found.sightings.is_empty() }
  }

  // The counts are the search's own, and states are left over only if it was told to stop.
  claim if succeeds {
    any explore(_, _) returned found {
      result.examined == found.search.examined
        and result.examined + result.unexamined == found.search.states.size
    }
  }

  claim if succeeds and result.unexamined > 0 {
    max_states == result.examined or may_go_on returned false
  }

  // Each sequence has been replayed, with no event refused, and that ended in its trouble.
  claim if succeeds {
    every finding in result.findings { is_replayed(railroad.junction, finding) }
  }

  // It really causes that trouble, so by the claim on `replay.play`, every later replay does too.
  claim every behavior: Behavior {
    if succeeds and answers_as(behavior) {
      every finding in result.findings {
        orders_cause(railroad.junction, behavior, finding.orders(), finding.trouble)
      }
    }
  }

  // No sequence causes that trouble in fewer events, even if the search was cut short.
  claim every behavior: Behavior {
    if succeeds and answers_as(behavior) {
      every finding in result.findings { is_shortest(railroad.junction, behavior, finding) }
    }
  }

  // A finished search reports whatever trouble any sequence causes, so a pass says that none does.
  claim every behavior: Behavior {
    if succeeds and answers_as(behavior) and result.unexamined == 0 {
      reports_all(railroad.junction, behavior, result.findings)
    }
  }

  // The harm, told with no word of troubles or findings.
  claim every behavior: Behavior {
    if succeeds and answers_as(behavior) and result.verdict() == :passed {
      is_safe_and_agreed(railroad.junction, behavior)
    }
  }

  claim if succeeds and result.verdict() != :passed { result.caveats.is_empty() }

  // A pass names each route that no sequence tests, once, in order and with its true reason.
  claim if succeeds { caveats.untested_are_in_order(result.caveats) }
  claim every behavior: Behavior {
    if succeeds and answers_as(behavior) and result.verdict() == :passed {
      names_untested(railroad.junction, behavior, result.caveats)
    }
  }

  // The harm, told with no word of locks: a pass that's silent on a route that no train could use.
  claim every behavior: Behavior {
    if succeeds and answers_as(behavior) and result.verdict() == :passed {
      every id, route in railroad.junction.routes {
        is_traveled(railroad.junction, behavior, route)
          or caveats.names_as_untested(result.caveats, id)
      }
    }
  }

  // A pass names each switch that a route runs over and doesn't set, and no other.
  claim if succeeds and result.verdict() == :passed {
    every it: Caveat {
      if it.reason is :unlocked(_) {
        result.caveats.has(it) == caveats.is_unlocked(railroad.junction, it)
      }
    }
  }

  // The harm, told with no word of settings: a pass that's silent on a switch that can move inside
  // a route that's set.
  claim every behavior: Behavior {
    if succeeds and result.verdict() == :passed {
      every id, route in railroad.junction.routes {
        every section in route.sections {
          if meaning.is_event(railroad.junction, :throw(section)) {
            result.caveats.has(Caveat { route: id, reason: :unlocked(section) })
              or lies_still(railroad.junction, behavior, id, section)
          }
        }
      }
    }
  }

  found = explore(railroad, max_states)
  var findings = List<Finding>()
  for trouble, sighting in found.sightings {
    // This is what makes a finding as short as the way to its first sighting.
    invariant every finding in findings { is_as_sighted(found, finding) }

    orders = orders_to(railroad.junction, found.search, sighting)
    findings.push(confirm(railroad, trouble, orders, sighting.step))
  }

  prove every behavior: Behavior {
    if answers_as(behavior) {
      is_complete_and_shortest(railroad.junction, behavior, found, findings)
    }
  } by {
    findings_are_right(railroad.junction, behavior, found, findings)
  }

  prove every behavior: Behavior {
    if answers_as(behavior) and found.search.is_finished() and found.sightings.is_empty() {
      is_safe_and_agreed(railroad.junction, behavior)
    }
  } by {
    pass_is_safe(railroad.junction, behavior, found)
  }

  prove every behavior: Behavior {
    if answers_as(behavior) and found.search.is_finished() {
      is_exact(railroad.junction, behavior, found.coverage)
    }
  } by {
    coverage_is_exact(railroad.junction, behavior, found)
  }

  prove every behavior: Behavior {
    every id, route in railroad.junction.routes {
      if can_meet(railroad.junction, behavior, id, :released) {
        is_traveled(railroad.junction, behavior, route)
      }
    }
  } by {
    released_is_traveled(railroad.junction, behavior, id)
  }

  examined = found.search.examined
  unexamined = found.search.links.size - examined
  var outcome = Survey { findings, examined, unexamined, caveats: [] }
  if outcome.verdict() == :passed {
    outcome.caveats = caveats.of_pass(railroad.junction, found.coverage)
  }

  outcome
}

spec fn is_replayed(junction: Layout, finding: Finding) -> Bool {
  meaning.are_orders(junction, finding.orders())
    and replay.ends_in(finding.turns, finding.orders(), finding.trouble)
}

spec fn is_shortest(junction: Layout, behavior: Behavior, finding: Finding) -> Bool {
  every events: List<Event> {
    if causes(junction, behavior, events, finding.trouble) { finding.turns.size <= events.size }
  }
}

// A finding under both sets of rules also stands for the same problem under either set alone.
spec fn reports_all(junction: Layout, behavior: Behavior, findings: [Finding]) -> Bool {
  every events: List<Event> {
    every trouble: Trouble {
      if causes(junction, behavior, events, trouble) {
        any finding in findings {
          (finding.trouble == trouble or finding.trouble == Trouble { ..trouble, rules: :both })
            and finding.turns.size <= events.size
        }
      }
    }
  }
}

// Whatever has happened so far, both sets of rules grant the same events, and those are harmless.
spec fn is_safe_and_agreed(junction: Layout, behavior: Behavior) -> Bool {
  every events: List<Event> {
    if meaning.are_events(junction, events)
        and meaning.reached(junction, behavior, events) is some(state) {
      every event: Event {
        if meaning.is_event(junction, event) { goes_well(junction, behavior, state, event) }
      }
    }
  }
}

spec fn goes_well(junction: Layout, behavior: Behavior, state: State, event: Event) -> Bool {
  after = meaning.state_after(junction, behavior, state, event) else return true
  after.relays is not none
    and after.locks is not none
    and safety.is_harmless(junction, state.scene, after.scene, meaning.moved_train(event))
}

spec fn names_untested(junction: Layout, behavior: Behavior, named: [Caveat]) -> Bool {
  (every route in 0..junction.routes.size {
    can_meet(junction, behavior, route, :released) != caveats.names_as_untested(named, route)
  })
    and every it in named {
      if it.reason is :untested(missed) {
        it.route < junction.routes.size and is_first_missed(junction, behavior, it.route, missed)
      }
    }
}

spec fn is_first_missed(
  junction: Layout,
  behavior: Behavior,
  route: RouteId,
  missed: Milestone,
) -> Bool {
  is_set = can_meet(junction, behavior, route, :set)
  is_passed = can_meet(junction, behavior, route, :signal_passed)
  is_released = can_meet(junction, behavior, route, :released)
  match missed {
    :set => not is_set
    :signal_passed => is_set and not is_passed
    :released => is_set and is_passed and not is_released
  }
}

// Some train can move on from the route's signal, and some train can move into its last section.
spec fn is_traveled(junction: Layout, behavior: Behavior, route: Route) -> Bool {
  (any to: SectionId? { can_move(junction, behavior, route.signal, to) })
    and route.sections.last() is some(last)
    and any from: Place { can_move(junction, behavior, from, last) }
}

// `to` is none for a move off the layout.
spec fn can_move(junction: Layout, behavior: Behavior, from: Place, to: SectionId?) -> Bool {
  any events: List<Event> {
    meaning.are_events(junction, events)
      and meaning.reached(junction, behavior, events) is some(state)
      and any train, place in state.scene.trains {
        place == from
          and meaning.state_after(junction, behavior, state, :move(train)) is some(after)
          and after.scene.place_of(train)?.section == to
      }
  }
}

// While the route is set, nothing that the new rules grant moves the switch.
spec fn lies_still(
  junction: Layout,
  behavior: Behavior,
  route: RouteId,
  switch: SectionId,
) -> Bool {
  every state: State {
    every event: Event {
      if state.locks is some(locks)
          and locks.stages.get(route) is some(:cleared | :in_use)
          and meaning.state_after(junction, behavior, state, event) is some(after)
          and after.locks is not none {
        after.scene.positions.get(switch) == state.scene.positions.get(switch)
      }
    }
  }
}

// Where a trouble was first seen: in which state, after which of the events, and in what step.
data Sighting { from: Size, choice: Size, step: Step }

data Exploration { search: Search<State>, sightings: Map<Trouble, Sighting>, coverage: Coverage }

fn explore(railroad: Railroad, max_states: Size?) -> Exploration {
  claim any Railroad.start(_) returned start { result.search.states.key_at(0) == start }

  claim result.search.examined == result.search.links.size
    or max_states == result.search.examined
    or may_go_on returned false

  claim every state in result.search.states { state.keeps_routes_apart(railroad.junction) }

  claim every trouble, sighting in result.sightings { sighting.step.has(trouble) }

  claim every _, sighting in result.sightings { sighting.from < result.search.examined }
  claim every behavior: Behavior {
    if answers_as(behavior) { is_thorough(railroad.junction, behavior, result) }
  }

  claim every behavior: Behavior {
    if answers_as(behavior) { is_covered(railroad.junction, behavior, result) }
  }

  // Each state that counts as examined had every event played in it.
  claim every id in 0..result.search.examined {
    any Railroad.play(_, state, played) returned _ {
      state == result.search.states.key_at(id)
        and meaning.has_every_event(railroad.junction, state.scene, played)
    }
  }

  // No trouble goes unnoticed, and no safe step leads to a state that the search doesn't have.
  claim if result.sightings.is_empty() {
    every Railroad.play(_, _, _) returned steps { are_untroubled(steps) }
  }

  claim every Railroad.play(_, _, _) returned steps {
    lead_within(railroad.junction, steps, result.search.states)
  }

  var search = Search.new(railroad.start()), sightings = Map<Trouble, Sighting>()
  var coverage = Coverage()
  while not search.is_finished() and max_states != search.examined and may_go_on() {
    invariant every trouble, sighting in sightings { sighting.step.has(trouble) }
    invariant every _, sighting in sightings { sighting.from < search.examined }
    invariant every behavior: Behavior {
      if answers_as(behavior) {
        is_thorough(railroad.junction, behavior, Exploration { search, sightings, coverage })
      }
    }

    invariant every behavior: Behavior {
      if answers_as(behavior) {
        is_covered(railroad.junction, behavior, Exploration { search, sightings, coverage })
      }
    }

    invariant every state in search.states { state.keeps_routes_apart(railroad.junction) }

    events = all_events(railroad.junction, search.next().scene)
    steps = railroad.play(search.next(), events)
    spec before = Exploration { search, sightings, coverage }
    spec played = steps
    note_troubles(edit sightings, search.examined, steps)
    coverage.note(railroad.junction, search.next(), events, steps)
    search.record(successors(railroad.junction, steps))
    prove has_recorded(railroad.junction, before.search, search, played)
    prove every behavior: Behavior {
      if answers_as(behavior) {
        is_thorough(railroad.junction, behavior, Exploration { search, sightings, coverage })
      }
    } by {
      stays_thorough(
        railroad.junction,
        behavior,
        before,
        Exploration { search, sightings, coverage },
        events,
        played,
      )
    }

    prove adds_only(railroad.junction, before.search, search, played)
    prove every behavior: Behavior {
      if answers_as(behavior) {
        is_covered(railroad.junction, behavior, Exploration { search, sightings, coverage })
      }
    } by {
      stays_covered(
        railroad.junction,
        behavior,
        before,
        Exploration { search, sightings, coverage },
        events,
        played,
      )
    }
  }

  Exploration { search, sightings, coverage }
}

// Nothing else holds the search to the memory limit. The other half is room for its tables to
// double, and for the report.
fn may_go_on() -> Bool {
  if runtime.read(:memory_limit) is some(limit)
      and runtime.read(:memory_long_lived) is some(used)
      and used > limit / 2 {
    Log.line("interlock: the search has stopped, since it has filled half of the memory limit")
    return false
  }

  tasks.yield_now()
}

spec fn are_untroubled(steps: [Step?]) -> Bool {
  every step in steps {
    if step is some(it) { it.dangers.is_empty() and it.disagreement is none }
  }
}

spec fn lead_within(junction: Layout, steps: [Step?], states: Set<State>) -> Bool {
  every step in steps {
    if step is some(it) and it.dangers.is_empty() {
      states.has(meaning.settled(junction, it.after))
    }
  }
}

// States are examined nearest first, so a trouble's first sighting is by a shortest sequence. One
// that both sets of rules have allowed isn't noted again for either set alone.
fn note_troubles(edit sightings: Map<Trouble, Sighting>, from: Size, steps: [Step?]) {
  claim sightings.is_empty() == ((old sightings).is_empty() and are_untroubled(steps))
  claim every trouble, sighting in sightings {
    (old sightings).get(trouble) == sighting
      or (sighting.from == from and sighting.step.has(trouble))
  }

  claim keeps_first(old sightings, sightings, from)
  claim every outcome in steps {
    if outcome is some(step) { is_noted(sightings, step) }
  }

  for choice, outcome in steps {
    step = outcome else continue
    spec was_empty = sightings.is_empty()
    for at, trouble in step.troubles() {
      invariant sightings.is_empty() == (was_empty and at == 0)

      if sightings.has(trouble) or sightings.has(Trouble { ..trouble, rules: :both }) { continue }
      sightings[trouble] = Sighting { from, choice, step }
    }
  }
}

// A danger ends its sequence, but a disagreement doesn't.
fn successors(junction: Layout, take steps: List<Step?>) -> List<State?> {
  claim result.size == (old steps).size
  claim every at, step in old steps {
    if step is some(it) and it.dangers.is_empty() {
      result[at] == meaning.settled(junction, it.after)
    } else {
      result[at] is none
    }
  }

  var states = List<State?>()
  for outcome in take steps {
    states.push(
      if take outcome is some(step) and step.dangers.is_empty() {
        (take step.after).settled(junction)
      } else {
        none
      }
    )
  }

  states
}

// Returns the events by which the search came to a trouble, with a name for each train.
fn orders_to(junction: Layout, search: Search<State>, sighting: Sighting) -> List<Order> {
  claim meaning.are_orders(junction, result)
  claim result.size == search.links[sighting.from].depth + 1

  choices = search.path_to(sighting.from).map(link => (link.from, link.choice))
    + [(sighting.from, sighting.choice)]
  var names = Roster(), orders = List<Order>()
  for at, (id, choice) in choices {
    scene = search.states.key_at(id).scene
    order = names.order_for(junction, scene, all_events(junction, scene)[choice])
    if choices.get(at + 1) is some((next, _)) {
      names.note(junction, order, destination(scene, search.states.key_at(next).scene))
    }

    orders.push(order)
  }

  orders
}

// Returns where a move on the search's path took its train, or none if it left the layout.
//
// `replay.play` reads that from the step, but here there's none. To save memory, the search keeps
// only settled states, whose arrivals have been renumbered, and asking the old module again would
// slow a report. Every move on a path is safe, so it ends at the one place where no train stood.
fn destination(before: Scene, after: Scene) -> Place? {
  try after.trains.first_where(train => train is not none and not before.trains.has(train))
}

// Plays the orders again from the start, so that only a sequence that replays is ever shown.
fn confirm(railroad: Railroad, trouble: Trouble, orders: [Order], expected: Step) -> Finding {
  proved require expected.has(trouble) and meaning.are_orders(railroad.junction, orders)
  claim if succeeds {
    result.trouble == trouble
      and result.orders() == orders
      and is_replayed(railroad.junction, result)
  }

  claim every behavior: Behavior {
    if succeeds and answers_as(behavior) {
      orders_cause(railroad.junction, behavior, orders, trouble)
    }
  }

  turns = replay.play(railroad, orders)
  all_granted = turns.size == orders.size and turns.all(turn => turn.step is not none)
  if not all_granted or turns[turns.size - 1].step != expected { fail DidNotReplay { orders } }
  Finding { trouble, turns }
}

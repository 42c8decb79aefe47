// Explores every state that a junction can reach, and finds the shortest way to each trouble.
part promises, proofs/checker, proofs/reachable, proofs/untested

import runtime
import tasks
import ./caveats { Caveat }
import ./coverage { Coverage, Milestone }
import ./event { Event, Order }
import ./layout { Layout, Place, Route, RouteId, SectionId }
import ./meaning { answers_as, Behavior, can_meet, causes, orders_cause }
import ./railroad { all_events, Railroad, State, Step, Trouble }
import ./replay { Turn }
import ./roster { Roster }
import ./safety { Scene }
import ./search { Search }

// A trouble, and the replay whose last turn causes it.
pub data Finding { trouble: Trouble, turns: List<Turn> }

pub data Survey {
  findings: List<Finding>,  // The shortest come first.
  examined: Size,
  unexamined: Size,  // These states were found, but the search was cut short before their turn.
  caveats: List<Caveat>,  // Only a pass has any.
}

pub type Verdict = passed | failed | unfinished

// The old module gave one answer in the search, and another in the replay.
pub data DidNotReplay { orders: List<Order> }

pub spec fn Finding.orders(self) -> [Order] { @turns.map(turn => turn.order) }

pub fn Survey.verdict(self) -> Verdict {
  claim (result == :passed) == (@findings.is_empty() and @unexamined == 0)
  claim (result == :failed) == (not @findings.is_empty())

  if not @findings.is_empty() { :failed } else if @unexamined > 0 { :unfinished } else { :passed }
}

// Stops early after examining `max_states`, if its task is canceled, or if memory runs short.
pub fn survey(railroad: Railroad, max_states: Size? = none) -> Survey {
  spec junction = railroad.junction

  // promises.stet defines each term. These hold even if the old module's answers vary.
  claim if succeeds { passes_only_when_finished(result) }
  claim if succeeds { has_true_counts(result) }
  claim if succeeds { stops_only_when_told(result, max_states) }
  claim if succeeds { findings_were_replayed(junction, result.findings) }
  claim if succeeds { only_a_pass_has_caveats(result) }
  claim if succeeds { caveats.untested_are_in_order(result.caveats) }
  claim if succeeds { names_unlocked_switches(junction, result) }
  claim if succeeds { unnamed_switches_lie_still(junction, result) }

  // These hold as long as it always gives the same answer to the same question.
  claim every behavior: Behavior {
    if succeeds and answers_as(behavior) {
      findings_are_real(junction, behavior, result.findings)
        and findings_are_shortest(junction, behavior, result.findings)
        and finds_every_trouble(junction, behavior, result)
        and passes_only_when_safe(junction, behavior, result)
        and names_untested_routes(junction, behavior, result)
        and unnamed_routes_are_traveled(junction, behavior, result)
    }
  }

  found = explore(railroad, max_states)
  var findings = List<Finding>()
  for trouble, sighting in found.sightings {
    // This is what makes a finding as short as the way to its first sighting.
    invariant every finding in findings { is_as_sighted(found, finding) }
    invariant every behavior: Behavior {
      if answers_as(behavior) { findings_are_real(junction, behavior, findings) }
    }

    orders = orders_to(railroad.junction, found.search, sighting)
    findings.push(confirm(railroad, trouble, orders, sighting.step))
  }

  proof survey_is_right(junction, found, findings)
  examined = found.search.examined
  unexamined = found.search.links.size - examined
  var outcome = Survey { findings, examined, unexamined, caveats: [] }
  if outcome.verdict() == :passed {
    outcome.caveats = caveats.of_pass(railroad.junction, found.coverage)
  }

  outcome
}

// Where a trouble was first seen: in which state, after which of the events, and in what step.
data Sighting { from: Size, choice: Size, step: Step }

data Exploration { search: Search<State>, sightings: Map<Trouble, Sighting>, coverage: Coverage }

fn explore(railroad: Railroad, max_states: Size?) -> Exploration {
  spec junction = railroad.junction

  // These speak of the calls that were really made, so they hold even if the old module's answers
  // vary. Then no Behavior fits, and the last claim says nothing, so it doesn't replace them.
  claim any Railroad.start(_) returned start { result.search.states.key_at(0) == start }
  claim result.search.is_finished()
    or max_states == result.search.examined
    or may_go_on returned false
  claim played_every_event(junction, result.search)
  claim kept_every_safe_step(junction, result.search)
  claim if result.sightings.is_empty() { played_no_trouble() }
  claim is_consistent(junction, result)

  // If it does repeat its answers, the search agrees with meaning.stet about what can happen.
  claim every behavior: Behavior {
    if answers_as(behavior) { is_faithful(junction, behavior, result) }
  }

  var found = Exploration {
    search: Search.new(railroad.start()),
    sightings: Map(),
    coverage: Coverage(),
  }

  while not found.search.is_finished() and max_states != found.search.examined and may_go_on() {
    invariant is_consistent(junction, found)

    // `stays_faithful` carries this from each round to the next.
    invariant every behavior: Behavior {
      if answers_as(behavior) { is_faithful(junction, behavior, found) }
    }

    events = all_events(railroad.junction, found.search.next().scene)
    steps = railroad.play(found.search.next(), events)
    spec (before, played) = (found, steps)
    note_troubles(edit found.sightings, found.search.examined, steps)
    found.coverage.note(railroad.junction, found.search.next(), events, steps)
    found.search.record(successors(railroad.junction, steps))
    proof stays_faithful(junction, before, found, events, played)
  }

  found
}

// Nothing else holds the search to the memory limit. The other half is room for its tables to
// double, and for the report.
fn may_go_on() -> Bool {
  if runtime.read(:memory_limit) is some(limit)
      and runtime.read(:memory_long_lived) is some(used)
      and used > limit / 2 {
    Log.line("interlock: the search has stopped, since it has filled half of the memory limit")
    return false
  }

  tasks.yield_now()
}

// States are examined nearest first, so a trouble's first sighting is by a shortest sequence. One
// that both sets of rules have allowed isn't noted again for either set alone.
fn note_troubles(edit sightings: Map<Trouble, Sighting>, from: Size, steps: [Step?]) {
  claim sightings.is_empty() == ((old sightings).is_empty() and are_untroubled(steps))
  claim every trouble, sighting in sightings {
    (old sightings).get(trouble) == sighting
      or (sighting.from == from and sighting.step.has(trouble))
  }

  claim keeps_first(old sightings, sightings, from)
  claim every outcome in steps {
    if outcome is some(step) { is_noted(sightings, step) }
  }

  for choice, outcome in steps {
    step = outcome else continue
    spec was_empty = sightings.is_empty()
    for at, trouble in step.troubles() {
      invariant sightings.is_empty() == (was_empty and at == 0)

      if sightings.has(trouble) or sightings.has(Trouble { ..trouble, rules: :both }) { continue }
      sightings[trouble] = Sighting { from, choice, step }
    }
  }
}

// A danger ends its sequence, but a disagreement doesn't.
fn successors(junction: Layout, take steps: List<Step?>) -> List<State?> {
  claim result.size == (old steps).size
  claim every at, step in old steps {
    if step is some(it) and it.dangers.is_empty() {
      result[at] == meaning.settled(junction, it.after)
    } else {
      result[at] is none
    }
  }

  var states = List<State?>()
  for outcome in take steps {
    states.push(
      if take outcome is some(step) and step.dangers.is_empty() {
        (take step.after).settled(junction)
      } else {
        none
      }
    )
  }

  states
}

// Returns the events by which the search came to a trouble, with a name for each train.
fn orders_to(junction: Layout, search: Search<State>, sighting: Sighting) -> List<Order> {
  claim meaning.are_orders(junction, result)
  claim result.size == search.links[sighting.from].depth + 1

  choices = search.path_to(sighting.from).map(link => (link.from, link.choice))
    + [(sighting.from, sighting.choice)]
  var names = Roster(), orders = List<Order>()
  for at, (id, choice) in choices {
    scene = search.states.key_at(id).scene
    order = names.order_for(junction, scene, all_events(junction, scene)[choice])
    if choices.get(at + 1) is some((next, _)) {
      names.note(junction, order, destination(scene, search.states.key_at(next).scene))
    }

    orders.push(order)
  }

  orders
}

// Returns where a move on the search's path took its train, or none if it left the layout.
//
// `replay.play` reads that from the step, but here there's none. To save memory, the search keeps
// only settled states, whose arrivals have been renumbered, and asking the old module again would
// slow a report. Every move on a path is safe, so it ends at the one place where no train stood.
fn destination(before: Scene, after: Scene) -> Place? {
  try after.trains.first_where(train => train is not none and not before.trains.has(train))
}

// Plays the orders again from the start, so that only a sequence that replays is ever shown.
fn confirm(railroad: Railroad, trouble: Trouble, orders: [Order], expected: Step) -> Finding {
  proved require expected.has(trouble) and meaning.are_orders(railroad.junction, orders)
  claim if succeeds {
    result.trouble == trouble
      and result.orders() == orders
      and is_replayed(railroad.junction, result)
  }

  claim every behavior: Behavior {
    if succeeds and answers_as(behavior) {
      orders_cause(railroad.junction, behavior, orders, trouble)
    }
  }

  turns = replay.play(railroad, orders)
  all_granted = turns.size == orders.size and turns.all(turn => turn.step is not none)
  if not all_granted or turns[turns.size - 1].step != expected { fail DidNotReplay { orders } }
  Finding { trouble, turns }
}

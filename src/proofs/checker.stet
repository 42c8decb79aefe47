// Why the search misses no trouble, and meets each one by a shortest sequence.
part of checker

// The state in which a trouble was first seen, or else the same problem under both sets of rules.
spec fn first_seen(sightings: Map<Trouble, Sighting>, trouble: Trouble) -> Size? {
  if sightings.get(trouble) is some(sighting) { return sighting.from }
  sightings.get(Trouble { ..trouble, rules: :both })?.from
}

// If the event leads on from the state with this number, the search has found where, in at most one
// more event. Each trouble that it has there was first seen there or earlier.
spec fn is_tried(
  junction: Layout,
  behavior: Behavior,
  found: Exploration,
  id: Int,
  event: Event,
) -> Bool {
  Exploration { search, sightings, .. } = found
  if not (0 <= id < search.links.size) { return false }
  state = search.states.key_at(id)
  (if meaning.next_state(junction, behavior, state, event) is some(next) {
    search.is_within(next, search.links[id].depth + 1)
  })
    and every trouble: Trouble {
      if meaning.has_trouble(junction, behavior, state, event, trouble) {
        first_seen(sightings, trouble) is some(from) and from <= id
      }
    }
}

spec fn is_examined(junction: Layout, behavior: Behavior, found: Exploration, id: Int) -> Bool {
  every event: Event {
    if meaning.is_event(junction, event) { is_tried(junction, behavior, found, id, event) }
  }
}

spec fn is_thorough(junction: Layout, behavior: Behavior, found: Exploration) -> Bool {
  found.search.states.key_at(0) == meaning.start(junction, behavior)
    and every id in 0..found.search.examined { is_examined(junction, behavior, found, id) }
}

// The search was cut short before it had examined all that this many events can reach.
spec fn stops_within(search: Search<State>, length: Int) -> Bool {
  search.examined < search.links.size and search.links[search.examined].depth <= length
}

// True if the state with this number was examined, and takes no more than this many events to
// reach.
spec fn is_examined_within(search: Search<State>, number: Int?, length: Int) -> Bool {
  number is some(id) and 0 <= id < search.examined and search.links[id].depth <= length
}

proof fn no_state_is_missed(
  junction: Layout,
  behavior: Behavior,
  found: Exploration,
  events: [Event],
) {
  require is_thorough(junction, behavior, found), meaning.are_events(junction, events)
  claim if meaning.reached(junction, behavior, events) is some(state) {
    stops_within(found.search, events.size)
      or is_examined_within(found.search, found.search.states.position(state), events.size)
  }

  if events.size > 0 {
    no_state_is_missed(junction, behavior, found, events[..events.size - 1])
  }
}

spec fn is_seen_within(found: Exploration, trouble: Trouble, length: Int) -> Bool {
  stops_within(found.search, length - 1)
    or (first_seen(found.sightings, trouble) is some(from)
      and is_examined_within(found.search, from, length - 1))
}

proof fn no_trouble_is_missed(
  junction: Layout,
  behavior: Behavior,
  found: Exploration,
  events: [Event],
  trouble: Trouble,
) {
  require is_thorough(junction, behavior, found), causes(junction, behavior, events, trouble)
  claim is_seen_within(found, trouble, events.size)

  no_state_is_missed(junction, behavior, found, events[..events.size - 1])
}

// What had been seen keeps its first sighting, and anything else was first seen in `from`.
spec fn keeps_first(
  before: Map<Trouble, Sighting>,
  after: Map<Trouble, Sighting>,
  from: Size,
) -> Bool {
  every trouble: Trouble {
    first_seen(after, trouble) == first_seen(before, trouble)
      or (first_seen(before, trouble) is none and first_seen(after, trouble) == from)
  }
}

spec fn is_noted(sightings: Map<Trouble, Sighting>, step: Step) -> Bool {
  every trouble: Trouble {
    if step.has(trouble) { first_seen(sightings, trouble) is not none }
  }
}

// The search has recorded one more state's steps, and forgotten nothing.
spec fn has_recorded(
  junction: Layout,
  before: Search<State>,
  after: Search<State>,
  steps: [Step?],
) -> Bool {
  after.examined == before.examined + 1
    and after.links.size >= before.links.size
    and (every id in 0..before.links.size {
      after.states.key_at(id) == before.states.key_at(id) and after.links[id] == before.links[id]
    })
    and every outcome in steps {
      if outcome is some(step) and step.dangers.is_empty() {
        after.is_within(
          meaning.settled(junction, step.after),
          after.links[before.examined].depth + 1,
        )
      }
    }
}

// One round of `explore` tried these events in the next state, and noted all that these steps did.
spec fn is_round(
  junction: Layout,
  before: Exploration,
  after: Exploration,
  events: [Event],
  steps: [Step?],
) -> Bool {
  id = before.search.examined
  if id >= before.search.links.size { return false }
  state = before.search.states.key_at(id)
  meaning.are_events(junction, events)
    and meaning.has_every_event(junction, state.scene, events)
    and steps.size == events.size
    and has_recorded(junction, before.search, after.search, steps)
    and adds_only(junction, before.search, after.search, steps)
    and after.coverage.has_noted(before.coverage, junction, state, events, steps)
    and keeps_first(before.sightings, after.sightings, id)
    and (every _, sighting in after.sightings { sighting.from <= id })
    and every outcome in steps {
      if outcome is some(step) { is_noted(after.sightings, step) }
    }
}

// Each step is just what its event does in the search's next state.
spec fn are_outcomes(
  junction: Layout,
  behavior: Behavior,
  search: Search<State>,
  events: [Event],
  steps: [Step?],
) -> Bool {
  search.examined < search.links.size and steps.size == events.size and every at, event in events {
    meaning.is_outcome(junction, behavior, search.states.key_at(search.examined), event, steps[at])
  }
}

proof fn stays_thorough(
  junction: Layout,
  behavior: Behavior,
  before: Exploration,
  after: Exploration,
  events: [Event],
  steps: [Step?],
) {
  require is_thorough(junction, behavior, before)
  require is_round(junction, before, after, events, steps)
  require are_outcomes(junction, behavior, before.search, events, steps)
  claim is_thorough(junction, behavior, after)

  prove every state: State {
    if before.search.states.position(state) is some(id) {
      after.search.states.position(state) == id
    }
  }

  prove every id in 0..before.search.examined { is_examined(junction, behavior, after, id) }

  prove every event in events {
    is_tried(junction, behavior, after, before.search.examined, event)
  }

  prove is_examined(junction, behavior, after, before.search.examined)
}

proof fn stays_faithful(
  junction: Layout,
  before: Exploration,
  after: Exploration,
  events: [Event],
  steps: [Step?],
) {
  require is_round(junction, before, after, events, steps)
  claim every behavior: Behavior {
    if is_faithful(junction, behavior, before)
        and are_outcomes(junction, behavior, before.search, events, steps) {
      is_faithful(junction, behavior, after)
    }
  } by {
    stays_thorough(junction, behavior, before, after, events, steps)
    still_invents_no_state(junction, behavior, before, after, events, steps)
    still_notes_milestones(junction, behavior, before, after, events, steps)
  }
}

// A finding's sequence is one event longer than the way to the state where it was first seen.
spec fn is_as_sighted(found: Exploration, finding: Finding) -> Bool {
  found.sightings.get(finding.trouble) is some(sighting)
    and sighting.from < found.search.examined
    and finding.turns.size == found.search.links[sighting.from].depth + 1
}

spec fn is_complete_and_shortest(
  junction: Layout,
  behavior: Behavior,
  found: Exploration,
  findings: [Finding],
) -> Bool {
  (every finding in findings { is_shortest(junction, behavior, finding) })
    and (found.search.examined < found.search.links.size
      or reports_all(junction, behavior, findings))
}

proof fn findings_are_right(
  junction: Layout,
  behavior: Behavior,
  found: Exploration,
  findings: [Finding],
) {
  require is_thorough(junction, behavior, found)
  require every finding in findings { is_as_sighted(found, finding) }
  require every seen, _ in found.sightings {
    any finding in findings { finding.trouble == seen }
  }

  claim is_complete_and_shortest(junction, behavior, found, findings)

  prove every events: List<Event> {
    every trouble: Trouble {
      if causes(junction, behavior, events, trouble) { is_seen_within(found, trouble, events.size) }
    }
  } by {
    no_trouble_is_missed(junction, behavior, found, events, trouble)
  }
}

// Whatever goes wrong while both sets of rules are in charge has a name among the troubles.
proof fn harm_is_a_trouble(junction: Layout, behavior: Behavior, state: State, event: Event) {
  require state.relays is not none, state.locks is not none
  require every trouble: Trouble {
    not meaning.has_trouble(junction, behavior, state, event, trouble)
  }

  claim goes_well(junction, behavior, state, event)

  if meaning.state_after(junction, behavior, state, event) is some(after)
      and meaning.asked(junction, behavior, state.scene, event) is some(request) {
    prove not meaning.has_trouble(junction, behavior, state, event, Trouble {
      problem: :disagreement(request),
      rules: after.rules(),
    })

    prove every danger: safety.Danger {
      not safety.is_danger(junction, state.scene, after.scene, meaning.moved_train(event), danger)
    } by {
      prove not meaning.has_trouble(junction, behavior, state, event, Trouble {
        problem: :danger(danger),
        rules: :both,
      })
    }

    safety.harm_is_a_danger(junction, state.scene, after.scene, meaning.moved_train(event))
  }
}

proof fn all_goes_well(junction: Layout, behavior: Behavior, found: Exploration, events: [Event]) {
  require is_thorough(junction, behavior, found), meaning.are_events(junction, events)
  require found.search.examined == found.search.links.size, found.sightings.is_empty()
  claim if meaning.reached(junction, behavior, events) is some(state) {
    every event: Event {
      if meaning.is_event(junction, event) { goes_well(junction, behavior, state, event) }
    }
  }

  if events.size > 0 {
    all_goes_well(junction, behavior, found, events[..events.size - 1])
  }

  no_state_is_missed(junction, behavior, found, events)
  if meaning.reached(junction, behavior, events) is some(state) {
    prove every event: Event {
      if meaning.is_event(junction, event) { goes_well(junction, behavior, state, event) }
    } by {
      harm_is_a_trouble(junction, behavior, state, event)
    }
  }
}

proof fn pass_is_safe(junction: Layout, behavior: Behavior, found: Exploration) {
  require is_thorough(junction, behavior, found)
  require found.search.examined == found.search.links.size, found.sightings.is_empty()
  claim is_safe_and_agreed(junction, behavior)

  prove every events: List<Event> {
    if meaning.are_events(junction, events)
        and meaning.reached(junction, behavior, events) is some(state) {
      every event: Event {
        if meaning.is_event(junction, event) { goes_well(junction, behavior, state, event) }
      }
    }
  } by {
    all_goes_well(junction, behavior, found, events)
  }
}

// All that `survey` needs to know of an exploration, and of the findings that were made from it.
proof fn survey_is_right(junction: Layout, found: Exploration, findings: [Finding]) {
  require every finding in findings { is_as_sighted(found, finding) }
  require every seen, _ in found.sightings {
    any finding in findings { finding.trouble == seen }
  }

  claim every behavior: Behavior {
    if is_thorough(junction, behavior, found) {
      is_complete_and_shortest(junction, behavior, found, findings)
    }
  } by {
    findings_are_right(junction, behavior, found, findings)
  }

  claim every behavior: Behavior {
    if is_thorough(junction, behavior, found)
        and found.search.is_finished()
        and found.sightings.is_empty() {
      is_safe_and_agreed(junction, behavior)
    }
  } by {
    pass_is_safe(junction, behavior, found)
  }

  claim every behavior: Behavior {
    if is_faithful(junction, behavior, found) and found.search.is_finished() {
      is_exact(junction, behavior, found.coverage)
    }
  } by {
    coverage_is_exact(junction, behavior, found)
  }

  claim every behavior: Behavior {
    every id, route in junction.routes {
      if can_meet(junction, behavior, id, :released) { is_traveled(junction, behavior, route) }
    }
  } by {
    released_is_traveled(junction, behavior, id)
  }
}

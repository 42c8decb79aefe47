// Why the search invents no state: some sequence of events leads to each one that it has.
part of checker

// The state with this number is one event on from a state that was found before it.
spec fn has_parent(junction: Layout, behavior: Behavior, search: Search<State>, id: Int) -> Bool {
  id < search.states.size and any from in 0..id {
    any event: Event {
      meaning.is_event(junction, event)
        and meaning.next_state(junction, behavior, search.states.key_at(from), event)
          == search.states.key_at(id)
    }
  }
}

spec fn invents_no_state(junction: Layout, behavior: Behavior, search: Search<State>) -> Bool {
  every id in 1..search.states.size { has_parent(junction, behavior, search, id) }
}

// Each state that's new to the search is where one of these steps safely led.
spec fn adds_only(
  junction: Layout,
  before: Search<State>,
  after: Search<State>,
  steps: [Step?],
) -> Bool {
  every id in before.states.size..after.states.size {
    any outcome in steps {
      outcome is some(step)
        and step.dangers.is_empty()
        and meaning.settled(junction, step.after) == after.states.key_at(id)
    }
  }
}

proof fn still_invents_no_state(
  junction: Layout,
  behavior: Behavior,
  before: Exploration,
  after: Exploration,
  events: [Event],
  steps: [Step?],
) {
  require invents_no_state(junction, behavior, before.search)
  require is_round(junction, before, after, events, steps)
  require are_outcomes(junction, behavior, before.search, events, steps)
  claim invents_no_state(junction, behavior, after.search)

  prove every id in 1..before.search.states.size {
    has_parent(junction, behavior, after.search, id)
  }

  prove every id in before.search.states.size..after.search.states.size {
    has_parent(junction, behavior, after.search, id)
  }
}

spec fn is_reached_within(junction: Layout, behavior: Behavior, state: State, length: Int) -> Bool {
  any events: List<Event> {
    events.size <= length
      and meaning.are_events(junction, events)
      and meaning.reached(junction, behavior, events) == state
  }
}

proof fn one_event_on(junction: Layout, behavior: Behavior, events: [Event], event: Event) {
  require events.size < Size.max_items()
  require meaning.are_events(junction, events), meaning.is_event(junction, event)
  claim if meaning.reached(junction, behavior, events) is some(state)
      and meaning.next_state(junction, behavior, state, event) is some(next) {
    is_reached_within(junction, behavior, next, events.size + 1)
  }

  longer = events + [event]
  prove longer[..events.size] == events and meaning.are_events(junction, longer)
}

proof fn next_is_reached(
  junction: Layout,
  behavior: Behavior,
  state: State,
  length: Int,
  event: Event,
) {
  require is_reached_within(junction, behavior, state, length), length < Size.max_items()
  require meaning.is_event(junction, event)
  claim if meaning.next_state(junction, behavior, state, event) is some(next) {
    is_reached_within(junction, behavior, next, length + 1)
  }

  prove every events: List<Event> {
    if events.size <= length
        and meaning.are_events(junction, events)
        and meaning.reached(junction, behavior, events) == state
        and meaning.next_state(junction, behavior, state, event) is some(next) {
      is_reached_within(junction, behavior, next, events.size + 1)
    }
  } by {
    one_event_on(junction, behavior, events, event)
  }
}

proof fn states_are_reached(
  junction: Layout,
  behavior: Behavior,
  search: Search<State>,
  count: Int,
) {
  require search.states.key_at(0) == meaning.start(junction, behavior)
  require invents_no_state(junction, behavior, search)
  require 1 <= count <= search.states.size <= Size.max_items()
  claim every id in 0..count {
    is_reached_within(junction, behavior, search.states.key_at(id), count - 1)
  }

  if count == 1 {
    prove meaning.reached(junction, behavior, []) == search.states.key_at(0)
  } else {
    states_are_reached(junction, behavior, search, count - 1)
    prove every from in 0..count - 1 {
      every event: Event {
        if meaning.is_event(junction, event)
            and meaning.next_state(junction, behavior, search.states.key_at(from), event)
              is some(next) {
          is_reached_within(junction, behavior, next, count - 1)
        }
      }
    } by {
      next_is_reached(junction, behavior, search.states.key_at(from), count - 2, event)
    }
  }
}

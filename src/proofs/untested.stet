// Why a pass names just the routes that no sequence of events tests.
part of checker

import ../locking

// The state with this number is one event on from a state that was found before it.
spec fn has_parent(junction: Layout, behavior: Behavior, search: Search<State>, id: Int) -> Bool {
  id < search.states.size and any from in 0..id {
    any event: Event {
      meaning.is_event(junction, event)
        and meaning.next_state(junction, behavior, search.states.key_at(from), event)
          == search.states.key_at(id)
    }
  }
}

spec fn is_met_in_search(
  junction: Layout,
  behavior: Behavior,
  search: Search<State>,
  route: RouteId,
  milestone: Milestone,
) -> Bool {
  any id in 0..search.examined {
    any event: Event {
      meaning.has_milestone(junction, behavior, search.states.key_at(id), event, route, milestone)
    }
  }
}

// The search has made up no state, and has noted just the milestones of those that it examined.
spec fn is_covered(junction: Layout, behavior: Behavior, found: Exploration) -> Bool {
  (every id in 1..found.search.states.size { has_parent(junction, behavior, found.search, id) })
    and every route: RouteId {
      every milestone: Milestone {
        found.coverage.met.has((route, milestone))
          == is_met_in_search(junction, behavior, found.search, route, milestone)
      }
    }
}

// Each state that's new to the search is where one of these steps safely led.
spec fn adds_only(
  junction: Layout,
  before: Search<State>,
  after: Search<State>,
  steps: [Step?],
) -> Bool {
  every id in before.states.size..after.states.size {
    any outcome in steps {
      outcome is some(step)
        and step.dangers.is_empty()
        and meaning.settled(junction, step.after) == after.states.key_at(id)
    }
  }
}

proof fn stays_covered(
  junction: Layout,
  behavior: Behavior,
  before: Exploration,
  after: Exploration,
  events: [Event],
  steps: [Step?],
) {
  require is_covered(junction, behavior, before)
  require before.search.examined < before.search.links.size
  require has_recorded(junction, before.search, after.search, steps), steps.size == events.size
  require adds_only(junction, before.search, after.search, steps)
  require after.coverage.has_noted(
    before.coverage,
    junction,
    before.search.states.key_at(before.search.examined),
    events,
    steps,
  )
  require meaning.are_events(junction, events)
  require meaning.has_every_event(
    junction,
    before.search.states.key_at(before.search.examined).scene,
    events,
  )

  require every at, event in events {
    meaning.is_outcome(
      junction,
      behavior,
      before.search.states.key_at(before.search.examined),
      event,
      steps[at],
    )
  }

  claim is_covered(junction, behavior, after)

  prove every id in 1..before.search.states.size {
    has_parent(junction, behavior, after.search, id)
  }

  prove every id in before.search.states.size..after.search.states.size {
    has_parent(junction, behavior, after.search, id)
  }
}

spec fn is_reached_within(junction: Layout, behavior: Behavior, state: State, length: Int) -> Bool {
  any events: List<Event> {
    events.size <= length
      and meaning.are_events(junction, events)
      and meaning.reached(junction, behavior, events) == state
  }
}

proof fn one_event_on(junction: Layout, behavior: Behavior, events: [Event], event: Event) {
  require events.size < Size.max_items()
  require meaning.are_events(junction, events), meaning.is_event(junction, event)
  claim if meaning.reached(junction, behavior, events) is some(state)
      and meaning.next_state(junction, behavior, state, event) is some(next) {
    is_reached_within(junction, behavior, next, events.size + 1)
  }

  longer = events + [event]
  prove longer[..events.size] == events and meaning.are_events(junction, longer)
}

proof fn next_is_reached(
  junction: Layout,
  behavior: Behavior,
  state: State,
  length: Int,
  event: Event,
) {
  require is_reached_within(junction, behavior, state, length), length < Size.max_items()
  require meaning.is_event(junction, event)
  claim if meaning.next_state(junction, behavior, state, event) is some(next) {
    is_reached_within(junction, behavior, next, length + 1)
  }

  prove every events: List<Event> {
    if events.size <= length
        and meaning.are_events(junction, events)
        and meaning.reached(junction, behavior, events) == state
        and meaning.next_state(junction, behavior, state, event) is some(next) {
      is_reached_within(junction, behavior, next, events.size + 1)
    }
  } by {
    one_event_on(junction, behavior, events, event)
  }
}

proof fn states_are_reached(
  junction: Layout,
  behavior: Behavior,
  search: Search<State>,
  count: Int,
) {
  require search.states.key_at(0) == meaning.start(junction, behavior)
  require every id in 1..search.states.size { has_parent(junction, behavior, search, id) }
  require 1 <= count <= search.states.size <= Size.max_items()
  claim every id in 0..count {
    is_reached_within(junction, behavior, search.states.key_at(id), count - 1)
  }

  if count == 1 {
    prove meaning.reached(junction, behavior, []) == search.states.key_at(0)
  } else {
    states_are_reached(junction, behavior, search, count - 1)
    prove every from in 0..count - 1 {
      every event: Event {
        if meaning.is_event(junction, event)
            and meaning.next_state(junction, behavior, search.states.key_at(from), event)
              is some(next) {
          is_reached_within(junction, behavior, next, count - 1)
        }
      }
    } by {
      next_is_reached(junction, behavior, search.states.key_at(from), count - 2, event)
    }
  }
}

spec fn is_exact(junction: Layout, behavior: Behavior, noted: Coverage) -> Bool {
  every route: RouteId {
    every milestone: Milestone {
      noted.met.has((route, milestone)) == can_meet(junction, behavior, route, milestone)
    }
  }
}

proof fn coverage_is_exact(junction: Layout, behavior: Behavior, found: Exploration) {
  require is_thorough(junction, behavior, found), is_covered(junction, behavior, found)
  require found.search.examined == found.search.links.size
  claim is_exact(junction, behavior, found.coverage)

  states_are_reached(junction, behavior, found.search, found.search.states.size)
  prove every events: List<Event> {
    if meaning.are_events(junction, events)
        and meaning.reached(junction, behavior, events) is some(state) {
      found.search.states.has(state)
    }
  } by {
    no_state_is_missed(junction, behavior, found, events)
  }
}

// A move that's granted is one that a train can make, from where it stands to where it's asked for.
proof fn move_is_made(junction: Layout, behavior: Behavior, events: [Event], event: Event) {
  require events.size <= Size.max_items(), meaning.are_events(junction, events)
  claim if meaning.reached(junction, behavior, events) is some(state)
      and meaning.state_after(junction, behavior, state, event) is not none
      and meaning.asked(junction, behavior, state.scene, event) is some(request) {
    match request {
      :proceed(from, to) => can_move(junction, behavior, from, to)
      :leave(from) => can_move(junction, behavior, from, none)
      else => true
    }
  }
}

proof fn in_use_was_passed(junction: Layout, behavior: Behavior, events: [Event], id: RouteId) {
  require events.size <= Size.max_items(), meaning.are_events(junction, events)
  require id < junction.routes.size
  claim if meaning.reached(junction, behavior, events) is some(state)
      and state.locks is some(locks)
      and locks.stages.get(id) == locking.Stage.in_use {
    any to: SectionId? { can_move(junction, behavior, junction.routes[id].signal, to) }
  }

  if events.last() is some(last) {
    in_use_was_passed(junction, behavior, events[..events.size - 1], id)
    move_is_made(junction, behavior, events[..events.size - 1], last)
  }
}

proof fn release_travels(
  junction: Layout,
  behavior: Behavior,
  events: [Event],
  event: Event,
  id: RouteId,
) {
  require events.size <= Size.max_items(), meaning.are_events(junction, events)
  require id < junction.routes.size
  claim if meaning.reached(junction, behavior, events) is some(state)
      and meaning.has_milestone(junction, behavior, state, event, id, :released) {
    is_traveled(junction, behavior, junction.routes[id])
  }

  in_use_was_passed(junction, behavior, events, id)
  move_is_made(junction, behavior, events, event)
}

proof fn released_is_traveled(junction: Layout, behavior: Behavior, id: RouteId) {
  require id < junction.routes.size
  claim if can_meet(junction, behavior, id, :released) {
    is_traveled(junction, behavior, junction.routes[id])
  }

  prove every events: List<Event> {
    every event: Event {
      if meaning.are_events(junction, events)
          and meaning.reached(junction, behavior, events) is some(state)
          and meaning.has_milestone(junction, behavior, state, event, id, :released) {
        is_traveled(junction, behavior, junction.routes[id])
      }
    }
  } by {
    release_travels(junction, behavior, events, event, id)
  }
}

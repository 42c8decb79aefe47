// Why a pass names just the routes that no sequence of events tests.
part of checker

import ../locking

spec fn is_met_in_search(
  junction: Layout,
  behavior: Behavior,
  search: Search<State>,
  route: RouteId,
  milestone: Milestone,
) -> Bool {
  any id in 0..search.examined {
    any event: Event {
      meaning.has_milestone(junction, behavior, search.states.key_at(id), event, route, milestone)
    }
  }
}

// The search has noted just the milestones of the states that it examined.
spec fn has_noted_milestones(junction: Layout, behavior: Behavior, found: Exploration) -> Bool {
  every route: RouteId {
    every milestone: Milestone {
      found.coverage.met.has((route, milestone))
        == is_met_in_search(junction, behavior, found.search, route, milestone)
    }
  }
}

proof fn still_notes_milestones(
  junction: Layout,
  behavior: Behavior,
  before: Exploration,
  after: Exploration,
  events: [Event],
  steps: [Step?],
) {
  require has_noted_milestones(junction, behavior, before)
  require is_round(junction, before, after, events, steps)
  require are_outcomes(junction, behavior, before.search, events, steps)
  claim has_noted_milestones(junction, behavior, after)
}

spec fn is_exact(junction: Layout, behavior: Behavior, noted: Coverage) -> Bool {
  every route: RouteId {
    every milestone: Milestone {
      noted.met.has((route, milestone)) == can_meet(junction, behavior, route, milestone)
    }
  }
}

proof fn coverage_is_exact(junction: Layout, behavior: Behavior, found: Exploration) {
  require is_thorough(junction, behavior, found), invents_no_state(junction, behavior, found.search)
  require has_noted_milestones(junction, behavior, found)
  require found.search.examined == found.search.links.size
  claim is_exact(junction, behavior, found.coverage)

  states_are_reached(junction, behavior, found.search, found.search.states.size)
  prove every events: List<Event> {
    if meaning.are_events(junction, events)
        and meaning.reached(junction, behavior, events) is some(state) {
      found.search.states.has(state)
    }
  } by {
    no_state_is_missed(junction, behavior, found, events)
  }
}

// A move that's granted is one that a train can make, from where it stands to where it's asked for.
proof fn move_is_made(junction: Layout, behavior: Behavior, events: [Event], event: Event) {
  require events.size <= Size.max_items(), meaning.are_events(junction, events)
  claim if meaning.reached(junction, behavior, events) is some(state)
      and meaning.state_after(junction, behavior, state, event) is not none
      and meaning.asked(junction, behavior, state.scene, event) is some(request) {
    match request {
      :proceed(from, to) => can_move(junction, behavior, from, to)
      :leave(from) => can_move(junction, behavior, from, none)
      else => true
    }
  }
}

proof fn in_use_was_passed(junction: Layout, behavior: Behavior, events: [Event], id: RouteId) {
  require events.size <= Size.max_items(), meaning.are_events(junction, events)
  require id < junction.routes.size
  claim if meaning.reached(junction, behavior, events) is some(state)
      and state.locks is some(locks)
      and locks.stages.get(id) == locking.Stage.in_use {
    any to: SectionId? { can_move(junction, behavior, junction.routes[id].signal, to) }
  }

  if events.last() is some(last) {
    in_use_was_passed(junction, behavior, events[..events.size - 1], id)
    move_is_made(junction, behavior, events[..events.size - 1], last)
  }
}

proof fn release_travels(
  junction: Layout,
  behavior: Behavior,
  events: [Event],
  event: Event,
  id: RouteId,
) {
  require events.size <= Size.max_items(), meaning.are_events(junction, events)
  require id < junction.routes.size
  claim if meaning.reached(junction, behavior, events) is some(state)
      and meaning.has_milestone(junction, behavior, state, event, id, :released) {
    is_traveled(junction, behavior, junction.routes[id])
  }

  in_use_was_passed(junction, behavior, events, id)
  move_is_made(junction, behavior, events, event)
}

proof fn released_is_traveled(junction: Layout, behavior: Behavior, id: RouteId) {
  require id < junction.routes.size
  claim if can_meet(junction, behavior, id, :released) {
    is_traveled(junction, behavior, junction.routes[id])
  }

  prove every events: List<Event> {
    every event: Event {
      if meaning.are_events(junction, events)
          and meaning.reached(junction, behavior, events) is some(state)
          and meaning.has_milestone(junction, behavior, state, event, id, :released) {
        is_traveled(junction, behavior, junction.routes[id])
      }
    }
  } by {
    release_travels(junction, behavior, events, event, id)
  }
}

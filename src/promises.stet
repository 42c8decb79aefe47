// The terms that the claims in checker.stet use, by subject. Nothing here is built into the
// program.
part of checker

// How far the search went

spec fn passes_only_when_finished(outcome: Survey) -> Bool {
  if outcome.verdict() == :passed {
    any explore(_, _) returned found { found.search.is_finished() and found.sightings.is_empty() }
  }
}

spec fn has_true_counts(outcome: Survey) -> Bool {
  any explore(_, _) returned found {
    outcome.examined == found.search.examined
      and outcome.examined + outcome.unexamined == found.search.states.size
  }
}

spec fn stops_only_when_told(outcome: Survey, max_states: Size?) -> Bool {
  if outcome.unexamined > 0 { max_states == outcome.examined or may_go_on returned false }
}

// Troubles

// Each sequence has been replayed, with no event refused, and that ended in its trouble.
spec fn findings_were_replayed(junction: Layout, findings: [Finding]) -> Bool {
  every finding in findings { is_replayed(junction, finding) }
}

spec fn is_replayed(junction: Layout, finding: Finding) -> Bool {
  meaning.are_orders(junction, finding.orders())
    and replay.ends_in(finding.turns, finding.orders(), finding.trouble)
}

// Each really causes its trouble, so by the claim on `replay.play`, every later replay does too.
spec fn findings_are_real(junction: Layout, behavior: Behavior, findings: [Finding]) -> Bool {
  every finding in findings {
    orders_cause(junction, behavior, finding.orders(), finding.trouble)
  }
}

// No sequence causes a finding's trouble in fewer events, even if the search was cut short.
spec fn findings_are_shortest(junction: Layout, behavior: Behavior, findings: [Finding]) -> Bool {
  every finding in findings { is_shortest(junction, behavior, finding) }
}

spec fn is_shortest(junction: Layout, behavior: Behavior, finding: Finding) -> Bool {
  every events: List<Event> {
    if causes(junction, behavior, events, finding.trouble) { finding.turns.size <= events.size }
  }
}

// A finished search reports whatever trouble any sequence causes, so a pass says that none does.
spec fn finds_every_trouble(junction: Layout, behavior: Behavior, outcome: Survey) -> Bool {
  if outcome.unexamined == 0 { reports_all(junction, behavior, outcome.findings) }
}

// A finding under both sets of rules also stands for the same problem under either set alone.
spec fn reports_all(junction: Layout, behavior: Behavior, findings: [Finding]) -> Bool {
  every events: List<Event> {
    every trouble: Trouble {
      if causes(junction, behavior, events, trouble) {
        any finding in findings {
          (finding.trouble == trouble or finding.trouble == Trouble { ..trouble, rules: :both })
            and finding.turns.size <= events.size
        }
      }
    }
  }
}

// A layout never passes if anything can go wrong on it. This speaks of trains and switches, and not
// of troubles, so it would catch a harm that the definition of a trouble had left out.
spec fn passes_only_when_safe(junction: Layout, behavior: Behavior, outcome: Survey) -> Bool {
  if outcome.verdict() == :passed { is_safe_and_agreed(junction, behavior) }
}

// Whatever has happened so far, both sets of rules grant the same events, and those are harmless.
spec fn is_safe_and_agreed(junction: Layout, behavior: Behavior) -> Bool {
  every events: List<Event> {
    if meaning.are_events(junction, events)
        and meaning.reached(junction, behavior, events) is some(state) {
      every event: Event {
        if meaning.is_event(junction, event) { goes_well(junction, behavior, state, event) }
      }
    }
  }
}

spec fn goes_well(junction: Layout, behavior: Behavior, state: State, event: Event) -> Bool {
  after = meaning.state_after(junction, behavior, state, event) else return true
  after.relays is not none
    and after.locks is not none
    and safety.is_harmless(junction, state.scene, after.scene, meaning.moved_train(event))
}

// Caveats

spec fn only_a_pass_has_caveats(outcome: Survey) -> Bool {
  outcome.verdict() == :passed or outcome.caveats.is_empty()
}

// A pass names each route that no sequence tests, and no other, each with its true reason.
spec fn names_untested_routes(junction: Layout, behavior: Behavior, outcome: Survey) -> Bool {
  if outcome.verdict() != :passed { return true }
  (every route in 0..junction.routes.size {
    can_meet(junction, behavior, route, :released)
      != caveats.names_as_untested(outcome.caveats, route)
  })
    and every it in outcome.caveats {
      if it.reason is :untested(missed) {
        it.route < junction.routes.size and is_first_missed(junction, behavior, it.route, missed)
      }
    }
}

spec fn is_first_missed(
  junction: Layout,
  behavior: Behavior,
  route: RouteId,
  missed: Milestone,
) -> Bool {
  is_set = can_meet(junction, behavior, route, :set)
  is_passed = can_meet(junction, behavior, route, :signal_passed)
  is_released = can_meet(junction, behavior, route, :released)
  match missed {
    :set => not is_set
    :signal_passed => is_set and not is_passed
    :released => is_set and is_passed and not is_released
  }
}

// A pass is never silent on a route that no train could use. This goes by where trains can move,
// and not by the locks, so it would catch a mistake in what counts as tested.
spec fn unnamed_routes_are_traveled(junction: Layout, behavior: Behavior, outcome: Survey) -> Bool {
  if outcome.verdict() != :passed { return true }
  every id, route in junction.routes {
    is_traveled(junction, behavior, route) or caveats.names_as_untested(outcome.caveats, id)
  }
}

// Some train can move on from the route's signal, and some train can move into its last section.
spec fn is_traveled(junction: Layout, behavior: Behavior, route: Route) -> Bool {
  (any to: SectionId? { can_move(junction, behavior, route.signal, to) })
    and route.sections.last() is some(last)
    and any from: Place { can_move(junction, behavior, from, last) }
}

// `to` is none for a move off the layout.
spec fn can_move(junction: Layout, behavior: Behavior, from: Place, to: SectionId?) -> Bool {
  any events: List<Event> {
    meaning.are_events(junction, events)
      and meaning.reached(junction, behavior, events) is some(state)
      and any train, place in state.scene.trains {
        place == from
          and meaning.state_after(junction, behavior, state, :move(train)) is some(after)
          and after.scene.place_of(train)?.section == to
      }
  }
}

// A pass names each switch that a route runs over and doesn't set, and no other.
spec fn names_unlocked_switches(junction: Layout, outcome: Survey) -> Bool {
  if outcome.verdict() != :passed { return true }
  every it: Caveat {
    if it.reason is :unlocked(_) { outcome.caveats.has(it) == caveats.is_unlocked(junction, it) }
  }
}

// A pass is never silent on a switch that can move inside a route that's set. This goes by what the
// new rules grant, and not by the route's settings, so it would catch a mistake in what counts as
// unlocked.
spec fn unnamed_switches_lie_still(junction: Layout, outcome: Survey) -> Bool {
  if outcome.verdict() != :passed { return true }
  every behavior: Behavior {
    every id, route in junction.routes {
      every section in route.sections {
        if meaning.is_event(junction, :throw(section)) {
          outcome.caveats.has(Caveat { route: id, reason: :unlocked(section) })
            or lies_still(junction, behavior, id, section)
        }
      }
    }
  }
}

// While the route is set, nothing that the new rules grant moves the switch.
spec fn lies_still(
  junction: Layout,
  behavior: Behavior,
  route: RouteId,
  switch: SectionId,
) -> Bool {
  every state: State {
    every event: Event {
      if state.locks is some(locks)
          and locks.stages.get(route) is some(:cleared | :in_use)
          and meaning.state_after(junction, behavior, state, event) is some(after)
          and after.locks is not none {
        after.scene.positions.get(switch) == state.scene.positions.get(switch)
      }
    }
  }
}

// The exploration that a survey is made from

// Each state that counts as examined had every event played in it.
spec fn played_every_event(junction: Layout, search: Search<State>) -> Bool {
  every id in 0..search.examined {
    any Railroad.play(_, state, played) returned _ {
      state == search.states.key_at(id) and meaning.has_every_event(junction, state.scene, played)
    }
  }
}

// No safe step led to a state that the search doesn't have.
spec fn kept_every_safe_step(junction: Layout, search: Search<State>) -> Bool {
  every Railroad.play(_, _, _) returned steps { lead_within(junction, steps, search.states) }
}

spec fn lead_within(junction: Layout, steps: [Step?], states: Set<State>) -> Bool {
  every step in steps {
    if step is some(it) and it.dangers.is_empty() {
      states.has(meaning.settled(junction, it.after))
    }
  }
}

spec fn played_no_trouble() -> Bool {
  every Railroad.play(_, _, _) returned steps { are_untroubled(steps) }
}

spec fn are_untroubled(steps: [Step?]) -> Bool {
  every step in steps {
    if step is some(it) { it.dangers.is_empty() and it.disagreement is none }
  }
}

// No state has two routes locked that need the same track. Each sighting is of a step that has its
// trouble, from a state that was examined.
spec fn is_consistent(junction: Layout, found: Exploration) -> Bool {
  (every state in found.search.states { state.keeps_routes_apart(junction) })
    and every trouble, sighting in found.sightings {
      sighting.step.has(trouble) and sighting.from < found.search.examined
    }
}

// From the states that it examined, the search has missed no state, trouble or milestone, and it
// has made up no state or milestone. Each part has its own file in proofs/.
spec fn is_faithful(junction: Layout, behavior: Behavior, found: Exploration) -> Bool {
  is_thorough(junction, behavior, found)
    and invents_no_state(junction, behavior, found.search)
    and has_noted_milestones(junction, behavior, found)
}

// Keeps track of how far each route has been tried, so that a pass can say which it never tested.
import ./event { Event }
import ./layout { Layout, RouteId }
import ./meaning { is_milestone }
import ./railroad { State, Step }

// What can happen to a route, in order. It's tested once a move has released it.
pub type Milestone = set | signal_passed | released

pub type Coverage { pub readonly met: Set<(RouteId, Milestone)> }

pub fn Coverage.new() -> Coverage { Coverage { met: Set() } }

// This has all that `before` had, and the milestones of these steps, and nothing else.
pub spec fn Coverage.has_noted(
  self,
  before: Coverage,
  junction: Layout,
  state: State,
  events: [Event],
  steps: [Step?],
) -> Bool {
  every route: RouteId {
    every milestone: Milestone {
      @met.has((route, milestone))
        == (before.met.has((route, milestone)) or any at, event in events {
          at < steps.size
            and steps[at] is some(step)
            and is_milestone(junction, state, event, step.after, route, milestone)
        })
    }
  }
}

// Notes what each event did to the routes, when it was tried by itself in this state.
pub fn Coverage.note(edit self, junction: Layout, state: State, events: [Event], steps: [Step?]) {
  claim @has_noted(old self, junction, state, events, steps)

  for at, event in events {
    if steps[at] is some(step) { @note_step(junction, state, event, step.after) }
  }
}

// Only the new rules' locks can be read. In a pass, the old rules grant just the same events.
fn Coverage.note_step(edit self, junction: Layout, before: State, event: Event, after: State) {
  claim every route: RouteId {
    every milestone: Milestone {
      @met.has((route, milestone))
        == ((old @met).has((route, milestone))
          or is_milestone(junction, before, event, after, route, milestone))
    }
  }

  if event is :set(route) { @met.add((route, :set)) }
  :move(train) = event else return
  locks_before = before.locks else return
  locks_after = after.locks else return
  for id, route in junction.routes {
    invariant every other: RouteId {
      every milestone: Milestone {
        @met.has((other, milestone))
          == ((old @met).has((other, milestone))
            or (other < id and is_milestone(junction, before, event, after, other, milestone)))
      }
    }

    if locks_before.stages[id] == :idle { continue }
    if before.scene.trains[train] == route.signal { @met.add((id, :signal_passed)) }
    if locks_after.stages[id] == :idle { @met.add((id, :released)) }
  }
}

// This is asked only of a route that no move released.
pub fn Coverage.first_missed(self, route: RouteId) -> Milestone {
  if not @met.has((route, :set)) { return :set }
  if not @met.has((route, :signal_passed)) { :signal_passed } else { :released }
}

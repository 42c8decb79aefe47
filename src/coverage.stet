// Keeps track of how far each route has been tried, so that a pass can say which it never tested.
import ./layout { Layout, RouteId }
import ./railroad { Event, State, Step }

// What can happen to a route, in order. It's tested once a move has released it.
pub type Milestone = set | signal_passed | released

// `missed` is the first milestone that no sequence of events brings the route to.
pub data Untested { route: RouteId, missed: Milestone }

pub type Coverage { pub readonly met: Set<(RouteId, Milestone)> }

pub fn Coverage.new() -> Coverage { Coverage { met: Set() } }

// Notes what each event did to the routes, when it was tried by itself in this state.
pub fn Coverage.note(edit self, junction: Layout, state: State, events: [Event], steps: [Step?]) {
  for at, event in events {
    if steps[at] is some(step) { @note_step(junction, state, event, step.after) }
  }
}

// Only the new rules' locks can be read. In a pass, the old rules grant just the same events.
fn Coverage.note_step(edit self, junction: Layout, before: State, event: Event, after: State) {
  if event is :set(route) { @met.add((route, :set)) }
  :move(train) = event else return
  locks_before = before.locks else return
  locks_after = after.locks else return
  for id, route in junction.routes {
    if locks_before.stages[id] == :idle { continue }
    if before.scene.trains[train] == route.signal { @met.add((id, :signal_passed)) }
    if locks_after.stages[id] == :idle { @met.add((id, :released)) }
  }
}

// Returns the routes that no move released, in the layout's order.
pub fn Coverage.untested(self, junction: Layout) -> List<Untested> {
  var untested = List<Untested>()
  for route in 0..junction.routes.size {
    if @met.has((route, :released)) { continue }
    untested.push(Untested { route, missed: @first_missed(route) })
  }

  untested
}

fn Coverage.first_missed(self, route: RouteId) -> Milestone {
  if not @met.has((route, :set)) { return :set }
  if not @met.has((route, :signal_passed)) { :signal_passed } else { :released }
}

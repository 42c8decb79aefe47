// Plays one event on a junction under both sets of rules. The old module says where a train goes,
// each set of rules gives its verdict, and whatever is granted is looked over for dangers.
import ./event { Event, Request }
import ./layout { Layout, Place, Position, SectionId, TrainId }
import ./locking { Locks, Panel }
import ./meaning { answers_as, Behavior }
import ./old_module { Relays, Yard }
import ./safety { Danger, Scene }

// Both sets of rules are in charge until they disagree. Then the set that granted the request
// carries on alone. A refusal changes nothing, so the other set carries on from the state before.
pub type Rules = both | old_only | new_only

// Each set of rules has its own locks, which are none once it's no longer in charge.
pub data State { scene: Scene, relays: Relays?, locks: Locks? }

// What follows from an event that was granted.
pub data Step { after: State, dangers: List<Danger>, disagreement: Request? }

pub type Problem = danger(Danger) | disagreement(Request)

// `rules` are those that granted every event up to and including the one that caused the problem.
pub data Trouble { problem: Problem, rules: Rules }

pub type Railroad { pub readonly junction: Layout, yard: Yard }

pub fn State.rules(self) -> Rules {
  if @locks is none { :old_only } else if @relays is none { :new_only } else { :both }
}

// The state to go on from after a step. It forgets the arrivals that have left, and the order in
// which the others came, so that any amount of traffic leads to only so many states.
pub fn State.settled(take self, junction: Layout) -> State {
  claim result == meaning.settled(junction, old self)

  // No train is lost, made up or moved, and the layout's own keep their numbers.
  claim every place: Place {
    result.scene.trains.count_of(place) == (old self).scene.trains.count_of(place)
  }

  claim every train in 0..junction.trains.size {
    result.scene.place_of(train) == (old self).scene.place_of(train)
  }

  own = junction.trains.size
  if @scene.trains.size <= own { return self }
  @scene.trains = @scene.trains[..own] + safety.by_section(@scene.trains[own..])
  self
}

// The new rules haven't locked two routes that need the same track.
pub spec fn State.keeps_routes_apart(self, junction: Layout) -> Bool {
  if @locks is some(locks) { locks.is_safe(junction) }
}

pub spec fn Step.has(self, trouble: Trouble) -> Bool {
  trouble.rules == @after.rules() and match trouble.problem {
    :danger(danger) => @dangers.has(danger)
    :disagreement(request) => @disagreement == request
  }
}

pub fn Step.troubles(self) -> List<Trouble> {
  claim every trouble: Trouble { result.has(trouble) == @has(trouble) }
  claim result.is_empty() == (@dangers.is_empty() and @disagreement is none)

  rules = @after.rules()
  var found = @dangers.map(danger => Trouble { problem: :danger(danger), rules })
  if @disagreement is some(request) {
    found.push(Trouble { problem: :disagreement(request), rules })
  }

  found
}

pub fn Railroad.new(take junction: Layout) -> Railroad {
  claim result.junction == old junction
  claim any Yard.open(opened) returned _ { opened == result.junction }

  yard = Yard.open(junction)
  Railroad { junction, yard }
}

// At the start every switch is normal, and no route is set.
pub fn Railroad.start(self) -> State {
  claim result.keeps_routes_apart(@junction)
  claim every behavior: Behavior {
    if answers_as(behavior) { result == meaning.start(@junction, behavior) }
  }

  scene = Scene {
    trains: @junction.trains.map(train => some(train.start)),
    positions: List.filled(@junction.sections.size, Position.normal),
  }

  State { scene, relays: @yard.idle_relays(), locks: Locks(@junction) }
}

// Returns everything that a signaler or a driver could ask for in this scene.
pub fn all_events(junction: Layout, scene: Scene) -> List<Event> {
  claim meaning.are_events(junction, result)
  claim meaning.has_every_event(junction, scene, result)

  var events = List<Event>()
  for route in 0..junction.routes.size { events.push(:set(route)) }
  for train, place in scene.trains {
    if place is not none { events.push(:move(train)) }
  }

  for entry in 0..junction.entries.size { events.push(:enter(entry)) }
  for id, section in junction.sections {
    if section.is_switch() { events.push(:throw(id)) }
  }

  for route in 0..junction.routes.size { events.push(:cancel(route)) }
  prove every route in 0..junction.routes.size {
    events.has(:set(route)) and events.has(:cancel(route))
  }

  prove every entry in 0..junction.entries.size { events.has(:enter(entry)) }
  prove every train, place in scene.trains { place is none or events.has(:move(train)) }

  prove every id, section in junction.sections {
    if section.is_switch() { events.has(:throw(id)) }
  }

  events
}

// Tries each event by itself from the same state. An event that nobody grants gives none.
pub fn Railroad.play(self, state: State, events: [Event]) -> List<Step?> {
  proved require state.keeps_routes_apart(@junction)
  claim result.size == events.size
  claim every outcome in result {
    if outcome is some(step) {
      step.after.keeps_routes_apart(@junction) and spares_switches(@junction, state, step.after)
    }
  }

  claim every outcome in result {
    if outcome is some(step) { accounts_for_trains(@junction, state.scene, step) }
  }

  // Each step follows from the two sets of rules and from its event, and has just its troubles.
  claim every behavior: Behavior {
    if answers_as(behavior) {
      every at, event in events {
        meaning.is_outcome(@junction, behavior, state, event, result[at])
      }
    }
  }

  claim every at, step in result {
    if step is some(taken) {
      taken.dangers.is_empty()
        == safety.is_harmless(@junction, state.scene, taken.after.scene, events[at].mover())
    }
  }

  scene = state.scene
  occupied = scene.trains
    .filter_map(train => train?.section)
    .filter(id => @junction.sections[id].is_detected)
  destinations = scene.trains.map(train => @yard.advance(try train, scene.positions))
  requests = events.map(event => request_for(@junction, event, scene, destinations))
  var old_answers = if state.relays is some(relays) {
    @yard.decide(relays, occupied, requests)
  } else {
    List<Relays?>.filled(events.size, none)
  }

  panel = Panel { positions: scene.positions, occupied }
  prove occupied == meaning.detected(@junction, scene)
  prove every behavior: Behavior {
    if answers_as(behavior) { are_destinations(behavior, scene, destinations) }
  }

  spec given = old_answers
  var steps = List<Step?>()
  for at, event in events {
    invariant steps.size == at and old_answers.size == given.size
    invariant every outcome in steps {
      if outcome is some(step) {
        step.after.keeps_routes_apart(@junction) and spares_switches(@junction, state, step.after)
      }
    }

    invariant every outcome in steps {
      if outcome is some(step) { accounts_for_trains(@junction, state.scene, step) }
    }

    invariant every later in at..events.size { old_answers[later] == given[later] }
    invariant every behavior: Behavior {
      if answers_as(behavior) {
        every done in 0..at {
          meaning.is_outcome(@junction, behavior, state, events[done], steps[done])
        }
      }
    }

    answers = Answers {
      request: requests[at],
      relays: old_answers[at].take(),
      locks: state.locks?.decide(@junction, panel, requests[at]),
    }

    steps.push(carry_out(@junction, state, event, destinations, answers))
  }

  steps
}

// If the new rules granted a change, it moved no switch that they had locked or saw a train on.
pub spec fn spares_switches(junction: Layout, before: State, after: State) -> Bool {
  if after.locks is none { return true }
  locks = before.locks else return false
  every switch: SectionId {
    before.scene.positions.get(switch) == after.scene.positions.get(switch)
      or locks.is_free(junction, meaning.panel(junction, before.scene), switch)
  }
}

// A train appears only at an entry, and one that disappears other than by an exit is a danger.
pub spec fn accounts_for_trains(junction: Layout, before: Scene, step: Step) -> Bool {
  every train: TrainId {
    match (before.place_of(train), step.after.scene.place_of(train)) {
      (none, some(place)) => any entry in junction.entries { entry.place == place }
      (some(place), none) => faces_exit(junction, place) or not step.dangers.is_empty()
      else => true
    }
  }
}

spec fn faces_exit(junction: Layout, place: Place) -> Bool {
  section = junction.sections.get(place.section) else return false
  (if place.heading == :east { section.east } else { section.west }) is :exit
}

spec fn are_destinations(behavior: Behavior, scene: Scene, destinations: [Place?]) -> Bool {
  destinations.size == scene.trains.size and every id, train in scene.trains {
    if train is some(from) {
      behavior.moves.get((from, scene.positions)) == destinations[id]
    }
  }
}

fn request_for(junction: Layout, event: Event, scene: Scene, destinations: [Place?]) -> Request {
  match event {
    :set(route) => :set(route)
    :cancel(route) => :cancel(route)
    :throw(switch) => :throw(switch)
    :enter(entry) => :enter(junction.entries[entry].place.section)
    :move(train) => {
      from = scene.trains[train] else panic("only a train that's there can move")
      if destinations[train] is some(to) { :proceed(from, to.section) } else { :leave(from) }
    }
  }
}

// The old and the new rules' locks after a request, or none from a set that didn't grant it.
data Answers { request: Request, relays: Relays?, locks: Locks? }

fn carry_out(
  junction: Layout,
  before: State,
  event: Event,
  destinations: [Place?],
  take answers: Answers,
) -> Step? {
  spec old_grants = (old answers).relays is not none
  spec new_grants = (old answers).locks is not none
  claim (result is not none) == (old_grants or new_grants)
  claim if result is some(step) {
    (step.disagreement is not none) == (before.rules() == :both and old_grants != new_grants)
  }

  claim if result is some(step) { accounts_for_trains(junction, before.scene, step) }

  // A danger is reported whoever allowed it.
  claim if result is some(step) {
    step.dangers.is_empty()
      == safety.is_harmless(junction, before.scene, step.after.scene, event.mover())
  }

  Answers { request, relays, locks } = take answers
  if relays is none and locks is none { return none }
  after = State { scene: scene_after(junction, before.scene, event, destinations), relays, locks }
  Step {
    dangers: safety.dangers(junction, before.scene, after.scene, event.mover()),
    disagreement: if before.rules() == :both and after.rules() != :both { request } else { none },
    after,
  }
}

fn scene_after(junction: Layout, take scene: Scene, event: Event, destinations: [Place?]) -> Scene {
  require if event is :move(train) { scene.place_of(train) is not none }
  claim every behavior: Behavior {
    if are_destinations(behavior, old scene, destinations) {
      meaning.changed(junction, behavior, old scene, event) == result
    }
  }

  claim every switch: SectionId {
    result.positions.get(switch) == (old scene).positions.get(switch)
      or event == :throw(switch)
      or (event is :set(route) and any setting in junction.routes[route].settings {
        setting.switch == switch and setting.position != (old scene).positions.get(switch)
      })
  }

  match event {
    :set(route) => for setting in junction.routes[route].settings {
      scene.positions[setting.switch] = setting.position
    }
    :cancel(_) => {}
    :throw(switch) => scene.positions[switch] = scene.positions[switch].opposite()
    :enter(entry) => scene.trains.push(junction.entries[entry].place)
    :move(train) => scene.trains[train] = destinations[train]
  }

  scene
}

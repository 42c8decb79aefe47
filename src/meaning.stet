// What an event means, for claims to speak of. Nothing here is built into the program.
//
// It's written from README.md, and mustn't be merged with the code in railroad.stet that it checks.
// The new rules are as locking.stet specifies them, and it takes the old module as it finds it.
import ./coverage { Milestone }
import ./event { Event, Order, Request }
import ./layout { Layout, Place, Position, RouteId, SectionId, Setting, TrainId }
import ./locking { Locks, Panel }
import ./naming { Arrival, Listing, Name }
import ./old_module { Relays, Yard }
import ./railroad { State, Step, Trouble }
import ./safety { Scene }

// One way that the old module could behave, as a table of its answers. It may be right or wrong.
pub spec data Behavior {
  idle: Relays,
  moves: SpecMap<(Place, List<Position>), Place>,               // Taking a train off has no entry.
  grants: SpecMap<(Relays, List<SectionId>, Request), Relays>,  // A refusal has no entry.
} where idle.size <= Size.max_items()

// Every answer so far is the table's. Some table always fits, unless the old module has given two
// different answers to one question.
pub spec fn answers_as(behavior: Behavior) -> Bool {
  (every Yard.idle_relays(_) returned relays { relays == behavior.idle })
    and (every Yard.advance(_, train, positions) returned to {
      behavior.moves.get((train, positions)) == to
    })
    and every Yard.decide(_, relays, occupied, requests) returned answers {
      answers.size == requests.size and every at, request in requests {
        answers[at] == behavior.grants.get((relays, occupied, request))
      }
    }
}

// Every train is where the layout puts it, every switch is normal, and no route is set.
pub spec fn start(junction: Layout, behavior: Behavior) -> State {
  trains = junction.trains.map(train => some(train.start))
  scene = Scene { trains, positions: junction.sections.map(_ => Position.normal) }
  State { scene, relays: behavior.idle, locks: Locks(junction) }
}

// What the rules are asked.
pub spec fn asked(junction: Layout, behavior: Behavior, scene: Scene, event: Event) -> Request? {
  match event {
    :set(route) => :set(route)
    :cancel(route) => :cancel(route)
    :throw(switch) => :throw(switch)
    :enter(entry) => :enter((try junction.entries.get(entry)).place.section)
    :move(train) => {
      from = try scene.place_of(train)
      to = behavior.moves.get((from, scene.positions)) else return :leave(from)
      :proceed(from, to.section)
    }
  }
}

// The sections in which the rules see a train.
pub spec fn detected(junction: Layout, scene: Scene) -> [SectionId] {
  scene.trains
    .filter_map(train => train?.section)
    .filter(id => junction.sections.get(id) is some(section) and section.is_detected)
}

pub spec fn panel(junction: Layout, scene: Scene) -> Panel {
  Panel { positions: scene.positions, occupied: detected(junction, scene) }
}

pub spec fn with_settings(positions: [Position], settings: [Setting]) -> [Position] {
  claim result.size == positions.size
  claim every id, position in result {
    position == positions[id]
      or any setting in settings { setting.switch == id and setting.position == position }
  }

  last = settings.last() else return positions
  earlier = with_settings(positions, settings[..settings.size - 1])
  if last.switch < earlier.size {
    earlier.with_item_at(last.switch, last.position)
  } else {
    earlier
  }
}

// Where the trains and the switches are after an event that's granted.
pub spec fn changed(junction: Layout, behavior: Behavior, scene: Scene, event: Event) -> Scene? {
  match event {
    :set(id) => {
      route = try junction.routes.get(id)
      Scene { ..scene, positions: with_settings(scene.positions, route.settings) }
    }
    :cancel(_) => scene
    :throw(switch) => {
      other: Position = if (try scene.positions.get(switch)) == :normal {
        :reverse
      } else {
        :normal
      }

      Scene { ..scene, positions: scene.positions.with_item_at(switch, other) }
    }
    :enter(entry) => {
      if scene.trains.size >= Size.max_items() { return none }  // No list is longer than this.
      Scene { ..scene, trains: scene.trains + [some((try junction.entries.get(entry)).place)] }
    }
    :move(train) => {
      to = behavior.moves.get((try scene.place_of(train), scene.positions))
      Scene { ..scene, trains: scene.trains.with_item_at(train, to) }
    }
  }
}

// The old rules' locks after a request, or none if they refuse it or aren't in charge.
pub spec fn old_answer(
  junction: Layout,
  behavior: Behavior,
  state: State,
  request: Request,
) -> Relays? {
  behavior.grants.get((try state.relays, detected(junction, state.scene), request))
}

// The same, from the new rules.
pub spec fn new_answer(junction: Layout, state: State, request: Request) -> Locks? {
  (try state.locks).answer(junction, panel(junction, state.scene), request)
}

// An event happens if either set of rules grants it, and only those that do stay in charge.
pub spec fn state_after(
  junction: Layout,
  behavior: Behavior,
  state: State,
  event: Event,
) -> State? {
  request = try asked(junction, behavior, state.scene, event)
  relays = old_answer(junction, behavior, state, request)
  locks = new_answer(junction, state, request)
  if relays is none and locks is none { return none }
  State { scene: try changed(junction, behavior, state.scene, event), relays, locks }
}

pub spec fn moved_train(event: Event) -> TrainId? {
  if event is :move(train) { train } else { none }
}

// True if the event happens in this state, and has this trouble.
pub spec fn has_trouble(
  junction: Layout,
  behavior: Behavior,
  state: State,
  event: Event,
  trouble: Trouble,
) -> Bool {
  after = state_after(junction, behavior, state, event) else return false
  (old_grants, new_grants) = (after.relays is not none, after.locks is not none)
  old_grants == (trouble.rules != :new_only)
    and new_grants == (trouble.rules != :old_only)
    and match trouble.problem {
      :danger(danger) =>
        safety.is_danger(junction, state.scene, after.scene, moved_train(event), danger)
      :disagreement(request) => state.relays is not none
        and state.locks is not none
        and old_grants != new_grants
        and request == asked(junction, behavior, state.scene, event)
    }
}

// True if `outcome` tells just what the event does in this state.
pub spec fn is_outcome(
  junction: Layout,
  behavior: Behavior,
  state: State,
  event: Event,
  outcome: Step?,
) -> Bool {
  step = outcome else return state_after(junction, behavior, state, event) is none
  state_after(junction, behavior, state, event) == step.after
    and step.dangers.is_empty()
      == safety.is_harmless(junction, state.scene, step.after.scene, moved_train(event))
    and every trouble: Trouble {
      step.has(trouble) == has_trouble(junction, behavior, state, event, trouble)
    }
}

// True if a signaler or a driver could ask for this. A move is refused if its train isn't there.
pub spec fn is_event(junction: Layout, event: Event) -> Bool {
  match event {
    :set(route) | :cancel(route) => route < junction.routes.size
    :enter(entry) => entry < junction.entries.size
    :move(_) => true
    :throw(id) => junction.sections.get(id) is some(section)
      and (section.west is :fork(_, _) or section.east is :fork(_, _))
  }
}

pub spec fn are_events(junction: Layout, events: [Event]) -> Bool {
  every event in events { is_event(junction, event) }
}

// These events leave out nothing but the moves of trains that aren't there.
pub spec fn has_every_event(junction: Layout, scene: Scene, events: [Event]) -> Bool {
  every event: Event {
    if is_event(junction, event) {
      events.has(event) or (event is :move(train) and scene.place_of(train) is none)
    }
  }
}

// An arrival is only its section and facing, so those that are there are listed by section.
pub spec fn settled(junction: Layout, state: State) -> State {
  trains = state.scene.trains
  own = junction.trains.size
  if trains.size <= own { return state }
  State {
    ..state,
    scene: Scene { ..state.scene, trains: trains[..own] + safety.by_section(trains[own..]) },
  }
}

// Nothing follows an event that's refused or has a danger.
pub spec fn next_state(junction: Layout, behavior: Behavior, state: State, event: Event) -> State? {
  after = try state_after(junction, behavior, state, event)
  if safety.is_harmless(junction, state.scene, after.scene, moved_train(event)) {
    settled(junction, after)
  } else {
    none
  }
}

// The state that these events lead to from the start.
pub spec fn reached(junction: Layout, behavior: Behavior, events: [Event]) -> State? {
  last = events.last() else return start(junction, behavior)
  next_state(junction, behavior, try reached(junction, behavior, events[..events.size - 1]), last)
}

// True if these events can all happen from the start, and the last of them has this trouble.
pub spec fn causes(
  junction: Layout,
  behavior: Behavior,
  events: [Event],
  trouble: Trouble,
) -> Bool {
  last = events.last() else return false
  state = reached(junction, behavior, events[..events.size - 1]) else return false
  are_events(junction, events) and has_trouble(junction, behavior, state, last, trouble)
}

// The events that some orders stand for, and where they leave each arrival.
pub spec data Reading { events: List<Event>, places: SpecMap<Arrival, Place> }

// An entry's first train has the first name on its list, and after the last the list begins again.
pub spec fn is_listed_as(junction: Layout, arrival: Arrival, listing: Listing) -> Bool {
  names = junction.entries.get(listing.entry)?.timetable else return false
  arrival.entry == listing.entry
    and names.size > 0
    and (arrival.number - 1).floor_mod(names.size) == listing.position
}

// A listed name means the last to come, of the trains that have it and haven't left.
pub spec fn arrival_meant(junction: Layout, earlier: Reading, name: Name) -> Arrival? {
  if name is :arrival(it) { return it }
  :listed(listing) = name else return none
  last_listed(junction, earlier.places.keys(), listing)
}

pub spec fn last_listed(junction: Layout, arrivals: [Arrival], listing: Listing) -> Arrival? {
  claim if result is some(it) { arrivals.has(it) and is_listed_as(junction, it, listing) }
  claim every other in arrivals {
    if is_listed_as(junction, other, listing) { result is some(it) and other.number <= it.number }
  }

  last = arrivals.last() else return none
  rival = last_listed(junction, arrivals[..arrivals.size - 1], listing)
  if not is_listed_as(junction, last, listing) { return rival }
  if rival is some(it) and it.number > last.number { it } else { last }
}

pub spec fn event_for(junction: Layout, earlier: Reading, scene: Scene, order: Order) -> Event? {
  match order {
    :set(route) => :set(route)
    :cancel(route) => :cancel(route)
    :throw(switch) => :throw(switch)
    :enter(entry) => :enter(entry)
    :move(:own(train)) => if scene.place_of(train) is not none { :move(train) } else { none }
    :move(name) => {
      place = try earlier.places.get(try arrival_meant(junction, earlier, name))
      :move(try Size.of(try scene.trains.find_where(train => train == place)))
    }
  }
}

// The train that's numbered N is the Nth to come by its entry, and keeps its name as it moves.
// This is none if an order names a train that isn't there, or follows a refusal or a danger.
pub spec fn reading(junction: Layout, behavior: Behavior, orders: [Order]) -> Reading? {
  claim if result is some(it) { it.events.size == orders.size }
  claim if result is some(it) and are_orders(junction, orders) { are_events(junction, it.events) }

  last = orders.last() else return Reading { events: [], places: SpecMap() }
  earlier = try reading(junction, behavior, orders[..orders.size - 1])
  scene = (try reached(junction, behavior, earlier.events)).scene
  events = earlier.events + [try event_for(junction, earlier, scene, last)]
  places = match last {
    :enter(entry) => earlier.places.with_entry(
      Arrival { entry, number: try Size.of(orders.count_of(last)) },
      (try junction.entries.get(entry)).place,
    )
    :move(name) if arrival_meant(junction, earlier, name) is some(mover) => {
      to = behavior.moves.get((try earlier.places.get(mover), scene.positions))
      if to is some(place) {
        earlier.places.with_entry(mover, place)
      } else {
        earlier.places.without(mover)
      }
    }
    else => earlier.places
  }

  Reading { events, places }
}

pub spec fn are_orders(junction: Layout, orders: [Order]) -> Bool {
  every order in orders {
    match order {
      :set(route) | :cancel(route) => is_event(junction, :set(route))
      :throw(switch) => is_event(junction, :throw(switch))
      :enter(entry) => is_event(junction, :enter(entry))
      :move(_) => true
    }
  }
}

// True if these orders stand for events that cause this trouble.
pub spec fn orders_cause(
  junction: Layout,
  behavior: Behavior,
  orders: [Order],
  trouble: Trouble,
) -> Bool {
  reading(junction, behavior, orders) is some(it) and causes(junction, behavior, it.events, trouble)
}

// True if a change from `before` to `after` by this event brings the route to this milestone.
pub spec fn is_milestone(
  junction: Layout,
  before: State,
  event: Event,
  after: State,
  route: RouteId,
  milestone: Milestone,
) -> Bool {
  if milestone == :set { return event == :set(route) }
  :move(train) = event else return false
  signal = junction.routes.get(route)?.signal else return false
  stage_before = before.locks?.stages.get(route) else return false
  stage_after = after.locks?.stages.get(route) else return false
  stage_before != :idle
    and if milestone == :signal_passed {
      before.scene.place_of(train) == signal
    } else {
      stage_after == :idle
    }
}

// True if the event happens in this state, and brings the route to this milestone.
pub spec fn has_milestone(
  junction: Layout,
  behavior: Behavior,
  state: State,
  event: Event,
  route: RouteId,
  milestone: Milestone,
) -> Bool {
  is_event(junction, event)
    and state_after(junction, behavior, state, event) is some(after)
    and is_milestone(junction, state, event, after, route, milestone)
}

// True if some sequence of events from the start brings the route to this milestone.
pub spec fn can_meet(
  junction: Layout,
  behavior: Behavior,
  route: RouteId,
  milestone: Milestone,
) -> Bool {
  any events: List<Event> {
    are_events(junction, events)
      and reached(junction, behavior, events) is some(state)
      and any event: Event {
        has_milestone(junction, behavior, state, event, route, milestone)
      }
  }
}

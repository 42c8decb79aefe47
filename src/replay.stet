// Reads sequences of events, and plays each from the start.
import ./event { Event, Order }
import ./layout { EntryId, Layout }
import ./lines { Line, Mistake }
import ./meaning { answers_as, are_orders, Behavior, orders_cause }
import ./naming { Arrival, Listing }
import ./railroad { Railroad, State, Step, Trouble }
import ./roster { Roster }
import ./safety { Scene }

// One order as it was played.
pub data Turn {
  order: Order,
  event: Event?,  // It has none if its train isn't there.
  before: Scene,
  step: Step?,     // It has none if it was refused.
  roster: Roster,  // This is as the turn left it.
}

pub fn Turn.troubles(self) -> List<Trouble> { @step?.troubles() else [] }

// This decides both how a sequence's report ends, and the exit code.
pub fn had_trouble(turns: [Turn]) -> Bool { turns.any(turn => not turn.troubles().is_empty()) }

// True if there's a turn for each of the orders, none was refused, and the last has this trouble.
pub spec fn ends_in(turns: [Turn], orders: [Order], trouble: Trouble) -> Bool {
  turns.size == orders.size
    and (every at, turn in turns { turn.order == orders[at] and turn.step is not none })
    and turns.last() is some(last)
    and last.step is some(step)
    and step.has(trouble)
}

// Stops after a danger, since nobody can say where the trains are after that.
pub fn play(railroad: Railroad, orders: [Order]) -> List<Turn> {
  claim result.size <= orders.size and every at, turn in result { turn.order == orders[at] }

  // A replay ends in a trouble exactly when its orders cause that trouble.
  claim every behavior: Behavior {
    if answers_as(behavior) and are_orders(railroad.junction, orders) {
      every trouble: Trouble {
        ends_in(result, orders, trouble)
          == orders_cause(railroad.junction, behavior, orders, trouble)
      }
    }
  }

  var state = railroad.start(), names = Roster(), turns = List<Turn>()
  for at, order in orders {
    invariant state.keeps_routes_apart(railroad.junction)
    invariant turns.size == at and every done, turn in turns { turn.order == orders[done] }
    invariant every behavior: Behavior {
      if answers_as(behavior) {
        if turns.all(turn => turn.step is not none) {
          has_come_to(railroad.junction, behavior, orders[..at], state, names)
        } else {
          is_dead_end(railroad.junction, behavior, orders[..at])
        }
      }
    }

    invariant every behavior: Behavior {
      if answers_as(behavior) and are_orders(railroad.junction, orders) {
        every trouble: Trouble {
          ends_in(turns, orders[..at], trouble)
            == orders_cause(railroad.junction, behavior, orders[..at], trouble)
        }
      }
    }

    event = names.event_for(railroad.junction, state.scene, order)
    outcome = if event is some(it) { railroad.play(state, [it])[0] } else { none }
    if outcome is some(step) {
      to = if event is some(:move(train)) { step.after.scene.trains[train] } else { none }
      names.note(railroad.junction, order, to)
    }

    turns.push(Turn { order, event, before: state.scene, step: outcome, roster: names })
    step = outcome else continue
    if not step.dangers.is_empty() {
      prove every behavior: Behavior {
        if answers_as(behavior) {
          at + 1 == orders.size or meaning.reading(railroad.junction, behavior, orders) is none
        }
      } by {
        nothing_follows(railroad.junction, behavior, orders, at + 1)
      }

      break
    }

    state = step.after.settled(railroad.junction)
  }

  turns
}

// These orders lead to this state, and the roster has just the names that they give.
spec fn has_come_to(
  junction: Layout,
  behavior: Behavior,
  orders: [Order],
  state: State,
  names: Roster,
) -> Bool {
  meaning.reading(junction, behavior, orders) is some(it)
    and meaning.reached(junction, behavior, it.events) == state
    and (every arrival: Arrival { names.places.get(arrival) == it.places.get(arrival) })
    and every entry: EntryId { names.count_at(entry) == orders.count_of(:enter(entry)) }
}

spec fn is_dead_end(junction: Layout, behavior: Behavior, orders: [Order]) -> Bool {
  if meaning.reading(junction, behavior, orders) is some(it) {
    meaning.reached(junction, behavior, it.events) is none
  }
}

proof fn nothing_follows(junction: Layout, behavior: Behavior, orders: [Order], played: Int) {
  require 0 <= played <= orders.size, is_dead_end(junction, behavior, orders[..played])
  claim played == orders.size or meaning.reading(junction, behavior, orders) is none

  if played < orders.size {
    nothing_follows(junction, behavior, orders[..orders.size - 1], played)
  }
}

// Writes an order as `parse` reads it.
pub fn spell(junction: Layout, order: Order) -> Text {
  match order {
    :set(route) => "set {junction.routes[route].name}"
    :cancel(route) => "cancel {junction.routes[route].name}"
    :throw(switch) => "throw {junction.sections[switch].name}"
    :enter(entry) => "enter {junction.entries[entry].name}"
    :move(name) => "move {name.spell(junction)}"
  }
}

// Returns every order but the moves of arrivals by number, of which there's no end.
fn fixed_orders(junction: Layout) -> List<Order> {
  var orders = List<Order>()
  for route in 0..junction.routes.size { orders.append([:set(route), :cancel(route)]) }
  for id, section in junction.sections {
    if section.is_switch() { orders.push(:throw(id)) }
  }

  for train in 0..junction.trains.size { orders.push(:move(:own(train))) }
  for entry, it in junction.entries {
    orders.push(:enter(entry))
    for position in 0..it.timetable.size {
      orders.push(:move(:listed(Listing { entry, position })))
    }
  }

  orders
}

// Reads an order from each line. It may follow a number such as "3.", as it does in a report, and
// then each "1." begins another sequence.
pub fn parse(junction: Layout, text: Str) -> List<List<Order>> {
  // A replay of nothing would end as one with no trouble does.
  claim if succeeds {
    result.size > 0 and every orders in result { orders.size > 0 }
  }

  known = Map.of(fixed_orders(junction), order => (spell(junction, order), order))
  var sequences = List<List<Order>>(), orders = List<Order>()
  for line in lines.split(text) {
    number = event_number(line)
    if number == 1 and not orders.is_empty() { sequences.push(replace(edit orders, [])) }
    words = line.words[Int(number is not none)..].join(" ")
    order = known.get(words) else arrival_move(junction, words)
    orders.push(
      order else fail line.mistake("expected {forms(junction)} from this layout, not {words}")
    )
  }

  if orders.is_empty() {
    fail Mistake { line: none, message: "there are no events to replay" }
  }

  sequences.push(orders)
  sequences
}

fn arrival_move(junction: Layout, words: Str) -> Order? {
  :move(try naming.read_arrival(junction, try words.strip_prefix("move ")))
}

fn forms(junction: Layout) -> Text {
  enter = if junction.entries.is_empty() { "" } else { ", enter ENTRY" }
  "set ROUTE, cancel ROUTE, throw SWITCH{enter} or move TRAIN"
}

fn event_number(line: Line) -> u64? {
  if line.words.size > 1 { line.words[0].strip_suffix(".")?.to_u64() } else { none }
}

// Reads sequences of events, and plays each from the start.
import ./layout { Layout }
import ./lines { Line }
import ./meaning { answers_as, are_events, Behavior, causes }
import ./railroad { Event, Railroad, Step, Trouble }
import ./safety { Scene }

// One event as it was played. It has no step if it was refused.
pub data Turn { event: Event, before: Scene, step: Step? }

pub fn Turn.troubles(self) -> List<Trouble> { @step?.troubles() else [] }

// True if there's a turn for each of the events, none was refused, and the last has this trouble.
pub spec fn ends_in(turns: [Turn], events: [Event], trouble: Trouble) -> Bool {
  turns.size == events.size
    and (every at, turn in turns { turn.event == events[at] and turn.step is not none })
    and turns.last() is some(last)
    and last.step is some(step)
    and step.has(trouble)
}

// Stops after a danger, since nobody can say where the trains are after that.
pub fn play(railroad: Railroad, events: [Event]) -> List<Turn> {
  claim result.size <= events.size and every at, turn in result { turn.event == events[at] }

  // A replay ends in a trouble exactly when its events cause that trouble.
  claim every behavior: Behavior {
    if answers_as(behavior) and are_events(railroad.junction, events) {
      every trouble: Trouble {
        ends_in(result, events, trouble) == causes(railroad.junction, behavior, events, trouble)
      }
    }
  }

  var state = railroad.start(), turns = List<Turn>()
  for at, event in events {
    invariant state.keeps_routes_apart(railroad.junction)
    invariant turns.size == at and every done, turn in turns { turn.event == events[done] }
    invariant every behavior: Behavior {
      if answers_as(behavior) {
        meaning.reached(railroad.junction, behavior, events[..at])
          == if turns.all(turn => turn.step is not none) { some(state) } else { none }
      }
    }

    invariant every behavior: Behavior {
      if answers_as(behavior) and are_events(railroad.junction, events) {
        every trouble: Trouble {
          ends_in(turns, events[..at], trouble)
            == causes(railroad.junction, behavior, events[..at], trouble)
        }
      }
    }

    has_left = event is :move(train) and state.scene.place_of(train) is none
    outcome = if has_left { none } else { railroad.play(state, [event])[0] }
    turns.push(Turn { event, before: state.scene, step: outcome })
    step = outcome else continue
    if not step.dangers.is_empty() {
      prove every behavior: Behavior {
        if answers_as(behavior) {
          every later in at + 1..events.size + 1 {
            meaning.reached(railroad.junction, behavior, events[..later]) is none
          }
        }
      }

      break
    }

    state = step.after
  }

  turns
}

// Writes an event as `parse` reads it.
pub fn spell(junction: Layout, event: Event) -> Text {
  match event {
    :set(route) => "set {junction.routes[route].name}"
    :cancel(route) => "cancel {junction.routes[route].name}"
    :throw(switch) => "throw {junction.sections[switch].name}"
    :move(train) => "move {junction.trains[train].name}"
  }
}

// Reads an event from each line. It may follow a number such as "3.", as it does in a report, and
// then each "1." begins another sequence. There's always a sequence, though it may be empty.
pub fn parse(junction: Layout, text: Str) -> List<List<Event>> {
  start = Scene { trains: junction.trains.map(train => some(train.start)), positions: [] }
  known = Map.of(railroad.all_events(junction, start), event => (spell(junction, event), event))
  var sequences = List<List<Event>>(), events = List<Event>()
  for line in lines.split(text) {
    number = event_number(line)
    if number == 1 and not events.is_empty() { sequences.push(replace(edit events, [])) }
    words = line.words[Int(number is not none)..].join(" ")
    event = known.get(words) else fail line.mistake(
      "expected set ROUTE, cancel ROUTE, throw SWITCH or move TRAIN from this layout, not {words}"
    )
    events.push(event)
  }

  sequences.push(events)
  sequences
}

fn event_number(line: Line) -> u64? {
  if line.words.size > 1 { line.words[0].strip_suffix(".")?.to_u64() } else { none }
}

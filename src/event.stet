// One thing that happens takes three forms on its way from a line of text to the rules. They differ
// only in how they speak of a train.
//
// 1. An Order is what a line says, as in `move Up-2`. It gives the train's name. `replay.parse`
//    reads it, and `replay.spell` writes it.
// 2. An Event is what a search tries and a Railroad plays. It gives the train's position in one
//    Scene's list, since a state has no names. `Roster.event_for` makes it from an Order, and
//    `Roster.order_for` goes back again, to show a sequence that the search has found.
// 3. A Request is what both sets of rules are asked. They know only track, so it gives the place
//    that the train is at and the section that the old module sends it to, or the section that it
//    would arrive in. `request_for` in railroad.stet makes it from an Event.
import ./layout { EntryId, Place, RouteId, SectionId, TrainId }
import ./naming { Name }

pub type Order = set(RouteId) | cancel(RouteId) | throw(SectionId) | enter(EntryId) | move(Name)

pub type Event = set(RouteId) | cancel(RouteId) | throw(SectionId) | enter(EntryId) | move(TrainId)

// A set of locking rules either grants this or refuses it.
pub type Request =
  | set(RouteId)
  | cancel(RouteId)
  | throw(SectionId)                     // Move one switch to its other position.
  | proceed(from: Place, to: SectionId)  // A train wants to move, and a signal may hold it.
  | leave(Place)                         // The same, for a move that takes it off the layout.
  | enter(SectionId)                     // A train wants to arrive in this section.

pub fn Event.mover(self) -> TrainId? {
  if self is :move(train) { train } else { none }
}

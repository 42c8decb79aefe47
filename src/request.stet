import ./layout { Place, RouteId, SectionId }

// What a set of locking rules is asked, and either grants or refuses.
pub type Request =
  | set(RouteId)
  | cancel(RouteId)
  | throw(SectionId)                     // Move one switch to its other position.
  | proceed(from: Place, to: SectionId)  // A train wants to move, and a signal may hold it.
  | leave(Place)                         // The same, for a move that takes it off the layout.
  | enter(SectionId)                     // A train wants to arrive in this section.

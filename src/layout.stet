// A junction as it's drawn: its track, its signals and routes, and where its trains start and
// enter. Track runs from west to east. Everything is numbered by its place in the Layout's lists.

pub type SectionId = Size
pub type RouteId = Size
pub type EntryId = Size
pub type TrainId = Size  // In a Scene, arrivals are numbered on from the layout's own trains.

pub type Heading = east | west
pub type Position = normal | reverse

// What lies beyond one end of a section. A section with a fork is a switch. An entry's end
// is `one_way`, unless it's an exit as well.
pub type End =
  | buffer
  | exit
  | one_way
  | joint(SectionId)
  | fork(normal: SectionId, reverse: SectionId)

// A train in a section that isn't detected is hidden from both sets of rules.
pub data Section { name: Text, west: End = :buffer, east: End = :buffer, is_detected: Bool = true }

pub data Place { section: SectionId, heading: Heading }
pub data Train { name: Text, start: Place }

// `place` is where a train stands once it has arrived. `timetable` has the names after `as`.
pub data Entry { name: Text, place: Place, timetable: List<Text> = [] }

// A signal holds a train at its place until one of its routes is set.
pub data Signal { name: Text, place: Place }

pub data Setting { switch: SectionId, position: Position }

// A route is whatever the engineers wrote, which may not match the track.
pub data Route {
  name: Text,
  signal: Place,
  sections: List<SectionId>,
  settings: List<Setting> = [],
  conflicts: List<RouteId> = [],  // Only the old rules read these.
}

pub data Layout {
  sections: List<Section> = [],
  crossings: List<(SectionId, SectionId)> = [],
  signals: List<Signal> = [],
  routes: List<Route> = [],
  trains: List<Train> = [],
  entries: List<Entry> = [],
}

pub fn Heading.opposite(self) -> Heading {
  if self == :east { :west } else { :east }
}

pub fn Position.opposite(self) -> Position {
  if self == :normal { :reverse } else { :normal }
}

pub fn Section.end(self, heading: Heading) -> edit End {
  if heading == :east { @east } else { @west }
}

pub fn Section.is_switch(self) -> Bool { @west is :fork(_, _) or @east is :fork(_, _) }

pub fn Layout.end_ahead(self, place: Place) -> End { @sections[place.section].end(place.heading) }

// Returns the section that the rails lead to from a place, or none where the drawing ends.
// `positions` has an entry for every section, though only those of switches matter.
pub fn Layout.ahead(self, place: Place, positions: [Position]) -> SectionId? {
  match @end_ahead(place) {
    :buffer | :exit | :one_way => none
    :joint(next) => next
    :fork(normal, other) => if positions[place.section] == :normal { normal } else { other }
  }
}

// Returns true if there's no room for a train in both sections at once.
pub fn Layout.fouls(self, a: SectionId, b: SectionId) -> Bool {
  claim result == (a == b or any pair in @crossings { pair == (a, b) or pair == (b, a) })

  a == b or @crossings.has((a, b)) or @crossings.has((b, a))
}

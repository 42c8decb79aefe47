// A junction as it's drawn: its track, its signals and routes, and where its trains start and
// enter. Track runs from west to east. Everything is numbered by its place in the Layout's lists.

pub type SectionId = Size
pub type RouteId = Size
pub type EntryId = Size
pub type TrainId = Size  // In a Scene, arrivals are numbered on from the layout's own trains.

pub type Heading = east | west
pub type Position = normal | reverse

// What lies beyond one end of a section. A section with a fork is a switch. An entry's end
// is `one_way`, unless it's an exit as well.
pub type End =
  | buffer
  | exit
  | one_way
  | joint(SectionId)
  | fork(normal: SectionId, reverse: SectionId)

// A train in a section that isn't detected is hidden from both sets of rules.
pub data Section { name: Text, west: End = :buffer, east: End = :buffer, is_detected: Bool = true }

pub data Place { section: SectionId, heading: Heading }
pub data Train { name: Text, start: Place }

// `place` is where a train stands once it has arrived. `timetable` has the names after `as`.
pub data Entry { name: Text, place: Place, timetable: List<Text> = [] }

// A signal holds a train at its place until one of its routes is set.
pub data Signal { name: Text, place: Place }

pub data Setting { switch: SectionId, position: Position }

// A route is whatever the engineers wrote, which may not match the track.
pub data Route {
  name: Text,
  signal: Place,
  sections: List<SectionId>,
  settings: List<Setting> = [],
  conflicts: List<RouteId> = [],  // Only the old rules read these.
}

// A switch that a route lists among its sections and doesn't set. No rules hold it for that route.
pub data Unlocked { route: RouteId, switch: SectionId }

pub data Layout {
  sections: List<Section> = [],
  crossings: List<(SectionId, SectionId)> = [],
  signals: List<Signal> = [],
  routes: List<Route> = [],
  trains: List<Train> = [],
  entries: List<Entry> = [],
}

pub fn Heading.opposite(self) -> Heading {
  if self == :east { :west } else { :east }
}

pub fn Position.opposite(self) -> Position {
  if self == :normal { :reverse } else { :normal }
}

pub fn Section.end(self, heading: Heading) -> edit End {
  if heading == :east { @east } else { @west }
}

pub fn Section.is_switch(self) -> Bool { @west is :fork(_, _) or @east is :fork(_, _) }

pub fn Layout.end_ahead(self, place: Place) -> End { @sections[place.section].end(place.heading) }

// Returns the section that the rails lead to from a place, or none where the drawing ends.
// `positions` has an entry for every section, though only those of switches matter.
pub fn Layout.ahead(self, place: Place, positions: [Position]) -> SectionId? {
  match @end_ahead(place) {
    :buffer | :exit | :one_way => none
    :joint(next) => next
    :fork(normal, other) => if positions[place.section] == :normal { normal } else { other }
  }
}

// Returns true if there's no room for a train in both sections at once.
pub fn Layout.fouls(self, a: SectionId, b: SectionId) -> Bool {
  claim result == (a == b or any pair in @crossings { pair == (a, b) or pair == (b, a) })

  a == b or @crossings.has((a, b)) or @crossings.has((b, a))
}

// These are in the order of the routes, and then of each route's sections.
pub fn Layout.unlocked_switches(self) -> List<Unlocked> {
  claim every it: Unlocked { result.has(it) == @is_unlocked(it) }

  var found = List<Unlocked>()
  for id, route in @routes {
    for at, section in route.sections {
      invariant every it: Unlocked {
        found.has(it)
          == (@is_unlocked(it)
            and (it.route < id or (it.route == id and route.sections[..at].has(it.switch))))
      }

      if @sections[section].is_switch() and not route.settings.any(it => it.switch == section) {
        found.push(Unlocked { route: id, switch: section })
      }
    }
  }

  found
}

pub spec fn Layout.is_unlocked(self, it: Unlocked) -> Bool {
  @routes.get(it.route) is some(route)
    and route.sections.has(it.switch)
    and @sections.get(it.switch) is some(section)
    and (section.west is :fork(_, _) or section.east is :fork(_, _))
    and every setting in route.settings { setting.switch != it.switch }
}

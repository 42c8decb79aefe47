// Finds the dangers in one change to the railroad. It sees only the real trains and switches, and
// knows nothing of routes or verdicts, so no set of rules can excuse a danger.
import ./layout { Layout, Place, Position, SectionId, TrainId }

// Where each train is, and how each section's switch lies. A section with none counts as normal.
// The layout's own trains come first, and then arrivals. A train that has left is none.
pub data Scene { trains: List<Place?>, positions: List<Position> }

pub type Danger =
  | off_track(from: Place, to: Place?)  // `to` is none if the train was taken off the layout.
  | against_traffic(Place)              // A train left by a one-way line.
  | switch_under_train(SectionId)
  | collision(SectionId, SectionId)  // The sections differ at a crossing, and the lower is first.

// Returns none if there's no such train on the layout.
pub fn Scene.place_of(self, train: TrainId) -> Place? { try @trains.get(train) }

// Leaves out the trains that have left, and lists the rest by section. meaning.stet uses this too,
// so it has claims of its own.
pub fn by_section(trains: [Place?]) -> List<Place?> {
  claim result.size <= trains.size and not result.has(none)
  claim every place: Place { result.count_of(place) == trains.count_of(place) }

  trains.filter_map(train => train).sorted_by(place => place.section).map(place => some(place))
}

// Returns true if one move can take a train between these places. It turns round at a buffer,
// leaves at an open end, and otherwise needs the rails at both sides of the joint to lie its way.
pub fn follows_track(junction: Layout, positions: [Position], from: Place, to: Place?) -> Bool {
  claim result == is_on_rails(junction, positions, from, to)

  if junction.end_ahead(from) is :exit | :one_way { return to is none }
  next = junction.ahead(from, positions)
    else return to == Place { ..from, heading: from.heading.opposite() }

  to == Place { ..from, section: next }
    and junction.ahead(Place { section: next, heading: from.heading.opposite() }, positions)
      == from.section
}

pub spec fn is_on_rails(junction: Layout, positions: [Position], from: Place, to: Place?) -> Bool {
  here = junction.sections.get(from.section) else return false
  way_out = if from.heading == :east { here.east } else { here.west }
  next = to else return way_out is :exit | :one_way
  there = junction.sections.get(next.section) else return false
  way_in = if from.heading == :east { there.west } else { there.east }
  if way_out is :buffer {
    return next.section == from.section and next.heading != from.heading
  }

  next.heading == from.heading
    and leads_to(way_out, positions.get(from.section), next.section)
    and leads_to(way_in, positions.get(next.section), from.section)
}

pub spec fn leads_to(end: layout.End, position: Position?, section: SectionId) -> Bool {
  match end {
    :buffer | :exit | :one_way => false
    :joint(next) => next == section
    :fork(normal, other) => section == if position == Position.normal { normal } else { other }
  }
}

// `mover` is the train that was told to move, if there is one.
pub fn dangers(junction: Layout, before: Scene, after: Scene, mover: TrainId?) -> List<Danger> {
  claim result.is_empty() == is_harmless(junction, before, after, mover)
  claim every danger: Danger {
    result.has(danger) == is_danger(junction, before, after, mover, danger)
  }

  wrong_move(junction, before, after, mover)
    + switches_under_trains(before, after)
    + collisions(junction, after)
}

// True if this very danger happens in the change from `before` to `after`.
pub spec fn is_danger(
  junction: Layout,
  before: Scene,
  after: Scene,
  mover: TrainId?,
  danger: Danger,
) -> Bool {
  match danger {
    :off_track(from, to) => is_move(before, after, mover, from, to)
      and not is_on_rails(junction, before.positions, from, to)
    :against_traffic(from) =>
      is_move(before, after, mover, from, none) and faces_one_way_line(junction, from)
    :switch_under_train(id) => moves_under_train(before, after, id)
    :collision(a, b) => trains_collide(junction, after, a, b)
  }
}

pub spec fn is_move(before: Scene, after: Scene, mover: TrainId?, from: Place, to: Place?) -> Bool {
  mover is some(train) and before.place_of(train) == from and after.place_of(train) == to
}

pub spec fn faces_one_way_line(junction: Layout, place: Place) -> Bool {
  here = junction.sections.get(place.section) else return false
  (if place.heading == :east { here.east } else { here.west }) is :one_way
}

pub spec fn moves_under_train(before: Scene, after: Scene, switch: SectionId) -> Bool {
  before.positions.get(switch) != after.positions.get(switch)
    and any train in before.trains { train?.section == switch }
}

pub spec fn trains_collide(junction: Layout, scene: Scene, a: SectionId, b: SectionId) -> Bool {
  a <= b and junction.fouls(a, b) and any i, first in scene.trains {
    any j, second in scene.trains { i != j and first?.section == a and second?.section == b }
  }
}

pub spec fn is_harmless(junction: Layout, before: Scene, after: Scene, mover: TrainId?) -> Bool {
  moves_safely(junction, before, after, mover)
    and switches_keep_still(before, after)
    and trains_are_apart(junction, after)
}

pub spec fn moves_safely(junction: Layout, before: Scene, after: Scene, mover: TrainId?) -> Bool {
  train = mover else return true
  from = before.place_of(train) else return false
  is_on_rails(junction, before.positions, from, after.place_of(train))
    and not faces_one_way_line(junction, from)
}

pub spec fn switches_keep_still(before: Scene, after: Scene) -> Bool {
  every train in before.trains {
    if train is some(place) {
      before.positions.get(place.section) == after.positions.get(place.section)
    }
  }
}

pub spec fn trains_are_apart(junction: Layout, scene: Scene) -> Bool {
  every i, train in scene.trains {
    every j in 0..i {
      if train is some(a) and scene.trains[j] is some(b) {
        not junction.fouls(a.section, b.section)
      }
    }
  }
}

// No harm is left out of the kinds of Danger.
pub proof fn harm_is_a_danger(junction: Layout, before: Scene, after: Scene, mover: TrainId?) {
  require if mover is some(train) { before.place_of(train) is not none }
  require every danger: Danger { not is_danger(junction, before, after, mover, danger) }
  claim is_harmless(junction, before, after, mover)

  if mover is some(train) and before.place_of(train) is some(from) {
    prove not is_danger(junction, before, after, mover, :off_track(from, after.place_of(train)))
    prove not is_danger(junction, before, after, mover, :against_traffic(from))
  }

  prove every train in before.trains {
    if train is some(place) {
      not is_danger(junction, before, after, mover, :switch_under_train(place.section))
    }
  }

  prove every first in after.trains {
    every second in after.trains {
      if first is some(a) and second is some(b) {
        not is_danger(junction, before, after, mover, :collision(a.section, b.section))
      }
    }
  }
}

fn wrong_move(junction: Layout, before: Scene, after: Scene, mover: TrainId?) -> List<Danger> {
  train = mover else return []
  from = before.trains[train] else panic("only a train that's there can move")
  to = after.trains[train]
  if not follows_track(junction, before.positions, from, to) { return [:off_track(from, to)] }
  if junction.end_ahead(from) is :one_way { [:against_traffic(from)] } else { [] }
}

fn switches_under_trains(before: Scene, after: Scene) -> List<Danger> {
  claim result.is_empty() == switches_keep_still(before, after)
  claim every danger: Danger {
    result.has(danger)
      == (danger is :switch_under_train(id) and moves_under_train(before, after, id))
  }

  var found = List<Danger>()
  for train in before.trains {
    id = train?.section else continue
    if before.positions[id] != after.positions[id] { found.push(:switch_under_train(id)) }
  }

  found
}

fn collisions(junction: Layout, scene: Scene) -> List<Danger> {
  claim result.is_empty() == trains_are_apart(junction, scene)
  claim every danger: Danger {
    result.has(danger) == (danger is :collision(a, b) and trains_collide(junction, scene, a, b))
  }

  var found = List<Danger>()
  for i, train in scene.trains {
    for j in 0..i {
      invariant are_collisions(junction, scene, found)
      invariant every x in 0..i {
        every y in 0..x { covers(junction, found, scene.trains[x], scene.trains[y]) }
      }

      (some(a), some(b)) = (train?.section, scene.trains[j]?.section) else continue
      if junction.fouls(a, b) { found.push(:collision(min(a, b), max(a, b))) }
    }
  }

  found
}

spec fn are_collisions(junction: Layout, scene: Scene, found: [Danger]) -> Bool {
  every danger in found {
    danger is :collision(a, b) and trains_collide(junction, scene, a, b)
  }
}

spec fn covers(junction: Layout, found: [Danger], first: Place?, second: Place?) -> Bool {
  (some(a), some(b)) = (first?.section, second?.section) else return true
  not junction.fouls(a, b) or found.has(:collision(min(a, b), max(a, b)))
}

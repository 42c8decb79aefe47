// Finds the dangers in one change to the railroad. It sees only the real trains and switches, and
// knows nothing of routes or verdicts, so no set of rules can excuse a danger.
import ./layout { Layout, Place, Position, SectionId, TrainId }

// Where each train is, and how each section's switch lies. A section with none counts as normal.
pub data Scene { trains: List<Place>, positions: List<Position> }

pub type Danger =
  | off_track(from: Place, to: Place)
  | switch_under_train(SectionId)
  | collision(SectionId, SectionId)  // The sections differ at a crossing, and the lower is first.

// Returns true if one move can take a train between these places. It turns round at a buffer, and
// otherwise needs the rails at both sides of the joint to lie its way.
pub fn follows_track(junction: Layout, positions: [Position], from: Place, to: Place) -> Bool {
  claim result == is_on_rails(junction, positions, from, to)

  next = junction.ahead(from, positions)
    else return to == Place { ..from, heading: from.heading.opposite() }

  to == Place { ..from, section: next }
    and junction.ahead(Place { ..to, heading: to.heading.opposite() }, positions) == from.section
}

pub spec fn is_on_rails(junction: Layout, positions: [Position], from: Place, to: Place) -> Bool {
  here = junction.sections.get(from.section) else return false
  there = junction.sections.get(to.section) else return false
  (exit, entry) = if from.heading == :east {
    (here.east, there.west)
  } else {
    (here.west, there.east)
  }

  if exit is :buffer {
    return to.section == from.section and to.heading != from.heading
  }

  to.heading == from.heading
    and leads_to(exit, positions.get(from.section), to.section)
    and leads_to(entry, positions.get(to.section), from.section)
}

pub spec fn leads_to(end: layout.End, position: Position?, section: SectionId) -> Bool {
  match end {
    :buffer => false
    :joint(next) => next == section
    :fork(normal, other) => section == if position == Position.normal { normal } else { other }
  }
}

// `mover` is the train that was told to move, if there is one.
pub fn dangers(junction: Layout, before: Scene, after: Scene, mover: TrainId?) -> List<Danger> {
  claim result.is_empty() == is_harmless(junction, before, after, mover)
  claim every danger: Danger {
    result.has(danger) == is_danger(junction, before, after, mover, danger)
  }

  off_track(junction, before, after, mover)
    + switches_under_trains(before, after)
    + collisions(junction, after)
}

// True if this very danger happens in the change from `before` to `after`.
pub spec fn is_danger(
  junction: Layout,
  before: Scene,
  after: Scene,
  mover: TrainId?,
  danger: Danger,
) -> Bool {
  match danger {
    :off_track(from, to) => mover is some(train)
      and before.trains.get(train) == from
      and after.trains.get(train) == to
      and not is_on_rails(junction, before.positions, from, to)
    :switch_under_train(id) => moves_under_train(before, after, id)
    :collision(a, b) => trains_collide(junction, after, a, b)
  }
}

pub spec fn moves_under_train(before: Scene, after: Scene, switch: SectionId) -> Bool {
  before.positions.get(switch) != after.positions.get(switch)
    and any train in before.trains { train.section == switch }
}

pub spec fn trains_collide(junction: Layout, scene: Scene, a: SectionId, b: SectionId) -> Bool {
  a <= b and junction.fouls(a, b) and any i, first in scene.trains {
    any j, second in scene.trains { i != j and first.section == a and second.section == b }
  }
}

pub spec fn is_harmless(junction: Layout, before: Scene, after: Scene, mover: TrainId?) -> Bool {
  stays_on_rails(junction, before, after, mover)
    and switches_keep_still(before, after)
    and trains_are_apart(junction, after)
}

pub spec fn stays_on_rails(junction: Layout, before: Scene, after: Scene, mover: TrainId?) -> Bool {
  train = mover else return true
  from = before.trains.get(train) else return false
  to = after.trains.get(train) else return false
  is_on_rails(junction, before.positions, from, to)
}

pub spec fn switches_keep_still(before: Scene, after: Scene) -> Bool {
  every train in before.trains {
    before.positions.get(train.section) == after.positions.get(train.section)
  }
}

pub spec fn trains_are_apart(junction: Layout, scene: Scene) -> Bool {
  every i, train in scene.trains {
    every j in 0..i { not junction.fouls(train.section, scene.trains[j].section) }
  }
}

// No harm is left out of the kinds of Danger.
pub proof fn harm_is_a_danger(junction: Layout, before: Scene, after: Scene, mover: TrainId?) {
  require if mover is some(train) { train < before.trains.size and train < after.trains.size }
  require every danger: Danger { not is_danger(junction, before, after, mover, danger) }
  claim is_harmless(junction, before, after, mover)

  if mover is some(train) {
    prove not is_danger(
      junction,
      before,
      after,
      mover,
      :off_track(before.trains[train], after.trains[train]),
    )
  }

  prove every train in before.trains {
    not is_danger(junction, before, after, mover, :switch_under_train(train.section))
  }

  prove every a in after.trains {
    every b in after.trains {
      not is_danger(junction, before, after, mover, :collision(a.section, b.section))
    }
  }
}

fn off_track(junction: Layout, before: Scene, after: Scene, mover: TrainId?) -> List<Danger> {
  train = mover else return []
  (from, to) = (before.trains[train], after.trains[train])
  if follows_track(junction, before.positions, from, to) { [] } else { [:off_track(from, to)] }
}

fn switches_under_trains(before: Scene, after: Scene) -> List<Danger> {
  claim result.is_empty() == switches_keep_still(before, after)
  claim every danger: Danger {
    result.has(danger)
      == (danger is :switch_under_train(id) and moves_under_train(before, after, id))
  }

  var found = List<Danger>()
  for train in before.trains {
    if before.positions[train.section] != after.positions[train.section] {
      found.push(:switch_under_train(train.section))
    }
  }

  found
}

fn collisions(junction: Layout, scene: Scene) -> List<Danger> {
  claim result.is_empty() == trains_are_apart(junction, scene)
  claim every danger: Danger {
    result.has(danger) == (danger is :collision(a, b) and trains_collide(junction, scene, a, b))
  }

  var found = List<Danger>()
  for i, train in scene.trains {
    for j in 0..i {
      invariant are_collisions(junction, scene, found)
      invariant every y in 0..j { covers(junction, found, train, scene.trains[y]) }
      invariant every x in 0..i {
        every y in 0..x { covers(junction, found, scene.trains[x], scene.trains[y]) }
      }

      (a, b) = (train.section, scene.trains[j].section)
      if junction.fouls(a, b) { found.push(:collision(min(a, b), max(a, b))) }
    }
  }

  found
}

spec fn are_collisions(junction: Layout, scene: Scene, found: [Danger]) -> Bool {
  every danger in found {
    danger is :collision(a, b) and trains_collide(junction, scene, a, b)
  }
}

spec fn covers(junction: Layout, found: [Danger], first: Place, second: Place) -> Bool {
  (a, b) = (first.section, second.section)
  not junction.fouls(a, b) or found.has(:collision(min(a, b), max(a, b)))
}

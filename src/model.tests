// A slow, plain model of the railroad, written from README.md. It reads a Layout's fields, and
// calls none of the program's code, nor the Rust module.
//
// Unlike the checker, it explores each set of rules by itself, so it also tests that running them
// side by side loses nothing.
import ./caveats { Caveat }
import ./event { Request }
import ./layout { Heading, Layout, Place }
import ./railroad { Problem, Rules }

// `arrivals` says for each section which way the arrival in it faces, if it has one.
data World {
  trains: List<Place?>,
  arrivals: List<Heading?>,
  reversed: List<Bool>,
  set: List<Bool>,
  entered: List<Bool>,
}

// How many states some rules can reach, the fewest events that lead to each problem, and the routes
// that no sequence tests.
pub data Reach { states: Int, problems: Map<Problem, Int>, untested: List<Caveat> }

// A request that was granted, and the worlds before and after it.
data Change { world: World, request: Request, next: World }

// With `:both`, this follows only what both grant, and looks for disagreements as well.
pub fn explore(junction: Layout, rules: Rules) -> Reach {
  no_routes = List.filled(junction.routes.size, false)
  start = World {
    trains: junction.trains.map(train => some(train.start)),
    arrivals: List<Heading?>.filled(junction.sections.size, none),
    reversed: List.filled(junction.sections.size, false),
    set: no_routes,
    entered: no_routes,
  }

  var seen = Set.of([start])
  var level: List<World> = [start]
  var problems = Map<Problem, Int>()
  var changes = List<Change>()
  var length = 0
  while not level.is_empty() {
    length += 1
    for world in replace(edit level, []) {
      for (request, entry) in requests(junction, world) {
        by_old = grants(junction, world, request, is_new: false)
        by_new = grants(junction, world, request, is_new: true)
        if rules == :both and by_old != by_new {
          _ = problems.get_or_insert(:disagreement(request), length)
        }

        if (rules != :new_only and not by_old) or (rules != :old_only and not by_new) { continue }
        (next, dangers) = happen(junction, world, request, entry)
        changes.push(Change { world, request, next })
        for danger in dangers { _ = problems.get_or_insert(danger, length) }
        if dangers.is_empty() and seen.add(next) { level.push(next) }
      }
    }
  }

  Reach { states: seen.size, problems, untested: untested(junction, changes) }
}

fn untested(junction: Layout, changes: [Change]) -> List<Caveat> {
  var found = List<Caveat>()
  for id, route in junction.routes {
    moves = changes.filter(it => it.world.set[id] and it.request is :proceed(_, _))
    if not changes.any(it => it.next.set[id]) {
      found.push(Caveat { route: id, reason: :untested(:set) })
    } else if not moves.any(it => it.request is :proceed(from, _) and from == route.signal) {
      found.push(Caveat { route: id, reason: :untested(:signal_passed) })
    } else if moves.all(it => it.next.set[id]) {
      found.push(Caveat { route: id, reason: :untested(:released) })
    }
  }

  found
}

fn standing(world: World) -> List<Place> {
  var places = world.trains.filter_map(train => train)
  for section, arrival in world.arrivals {
    if arrival is some(heading) { places.push(Place { section, heading }) }
  }

  places
}

// An arrival comes with its entry's place, since two entries may share a section.
fn requests(junction: Layout, world: World) -> List<(Request, Place?)> {
  var all = standing(world).map(from => match beyond(junction, world, from.section, from.heading) {
    some(to) => Request.proceed(from, to)
    none => Request.leave(from)
  })

  for route in 0..junction.routes.size { all.extend([Request.set(route), Request.cancel(route)]) }
  for id, section in junction.sections {
    if section.east is :fork(_, _) or section.west is :fork(_, _) { all.push(:throw(id)) }
  }

  var paired = List<(Request, Place?)>()
  for request in all { paired.push((request, none)) }
  for it in junction.entries { paired.push((:enter(it.place.section), it.place)) }
  paired
}

// Returns the section itself at a buffer, and none at an open end.
fn beyond(junction: Layout, world: World, section: Size, heading: Heading) -> Size? {
  match if heading == :east {
    junction.sections[section].east
  } else {
    junction.sections[section].west
  } {
    :buffer => section
    :exit | :one_way => none
    :joint(next) => next
    :fork(normal, other) => if world.reversed[section] { other } else { normal }
  }
}

fn is_exit(section: layout.Section, heading: Heading) -> Bool {
  (if heading == :east { section.east } else { section.west }) == :exit
}

fn touch(junction: Layout, a: Size, b: Size) -> Bool {
  a == b or junction.crossings.any(pair => pair == (a, b) or pair == (b, a))
}

fn grants(junction: Layout, world: World, request: Request, is_new: Bool) -> Bool {
  seen = standing(world).map(train => train.section).filter(id => junction.sections[id].is_detected)
  var locked = List<layout.Route>(), is_cleared = false
  for id, route in junction.routes {
    if not world.set[id] { continue }
    locked.push(route)
    if request is :proceed(from, _) | :leave(from)
        and route.signal == from
        and not world.entered[id] {
      is_cleared = true
    }
  }

  match request {
    :cancel(id) => world.set[id] and not world.entered[id]
    :throw(id) =>
      not seen.has(id) and not locked.any(it => it.settings.any(held => held.switch == id))
    :proceed(from, _) | :leave(from) =>
      is_cleared or junction.signals.all(signal => signal.place != from)
    :enter(id) => not seen.has(id) and not locked.any(it => it.sections.has(id))
    :set(id) if is_new => new_rules_set(junction, world, junction.routes[id], locked, seen)
    :set(id) => not world.set[id]
      and junction.routes[id].conflicts.all(other => not world.set[other])
      and junction.routes[id].sections.all(section => not seen.has(section))
  }
}

fn new_rules_set(
  junction: Layout,
  world: World,
  route: layout.Route,
  locked: [layout.Route],
  seen: [Size],
) -> Bool {
  taken = locked.flat_map(other => other.sections) + seen
  held = locked.flat_map(other => other.settings.map(setting => setting.switch)) + seen
  locked.all(other => other.signal != route.signal)
    and route.sections.all(section => taken.all(other => not touch(junction, section, other)))
    and route.settings.all(
      it => world.reversed[it.switch] == (it.position == :reverse) or not held.has(it.switch)
    )
}

fn happen(
  junction: Layout,
  world: World,
  request: Request,
  entry: Place?,
) -> (World, List<Problem>) {
  var next = world, dangers = List<Problem>()
  match request {
    :cancel(id) => next.set[id] = false
    :throw(id) => next.reversed[id] = not world.reversed[id]
    :set(id) => {
      next.set[id] = true
      for it in junction.routes[id].settings { next.reversed[it.switch] = it.position == :reverse }
    }
    :enter(section) => {
      next.arrivals[section] = entry?.heading
      dangers.append(collisions(junction, standing(world), section))
    }
    :leave(from) => {
      if junction.entries.any(it => it.place.section == from.section and it.place != from)
          and not is_exit(junction.sections[from.section], from.heading) {
        dangers.push(:danger(:against_traffic(from)))
      }

      shift(edit next, from, none)
    }
    :proceed(from, section) => {
      back: Heading = if from.heading == :east { :west } else { :east }
      to = Place { section, heading: if section == from.section { back } else { from.heading } }
      if section != from.section and beyond(junction, world, section, back) != from.section {
        dangers.push(:danger(:off_track(from, to)))
      }

      shift(edit next, from, to)
      dangers.append(collisions(junction, standing(world).filter(it => it != from), section))
      for id, route in junction.routes {
        if next.set[id] and route.signal == from { next.entered[id] = true }
        if next.entered[id] and route.sections.last() == section {
          next.set[id] = false
          next.entered[id] = false
        }
      }
    }
  }

  for train in standing(world) {
    if world.reversed[train.section] != next.reversed[train.section] {
      dangers.push(:danger(:switch_under_train(train.section)))
    }
  }

  (next, dangers)
}

fn shift(edit world: World, from: Place, to: Place?) {
  if world.trains.find(from) is some(own) {
    world.trains[own] = to
    return
  }

  world.arrivals[from.section] = none
  if to is some(place) { world.arrivals[place.section] = place.heading }
}

fn collisions(junction: Layout, others: [Place], section: Size) -> List<Problem> {
  others
    .filter(it => touch(junction, it.section, section))
    .map(it => Problem.danger(:collision(min(it.section, section), max(it.section, section))))
}

// Draws small junctions at random, for every module's tests. Their routes mostly follow the track,
// so that trains get somewhere. Their control tables have both missing and needless conflicts.
import random { Rng }
import ./layout { End, Entry, Heading, Layout, Place, Position, Route, Section, Setting, Signal }
import ./layout { Train }

pub fn draw(seed: Int) -> Layout {
  var rng = random.new(seed), junction = Layout {}
  lay_track(edit junction, edit rng, size: rng.between(4, 7))
  for _ in 0..rng.between(1, 3) { add_train(edit junction, edit rng) }
  for _ in 0..rng.between(2, 4) { add_route(edit junction, edit rng) }
  add_conflicts(edit junction, edit rng)
  junction
}

// Arrivals fill whatever track they can reach, so these junctions are smaller.
pub fn draw_open(seed: Int) -> Layout {
  var rng = random.new(seed), junction = Layout {}
  lay_track(edit junction, edit rng, size: rng.between(3, 5))
  for id in 0..junction.sections.size {
    for heading in Heading.all {
      open_end(edit junction, Place { section: id, heading }, edit rng)
    }
  }

  if junction.entries.is_empty() or rng.chance(0.5) { add_train(edit junction, edit rng) }
  for _ in 0..rng.between(2, 3) { add_route(edit junction, edit rng) }
  add_conflicts(edit junction, edit rng)
  junction
}

// The same junction as `draw_open` gives, with lists so short that their names soon come round.
pub fn draw_listed(seed: Int) -> Layout {
  var rng = random.new(seed), junction = draw_open(seed)
  for edit entry in junction.entries {
    size = if rng.chance(0.5) { 1 } else { rng.between(0, 3) }
    entry.timetable = List.filled_by(size, at => "{entry.name}T{at}")
  }

  junction
}

fn open_end(edit junction: Layout, facing_out: Place, edit rng: Rng) {
  edit end = junction.sections[facing_out.section].end(facing_out.heading)
  if end != :buffer { return }
  if rng.chance(0.5) {
    end = :one_way
    place = Place { ..facing_out, heading: facing_out.heading.opposite() }
    junction.entries.push(Entry { name: "E{junction.entries.size}", place })
  }

  if rng.chance(0.6) { end = :exit }
}

fn lay_track(edit junction: Layout, edit rng: Rng, size: Int) {
  for id in 0..size {
    junction.sections.push(Section { name: "T{id}", is_detected: rng.chance(0.85) })
  }

  for id in 1..size {
    if rng.chance(0.8) { join(edit junction, id - 1, id, edit rng) }
  }

  for _ in 0..rng.between(1, 4) {
    join(edit junction, rng.below(size), rng.below(size), edit rng)
  }

  for _ in 0..rng.between(0, 2) {
    (a, b) = (rng.below(size), rng.below(size))
    if a != b { junction.crossings.push((a, b)) }
  }
}

// Does nothing if the notation would refuse the joint.
fn join(edit junction: Layout, west: Size, east: Size, edit rng: Rng) {
  if west == east or legs(junction.sections[west].east).has(east) { return }
  east_end = with_leg(junction.sections[west], :east, east, rng.chance(0.5)) else return
  west_end = with_leg(junction.sections[east], :west, west, rng.chance(0.5)) else return
  junction.sections[west].east = east_end
  junction.sections[east].west = west_end
}

fn with_leg(section: Section, heading: Heading, leg: Size, is_normal: Bool) -> End? {
  match section.end(heading) {
    :buffer => :joint(leg)
    :joint(first) if not section.is_switch() => if is_normal {
      :fork(leg, first)
    } else {
      :fork(first, leg)
    }
    else => none
  }
}

// Returns the sections that an end joins, with a fork's normal leg first.
pub fn legs(end: End) -> List<Size> {
  match end {
    :buffer | :exit | :one_way => []
    :joint(next) => [next]
    :fork(normal, other) => [normal, other]
  }
}

fn any_place(junction: Layout, edit rng: Rng) -> Place {
  Place { section: rng.below(junction.sections.size), heading: Heading.all[rng.below(2)] }
}

fn add_train(edit junction: Layout, edit rng: Rng) {
  start = any_place(junction, edit rng)
  if junction.trains.any(other => junction.fouls(other.start.section, start.section)) { return }
  junction.trains.push(Train { name: "N{junction.trains.size}", start })
}

fn add_route(edit junction: Layout, edit rng: Rng) {
  starts = junction.trains.map(it => it.start) + junction.entries.map(it => it.place)
  signal = if rng.chance(0.6) {
    starts[rng.below(starts.size)]
  } else {
    any_place(junction, edit rng)
  }

  if junction.end_ahead(signal) == :exit { return }
  var route = Route { name: "R{junction.routes.size}", signal, sections: [] }
  trace_track(junction, edit route, edit rng)
  if route.sections.is_empty() or rng.chance(0.3) { spoil(junction, edit route, edit rng) }
  if route.sections.is_empty() { return }
  if not junction.signals.any(it => it.place == signal) {
    junction.signals.push(Signal { name: "S{junction.signals.size}", place: signal })
  }

  junction.routes.push(route)
}

// Runs a route along the track from its signal, and sets each switch that it meets.
fn trace_track(junction: Layout, edit route: Route, edit rng: Rng) {
  heading = route.signal.heading
  var here = route.signal.section
  for _ in 0..rng.between(1, 4) {
    exits = legs(junction.sections[here].end(heading))
    next = rng.choice(exits) else return
    if route.sections.has(next) { return }
    route.sections.push(next)
    entries = legs(junction.sections[next].end(heading.opposite()))
    if exits.size == 2 { set_switch(edit route, here, is_normal: exits[0] == next) }
    if entries.size == 2 { set_switch(edit route, next, is_normal: entries[0] == here) }
    here = next
  }
}

fn set_switch(edit route: Route, switch: Size, is_normal: Bool) {
  route.settings.retain(it => it.switch != switch)
  route.settings.push(Setting { switch, position: if is_normal { :normal } else { :reverse } })
}

// Adds or drops one section or one switch, anywhere in the junction.
fn spoil(junction: Layout, edit route: Route, edit rng: Rng) {
  id = rng.below(junction.sections.size)
  match rng.below(4) {
    0 => { _ = route.sections.push_unique(id) }
    1 => route.sections.retain(section => section != id)
    2 => route.settings.retain(it => it.switch != id)
    else => if junction.sections[id].is_switch() { set_switch(edit route, id, rng.chance(0.5)) }
  }
}

fn add_conflicts(edit junction: Layout, edit rng: Rng) {
  for a in 0..junction.routes.size {
    for b in 0..a {
      (first, second) = (junction.routes[a], junction.routes[b])
      overlap =
        first.signal == second.signal or first.sections.any(section => second.sections.has(section))
      if not rng.chance(if overlap { 0.8 } else { 0.6 }) { continue }
      junction.routes[a].conflicts.push(b)
      junction.routes[b].conflicts.push(a)
    }
  }
}

// Draws events as a replay reads them. They may move the first four arrivals at each entry by
// number.
pub fn draw_events(junction: Layout, count: Size, edit rng: Rng) -> List<Text> {
  var choices = junction.routes.flat_map(it => ["set {it.name}", "cancel {it.name}"])
    + junction.sections.filter(it => it.is_switch()).map(it => "throw {it.name}")
    + junction.trains.map(it => "move {it.name}")
  for it in junction.entries {
    names = List.filled_by(4, at => "{it.name}-{at + 1}") + it.timetable
    choices.append(["enter {it.name}"] + names.map(name => "move {name}"))
  }

  List.filled_by(count, _ => copy choices[rng.below(choices.size)])
}

// Writes a junction as README.md describes, with no help from the code that reads one.
pub fn write(junction: Layout) -> Text {
  names = junction.sections.map(section => section.name)
  var lines = names.map(name => "track {name}")
  for section in junction.sections {
    for next in legs(section.east) { lines.push("track {section.name} {names[next]}") }
    if section.west == :exit { lines.push("exit at {section.name} facing west") }
    if section.east == :exit { lines.push("exit at {section.name} facing east") }
    for end in [section.west, section.east] {
      :fork(normal, other) = end else continue
      lines.push("switch {section.name} normal {names[normal]} reverse {names[other]}")
    }
  }

  for (a, b) in junction.crossings { lines.push("crossing {names[a]} {names[b]}") }

  hidden = junction.sections.filter(it => not it.is_detected).map(it => it.name)
  for some_names in hidden.chunks(3) { lines.push("undetected {some_names.join(" ")}") }
  for it in junction.signals { lines.push("signal {it.name} {place_text(names, it.place)}") }
  for it in junction.entries {
    listed = if it.timetable.is_empty() { "" } else { " as {it.timetable.join(" ")}" }
    lines.push("entry {it.name} {place_text(names, it.place)}{listed}")
  }

  for it in junction.trains { lines.push("train {it.name} {place_text(names, it.start)}") }
  for id, route in junction.routes {
    signal = junction.signals.first_where(it => it.place == route.signal) else panic("no signal")
    parts = route.sections.map(section => names[section])
      + route.settings.map(it => "{names[it.switch]}={it.position.name}")
    lines.push("route {route.name} from {signal.name} over {parts.join(" ")}")

    later = route.conflicts.filter(other => other > id).map(other => junction.routes[other].name)
    if not later.is_empty() { lines.push("conflict {route.name} with {later.join(" ")}") }
  }

  lines.join("\n")
}

fn place_text(names: [Text], place: Place) -> Text {
  "at {names[place.section]} facing {place.heading.name}"
}

test "the first junctions have each thing that the samples are short of" {
  drawn = List.filled_by(200, seed => draw(seed))
  expect drawn.count(it => it.routes.any(route => route.settings.size == 2)) >= 20
  expect drawn.count(it => it.routes.any(route => route.settings.size >= 3)) >= 5
  expect drawn.count(it => it.sections.count(section => not section.is_detected) >= 2) >= 20
  expect drawn.count(it => it.crossings.size == 2) >= 5
  expect drawn.count(it => it.trains.size == 3) >= 10
}

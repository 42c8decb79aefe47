// Reads a layout from its text. README.md describes the notation.
//
// This refuses track that couldn't be built, and names that mean nothing. It accepts any route,
// since finding out whether the routes are safe is the checker's job.
import ./layout { End, Entry, Heading, Layout, Place, Position, Route, Section, SectionId }
import ./layout { Setting, Signal, Train }
import ./lines { Line, Mistake }
import ./naming

// Lines are read in this order, wherever they stand in the file.
table Keyword | form: Str {
  track       | "track SECTION..."
  switch      | "switch SECTION normal SECTION reverse SECTION"
  crossing    | "crossing SECTION SECTION"
  undetected  | "undetected SECTION..."
  entry       | "entry NAME at SECTION facing east|west [as NAME...]"
  exit        | "exit at SECTION facing east|west"
  signal      | "signal NAME at SECTION facing east|west"
  route       | "route NAME from SIGNAL over SECTION... [SWITCH=normal|reverse]..."
  conflict    | "conflict ROUTE with ROUTE..."
  train       | "train NAME at SECTION facing east|west"
}

// The names of one kind of thing, in the order that they were declared.
type Names { kind: Text, article: Text = "a", known: Set<Text> = Set() }

fn Names.declare(edit self, line: Line, name: Str) {
  line.check_name(name)
  if not @known.add(name) {
    fail line.mistake("there's already {@article} {@kind} named {name}")
  }
}

fn Names.find(self, line: Line, name: Str) -> Size {
  @known.position(name) else fail line.mistake("there's no {@kind} named {name}")
}

type Draft {
  layout: Layout = Layout {},
  sections: Names = Names { kind: "section" },
  signals: Names = Names { kind: "signal" },
  routes: Names = Names { kind: "route" },
  entries: Names = Names { kind: "entry", article: "an" },
  trains: Names = Names { kind: "train" },  // The names that entries list are among these.
  entry_lines: List<Line> = [],

  // The forks that have no `switch` line yet, each with the number of the line that made it.
  bare_forks: Map<SectionId, Int> = Map(),
}

pub fn parse(text: Str) -> Layout {
  all_lines = lines.split(text)
  for line in all_lines {
    if Keyword.from_name(line.words[0]) is none {
      keywords = Keyword.all.map(keyword => keyword.name).join(", ")
      fail line.mistake("a line has to begin with one of: {keywords}")
    }
  }

  var draft = Draft {}
  for keyword in Keyword.all {
    for line in all_lines {
      if line.words[0] == keyword.name { draft.add(keyword, line) }
    }
  }

  draft.finish()
}

fn Draft.add(edit self, keyword: Keyword, line: Line) {
  match line.words {
    ["track", _, ..] => @add_track(line, line.words[1..])
    ["switch", name, "normal", normal, "reverse", other] => @add_switch(line, name, normal, other)
    ["crossing", first, second] => @add_crossing(line, first, second)
    ["undetected", _, ..] => for name in line.words[1..] {
      @layout.sections[@sections.find(line, name)].is_detected = false
    }
    ["entry", name, "at", section, "facing", heading] =>
      @add_entry(line, name, @place(line, section, heading), timetable: [])
    ["entry", _, "at", _, "facing", _, "as"] => fail line.mistake("expected a name after as")
    ["entry", name, "at", section, "facing", heading, "as", ..] =>
      @add_entry(line, name, @place(line, section, heading), timetable: line.words[7..])
    ["exit", "at", section, "facing", heading] =>
      @open_end(line, @place(line, section, heading), :exit)
    ["signal", name, "at", section, "facing", heading] =>
      @add_signal(line, name, @place(line, section, heading))
    ["route", name, "from", signal, "over", _, ..] =>
      @add_route(line, name, signal, line.words[5..])
    ["conflict", name, "with", _, ..] => @add_conflicts(line, name, line.words[3..])
    ["train", name, "at", section, "facing", heading] =>
      @add_train(line, name, @place(line, section, heading))
    else => fail line.mistake("expected: {keyword.form}")
  }
}

fn Draft.finish(take self) -> Layout {
  if not @bare_forks.is_empty() {
    name = @layout.sections[@bare_forks.key_at(0)].name
    line = @bare_forks.value_at(0)
    fail Mistake { line, message: "the track forks at {name}, so it needs a switch line" }
  }

  // This waits until now, since a listed name may be that of a later entry's arrival.
  for id, entry in @layout.entries {
    for name in entry.timetable { @refuse_numbered(@entry_lines[id], name) }
  }

  // An empty file mustn't pass as a safe junction.
  if @layout.trains.is_empty() and @layout.entries.is_empty() {
    fail Mistake { line: none, message: "there's no train" }
  }

  @layout
}

fn Draft.add_track(edit self, line: Line, names: [Text]) {
  for name in names {
    if @sections.known.has(name) { continue }
    @sections.declare(line, name)
    @layout.sections.push(Section { name })
  }

  for at in 1..names.size {
    west = @sections.find(line, names[at - 1])
    east = @sections.find(line, names[at])
    if west == east { fail line.mistake("{names[at]} can't join itself") }
    @join(line, Place { section: west, heading: :east }, east)
    @join(line, Place { section: east, heading: :west }, west)
  }
}

fn Draft.join(edit self, line: Line, from: Place, next: SectionId) {
  edit section = @layout.sections[from.section]
  match section.end(from.heading) {
    :buffer => section.end(from.heading) = :joint(next)
    :joint(first) if first == next => {}
    :fork(first, second) if first == next or second == next => {}
    :joint(first) if not section.is_switch() => {
      section.end(from.heading) = :fork(first, next)
      @bare_forks[from.section] = line.number
    }
    else => fail line.mistake("{section.name} forks twice, so split it into two switches")
  }
}

fn Draft.add_switch(edit self, line: Line, name: Str, normal_name: Str, reverse_name: Str) {
  id = @sections.find(line, name)
  normal = @sections.find(line, normal_name)
  other = @sections.find(line, reverse_name)
  edit section = @layout.sections[id]
  for heading in Heading.all {
    edit end = section.end(heading)
    if end != End.fork(normal, other) and end != End.fork(other, normal) { continue }
    if @bare_forks.swap_remove(id) is none { fail line.mistake("{name} already has a switch line") }
    end = :fork(normal, other)
    return
  }

  fail line.mistake("the track doesn't fork from {name} to {normal_name} and {reverse_name}")
}

fn Draft.add_crossing(edit self, line: Line, first: Str, second: Str) {
  if first == second { fail line.mistake("{first} can't cross itself") }
  @layout.crossings.push((@sections.find(line, first), @sections.find(line, second)))
}

// Trains come in by the end that's behind them.
fn Draft.add_entry(edit self, line: Line, name: Str, place: Place, timetable: [Text]) {
  @entries.declare(line, name)
  for listed in timetable { @trains.declare(line, listed) }
  @open_end(line, Place { ..place, heading: place.heading.opposite() }, :one_way)
  @layout.entries.push(Entry { name, place, timetable })
  @entry_lines.push(line)
}

// Entries are read first, so an end that's both finishes as an exit.
fn Draft.open_end(edit self, line: Line, facing_out: Place, opened: End) {
  edit section = @layout.sections[facing_out.section]
  end = "the {facing_out.heading.name} end of {section.name}"
  match section.end(facing_out.heading) {
    :joint(_) | :fork(_, _) => fail line.mistake("{end} joins track")
    :exit => fail line.mistake("{end} is already an exit")
    :one_way if opened == :one_way => fail line.mistake("{end} is already an entry")
    :buffer | :one_way => section.end(facing_out.heading) = opened
  }
}

fn Draft.add_signal(edit self, line: Line, name: Str, place: Place) {
  @signals.declare(line, name)
  if @layout.signals.first_where(signal => signal.place == place) is some(other) {
    fail line.mistake("signal {other.name} already stands there")
  }

  if @layout.end_ahead(place) == :exit { fail line.mistake("a signal can't face out of an exit") }
  @layout.signals.push(Signal { name, place })
}

fn Draft.add_route(edit self, line: Line, name: Str, signal: Str, parts: [Text]) {
  @routes.declare(line, name)
  var route = Route {
    name,
    signal: @layout.signals[@signals.find(line, signal)].place,
    sections: [],
  }

  for part in parts {
    (section_name, position_name) = part.cut('=')
    section = @sections.find(line, section_name)
    if position_name is some(word) {
      if route.settings.any(setting => setting.switch == section) {
        fail line.mistake("the route sets {section_name} twice")
      }

      route.settings.push(@setting(line, section, word))
    } else {
      if route.sections.has(section) { fail line.mistake("the route lists {section_name} twice") }
      route.sections.push(section)
    }
  }

  if route.sections.is_empty() { fail line.mistake("the route needs a section to end in") }
  @layout.routes.push(route)
}

fn Draft.setting(self, line: Line, switch: SectionId, word: Str) -> Setting {
  section = @layout.sections[switch]
  if not section.is_switch() { fail line.mistake("{section.name} isn't a switch") }
  position = Position.from_name(word)
    else fail line.mistake("expected normal or reverse after {section.name}=")
  Setting { switch, position }
}

// A conflict works both ways, so it only has to be written once.
fn Draft.add_conflicts(edit self, line: Line, name: Str, others: [Text]) {
  route = @routes.find(line, name)
  for other_name in others {
    other = @routes.find(line, other_name)
    @layout.routes[route].conflicts.push_unique(other)
    @layout.routes[other].conflicts.push_unique(route)
  }
}

fn Draft.add_train(edit self, line: Line, name: Str, start: Place) {
  @trains.declare(line, name)
  @refuse_numbered(line, name)
  for other in @layout.trains {
    if @layout.fouls(other.start.section, start.section) {
      fail line.mistake("train {other.name} is in the way")
    }
  }

  @layout.trains.push(Train { name, start })
}

fn Draft.refuse_numbered(self, line: Line, name: Str) {
  if naming.read_arrival(@layout, name) is not none {
    fail line.mistake("a train can't be named {name}, since an arrival could be")
  }
}

fn Draft.place(self, line: Line, section: Str, heading: Str) -> Place {
  Place {
    section: @sections.find(line, section),
    heading: Heading.from_name(heading)
      else fail line.mistake("expected east or west, not {heading}"),
  }
}

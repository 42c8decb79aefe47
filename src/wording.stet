// Retells events and their troubles in the layout's own names.
import unicode
import ./caveats { Caveat, Reason }
import ./checker { Survey }
import ./event { Request }
import ./layout { Layout, Place, RouteId, SectionId }
import ./naming { Arrival, Name }
import ./railroad { Rules, Trouble }
import ./replay { Turn }
import ./safety { Danger }

pub fn check_report(junction: Layout, survey: Survey) -> List<Text> {
  var report = List<Text>()
  for finding in survey.findings {
    report.push(headline(junction, finding.turns[finding.turns.size - 1], finding.trouble))
    report.append(turn_lines(junction, finding.turns))
    report.push("")
  }

  for caveat in survey.caveats { report.push(caveat_line(junction, caveat)) }
  if not survey.caveats.is_empty() { report.push("") }
  report.push(summary(survey))
  report
}

fn caveat_line(junction: Layout, caveat: Caveat) -> Text {
  name = junction.routes[caveat.route].name
  match caveat.reason {
    :unlocked(switch) =>
      "UNLOCKED: route {name} runs over switch {section_name(junction, switch)}, and doesn't set it"
    :untested(:set) => "UNTESTED: route {name} can never be set"
    :untested(:signal_passed) => "UNTESTED: no train passes the signal on route {name}"
    :untested(:released) => "UNTESTED: no train reaches the end of route {name}"
  }
}

fn summary(survey: Survey) -> Text {
  dangers = survey.findings.count(finding => finding.trouble.problem is :danger(_))
  disagreements = survey.findings.size - dangers
  found = dangers.with_noun("danger", "dangers")
    + " and "
    + disagreements.with_noun("disagreement", "disagreements")
  states = survey.examined.with_noun("state", "states")
  left = survey.unexamined.with_commas()
  extent = if survey.unexamined == 0 {
    "Every reachable state was examined ({states})."
  } else {
    "The search is unfinished: it examined {states}, and left at least {left}."
  }

  match survey.verdict() {
    :passed => "PASSED: no danger and no disagreement{caveat_counts(survey.caveats)}. {extent}"
    :failed => "FAILED: {found}. {extent}"
    :unfinished => "UNFINISHED: no trouble so far. {extent}"
  }
}

// Counts the routes that a pass has named for each kind of caveat, if there are any.
fn caveat_counts(named: [Caveat]) -> Text {
  var routes = Map<(Str, Str), Set<RouteId>>()
  for it in named {
    _ = routes.get_or_insert(counted_as(it.reason), Set()).add(it.route)
  }

  parts = routes.map(((one, many), ids) => ids.size.with_noun(one, many))
  if parts.is_empty() { "" } else { ", but {parts.join(" and ")}" }
}

// What a summary says of one route that has this kind of caveat, and of several.
table counted_as(reason: Reason) -> (Str, Str) {
  :unlocked(_) => ("route leaves a switch unlocked", "routes leave a switch unlocked")
  :untested(_) => ("route is untested", "routes are untested")
}

// `unplayed` is the number of events that came after a danger.
pub fn replay_report(junction: Layout, turns: [Turn], unplayed: Int) -> List<Text> {
  var report = List<Text>()
  for at, line in turn_lines(junction, turns) {
    report.push(line)
    for trouble in turns[at].troubles() { report.push(headline(junction, turns[at], trouble)) }
  }

  if not replay.had_trouble(turns) {
    refused = turns.count(turn => turn.step is none)
    caveat = if refused == 0 { "" } else { ", but {refused.with_noun("was", "were")} refused" }
    report.push("No trouble in {turns.size.with_noun("event", "events")}{caveat}.")
  }

  if unplayed > 0 {
    report.push("Stopped at the danger, with {unplayed.with_noun("event", "events")} left.")
  }

  report
}

// Returns a line for each turn. Its remarks are a comment, so the lines can be replayed as they
// are. Each begins with a space, however long its number is, so that grep can pick them out.
fn turn_lines(junction: Layout, turns: [Turn]) -> List<Text> {
  events = turns.map(turn => replay.spell(junction, turn.order))
  width = events.map(event => unicode.display_width(event)).max() else 0
  digits = max("{turns.size}".size, 2)
  List.filled_by(turns.size, at => {
    number = "{at + 1}".pad_start(digits)
    padding = " ".repeat(width - unicode.display_width(events[at]))
    " {number}. {events[at]}{padding}  # {remarks(junction, turns[at])}"
  })
}

fn remarks(junction: Layout, turn: Turn) -> Text {
  (some(event), some(step)) = (turn.event, turn.step) else return "refused"
  var parts = List<Text>()
  match event {
    :set(route) =>
      parts.push("signal {signal_name(junction, junction.routes[route].signal)} clears")
    :cancel(_) => parts.push("the route is released")
    :throw(_) => {}
    :enter(entry) => {
      name = train_name(junction, :arrival(Arrival { entry, number: turn.roster.count_at(entry) }))
      parts.push(
        "{name} arrives in {section_name(junction, junction.entries[entry].place.section)}"
      )
    }
    :move(train) => {
      from = turn.before.trains[train] else panic("only a train that's there can move")
      parts.push(journey(junction, from, step.after.scene.trains[train]))
    }
  }

  for id, position in step.after.scene.positions {
    if position != turn.before.positions[id] {
      parts.push("{section_name(junction, id)} moves to {position.name}")
    }
  }

  if step.disagreement is not none { parts.push("granted by {rules_name(step.after.rules())}") }
  parts.join(", ")
}

fn journey(junction: Layout, from: Place, destination: Place?) -> Text {
  start = section_name(junction, from.section)
  to = destination else return "leaves from {start}"
  if from.section == to.section and from.heading != to.heading { return "turns round in {start}" }
  "from {start} to {section_name(junction, to.section)}"
}

// Says in one line what went wrong in a turn that has this trouble.
fn headline(junction: Layout, turn: Turn, trouble: Trouble) -> Text {
  match trouble.problem {
    :danger(danger) =>
      "DANGER under {rules_name(trouble.rules)}: {danger_text(junction, turn, danger)}"
    :disagreement(request) => {
      (granting, refusing) = if trouble.rules == :old_only {
        ("old", "new")
      } else {
        ("new", "old")
      }

      what = request_text(junction, request)
      "DISAGREEMENT: the {granting} rules grant {what}, and the {refusing} rules refuse"
    }
  }
}

fn danger_text(junction: Layout, turn: Turn, danger: Danger) -> Text {
  match danger {
    :collision(a, b) => {
      place = if a == b {
        "in {section_name(junction, a)}"
      } else {
        "where {section_name(junction, a)} crosses {section_name(junction, b)}"
      }

      "{trains_in(junction, turn, [a, b])} collide {place}"
    }
    :switch_under_train(id) =>
      "switch {section_name(junction, id)} moves under {trains_in(junction, turn, [id])}"
    :off_track(from, to) => off_track_text(junction, turn, from, to)
    :against_traffic(from) => {
      train = moving_train(junction, turn)
      "{train} leaves from {section_name(junction, from.section)} against the traffic"
    }
  }
}

fn off_track_text(junction: Layout, turn: Turn, from: Place, destination: Place?) -> Text {
  train = moving_train(junction, turn)
  start = section_name(junction, from.section)
  to = destination
    else return "the old module takes {train} off the layout from {start} facing {from.heading.name}, "
      + "which doesn't follow the track"

  end = section_name(junction, to.section)
  if junction.ahead(from, turn.before.positions) == to.section and from.heading == to.heading {
    position = turn.before.positions[to.section].name
    return "{train} runs from {start} through switch {end}, which lies {position} against it"
  }

  "the old module moves {train} from {start} facing {from.heading.name} "
    + "to {end} facing {to.heading.name}, which doesn't follow the track"
}

fn request_text(junction: Layout, request: Request) -> Text {
  match request {
    :set(route) => "route {junction.routes[route].name}"
    :cancel(route) => "the canceling of route {junction.routes[route].name}"
    :throw(switch) => "a throw of switch {section_name(junction, switch)}"
    :proceed(from, to) =>
      "a move from {section_name(junction, from.section)} to {section_name(junction, to)}"
    :enter(section) => "an arrival in {section_name(junction, section)}"
    :leave(from) => "a move off the layout from {section_name(junction, from.section)}"
  }
}

table rules_name(rules: Rules) -> Str {
  :both     => "both sets of rules"
  :old_only => "the old rules only"
  :new_only => "the new rules only"
}

fn moving_train(junction: Layout, turn: Turn) -> Text {
  :move(name) = turn.order else panic("only a move can take a train the wrong way")
  "train {train_name(junction, name)}"
}

// A step may move an arrival by its number, as in `move Up-1`. A remark or a headline doesn't have
// to replay, so it always gives the train's listed name, if it has one.
fn train_name(junction: Layout, name: Name) -> Text {
  usual = if name is :arrival(arrival) { arrival.name(junction) } else { name }
  usual.spell(junction)
}

// Names the trains that are in these sections after a turn, the layout's own first.
fn trains_in(junction: Layout, turn: Turn, sections: [SectionId]) -> Text {
  step = turn.step else panic("a refused event has no trouble")
  var names = List<Text>()
  for id, train in junction.trains {
    if step.after.scene.trains[id] is some(place) and sections.has(place.section) {
      names.push(train.name)
    }
  }

  for arrival, place in turn.roster.places {
    if sections.has(place.section) { names.push(train_name(junction, :arrival(arrival))) }
  }

  "{if names.size == 1 { "train" } else { "trains" }} {names.join(" and ")}"
}

// The old module may send a train to a section that doesn't exist.
fn section_name(junction: Layout, id: SectionId) -> Text {
  junction.sections.get(id)?.name else "unknown section {id}"
}

fn signal_name(junction: Layout, place: Place) -> Str {
  signal = junction.signals.first_where(it => it.place == place) else panic("a route has a signal")
  signal.name
}

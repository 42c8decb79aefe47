import ./notation
import ./samples { place, route, section }

// Asks for each request in turn, with every switch normal, and returns the verdicts.
fn verdicts(junction: Layout, occupied: [Str], requests: [Request]) -> List<Bool> {
  positions = List.filled(junction.sections.size, Position.normal)
  sections = occupied.map(name => section(junction, name))
  var locks = Locks(junction), found = List<Bool>()
  for request in requests {
    answer = locks.decide(junction, Panel { positions, occupied: sections }, request)
    found.push(answer is not none)
    if answer is some(after) { locks = after }
  }

  found
}

// Routes A and B cross, C and D share only a switch that's off their path, and so do C and E.
const separate_lines = """
  track A0 A1
  track B0 B1
  track C0 C1
  track D0 D1
  track E0 E1
  track P X
  track P Y
  switch P normal X reverse Y
  crossing A1 B1
  signal A at A0 facing east
  signal B at B0 facing east
  signal C at C0 facing east
  signal D at D0 facing east
  signal E at E0 facing east
  route A from A over A1
  route B from B over B1
  route C from C over C1 P=normal
  route D from D over D1 P=reverse
  route E from E over E1 P=normal
  route F from A over X
  train 1 at A0 facing east
  """

fn sets(junction: Layout, names: [Str]) -> List<Request> {
  names.map(name => Request.set(route(junction, name)))
}

test "a route locks out those that share its track, and no others" {
  junction = samples.load("passing-loop")
  requests = sets(junction, ["West-Main", "West-Main", "East-Main", "Loop-West", "East-Loop"])
  expect verdicts(junction, [], requests) == [true, false, false, false, true]
}

test "a crossing, a signal or a switch that's wanted the other way locks a route out" {
  junction = notation.parse(separate_lines)
  expect verdicts(junction, [], sets(junction, ["A", "B", "F"])) == [true, false, false]
  expect verdicts(junction, [], sets(junction, ["C", "D", "E"])) == [true, false, true]
}

test "a train blocks its section, what crosses it, and a switch that would have to move" {
  junction = notation.parse(separate_lines)
  expect verdicts(junction, ["A1"], sets(junction, ["A", "B"])) == [false, false]
  expect verdicts(junction, ["P"], sets(junction, ["D", "C"])) == [false, true]
  expect verdicts(junction, ["P"], [:throw(section(junction, "P"))]) == [false]
}

test "a route lets one train by, and holds its switch until that train arrives" {
  junction = samples.load("passing-loop")
  id = route(junction, "West-Main")
  throw = Request.throw(section(junction, "P1"))
  start = Request.proceed(place(junction, "West", :east), section(junction, "P1"))
  arrive = Request.proceed(place(junction, "P1", :east), section(junction, "Main"))
  expect verdicts(junction, [], [start, :cancel(id), :set(id), throw, :cancel(id), throw])
    == [false, false, true, false, true, true]
  expect verdicts(junction, [], [:set(id), start, start, :cancel(id), throw, arrive, throw])
    == [true, true, false, false, false, true, true]
}

test "an arrival needs its own section to be clear and not locked, and nothing else" {
  junction = notation.parse(separate_lines)
  arrivals = ["A0", "A1", "B1", "P"].map(name => Request.enter(section(junction, name)))
  expect verdicts(junction, ["A1"], arrivals) == [true, false, true, true]
  expect verdicts(junction, [], sets(junction, ["A", "C"]) + arrivals)[2..]
    == [true, false, true, true]
}

test "a route keeps arrivals out until it's released, which a train that leaves doesn't do" {
  junction = samples.load("passing-loop")
  enter = Request.enter(section(junction, "Main"))
  start = Request.proceed(place(junction, "West", :east), section(junction, "P1"))
  leave = Request.leave(place(junction, "P2", :east))
  arrive = Request.proceed(place(junction, "P1", :east), section(junction, "Main"))
  requests = sets(junction, ["West-Main"]) + [start, enter, leave, enter, arrive, enter]
  expect verdicts(junction, [], requests) == [true, true, false, true, false, true, true]
}

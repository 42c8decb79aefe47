// These tests call the real Rust code, in its sandbox.
import ./notation
import ./samples { place, route, section }

test "a train follows the switch that it's on, and turns round at a buffer" {
  junction = samples.load("passing-loop")
  yard = Yard.open(junction)
  var positions = List.filled(junction.sections.size, Position.normal)
  on_switch = place(junction, "P1", :east)
  expect yard.advance(on_switch, positions) == place(junction, "Main", :east)

  positions[on_switch.section] = :reverse
  expect yard.advance(on_switch, positions) == place(junction, "Loop", :east)
  expect yard.advance(place(junction, "P1", :west), positions) == place(junction, "West", :west)
  expect yard.advance(place(junction, "West", :west), positions) == place(junction, "West", :east)
}

test "a train is taken off at an exit, and that releases no route" {
  junction = notation.parse("""
    track A B C
    exit at C facing east
    signal S at A facing east
    route R from S over B C
    train 1 at A facing east
    """)
  yard = Yard.open(junction)
  last = place(junction, "C", :east)
  expect yard.advance(last, [:normal, :normal, :normal]) is none

  cleared = yard.decide(yard.idle_relays(), [], [:set(0)])[0] else panic("the route is free")
  in_use = yard.decide(cleared, [], [:proceed(place(junction, "A", :east), 1)])[0]
    else panic("the signal is clear")
  expect yard.decide(in_use, [], [:leave(last)])[0] == in_use
}

test "the old rules follow the layout's control table" {
  junction = samples.load("passing-loop")
  yard = Yard.open(junction)
  west_main = route(junction, "West-Main")
  start = Request.proceed(place(junction, "West", :east), section(junction, "P1"))
  idle = yard.idle_relays()
  expect yard.decide(idle, [section(junction, "Main")], [start, :set(west_main)]) == [none, none]

  cleared = yard.decide(idle, [], [:set(west_main)])[0] else panic("the route is free")
  answers = yard.decide(
    cleared,
    [],
    [
      :cancel(west_main),
      start,
      :set(route(junction, "East-Loop")),
      :set(route(junction, "East-Main")),
      :throw(section(junction, "P1")),
    ],
  )
  expect answers.map(answer => answer is not none) == [true, true, true, false, false]
  expect answers[0] == idle

  arrivals = ["West", "Main", "East"].map(name => Request.enter(section(junction, name)))
  expect yard.decide(cleared, [section(junction, "East")], arrivals) == [cleared, none, none]
}

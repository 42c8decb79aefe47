import ./junctions
import ./lines { Mistake }
import ./notation
import ./samples

test "every event reads back as it's written" {
  junction = samples.load("passing-loop")
  events = fixed_orders(junction)
  expect events.size == 8 + 2 + 2 + 8
  expect parse(junction, events.map(event => spell(junction, event)).join("\n")) == [events]
  expect parse(junction, "\n  12. move   Blue  # East to P2\n") == [[:move(:own(1))]]
}

test "a replay reads just the events that a search tries at the start" {
  for seed in 0..100 {
    junction = junctions.draw_open(seed)
    scene = Railroad(junction).start().scene
    tried = railroad.all_events(junction, scene).map(it => Roster().order_for(junction, scene, it))
    expect Set.of(fixed_orders(junction)) == Set.of(tried)
  }
}

test "only an event that's numbered 1 begins another sequence" {
  junction = samples.load("passing-loop")
  expect parse(junction, "1. move Red\n\nmove Red\n11. move Red\n1. move Blue\n1. move Red")
    == [[:move(:own(0)), :move(:own(0)), :move(:own(0))], [:move(:own(1))], [:move(:own(0))]]
  expect parse(junction, "# nothing") fails Mistake { line: none, .. }
}

test "an event that the layout doesn't have is refused" {
  junction = samples.load("passing-loop")
  wrong = each("throw Main", "move Green", "set", "1.", "move Red Blue", "x. move Red")
  expect parse(junction, "move Red\n{wrong}") fails Mistake { line: 2, .. }
}

test "a replay goes on after a refusal, and stops at a danger" {
  junction = notation.parse("""
    track A B C
    signal S at C facing west
    train 1 at A facing east
    train 2 at C facing west
    """)
  turns = play(Railroad(junction), [:move(:own(1)), :move(:own(0)), :move(:own(0)), :move(:own(0))])
  expect turns.map(turn => turn.step is not none) == [false, true, true]
  expect turns.map(turn => turn.troubles().size) == [0, 0, 1]
}

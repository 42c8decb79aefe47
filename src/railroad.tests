import ./notation
import ./old_module { OldModule }
import ./samples { place, route, section }

// Returns the last step, after checking that all the earlier ones were granted and safe.
fn last_step(junction: Layout, events: [Event]) -> Step? {
  railroad = Railroad(junction)
  var state = railroad.start()
  for event in events[..events.size - 1] {
    step = railroad.play(state, [event])[0] else panic("{event} was refused")
    expect step.dangers.is_empty()
    state = step.after
  }

  railroad.play(state, events[events.size - 1..])[0]
}

fn changed_loop(written: Str, instead: Str) -> Layout {
  notation.parse(samples.text("passing-loop").replace(written, instead))
}

test "a train waits at its signal, and then follows its route" {
  junction = samples.load("passing-loop")
  expect last_step(junction, [:move(0)]) is none

  step = last_step(junction, [:set(route(junction, "West-Loop")), :move(0), :move(0)])
    else panic("refused")
  expect step.after.scene.trains == [place(junction, "Loop", :east), place(junction, "East", :west)]
  expect step.after.rules() == :both and step.disagreement is none and step.dangers.is_empty()
}

test "after a disagreement, the rules that granted the request carry on alone" {
  junction = changed_loop("Loop-West East-Main", "Loop-West")
  (west, east) = (route(junction, "West-Main"), route(junction, "East-Main"))
  split = last_step(junction, [:set(west), :set(east)]) else panic("refused")
  expect split.disagreement == Request.set(east) and split.after.rules() == :old_only

  crash = last_step(junction, [:set(west), :set(east), :move(0), :move(0), :move(1), :move(1)])
    else panic("refused")
  main = section(junction, "Main")
  expect crash.dangers == [:collision(main, main)] and crash.disagreement is none
}

test "a train that isn't detected is still seen by the checker" {
  junction = changed_loop("train Red  at West", "undetected P1\ntrain Red at P1")
  p1 = section(junction, "P1")
  step = last_step(junction, [:throw(p1)]) else panic("refused")
  expect step.dangers == [:switch_under_train(p1)] and step.after.rules() == :both
}

test "a move by the old module is checked, however wild it is" {
  junction = notation.parse("track A B C\ntrain 1 at A facing east")
  from = place(junction, "A", :east)
  to = Place { section: each(0, 1, 2, 1_000_000), heading: each(layout.Heading.all) }
  OldModule.advance.answer_next(to)
  step = last_step(junction, [:move(0)]) else panic("refused")
  expected: List<Danger> = if to == place(junction, "B", :east) {
    []
  } else {
    [:off_track(from, to)]
  }

  expect step.dangers == expected
}

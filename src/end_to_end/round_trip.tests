// A report's sequences can be pasted into `replay`, singly or all at once.
import ../junctions
import ../main { replay_whole_report, retell_each_trouble, Run }
import ../samples

test "each sequence in a report can be pasted into a replay, which ends in the same trouble" {
  for it in retell_each_trouble(samples.text(each(samples.names()))) {
    expect it.ending == [it.headline]
  }
}

test "a sequence of a hundred events or more can be pasted into a replay" {
  length = each(99, 100, 1000)
  names = List.filled_by(length + 1, id => "T{id}").join(" ")
  junction = """
    track {names}
    signal S at T{length} facing west
    train 1 at T0 facing east
    train 2 at T{length} facing west
    """
  headline = "DANGER under both sets of rules: trains 1 and 2 collide in T{length}"
  [retelling] = retell_each_trouble(junction) else panic("there's one trouble")
  expect retelling.headline == headline and retelling.ending == [headline]
}

// Here one event may cause several troubles, and the replay names them all.
test "the sequences for junctions that are drawn at random can be pasted into a replay" {
  set_time_limit(120s)
  for seed in 0..40 {
    for junction in [junctions.draw(seed), junctions.draw_open(seed)] {
      for it in retell_each_trouble(junctions.write(junction)) { expect it.ending.has(it.headline) }
    }
  }
}

test "the sequences of a report can be replayed together, each from the start" {
  expect replay_whole_report(samples.text("needless-conflict")) == Run {
    code: 1,
    output: """
        1. set West-Main  # signal W clears
        2. set East-Loop  # signal E clears, P2 moves to reverse, granted by the new rules only
      DISAGREEMENT: the new rules grant route East-Loop, and the old rules refuse

        1. set East-Loop  # signal E clears, P2 moves to reverse
        2. set West-Main  # signal W clears, granted by the new rules only
      DISAGREEMENT: the new rules grant route West-Main, and the old rules refuse
      """,
  }
}

test "a whole report replays to just what its sequences do, one at a time" {
  set_time_limit(120s)
  drawn = List.filled_by(40, seed => junctions.write(junctions.draw(seed)))
    + List.filled_by(40, seed => junctions.write(junctions.draw_open(seed)))
  var with_several = 0
  for junction in drawn + samples.names().map(name => samples.text(name)) {
    retellings = retell_each_trouble(junction)
    if retellings.is_empty() { continue }
    if retellings.size > 1 { with_several += 1 }
    expect replay_whole_report(junction)
      == Run { code: 1, output: retellings.map(it => it.output).join("\n\n") }
  }

  expect with_several >= 10
}

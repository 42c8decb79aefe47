// The names that an entry lists after `as`, in a replay and in a report.
import random
import ../junctions
import ../layout { Layout }
import ../main { expect_retold, interlock, retell_each_trouble, Run }
import ../notation
import ../samples

const timetabled = """
  track West East
  signal H at West facing east
  route In from H over East
  entry Up at West facing east as 101 103
  exit at East facing east
  """

test "arrivals take the listed names in turn, and a refused one takes none" {
  expect interlock("check layout", timetabled) == Run {
    code: 0,
    output: "PASSED: no danger and no disagreement. Every reachable state was examined (6 states).",
  }

  expect_retold(timetabled, 0, """
      1. move 101  # refused
      2. enter Up  # 101 arrives in West
      3. enter Up  # refused
      4. set In    # signal H clears
      5. move 101  # from West to East
      6. enter Up  # 103 arrives in West
      7. move 101  # leaves from East
      8. move 101  # refused
      9. set In    # signal H clears
     10. move 103  # from West to East
     11. enter Up  # 101 arrives in West
     12. move 103  # leaves from East
     13. set In    # signal H clears
     14. move 101  # from West to East
    No trouble in 14 events, but 3 were refused.
    """)
}

test "a replay still takes numbered names, and each sequence starts from the top of the list" {
  junction = """
    track A B C
    entry Up at A facing east as 101 103
    exit at A facing west
    entry Down at C facing west
    exit at C facing east
    """
  expect_retold(junction, 1, """
      1. enter Up   # 101 arrives in A
      2. move Up-1  # from A to B
      3. enter Up   # 103 arrives in A
      4. move Up-3  # refused
      5. move Up-2  # from A to B
    DANGER under both sets of rules: trains 101 and 103 collide in B

      1. enter Down   # Down-1 arrives in C
      2. enter Up     # 101 arrives in A
      3. move 101     # from A to B
      4. move Down-1  # from C to B
    DANGER under both sets of rules: trains Down-1 and 101 collide in B
    """)
}

test "a headline gives a moving train its listed name, whichever name moved it" {
  junction = "track A\nentry Up at A facing east as 1A07\nentry Down at A facing west"
  name = each("1A07", "Up-1")
  expect_retold(junction, 1, """
      1. enter Up   # 1A07 arrives in A
      2. move {name}  # leaves from A
    DANGER under both sets of rules: train 1A07 leaves from A against the traffic
    """)
}

test "a listed name is only for a move, and one that isn't listed is a mistake" {
  wrong = each("enter 101", "move 105", "move 101-1", "move 101 103")
  result = interlock("replay layout events", timetabled, wrong)
  expect result.code == 2 and result.output.ends_with("from this layout, not {wrong}")
}

test "a name that two trains have moves the last to come, until that one leaves" {
  junction = """
    track A P B
    track P C
    switch P normal B reverse C
    entry Up at A facing east as 101
    exit at B facing east
    exit at C facing east
    """
  expect_retold(junction, 0, """
      1. enter Up   # 101 arrives in A
      2. move 101   # from A to P
      3. enter Up   # 101 arrives in A
      4. move Up-1  # from P to B
      5. throw P    # P moves to reverse
      6. move 101   # from A to P
      7. move 101   # from P to C
      8. move 101   # leaves from C
      9. move 101   # leaves from B
     10. move 101   # refused
    No trouble in 10 events, but 1 was refused.
    """)
}

test "a name that two trains have is refused while a signal holds the last to come" {
  junction = """
    track A B C
    signal Home at A facing east
    route In from Home over B
    entry Up at A facing east as 101
    exit at C facing east
    """
  expect_retold(junction, 0, """
      1. enter Up   # 101 arrives in A
      2. set In     # signal Home clears
      3. move 101   # from A to B
      4. enter Up   # 101 arrives in A
      5. move 101   # refused
      6. move Up-1  # from B to C
      7. move Up-1  # leaves from C
      8. set In     # signal Home clears
      9. move 101   # from A to B
    No trouble in 9 events, but 1 was refused.
    """)
}

test "a report uses listed names in its steps, remarks and headlines" {
  open_line = "track A B\nentry Up at A facing east as 101 103 105\nexit at B facing east"
  expect interlock("check layout", open_line) == Run {
    code: 1,
    output: """
      DANGER under both sets of rules: trains 101 and 103 collide in B
        1. enter Up  # 101 arrives in A
        2. move 101  # from A to B
        3. enter Up  # 103 arrives in A
        4. move 103  # from A to B

      FAILED: 1 danger and 0 disagreements. Every reachable state was examined (4 states).
      """,
  }

  with_red = """
    track A B
    entry Up at A facing east as 1A07 1A09
    signal S at B facing west
    train Red at B facing west
    """
  expect interlock("check layout", with_red) == Run {
    code: 1,
    output: """
      DANGER under both sets of rules: trains Red and 1A07 collide in B
        1. enter Up   # 1A07 arrives in A
        2. move 1A07  # from A to B

      FAILED: 1 danger and 0 disagreements. Every reachable state was examined (2 states).
      """,
  }
}

test "a report moves a train by its number only while a later train has its name" {
  junction = """
    track A B
    signal H at A facing east
    route In from H over B
    entry Up at A facing east as 101
    exit at A facing west
    """
  expect interlock("check layout", junction).output.starts_with("""
    DANGER under both sets of rules: trains 101 and 101 collide in A
      1. set In     # signal H clears
      2. enter Up   # 101 arrives in A
      3. move 101   # from A to B
      4. move 101   # turns round in B
      5. enter Up   # 101 arrives in A
      6. move Up-1  # from B to A

    """)
  for it in retell_each_trouble(junction) { expect it.ending == [it.headline] }

  following = "track A B\nentry Up at A facing east as 101\nexit at B facing east"
  expect not interlock("check layout", following).output.contains("Up-")
  expect retell_each_trouble(following).map(it => it.ending)
    == [["DANGER under both sets of rules: trains 101 and 101 collide in B"]]
}

fn words_by_line(told: Str) -> List<List<Text>> {
  told.lines().map(line => line.words().map(word => "{word}"))
}

// What a trainee would put for a word such as Up-3, by counting along the entry's list.
fn by_timetable(junction: Layout, word: Str) -> Text {
  (name, some(digits)) = word.cut('-') else return word
  entry = junction.entries.first_where(it => it.name == name) else return word
  number = digits.to_int() else return word
  if entry.timetable.is_empty() { return word }
  days = List.filled(number, entry.timetable).flat_map(day => day)
  days[number - 1]
}

// Translates by hand what was printed for this junction without its lists.
fn translated(junction: Layout, told: Str) -> List<List<Text>> {
  var on_layout = List<Text>(), lines = List<List<Text>>()
  for words in words_by_line(told) {
    var line = words.map(word => by_timetable(junction, word))
    if words.first() == "1." { on_layout.clear() }
    if words is [_, "enter", _, "#", name, "arrives", ..] { on_layout.push(name) }
    if words is [_, "move", name, "#", remark, ..] {
      holder = on_layout.last_where(it => by_timetable(junction, it) == line[2])
      if holder is some(other) and other != name { line[2] = name }
      if remark == "leaves" { on_layout.retain(it => it != name) }
    }

    lines.push(line)
  }

  lines
}

fn moves_by_number(junction: Layout, line: Str) -> Bool {
  junction.entries.any(it => not it.timetable.is_empty() and line.contains("move {it.name}-"))
}

test "adding lists to a random junction changes only the names, and its report still replays" {
  set_time_limit(240s)
  var renamed = 0, by_number = 0
  for seed in 0..200 {
    junction = junctions.draw_listed(seed)
    plain = interlock("check layout", junctions.write(junctions.draw_open(seed)))
    listed = interlock("check layout", junctions.write(junction))
    expect listed.code == plain.code
    expect words_by_line(listed.output) == translated(junction, plain.output)
    for it in retell_each_trouble(junctions.write(junction)) { expect it.ending.has(it.headline) }

    if listed.output != plain.output { renamed += 1 }
    if listed.output.lines().any(line => moves_by_number(junction, line)) { by_number += 1 }
  }

  expect renamed >= 30 and by_number >= 5
}

test "in random traffic, a listed name moves the same train that its number would" {
  set_time_limit(120s)
  plain = samples.open_loop()
  listed = plain
    .replace("FromWest at West facing east", "FromWest at West facing east as 101 103")
    .replace("FromEast at East facing west", "FromEast at East facing west as 102")
  junction = notation.parse(listed)
  var by_number = 0
  for seed in 0..70 {
    var rng = random.new(seed)
    events = junctions.draw_events(notation.parse(plain), 500, edit rng).join("\n")
    expected = translated(junction, interlock("replay layout events", plain, events).output)
    steps = expected[..500].map(words => words.join(" "))
    result = interlock("replay layout events", listed, steps.join("\n"))
    expect result.code == 0 and words_by_line(result.output) == expected
    by_number += steps.count(step => moves_by_number(junction, step) and step.contains("# from"))
  }

  expect by_number >= 10
}

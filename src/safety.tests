import ./notation
import ./samples { place, section }

fn all_normal(junction: Layout) -> List<Position> {
  List.filled(junction.sections.size, Position.normal)
}

// Returns every place that one move may take a train to, even beyond the layout.
fn allowed_moves(junction: Layout, positions: [Position], from: Place) -> List<Place> {
  var found = List<Place>()
  for id in 0..junction.sections.size + 2 {
    for heading in layout.Heading.all {
      to = Place { section: id, heading }
      if follows_track(junction, positions, from, to) { found.push(to) }
    }
  }

  found
}

test "a train has one way to go, or none through a switch that lies against it" {
  junction = samples.load("passing-loop")
  var positions = all_normal(junction)
  expect allowed_moves(junction, positions, place(junction, "P1", :east))
    == [place(junction, "Main", :east)]
  expect allowed_moves(junction, positions, place(junction, "East", :east))
    == [place(junction, "East", :west)]
  expect allowed_moves(junction, positions, place(junction, "Loop", :east)).is_empty()

  positions[section(junction, "P2")] = :reverse
  expect allowed_moves(junction, positions, place(junction, "Loop", :east))
    == [place(junction, "P2", :east)]
  expect allowed_moves(junction, positions, place(junction, "Main", :east)).is_empty()
}

test "a switch may move beside a train, but not under one" {
  junction = samples.load("passing-loop")
  before = Scene { trains: [place(junction, "P1", :east)], positions: all_normal(junction) }
  var after = copy before
  after.positions[section(junction, "P2")] = :reverse
  expect dangers(junction, before, after, none).is_empty()

  after.positions[section(junction, "P1")] = :reverse
  expect dangers(junction, before, after, none) == [:switch_under_train(section(junction, "P1"))]
}

fn dangers_of_move(junction: Layout, from: Place, to: Place, other: Place) -> List<Danger> {
  positions = all_normal(junction)
  before = Scene { trains: [from, other], positions }
  dangers(junction, before, Scene { trains: [to, other], positions }, 0)
}

test "trains collide in one section or on a crossing, and a jump is a danger as well" {
  junction = notation.parse("track A B C\ntrack X\ncrossing X B\ntrain 1 at A facing east")
  (a, b, c) =
    (place(junction, "A", :east), place(junction, "B", :east), place(junction, "C", :east))
  x = place(junction, "X", :east)
  expect dangers_of_move(junction, a, b, other: c).is_empty()
  expect dangers_of_move(junction, a, b, other: b) == [:collision(1, 1)]
  expect dangers_of_move(junction, a, b, other: x) == [:collision(1, 3)]
  expect dangers_of_move(junction, a, c, other: c) == [:off_track(a, c), :collision(2, 2)]
  expect dangers_of_move(junction, a, a, other: c) == [:off_track(a, a)]
}

test "a train may go only by an exit, and can't turn round at an open end" {
  junction = notation.parse("""
    track A B
    track C
    entry Up at A facing east
    exit at B facing east
    train 1 at A facing east
    """)
  (from, expected): (Place, List<Danger>) = each(
    (place(junction, "B", :east), []),
    (place(junction, "A", :west), [:against_traffic(place(junction, "A", :west))]),
    (place(junction, "A", :east), [:off_track(place(junction, "A", :east), none)]),
    (place(junction, "C", :east), [:off_track(place(junction, "C", :east), none)]),
  )
  before = Scene { trains: [from], positions: all_normal(junction) }
  expect dangers(junction, before, Scene { ..before, trains: [none] }, 0) == expected
  expect allowed_moves(junction, before.positions, place(junction, "A", :west)).is_empty()
  expect allowed_moves(junction, before.positions, place(junction, "B", :east)).is_empty()
}

type Node = Int where 0 <= it < 6

// Relaxes every arrow until nothing changes, which is slow and plainly right.
fn distances(arrows: [(Node, Node)]) -> Map<Int, Int> {
  var known = Map.of_pairs([(0, 0)])
  for _ in 0..6 {
    for (from, to) in arrows {
      distance = known.get(from) else continue
      known[to] = min(distance + 1, known.get(to) else distance + 1)
    }
  }

  known
}

test "every node that can be reached is found once, by a shortest path" (
  arrows: List<(Node, Node)>,
) {
  var search = Search<Int>.new(0)
  while not search.is_finished() {
    node = search.next()
    search.record(arrows.map(((from, to)) => if from == node { some(Int(to)) } else { none }))
  }

  expected = distances(arrows)
  expect search.examined == expected.size
  for id in 0..search.examined {
    path = search.path_to(id)
    var node = 0
    for link in path {
      expect arrows[link.choice].0 == node and search.states.key_at(link.from) == node
      node = arrows[link.choice].1
    }

    expect node == search.states.key_at(id) and path.size == expected[node]
  }
}

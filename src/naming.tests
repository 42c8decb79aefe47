import ./notation

const two_entries = """
  track A B
  entry Up at A facing east
  entry Up-1 at B facing west
  train Red at A facing east
  """

test "an arrival's name is its entry's and a number, however large" {
  junction = notation.parse(two_entries)
  expect read_arrival(junction, "Up-1") == Name.arrival(Arrival { entry: 0, number: 1 })
  expect read_arrival(junction, "Up-1-20") == Name.arrival(Arrival { entry: 1, number: 20 })

  word = each("Up-7", "Up-1-1", "Up-9000000000000000000", "Up-123456789012345678901234567890")
  expect read_arrival(junction, word)?.spell(junction) == word
}

test "no arrival has any other name" {
  word = each("Up", "Up-", "Up-0", "Up-01", "Up-+1", "Up--1", "Up-1x", "Up-1.0", "up-1", "Red-1")
  expect read_arrival(notation.parse(two_entries), word) is none
}

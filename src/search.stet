// A breadth-first search that remembers how it reached each state. Its caller drives it, by asking
// for the next state and recording where each choice leads from there.
//
// States are numbered in the order that they were found, and are examined in that order.

// How a state was first reached: by which choice from which state, and after how many in all.
pub data Link { from: Size, choice: Size, depth: Size }

pub type Search<S: Key> {
  pub readonly states: Set<S>,
  pub readonly links: List<Link>,
  pub readonly examined: Size,

  // For each examined state, the number of the state that each choice led to.
  pub readonly edges: ProofOnly<List<List<Int?>>>,
}
  claim 1 <= @links.size == @states.size and @edges.size == @examined <= @links.size
  claim @links[0].depth == 0

  // Each link is a choice that was really recorded.
  claim every id in 1..@links.size { is_recorded(@links, @edges, id) }

  // No choice leads to a state that's missing, or offers a shortcut to one.
  claim every id, row in @edges { has_no_shortcut(@links, id, row) }

  // States are found nearest first.
  claim every i in 0..@links.size {
    every j in i..@links.size { @links[i].depth <= @links[j].depth }
  }
  claim @examined == @links.size
    or every link in @links { link.depth <= @links[@examined].depth + 1 }

spec fn is_recorded(links: [Link], edges: [List<Int?>], id: Int) -> Bool {
  link = links.get(id) else return false
  row = edges.get(link.from) else return false
  link.from < id
    and link.choice < row.size
    and row[link.choice] == id
    and link.depth == links[link.from].depth + 1
}

spec fn has_no_shortcut(links: [Link], from: Int, row: [Int?]) -> Bool {
  0 <= from < links.size and every edge in row {
    if edge is some(id) {
      0 <= id < links.size and links[id].depth <= links[from].depth + 1
    }
  }
}

pub fn Search.new<S: Key>(take start: S) -> Search<S> {
  claim result.examined == 0 and result.states.size == 1 and result.states.key_at(0) == old start

  var states = Set<S>()
  states.put(start)
  Search {
    states,
    links: [Link { from: 0, choice: 0, depth: 0 }],
    examined: 0,
    edges: proof_only([]),
  }
}

pub fn Search.is_finished(self) -> Bool { @examined == @links.size }

// True if the search has found a state, in no more than this many choices.
pub spec fn Search.is_within(self, state: S, depth: Int) -> Bool {
  @states.position(state) is some(id) and @links[id].depth <= depth
}

// The state to examine next, whose number is `examined`.
pub fn Search.next(self) -> read S {
  require not @is_finished()

  @states.key_at(@examined)
}

// Records where each choice leads from the next state. A choice that leads nowhere is none.
pub fn Search.record(edit self, take successors: List<S?>) {
  require not @is_finished()
  claim @examined == old @examined + 1 and @edges[..old @examined] == old @edges
  claim @states.size >= old @states.size
  claim every id in 0..old @states.size { @states.key_at(id) == (old @states).key_at(id) }
  claim every state: S {
    if (old @states).has(state) { @states.has(state) }
  }

  claim every successor in old successors {
    if successor is some(state) { @states.has(state) }
  }

  claim every id in old @states.size..@states.size { (old successors).has(@states.key_at(id)) }

  claim @links[..old @links.size] == old @links
  claim every successor in old successors {
    if successor is some(state) { @is_within(state, @links[old @examined].depth + 1) }
  }

  // The edges say just what the caller said.
  claim @edges[old @examined].size == (old successors).size
  claim every choice, successor in old successors {
    is_numbered(@states, successor, @edges[old @examined][choice])
  }

  from = @examined
  depth = @links[from].depth + 1
  spec var row: List<Int?> = []
  for choice, successor in take successors {
    invariant @links.size == @states.size >= old @links.size and row.size == choice
    invariant every id in 0..old @links.size {
      @links[id] == (old @links)[id] and @states.key_at(id) == (old @states).key_at(id)
    }

    invariant every id in old @links.size..@links.size {
      @links[id].from == from
        and @links[id].depth == depth
        and @links[id].choice < choice
        and row[@links[id].choice] == id
    }

    invariant every at in 0..choice { is_numbered(@states, (old successors)[at], row[at]) }

    if take successor is some(state) {
      spec known = @states.position(state)
      spec row = row + [some(known else @states.size)]
      if @states.put(state) { @links.push(Link { from, choice, depth }) }
    } else {
      spec row = row + [none]
    }
  }

  @edges = proof_only(@edges + [row])
  @examined += 1
}

pub spec fn is_numbered<S: Key>(states: Set<S>, state: S?, number: Int?) -> Bool {
  id = number else return state is none
  0 <= id < states.size and state is some(it) and states.key_at(id) == it
}

// Returns the number of the state that these choices lead to from a state. That's none if one of
// them leads nowhere, or is made in a state that hasn't been examined.
pub spec fn follow(edges: [List<Int?>], from: Int, choices: [Size]) -> Int? {
  first = choices.first() else return from
  row = try edges.get(from)
  edge = try row.get(first)
  follow(edges, try edge, choices[1..])
}

// Returns links that lead from the start to a state. `no_way_is_shorter` says they're the fewest.
pub fn Search.path_to(self, id: Size) -> List<Link> {
  require id < @links.size
  claim follow(@edges, 0, result.map(link => link.choice)) == id and result.size == @links[id].depth

  var path = List<Link>(), at = id
  while at != 0 {
    invariant follow(@edges, at, path.map(link => link.choice)) == id

    path.insert(0, @links[at])
    at = @links[at].from
  }

  path
}

// Wherever some choices lead, the search has found that state, and in no more choices. So once it's
// finished, it has examined every state that can be reached.
pub proof fn no_way_is_shorter<S: Key>(search: Search<S>, from: Int, choices: [Size]) {
  require 0 <= from < search.links.size
  claim if follow(search.edges, from, choices) is some(id) {
    0 <= id < search.links.size
      and search.links[id].depth <= search.links[from].depth + choices.size
  }

  if choices.size > 0 and follow(search.edges, from, choices[..1]) is some(next) {
    no_way_is_shorter(search, next, choices[1..])
  }
}

// A breadth-first search that remembers how it reached each state. Its caller drives it, by asking
// for the next state and recording where each choice leads from there.
//
// States are numbered in the order that they were found, and are examined in that order.

// How a state was first reached: by which choice from which state, and after how many in all.
pub data Link { from: Size, choice: Size, depth: Size }

pub type Search<S: Key> {
  pub readonly states: Set<S>,
  pub readonly links: List<Link>,
  pub readonly examined: Size,
}
  claim 1 <= @links.size == @states.size and @examined <= @links.size
  claim @links[0].depth == 0

  // Each state but the start is one choice on from an earlier one, which has been examined.
  claim every id in 1..@links.size {
    link = @links[id]
    link.from < id and link.from < @examined and link.depth == @links[link.from].depth + 1
  }

  // States are found nearest first.
  claim every i in 0..@links.size {
    every j in i..@links.size { @links[i].depth <= @links[j].depth }
  }
  claim @examined == @links.size
    or every link in @links { link.depth <= @links[@examined].depth + 1 }

pub fn Search.new<S: Key>(take start: S) -> Search<S> {
  claim result.examined == 0 and result.states.size == 1 and result.states.key_at(0) == old start

  var states = Set<S>()
  states.put(start)
  Search { states, links: [Link { from: 0, choice: 0, depth: 0 }], examined: 0 }
}

pub fn Search.is_finished(self) -> Bool { @examined == @links.size }

// True if the search has found a state, in no more than this many choices.
pub spec fn Search.is_within(self, state: S, depth: Int) -> Bool {
  @states.position(state) is some(id) and @links[id].depth <= depth
}

// The state to examine next, whose number is `examined`.
pub fn Search.next(self) -> read S {
  require not @is_finished()

  @states.key_at(@examined)
}

// Records where each choice leads from the next state. A choice that leads nowhere is none.
pub fn Search.record(edit self, take successors: List<S?>) {
  require not @is_finished()
  claim @examined == old @examined + 1
  claim @states.size >= old @states.size
  claim every id in 0..old @states.size { @states.key_at(id) == (old @states).key_at(id) }
  claim every state: S {
    if (old @states).has(state) { @states.has(state) }
  }

  claim every successor in old successors {
    if successor is some(state) { @states.has(state) }
  }

  // Each new state is one of the successors, and its link says which.
  claim every id in old @states.size..@states.size {
    @links[id].from == old @examined
      and @links[id].choice < (old successors).size
      and (old successors)[@links[id].choice] == @states.key_at(id)
  }

  claim @links[..old @links.size] == old @links
  claim every successor in old successors {
    if successor is some(state) { @is_within(state, @links[old @examined].depth + 1) }
  }

  from = @examined
  depth = @links[from].depth + 1
  for choice, successor in take successors {
    invariant @links.size == @states.size >= old @links.size

    if take successor is some(state) {
      if @states.put(state) { @links.push(Link { from, choice, depth }) }
    }
  }

  @examined += 1
}

// Returns the links by which the search first reached a state. That no other way is shorter is
// argued in proofs/checker.stet, from what `record` claims of `is_within`.
pub fn Search.path_to(self, id: Size) -> List<Link> {
  require id < @links.size
  claim is_path(@links, 0, result, id) and result.size == @links[id].depth

  var path = List<Link>(), at = id
  while at != 0 {
    invariant is_path(@links, at, path, id)

    path.insert(0, @links[at])
    at = @links[at].from
  }

  path
}

// Each link of the path is that of the state which the next one leaves, and the last is `to`'s.
spec fn is_path(links: [Link], from: Int, path: [Link], to: Int) -> Bool {
  first = path.first() else return from == to
  first.from == from
    and every at, link in path { links.get(path.get(at + 1)?.from else to) == link }
}

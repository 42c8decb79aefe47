// The new route-locking rules. They have no table of conflicts, and work out from each route's
// sections and switches which others it locks out.
import ./event { Request }
import ./layout { Layout, Place, Position, Route, RouteId, SectionId }

// A route is `cleared` while its signal shows proceed, and `in_use` once a train has passed that.
pub type Stage = idle | cleared | in_use

pub type Locks { pub readonly stages: List<Stage> }

// What the rules can see: how the switches lie, and which sections have a detected train.
pub data Panel { positions: [Position], occupied: [SectionId] }

pub fn Locks.new(junction: Layout) -> Locks {
  claim result.is_safe(junction)
  claim every stage in result.stages { stage == :idle }

  Locks { stages: List.filled(junction.routes.size, Stage.idle) }
}

// No two locked routes share a signal or a section, cross each other or want a switch both ways.
pub spec fn Locks.is_safe(self, junction: Layout) -> Bool {
  @stages.size == junction.routes.size and every a in 0..@stages.size {
    every b in 0..@stages.size {
      if a != b and @stages[a] != :idle and @stages[b] != :idle {
        are_apart(junction, junction.routes[a], junction.routes[b])
      }
    }
  }
}

pub spec fn are_apart(junction: Layout, a: Route, b: Route) -> Bool {
  a.signal != b.signal
    and (every mine in a.sections {
      every theirs in b.sections { not junction.fouls(mine, theirs) }
    })
    and every mine in a.settings {
      every theirs in b.settings {
        mine.switch != theirs.switch or mine.position == theirs.position
      }
    }
}

pub spec fn Locks.is_free(self, junction: Layout, panel: Panel, switch: SectionId) -> Bool {
  not panel.occupied.has(switch) and every id, stage in @stages {
    stage == :idle or every setting in junction.routes[id].settings { setting.switch != switch }
  }
}

// What the new rules should answer. It mustn't be merged with `decide`, which it checks.
pub spec fn Locks.answer(self, junction: Layout, panel: Panel, request: Request) -> Locks? {
  if @stages.size != junction.routes.size or not @grants(junction, panel, request) { return none }
  Locks {
    stages: range_list(0, @stages.size).map(id => stage_after(junction, id, @stages[id], request)),
  }
}

// The table of events in README.md.
spec fn Locks.grants(self, junction: Layout, panel: Panel, request: Request) -> Bool {
  match request {
    :set(id) => junction.routes.get(id) is some(route) and @has_room(junction, panel, route)
    :cancel(id) => @stages.get(id) == Stage.cleared
    :throw(switch) => @is_free(junction, panel, switch)
    :proceed(from, _) | :leave(from) => (every signal in junction.signals { signal.place != from })
      or any id, stage in @stages { stage == :cleared and junction.routes[id].signal == from }
    :enter(section) => not panel.occupied.has(section) and every id, stage in @stages {
      stage == :idle or every locked in junction.routes[id].sections { locked != section }
    }
  }
}

spec fn Locks.has_room(self, junction: Layout, panel: Panel, route: Route) -> Bool {
  (every id, stage in @stages {
    stage == :idle or are_apart(junction, route, junction.routes[id])
  })
    and (every section in route.sections {
      every other in panel.occupied { not junction.fouls(section, other) }
    })
    and every setting in route.settings {
      panel.positions.get(setting.switch) == setting.position
        or @is_free(junction, panel, setting.switch)
    }
}

// A route stays locked until it's canceled, or a train has passed its signal and a move then ends
// in its last section. As in the old module, that may be another train's, or a turn at a buffer.
spec fn stage_after(junction: Layout, id: RouteId, stage: Stage, request: Request) -> Stage {
  route = junction.routes.get(id) else return stage
  match request {
    :set(other) => if other == id { :cleared } else { stage }
    :cancel(other) => if other == id { :idle } else { stage }
    :throw(_) | :enter(_) => stage
    :proceed(from, _) | :leave(from) => {
      is_passed = route.signal == from and any signal in junction.signals { signal.place == from }
      if stage == :idle or (stage == :cleared and not is_passed) { return stage }
      if request is :proceed(_, to) and route.sections.last() == to { :idle } else { :in_use }
    }
  }
}

// Returns the locks after a request that's granted, or none if it's refused.
pub fn Locks.decide(self, junction: Layout, panel: Panel, request: Request) -> Locks? {
  claim if @is_safe(junction) and result is some(after) { after.is_safe(junction) }
  claim if @is_safe(junction) { result == @answer(junction, panel, request) }

  // A route is never set into a train that the rules can see.
  claim if result is not none and request is :set(id) {
    every section in junction.routes[id].sections {
      every other in panel.occupied { not junction.fouls(section, other) }
    }
  }

  // A switch is never moved while it's locked or a train is seen on it.
  claim if result is not none and request is :throw(switch) { @is_free(junction, panel, switch) }
  claim if result is not none and request is :set(id) {
    every setting in junction.routes[id].settings {
      panel.positions[setting.switch] == setting.position
        or @is_free(junction, panel, setting.switch)
    }
  }

  // A train may always leave where there's no signal, as at an exit, and that changes no lock.
  claim if request is :leave(from) and (every signal in junction.signals { signal.place != from }) {
    result == self
  }

  match request {
    :set(route) => if @may_set(junction, panel, route) {
      @with_stage(route, :cleared)
    } else {
      none
    }
    :cancel(route) => if @stages[route] == :cleared { @with_stage(route, :idle) } else { none }
    :throw(switch) => if @may_throw(junction, panel, switch) { self } else { none }
    :proceed(from, to) => @pass_train(junction, from, to)
    :leave(from) => @pass_signal(junction, from)
    :enter(section) => if @may_enter(junction, panel, section) { self } else { none }
  }
}

fn Locks.with_stage(self, route: RouteId, stage: Stage) -> Locks {
  var stages = @stages
  stages[route] = stage
  Locks { stages }
}

fn Locks.may_set(self, junction: Layout, panel: Panel, id: RouteId) -> Bool {
  route = junction.routes[id]
  for other, stage in @stages {
    if stage != :idle and (other == id or clash(junction, route, junction.routes[other])) {
      return false
    }
  }

  is_clear =
    route.sections.all(section => not panel.occupied.any(other => junction.fouls(section, other)))
  is_clear
    and route.settings.all(
      setting => panel.positions[setting.switch] == setting.position
        or @may_throw(junction, panel, setting.switch)
    )
}

fn clash(junction: Layout, a: Route, b: Route) -> Bool {
  a.signal == b.signal
    or a.sections.any(mine => b.sections.any(theirs => junction.fouls(mine, theirs)))
    or a.settings.any(
      mine => b.settings.any(
        theirs => mine.switch == theirs.switch and mine.position != theirs.position
      )
    )
}

fn Locks.may_throw(self, junction: Layout, panel: Panel, switch: SectionId) -> Bool {
  for route, stage in @stages {
    if stage != :idle and junction.routes[route].settings.any(setting => setting.switch == switch) {
      return false
    }
  }

  not panel.occupied.has(switch)
}

fn Locks.may_enter(self, junction: Layout, panel: Panel, section: SectionId) -> Bool {
  for route, stage in @stages {
    if stage != :idle and junction.routes[route].sections.has(section) { return false }
  }

  not panel.occupied.has(section)
}

// A train that passes a signal uses up its route.
fn Locks.pass_signal(self, junction: Layout, from: Place) -> Locks? {
  if not junction.signals.any(signal => signal.place == from) { return self }
  @with_stage(try @cleared_route(junction, from), :in_use)
}

// A move that ends in the last section of a route that's in use releases it.
fn Locks.pass_train(self, junction: Layout, from: Place, to: SectionId) -> Locks? {
  claim if result is some(after) {
    after.stages.size == @stages.size
      and every id, stage in @stages { stage != :idle or after.stages[id] == :idle }
  }

  var stages = (try @pass_signal(junction, from)).stages
  for id, route in junction.routes {
    if stages[id] == :in_use and route.sections.last() == to { stages[id] = :idle }
  }

  Locks { stages }
}

fn Locks.cleared_route(self, junction: Layout, signal: Place) -> RouteId? {
  for id, stage in @stages {
    if stage == :cleared and junction.routes[id].signal == signal { return id }
  }

  none
}

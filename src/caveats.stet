// What a pass says about the routes that it can't vouch for. A caveat never changes the verdict.
import ./coverage { Coverage, Milestone }
import ./layout { Layout, RouteId, SectionId }

pub data Caveat { route: RouteId, reason: Reason }

pub type Reason =
  // The route lists this switch and doesn't set it, so nothing holds it.
  | unlocked(switch: SectionId)
  // This is the first milestone that no sequence brings the route to.
  | untested(missed: Milestone)

// Returns the caveats in the order of a report, where those of one kind come together.
pub fn of_pass(junction: Layout, noted: Coverage) -> List<Caveat> {
  unlocked_switches(junction) + untested_routes(junction, noted)
}

// These are in the order of the routes, and then of each route's sections.
fn unlocked_switches(junction: Layout) -> List<Caveat> {
  claim every it: Caveat { result.has(it) == is_unlocked(junction, it) }

  var found = List<Caveat>()
  for id, route in junction.routes {
    for at, section in route.sections {
      invariant every it: Caveat {
        found.has(it)
          == (is_unlocked(junction, it)
            and it.reason is :unlocked(switch)
            and (it.route < id or (it.route == id and route.sections[..at].has(switch))))
      }

      if junction.sections[section].is_switch()
          and not route.settings.any(it => it.switch == section) {
        found.push(Caveat { route: id, reason: :unlocked(section) })
      }
    }
  }

  found
}

// True if the caveat names a switch that its route really does list and not set.
pub spec fn is_unlocked(junction: Layout, it: Caveat) -> Bool {
  it.reason is :unlocked(switch)
    and junction.routes.get(it.route) is some(route)
    and route.sections.has(switch)
    and junction.sections.get(switch) is some(section)
    and (section.west is :fork(_, _) or section.east is :fork(_, _))
    and every setting in route.settings { setting.switch != switch }
}

// Returns the routes that no move released, in the layout's order.
fn untested_routes(junction: Layout, noted: Coverage) -> List<Caveat> {
  claim untested_are_in_order(result)
  claim every it in result {
    it.route < junction.routes.size
      and not noted.met.has((it.route, :released))
      and it.reason == :untested(noted.first_missed(it.route))
  }

  claim every route in 0..junction.routes.size {
    noted.met.has((route, :released)) or names_as_untested(result, route)
  }

  var found = List<Caveat>()
  for route in 0..junction.routes.size {
    if noted.met.has((route, :released)) { continue }
    found.push(Caveat { route, reason: :untested(noted.first_missed(route)) })
  }

  found
}

pub spec fn names_as_untested(caveats: [Caveat], route: Int) -> Bool {
  any it in caveats { it.route == route and it.reason is :untested(_) }
}

// No untested route comes twice, or before one whose `route` line is above its own.
pub spec fn untested_are_in_order(caveats: [Caveat]) -> Bool {
  every at, it in caveats {
    every earlier in caveats[..at] {
      if earlier.reason is :untested(_) and it.reason is :untested(_) { earlier.route < it.route }
    }
  }
}

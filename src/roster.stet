// Keeps track of which train has which name. A state knows an arrival only by where it stands, so
// the names are put on as a sequence is played.
import ./layout { EntryId, Layout, Place, RouteId, SectionId }
import ./naming { Arrival, Name }
import ./railroad { Event }
import ./safety { Scene }

// An event as it's written, with its train's name.
pub type Order = set(RouteId) | cancel(RouteId) | throw(SectionId) | enter(EntryId) | move(Name)

pub type Roster {
  // Those that haven't left, in the order that they came.
  pub readonly places: Map<Arrival, Place>,
  pub readonly counts: Map<EntryId, Size>,  // How many trains have come by each entry.
}

pub fn Roster.new() -> Roster { Roster { places: Map(), counts: Map() } }

pub fn Roster.count_at(self, entry: EntryId) -> Size { @counts.get(entry) else 0 }

// Returns none for the move of a train that has left, or hasn't yet arrived.
pub fn Roster.event_for(self, scene: Scene, order: Order) -> Event? {
  match order {
    :set(route) => :set(route)
    :cancel(route) => :cancel(route)
    :throw(switch) => :throw(switch)
    :enter(entry) => :enter(entry)
    :move(:own(train)) => if scene.place_of(train) is none { none } else { :move(train) }
    :move(:arrival(arrival)) => {
      place = try @places.get(arrival)
      :move(try scene.trains.find_where(train => train == place))
    }
    :move(:far_off(_)) => none
  }
}

pub fn Roster.order_for(self, junction: Layout, scene: Scene, event: Event) -> Order {
  match event {
    :set(route) => :set(route)
    :cancel(route) => :cancel(route)
    :throw(switch) => :throw(switch)
    :enter(entry) => :enter(entry)
    :move(train) if train < junction.trains.size => :move(:own(train))
    :move(train) => {
      for arrival, place in @places {
        if scene.trains[train] == place { return :move(:arrival(arrival)) }
      }

      panic("each arrival has a name")
    }
  }
}

// Notes an order that was granted. If it's a move, `to` is where that took the train.
pub fn Roster.note(edit self, junction: Layout, order: Order, to: Place?) {
  if order is :enter(entry) {
    number = @count_at(entry) + 1
    @counts[entry] = number
    @places[Arrival { entry, number }] = junction.entries[entry].place
  } else if order is :move(:arrival(mover)) {
    if to is some(place) {
      @places[mover] = place
    } else {
      @places.retain((arrival, _) => arrival != mover)
    }
  }
}

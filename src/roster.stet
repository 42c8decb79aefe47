// Keeps track of which train has which name. A state knows an arrival only by where it stands, so
// the names are put on as a sequence is played.
import ./event { Event, Order }
import ./layout { EntryId, Layout, Place }
import ./meaning { Reading }
import ./naming { Arrival, Name }
import ./safety { Scene }

pub type Roster {
  // Those that haven't left, in the order that they came.
  pub readonly places: Map<Arrival, Place>,
  pub readonly counts: Map<EntryId, Size>,  // How many trains have come by each entry.
}

pub fn Roster.new() -> Roster { Roster { places: Map(), counts: Map() } }

pub fn Roster.count_at(self, entry: EntryId) -> Size { @counts.get(entry) else 0 }

// Returns the arrival that a name stands for now. If a listed name has come round while an earlier
// train still has it, it stands for the one that came last.
pub fn Roster.arrival_named(self, junction: Layout, name: Name) -> Arrival? {
  claim every reading: Reading {
    if every arrival: Arrival { @places.get(arrival) == reading.places.get(arrival) } {
      result == meaning.arrival_meant(junction, reading, name)
    }
  }

  match name {
    :arrival(arrival) => arrival
    :listed(_) => @places.keys().filter(it => it.name(junction) == name).max_by(it => it.number)
    :own(_) | :far_off(_) => none
  }
}

// Returns none for the move of a train that has left, or hasn't yet arrived.
pub fn Roster.event_for(self, junction: Layout, scene: Scene, order: Order) -> Event? {
  match order {
    :set(route) => :set(route)
    :cancel(route) => :cancel(route)
    :throw(switch) => :throw(switch)
    :enter(entry) => :enter(entry)
    :move(:own(train)) => if scene.place_of(train) is none { none } else { :move(train) }
    :move(name) => {
      place = try @places.get(try @arrival_named(junction, name))
      :move(try scene.trains.find_where(train => train == place))
    }
  }
}

pub fn Roster.order_for(self, junction: Layout, scene: Scene, event: Event) -> Order {
  match event {
    :set(route) => :set(route)
    :cancel(route) => :cancel(route)
    :throw(switch) => :throw(switch)
    :enter(entry) => :enter(entry)
    :move(train) if train < junction.trains.size => :move(:own(train))
    :move(train) => {
      for arrival, place in @places {
        if scene.trains[train] == place { return :move(@name_for(junction, arrival)) }
      }

      panic("each arrival has a name")
    }
  }
}

// A step has to replay, so it gives an arrival's number if its listed name would move another
// train.
fn Roster.name_for(self, junction: Layout, arrival: Arrival) -> Name {
  claim @arrival_named(junction, result) == arrival

  name = arrival.name(junction)
  if @arrival_named(junction, name) == arrival { name } else { :arrival(arrival) }
}

// Notes an order that was granted. If it's a move, `to` is where that took the train.
pub fn Roster.note(edit self, junction: Layout, order: Order, to: Place?) {
  if order is :enter(entry) {
    number = @count_at(entry) + 1
    @counts[entry] = number
    @places[Arrival { entry, number }] = junction.entries[entry].place
  } else if order is :move(name) and @arrival_named(junction, name) is some(mover) {
    if to is some(place) {
      @places[mover] = place
    } else {
      @places.retain((arrival, _) => arrival != mover)
    }
  }
}

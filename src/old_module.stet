// The team's older Rust module, in legacy/. old_module.rs answers the port, in a sandbox.
//
// A Yard only holds the layout. Everything that changes is passed in and out, so that the search
// can come back to any state.
import ./event { Request }
import ./layout { Layout, Place, Position, SectionId }

pub foreign type Yard

// The old rules' own record of their locks, which only they can read.
pub type Relays = List<u8>

pub port OldModule {
  Yard.open(junction: Layout) -> Yard

  Yard.idle_relays(self) readonly -> Relays

  // Returns where a train is after one move, or none if it's taken off the layout. Nothing promises
  // that the track leads there.
  Yard.advance(self, train: Place, positions: [Position]) readonly -> Place?

  // Decides each request by itself, from the same relays. Each answer is the relays after a request
  // that's granted, or none if it's refused. They're asked together because a call is costly.
  Yard.decide(self, relays: [u8], occupied: [SectionId], requests: [Request]) readonly
    -> List<Relays?>
    guarded claim result.size == requests.size
}

//! The Rust side of old_module.stet. It only converts to and from the old module's types.

// stet writes this module, which has the types of old_module.stet.
mod stet;

use legacy::locking::{ControlTable, Row};
use legacy::track::{self, Track};
use stet::{End, Heading, Layout, Place, Position, Request, Route, Section};

pub struct Yard {
    track: Track,
    table: ControlTable,
}

impl Yard {
    pub fn open(junction: &Layout) -> Yard {
        Yard {
            track: Track { sections: junction.sections.iter().map(old_section).collect() },
            table: ControlTable {
                signals: junction.signals.iter().map(|signal| old_place(&signal.place)).collect(),
                rows: junction.routes.iter().map(old_row).collect(),
            },
        }
    }

    pub fn idle_relays(&self) -> Vec<u8> {
        self.table.idle_relays()
    }

    pub fn advance(&self, train: &Place, positions: &[Position]) -> Option<Place> {
        let reversed: Vec<bool> = positions.iter().map(|&it| it == Position::Reverse).collect();
        let next = self.track.advance(old_place(train), &reversed)?;
        let heading = if next.eastbound { Heading::East } else { Heading::West };
        Some(Place { section: next.section, heading })
    }

    pub fn decide(
        &self,
        relays: &[u8],
        occupied: &[usize],
        requests: &[Request],
    ) -> Vec<Option<Vec<u8>>> {
        requests.iter().map(|request| self.decide_one(relays, occupied, request)).collect()
    }

    fn decide_one(&self, relays: &[u8], occupied: &[usize], request: &Request) -> Option<Vec<u8>> {
        let mut relays = relays.to_vec();
        let is_granted = match request {
            Request::Set(route) => self.table.set_route(&mut relays, occupied, *route),
            Request::Cancel(route) => self.table.cancel_route(&mut relays, *route),
            Request::Throw(switch) => self.table.may_throw(&relays, occupied, *switch),
            Request::Proceed { from, to } => {
                self.table.pass_train(&mut relays, old_place(from), *to)
            }
            Request::Enter(section) => self.table.may_enter(&relays, occupied, *section),
            Request::Leave(from) => self.table.pass_signal(&mut relays, old_place(from)),
        };
        is_granted.then_some(relays)
    }
}

fn old_place(place: &Place) -> track::Place {
    track::Place { section: place.section, eastbound: place.heading == Heading::East }
}

fn old_end(end: &End) -> track::End {
    match *end {
        End::Buffer => track::End::Buffer,
        End::Exit | End::OneWay => track::End::Open,
        End::Joint(section) => track::End::Joint(section),
        End::Fork { normal, reverse } => track::End::Fork { normal, reverse },
    }
}

fn old_section(section: &Section) -> track::Section {
    track::Section { west: old_end(&section.west), east: old_end(&section.east) }
}

fn old_row(route: &Route) -> Row {
    Row {
        signal: old_place(&route.signal),
        sections: route.sections.clone(),
        switches: route.settings.iter().map(|setting| setting.switch).collect(),
        locked_out_by: route.conflicts.clone(),
    }
}

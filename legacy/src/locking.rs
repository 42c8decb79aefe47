//! Route locking by a control table. Two routes are kept apart only if the table says so.

use crate::track::Place;

/// One row of the control table.
pub struct Row {
    /// Where a train waits at the route's signal.
    pub signal: Place,
    /// The sections that have to be clear. A train that enters the last one releases the route.
    pub sections: Vec<usize>,
    /// The switches that the route holds.
    pub switches: Vec<usize>,
    /// The routes that lock this one out.
    pub locked_out_by: Vec<usize>,
}

pub struct ControlTable {
    pub signals: Vec<Place>,
    pub rows: Vec<Row>,
}

// The caller keeps one relay for each route, which is in one of these states.
const IDLE: u8 = 0;
const CLEARED: u8 = 1;
const IN_USE: u8 = 2;

impl ControlTable {
    pub fn idle_relays(&self) -> Vec<u8> {
        vec![IDLE; self.rows.len()]
    }

    /// Grants a route if its sections are clear and nothing in its row locks it out.
    pub fn set_route(&self, relays: &mut [u8], occupied: &[usize], route: usize) -> bool {
        let row = &self.rows[route];
        if relays[route] != IDLE
            || row.locked_out_by.iter().any(|&other| relays[other] != IDLE)
            || row.sections.iter().any(|section| occupied.contains(section))
        {
            return false;
        }
        relays[route] = CLEARED;
        true
    }

    /// Takes a route back, unless a train has already passed its signal.
    pub fn cancel_route(&self, relays: &mut [u8], route: usize) -> bool {
        if relays[route] != CLEARED {
            return false;
        }
        relays[route] = IDLE;
        true
    }

    /// Says whether a switch may be thrown by itself.
    pub fn may_throw(&self, relays: &[u8], occupied: &[usize], switch: usize) -> bool {
        let holds = |(row, &relay): (&Row, &u8)| relay != IDLE && row.switches.contains(&switch);
        !occupied.contains(&switch) && !self.rows.iter().zip(relays).any(holds)
    }

    /// Says whether a train may arrive in a section from beyond the drawing.
    pub fn may_enter(&self, relays: &[u8], occupied: &[usize], section: usize) -> bool {
        let locks = |(row, &relay): (&Row, &u8)| relay != IDLE && row.sections.contains(&section);
        !occupied.contains(&section) && !self.rows.iter().zip(relays).any(locks)
    }

    /// Lets a train go from its place, unless a signal holds it. This releases no route.
    pub fn pass_signal(&self, relays: &mut [u8], from: Place) -> bool {
        let mut may_go = !self.signals.contains(&from);
        for (row, relay) in self.rows.iter().zip(relays.iter_mut()) {
            if row.signal == from && *relay == CLEARED {
                *relay = IN_USE;
                may_go = true;
            }
        }
        may_go
    }

    /// Lets a train go on to a section, unless a signal holds it.
    pub fn pass_train(&self, relays: &mut [u8], from: Place, to: usize) -> bool {
        if !self.pass_signal(relays, from) {
            return false;
        }
        for (row, relay) in self.rows.iter().zip(relays.iter_mut()) {
            if *relay == IN_USE && row.sections.last() == Some(&to) {
                *relay = IDLE;
            }
        }
        true
    }
}

#[cfg(test)]
mod tests {
    use super::*;

    const SIGNAL: Place = Place { section: 0, eastbound: true };
    const ON_SWITCH: Place = Place { section: 1, eastbound: true };

    // Two routes lead from section 0, over the switch in section 1, to sections 2 and 3.
    fn table() -> ControlTable {
        let row = |last, other| Row {
            signal: SIGNAL,
            sections: vec![1, last],
            switches: vec![1],
            locked_out_by: vec![other],
        };
        ControlTable { signals: vec![SIGNAL], rows: vec![row(2, 1), row(3, 0)] }
    }

    #[test]
    fn a_route_needs_clear_track_and_no_conflict() {
        let (table, mut relays) = (table(), table().idle_relays());
        assert!(!table.set_route(&mut relays, &[2], 0));
        assert!(table.set_route(&mut relays, &[2], 1));
        assert!(!table.set_route(&mut relays, &[], 0));
        assert!(table.cancel_route(&mut relays, 1));
        assert!(table.set_route(&mut relays, &[], 0));
    }

    #[test]
    fn a_train_arrives_only_in_a_section_that_is_clear_and_not_locked() {
        let (table, mut relays) = (table(), table().idle_relays());
        assert!(table.may_enter(&relays, &[], 2));
        assert!(!table.may_enter(&relays, &[2], 2));
        assert!(table.set_route(&mut relays, &[], 0));
        assert!(!table.may_enter(&relays, &[], 2));
        assert!(table.pass_train(&mut relays, SIGNAL, 1));
        assert!(!table.may_enter(&relays, &[1], 2));
        assert!(table.may_enter(&relays, &[1], 3));
    }

    #[test]
    fn a_route_holds_its_switch_until_the_train_arrives() {
        let (table, mut relays) = (table(), table().idle_relays());
        assert!(!table.pass_train(&mut relays, SIGNAL, 1));
        assert!(table.set_route(&mut relays, &[0], 0));
        assert!(!table.may_throw(&relays, &[0], 1));
        assert!(table.pass_train(&mut relays, SIGNAL, 1));
        assert!(!table.cancel_route(&mut relays, 0));
        assert!(table.pass_train(&mut relays, ON_SWITCH, 2));
        assert!(table.may_throw(&relays, &[2], 1));
    }
}

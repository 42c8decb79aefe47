//! Train movements.

/// What lies beyond one end of a section.
#[derive(Clone, Copy, Debug)]
pub enum End {
    Buffer,
    /// The line runs on past the drawing.
    Open,
    Joint(usize),
    Fork { normal: usize, reverse: usize },
}

#[derive(Clone, Copy, Debug)]
pub struct Section {
    pub west: End,
    pub east: End,
}

#[derive(Clone, Copy, Debug, PartialEq)]
pub struct Place {
    pub section: usize,
    pub eastbound: bool,
}

pub struct Track {
    pub sections: Vec<Section>,
}

impl Track {
    /// Moves a train one section ahead, or turns it round if it stands at a buffer. At an open end it
    /// takes the train off, and returns `None`.
    ///
    /// Only the switch that the train stands on steers it. Nothing here stops a train from running
    /// through the next switch from the wrong leg, since that was left to the locking.
    pub fn advance(&self, train: Place, reversed: &[bool]) -> Option<Place> {
        let here = &self.sections[train.section];
        match if train.eastbound { here.east } else { here.west } {
            End::Buffer => Some(Place { eastbound: !train.eastbound, ..train }),
            End::Open => None,
            End::Joint(section) => Some(Place { section, ..train }),
            End::Fork { reverse, .. } if reversed[train.section] => {
                Some(Place { section: reverse, ..train })
            }
            End::Fork { normal, .. } => Some(Place { section: normal, ..train }),
        }
    }
}

#[cfg(test)]
mod tests {
    use super::*;

    // Section 0 is a switch, whose legs run east to the buffers of sections 1 and 2.
    fn fork() -> Track {
        let leg = Section { west: End::Joint(0), east: End::Buffer };
        let switch = Section { west: End::Buffer, east: End::Fork { normal: 1, reverse: 2 } };
        Track { sections: vec![switch, leg, leg] }
    }

    fn east(section: usize) -> Place {
        Place { section, eastbound: true }
    }

    fn west(section: usize) -> Place {
        Place { section, eastbound: false }
    }

    #[test]
    fn a_switch_steers_the_train_on_it() {
        assert_eq!(fork().advance(east(0), &[false; 3]), Some(east(1)));
        assert_eq!(fork().advance(east(0), &[true, false, false]), Some(east(2)));
    }

    #[test]
    fn a_train_turns_round_at_a_buffer() {
        assert_eq!(fork().advance(east(1), &[false; 3]), Some(west(1)));
    }

    #[test]
    fn a_train_is_taken_off_at_an_open_end() {
        let line = Track { sections: vec![Section { west: End::Buffer, east: End::Open }] };
        assert_eq!(line.advance(east(0), &[false]), None);
        assert_eq!(line.advance(west(0), &[false]), Some(east(0)));
    }

    #[test]
    fn a_train_is_pushed_through_a_switch_that_lies_against_it() {
        assert_eq!(fork().advance(west(2), &[false; 3]), Some(west(0)));
    }
}

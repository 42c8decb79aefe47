//! The training railroad's older module. It moves trains across track sections, and grants or
//! refuses routes by a hand-written control table.
//!
//! Sections and routes are numbered from 0. A switch has the number of the section that it's in.

pub mod locking;
pub mod track;

//! What several files of tests share. There are two simulated hard disks, and neither knows
//! anything of buckets or histograms.
//!
//! - Rankings are measured on `StallingDisk`. It makes up each command's size and seek, so it has
//!   no head, and one command in 200 stalls.
//! - Suggestions are measured on `SeekingDisk`. Its commands are at real sectors, so their times
//!   depend on their order. It never stalls.
//!
//! Their times differ too. The numbers in README.md come from these very disks and seeds.

// Each file of tests is a crate of its own, and uses only a part of this.
#![allow(dead_code)]

pub mod seeking_disk;
pub mod stalling_disk;

use stet_deadlines::Request;

pub const MILLISECOND: u64 = 1_000_000;

/// A read of 4 KiB that isn't urgent, and has ample patience.
pub fn read(first_sector: u64, deadline: u64) -> Request {
    Request {
        first_sector,
        bytes: 4096,
        is_write: false,
        deadline,
        patience: 2000,
        is_urgent: false,
    }
}

/// Random numbers that a seed repeats.
pub struct Random {
    state: u64,
}

impl Random {
    pub fn new(seed: u64) -> Random {
        Random { state: seed }
    }

    pub fn below(&mut self, limit: u64) -> u64 {
        self.state ^= self.state << 13;
        self.state ^= self.state >> 7;
        self.state ^= self.state << 17;
        self.state % limit
    }
}

//! The simulated hard disk that rankings are measured on.

use super::Random;
use stet_deadlines::{Command, Completion};

pub struct StallingDisk {
    random: Random,
}

impl StallingDisk {
    pub fn new(seed: u64) -> StallingDisk {
        StallingDisk { random: Random::new(seed) }
    }

    /// Picks a size from 4 KiB to 512 KiB and a seek, and returns how long they took this time.
    pub fn run_a_command(&mut self) -> Completion {
        let bytes = 4096 << self.random.below(8);
        let seek_sectors = if self.random.below(4) == 0 { 0 } else { self.random.below(1 << 32) };
        let seek = (seek_sectors as f64).sqrt() as u64 * 150;
        let rotation = if seek_sectors == 0 { 0 } else { self.random.below(8_333_333) };
        let stall = if self.random.below(200) == 0 { 500_000_000 } else { 0 };
        Completion { bytes, seek_sectors, service_nanos: bytes * 5 + seek + rotation + stall }
    }

    /// Returns a queue whose deadlines are near its true finishes, and what each command will take.
    pub fn plan_a_queue(&mut self, length: u64) -> (Vec<Command>, Vec<Completion>) {
        let completions: Vec<_> = (0..length).map(|_| self.run_a_command()).collect();
        let commands = completions.iter().zip(1..).map(|(completion, count)| Command {
            bytes: completion.bytes,
            seek_sectors: completion.seek_sectors,
            deadline: count * (6_000_000 + self.random.below(6_000_000)),
        });
        (commands.collect(), completions)
    }
}

//! Tries the predictor on a simulated hard disk, which knows nothing of buckets or histograms.

use std::{fmt::Write, fs, path::Path, time::Instant};
use stet_deadlines::{stet, Command, Completion, Predictor};

struct Drive {
    random_state: u64,
}

impl Drive {
    fn below(&mut self, limit: u64) -> u64 {
        self.random_state ^= self.random_state << 13;
        self.random_state ^= self.random_state >> 7;
        self.random_state ^= self.random_state << 17;
        self.random_state % limit
    }

    /// Picks a size from 4 KiB to 512 KiB and a seek, and returns how long they took this time.
    fn run_a_command(&mut self) -> Completion {
        let bytes = 4096 << self.below(8);
        let seek_sectors = if self.below(4) == 0 { 0 } else { self.below(1 << 32) };
        let seek = (seek_sectors as f64).sqrt() as u64 * 150;
        let rotation = if seek_sectors == 0 { 0 } else { self.below(8_333_333) };
        let stall = if self.below(200) == 0 { 500_000_000 } else { 0 };
        Completion { bytes, seek_sectors, service_nanos: bytes * 5 + seek + rotation + stall }
    }

    /// Returns a queue whose deadlines are near its true finishes, and what each command will take.
    fn plan_a_queue(&mut self, length: u64) -> (Vec<Command>, Vec<Completion>) {
        let completions: Vec<_> = (0..length).map(|_| self.run_a_command()).collect();
        let commands = completions.iter().zip(1..).map(|(completion, count)| Command {
            bytes: completion.bytes,
            seek_sectors: completion.seek_sectors,
            deadline: count * (6_000_000 + self.below(6_000_000)),
        });
        (commands.collect(), completions)
    }
}

#[test]
fn commands_miss_about_as_often_as_predicted() {
    let mut drive = Drive { random_state: 1 };
    let mut predictor = Predictor::new().unwrap();
    for _ in 0..20_000 {
        predictor.record(&drive.run_a_command()).unwrap();
    }

    // For each tenth of the range of chances, how far each prediction was from what happened.
    let mut errors_by_band = vec![Vec::new(); 10];
    for _ in 0..10_000 {
        let (queue, completions) = drive.plan_a_queue(16);
        for risk in predictor.rank(&queue, 0).unwrap() {
            let finish: u64 = completions[..=risk.position].iter().map(|c| c.service_nanos).sum();
            let outcome = if finish > risk.deadline { 10_000 } else { 0 };
            let band = usize::from(risk.chance / 1001);
            errors_by_band[band].push(outcome - i64::from(risk.chance));
        }
        for completion in &completions {
            predictor.record(completion).unwrap();
        }
    }

    for (band, errors) in errors_by_band.iter().enumerate() {
        let bias = errors.iter().sum::<i64>() / errors.len() as i64;
        println!("band {band}: {} predictions, off by {bias}", errors.len());
        assert!(errors.len() > 1000 && bias.abs() < 300);
    }
}

/// Run with `--nocapture` to see the times.
#[test]
fn a_long_history_and_a_deep_queue() {
    const LINES: u32 = 5_000_000;
    const DEPTH: u32 = 65_536; // The most that an NVMe queue can hold.

    let mut drive = Drive { random_state: 2 };
    let completions: Vec<_> = (0..LINES).map(|_| drive.run_a_command()).collect();
    let mut text = String::new();
    for Completion { bytes, seek_sectors, service_nanos } in &completions {
        writeln!(text, "{bytes} {seek_sectors} {service_nanos}").unwrap();
    }
    let path = Path::new(env!("CARGO_TARGET_TMPDIR")).join("long_history.txt");
    fs::write(&path, text).unwrap();

    let start = Instant::now();
    let loaded = stet::block_on(Predictor::load(path.to_str().unwrap())).unwrap();
    println!("load: {:?} a line", start.elapsed() / LINES);
    fs::remove_file(&path).unwrap();

    let mut recorded = Predictor::new().unwrap();
    let start = Instant::now();
    for completion in &completions {
        recorded.record(completion).unwrap();
    }
    println!("record: {:?} a completion", start.elapsed() / LINES);

    let (queue, _) = drive.plan_a_queue(DEPTH.into());
    let start = Instant::now();
    let ranking = loaded.rank(&queue, 0).unwrap();
    println!("rank: {:?} a command", start.elapsed() / DEPTH);

    assert_eq!(ranking.len(), queue.len());
    assert!(ranking.is_sorted_by(|a, b| a.chance >= b.chance));
    assert!(ranking == recorded.rank(&queue, 0).unwrap());
}

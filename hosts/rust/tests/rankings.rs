//! Tries rankings on the stalling disk.

mod common;

use common::stalling_disk::StallingDisk;
use std::{fmt::Write, fs, path::Path, time::Instant};
use stet_deadlines::{stet, Completion, Predictor};

#[test]
fn commands_miss_about_as_often_as_predicted() {
    let mut disk = StallingDisk::new(1);
    let mut predictor = Predictor::new().unwrap();
    for _ in 0..20_000 {
        predictor.record(&disk.run_a_command()).unwrap();
    }

    // For each tenth of the range of chances, how far each prediction was from what happened.
    let mut errors_by_band = vec![Vec::new(); 10];
    for _ in 0..10_000 {
        let (queue, completions) = disk.plan_a_queue(16);
        for risk in predictor.rank(&queue, 0).unwrap() {
            let finish: u64 = completions[..=risk.position].iter().map(|c| c.service_nanos).sum();
            let outcome = if finish > risk.deadline { 10_000 } else { 0 };
            let band = usize::from(risk.chance / 1001);
            errors_by_band[band].push(outcome - i64::from(risk.chance));
        }
        for completion in &completions {
            predictor.record(completion).unwrap();
        }
    }

    for (band, errors) in errors_by_band.iter().enumerate() {
        let bias = errors.iter().sum::<i64>() / errors.len() as i64;
        println!("band {band}: {} predictions, off by {bias}", errors.len());
        assert!(errors.len() > 1000 && bias.abs() < 300);
    }
}

/// Run with `--nocapture` to see the times.
#[test]
fn a_long_history_and_a_deep_queue() {
    const LINES: u32 = 5_000_000;
    const DEPTH: u32 = 65_536; // The most that an NVMe queue can hold.

    let mut disk = StallingDisk::new(2);
    let completions: Vec<_> = (0..LINES).map(|_| disk.run_a_command()).collect();
    let mut text = String::new();
    for Completion { bytes, seek_sectors, service_nanos } in &completions {
        writeln!(text, "{bytes} {seek_sectors} {service_nanos}").unwrap();
    }
    let path = Path::new(env!("CARGO_TARGET_TMPDIR")).join("long_history.txt");
    fs::write(&path, text).unwrap();

    let start = Instant::now();
    let loaded = stet::block_on(Predictor::load(path.to_str().unwrap())).unwrap();
    println!("load: {:?} a line", start.elapsed() / LINES);
    fs::remove_file(&path).unwrap();

    let mut recorded = Predictor::new().unwrap();
    let start = Instant::now();
    for completion in &completions {
        recorded.record(completion).unwrap();
    }
    println!("record: {:?} a completion", start.elapsed() / LINES);

    let (queue, _) = disk.plan_a_queue(DEPTH.into());
    let start = Instant::now();
    let ranking = loaded.rank(&queue, 0).unwrap();
    println!("rank: {:?} a command", start.elapsed() / DEPTH);

    assert_eq!(ranking.len(), queue.len());
    assert!(ranking.is_sorted_by(|a, b| a.chance >= b.chance));
    assert!(ranking == recorded.rank(&queue, 0).unwrap());
}

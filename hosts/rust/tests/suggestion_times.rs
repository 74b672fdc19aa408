//! Times calls of `suggest` against their limits. `--nocapture` shows the times.

mod common;

use common::seeking_disk::SeekingDisk;
use common::{Random, MILLISECOND};
use std::time::{Duration, Instant};
use stet_deadlines::{Completion, Predictor, Request};

/// Takes the quickest of several calls, since other tests are running.
fn expect_within(limit_ms: u64, name: &str, predictor: &Predictor, queue: &[Request], head: u64) {
    let time_a_call = |_| {
        let start = Instant::now();
        predictor.suggest(queue, 0, head).unwrap();
        start.elapsed()
    };
    let calls = if queue.len() <= 32 { 200 } else { 10 };
    let quickest = (0..calls).map(time_a_call).min().unwrap();
    println!("{} {name} commands: {quickest:?}", queue.len());
    assert!(quickest < Duration::from_millis(limit_ms));
}

fn with_urgent(queue: &[Request], is_urgent: impl Fn(usize) -> bool) -> Vec<Request> {
    let mut marked = queue.to_vec();
    for (position, request) in marked.iter_mut().enumerate() {
        request.is_urgent = is_urgent(position);
    }
    marked
}

#[test]
fn an_ordinary_queue_gets_its_suggestion_in_time() {
    let mut disk = SeekingDisk::new(7);
    let predictor = disk.teach_a_predictor();
    for (length, limit_ms) in [(5, 5), (32, 5), (1024, 250)] {
        let (queue, head) = disk.draw_a_queue(length);
        expect_within(limit_ms, "ordinary", &predictor, &queue, head);
    }
}

/// Each urgent command has to wait for many others: for a chain of writes that each overlap the
/// next, or for those with no patience.
#[test]
fn a_queue_whose_urgent_commands_are_held_back_gets_its_suggestion_in_time() {
    let mut disk = SeekingDisk::new(10);
    let predictor = disk.teach_a_predictor();
    for (length, limit_ms) in [(32, 5), (1024, 250)] {
        let (mut queue, head) = disk.draw_a_queue(length);
        for (position, request) in queue.iter_mut().enumerate() {
            request.is_write = true;
            match position % 3 {
                0 => (request.first_sector, request.bytes) = (2 * position as u64, 4096),
                1 => request.patience = 0,
                _ => {}
            }
        }
        for gap in [1, 2, 30, queue.len()] {
            let marked = with_urgent(&queue, |position| position % gap == gap - 1);
            expect_within(limit_ms, "held back", &predictor, &marked, head);
        }
    }
}

/// Every bin of a histogram is in use, and the commands are writes of many sizes and distances,
/// whose buckets all have to borrow.
#[test]
fn an_awkward_queue_gets_its_suggestion_in_time() {
    let mut random = Random::new(8);
    let mut predictor = Predictor::new().unwrap();
    for (size, distance) in (0..16).step_by(2).flat_map(|s| (0..39).map(move |d| (s, d))) {
        for count in 0..2000 {
            let bin_start = (16 + count * 7 % 16) << (6 + count * 7 / 16 % 26);
            let service_nanos = bin_start + random.below(bin_start / 32);
            let (bytes, seek_sectors) = (512 << size, 1 << distance);
            predictor.record(&Completion { bytes, seek_sectors, service_nanos }).unwrap();
        }
    }

    for (length, limit_ms) in [(32, 10), (1024, 250)] {
        let queue = (0..length).map(|index| Request {
            first_sector: (1 << (15 + index % 25)) + ((index / 25) << 15),
            bytes: 1024 << (2 * random.below(8)),
            is_write: true,
            deadline: random.below(length * 5000 * MILLISECOND),
            patience: u64::MAX,
            is_urgent: false,
        });
        let queue: Vec<_> = queue.collect();
        expect_within(limit_ms, "awkward", &predictor, &queue, 0);

        // This leaves the most to search, and has a plain order to cost as well.
        let marked = with_urgent(&queue, |position| position == 1);
        expect_within(limit_ms, "awkward and urgent", &predictor, &marked, 0);
    }
}

/// The most awkward history that has been found. Its times fall in the bins at random.
#[test]
fn a_queue_with_the_most_awkward_history_gets_its_suggestion_in_time() {
    let mut disk = SeekingDisk::new(9);
    let mut predictor = Predictor::new().unwrap();
    for (size, distance) in (1..16).step_by(2).flat_map(|s| (0..40).map(move |d| (s, d))) {
        for _ in 0..2000 {
            let least = 1024 << disk.random.below(26);
            let service_nanos = least + disk.random.below(least);
            let (bytes, seek_sectors) = (512 << size, (1 << distance) / 2);
            predictor.record(&Completion { bytes, seek_sectors, service_nanos }).unwrap();
        }
    }

    let (mut queue, _) = disk.draw_a_queue(32);
    for request in &mut queue {
        let sectors = 1 << disk.random.below(40);
        request.first_sector = disk.random.below(sectors);
        request.bytes = 512 << (2 * disk.random.below(8));
        request.deadline = disk.random.below(160_000 * MILLISECOND);
    }
    let marked = with_urgent(&queue, |position| position == 1);
    for queue in [&queue[..5], &queue, &marked] {
        expect_within(10, "most awkward", &predictor, queue, 0);
    }
}

//! Follows the suggestions while reads keep arriving. Run with `--nocapture` to see the numbers.

mod common;

use common::seeking_disk::{end_of, SeekingDisk};
use common::MILLISECOND;
use std::thread;
use stet_deadlines::{Predictor, Request};

const RUNS: u64 = 5;

/// Returns the position of the command to serve next, given those that wait, `now` and the head.
type Policy = fn(&Predictor, &[Request], u64, u64) -> usize;

fn first_suggested(predictor: &Predictor, waiting: &[Request], now: u64, head: u64) -> usize {
    predictor.suggest(waiting, now, head).unwrap().steps[0].position
}

fn shortest_seek(_: &Predictor, waiting: &[Request], _: u64, head: u64) -> usize {
    let last = waiting.iter().position(|read| read.patience == 0).unwrap_or(waiting.len() - 1);
    (0..=last).min_by_key(|&position| waiting[position].first_sector.abs_diff(head)).unwrap()
}

/// Serves 3,000 reads that arrive at random times, and returns how many missed their deadlines. The
/// arrivals depend on the seed, and not on the policy.
fn misses_in_a_run(seed: u64, mean_gap_ms: f64, patience: u64, policy: Policy) -> u64 {
    let mut disk = SeekingDisk::new(seed);
    let mut predictor = disk.teach_a_predictor();
    let (reads, mut head) = disk.draw_a_queue(3000);
    let mut arrival = 0;
    let arrivals = reads.into_iter().map(|read| {
        let uniform = (1 + disk.random.below(1 << 40)) as f64 / (1u64 << 40) as f64;
        arrival += (-uniform.ln() * mean_gap_ms * MILLISECOND as f64) as u64;
        let deadline = arrival + 10 * MILLISECOND + disk.random.below(374 * MILLISECOND);
        (arrival, Request { deadline, patience, ..read })
    });
    let mut arrivals = arrivals.collect::<Vec<_>>().into_iter().peekable();

    let (mut waiting, mut now, mut misses) = (Vec::new(), 0, 0);
    loop {
        while let Some((_, read)) = arrivals.next_if(|(arrival, _)| *arrival <= now) {
            waiting.push(read);
        }
        if waiting.is_empty() {
            let Some((arrival, _)) = arrivals.peek() else { return misses };
            now = *arrival;
            continue;
        }

        let position = policy(&predictor, &waiting, now, head);
        let read = waiting.remove(position);
        for passed in &mut waiting[..position] {
            passed.patience = passed.patience.checked_sub(1).expect("its patience was exceeded");
        }

        let completion = &disk.serve(std::slice::from_ref(&read), head)[0];
        predictor.record(completion).unwrap();
        now += completion.service_nanos;
        head = end_of(&read);
        misses += u64::from(now > read.deadline);
    }
}

fn expect_no_more_misses_than_the_shortest_seek(mean_gap_ms: f64, patience: u64) {
    let [suggested, nearest] = [first_suggested as Policy, shortest_seek].map(|policy| {
        thread::scope(|scope| {
            let run = |seed| move || misses_in_a_run(seed, mean_gap_ms, patience, policy);
            let runs: Vec<_> = (1..=RUNS).map(|seed| scope.spawn(run(seed))).collect();
            runs.into_iter().map(|run| run.join().unwrap()).sum::<u64>()
        })
    });
    println!(
        "every {mean_gap_ms} ms, with a patience of {patience}: {} misses a run, against {}",
        suggested / RUNS,
        nearest / RUNS
    );
    assert!(suggested <= nearest);
}

#[test]
fn suggestions_keep_up_with_a_read_every_12_ms() {
    expect_no_more_misses_than_the_shortest_seek(12.0, 8);
}

#[test]
fn suggestions_keep_up_with_a_read_every_10_ms() {
    expect_no_more_misses_than_the_shortest_seek(10.0, 8);
}

#[test]
fn suggestions_keep_up_with_a_patient_read_every_9_ms() {
    expect_no_more_misses_than_the_shortest_seek(9.0, 1_000_000);
}

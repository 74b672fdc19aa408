//! Compares chances with exact ones, all along the deepest queue. In most tests every command takes
//! either 1 ms or 2 ms, so the number of slow ones has a binomial distribution.

use stet_deadlines::{Command, Completion, Predictor};

const MILLISECOND: u64 = 1_000_000;
const DEPTH: usize = 65_536; // The most that an NVMe queue can hold.

/// Returns a predictor with this history, and the share of its weight that slow completions have.
fn learn(history: impl Iterator<Item = bool>) -> (Predictor, f64) {
    let mut predictor = Predictor::new().unwrap();
    let mut weights = [0_u64; 2];
    for is_slow in history {
        let service_nanos = if is_slow { 2 * MILLISECOND } else { MILLISECOND };
        predictor.record(&Completion { bytes: 4096, seek_sectors: 0, service_nanos }).unwrap();
        weights = weights.map(|weight| weight * 127 / 128);
        weights[usize::from(is_slow)] += 65_536;
    }
    (predictor, weights[1] as f64 / (weights[0] + weights[1]) as f64)
}

/// Returns the chance that more than `allowed` of `count` commands are slow.
fn binomial_tail(count: usize, slow_share: f64, allowed: usize) -> f64 {
    // This works in logarithms, since the first terms are too small for a float.
    let log_odds = (slow_share / (1.0 - slow_share)).ln();
    let mut log_term = count as f64 * (1.0 - slow_share).ln();
    let mut tail = 1.0;
    for slow in 0..=allowed.min(count) {
        tail -= log_term.exp();
        log_term += ((count - slow) as f64 / (slow + 1) as f64).ln() + log_odds;
    }
    tail
}

/// Tries deadlines up to two standard deviations either side of each command's mean finish.
fn assert_near_exact(history: impl Iterator<Item = bool>) {
    let (predictor, slow_share) = learn(history);
    let mut worst: f64 = 0.0;
    for deviations in [-2.0, -1.0, -0.5, 0.0, 0.5, 1.0, 2.0] {
        let allowed = |count: usize| {
            let mean = count as f64 * slow_share;
            (mean + deviations * (mean * (1.0 - slow_share)).sqrt()) as usize
        };
        let queue: Vec<_> = (1..=DEPTH)
            .map(|count| (count + allowed(count)) as u64 * MILLISECOND)
            .map(|deadline| Command { bytes: 4096, seek_sectors: 0, deadline })
            .collect();

        for risk in predictor.rank(&queue, 0).unwrap() {
            // Deep in a queue, neighbors have nearly the same error.
            let count = risk.position + 1;
            if count <= 1024 || count % 256 == 0 {
                let exact = 10_000.0 * binomial_tail(count, slow_share, allowed(count));
                let error = (f64::from(risk.chance) - exact).abs();
                assert!(error < 500.0, "command {count} got {} for {exact:.0}", risk.chance);
                worst = worst.max(error);
            }
        }
    }
    println!("with {slow_share:.5} slow, the worst chance is {worst:.0} off");
}

#[test]
fn fast_and_slow_by_turns() {
    assert_near_exact((0..4000).map(|index| index % 2 == 1));
}

/// These shares fall between two 1024ths, so a rounding error would add up along the queue.
#[test]
fn slow_one_time_in_a_few() {
    for period in [3, 10, 50] {
        assert_near_exact((0..4000).map(|index| index % period == 0));
    }
}

/// These shares are about 2.5, 0.5 and 0.1 in 1024. A deep queue is still likely to meet one.
#[test]
fn one_slow_completion_long_ago() {
    for age in [150, 360, 550] {
        assert_near_exact((0..4000).rev().map(|newer| newer == age));
    }
}

/// The sum of many evenly spread times has very nearly a normal distribution. For the narrowest of
/// these, a bias of 0.02 ns a command is enough to fail.
#[test]
fn times_that_are_close_together() {
    // The second and the last of these starts are just short of a bin's edge.
    for start in [2_000, 4_050, 10_300, 5_000_000, 55_834_574_800] {
        for width in (100..160).step_by(6).chain([512, 1_024, start / 20]) {
            let mut predictor = Predictor::new().unwrap();
            let (mut total, mut sum, mut squares) = (0.0, 0.0, 0.0);
            for index in 0..900 {
                let extra = index * 389 % 1009 * width / 1008;
                let service_nanos = start + extra;
                predictor
                    .record(&Completion { bytes: 4096, seek_sectors: 0, service_nanos })
                    .unwrap();
                total = total * 127.0 / 128.0 + 1.0;
                sum = sum * 127.0 / 128.0 + extra as f64;
                squares = squares * 127.0 / 128.0 + (extra as f64).powi(2);
            }
            let mean = sum / total;
            let variance = squares / total - mean * mean;

            // By turns, commands are due one deviation before their mean finish, at it, and after.
            let cases = [(-1.0, 8413), (0.0, 5000), (1.0, 1587)];
            let queue: Vec<_> = (1..=DEPTH)
                .map(|count| {
                    let deviation = (count as f64 * variance).sqrt();
                    let extra = count as f64 * mean + cases[count % 3].0 * deviation;
                    let deadline = count as u64 * start + extra as u64;
                    Command { bytes: 4096, seek_sectors: 0, deadline }
                })
                .collect();

            for risk in predictor.rank(&queue, 0).unwrap() {
                let count = risk.position + 1;
                let (chance, exact) = (risk.chance, cases[count % 3].1);
                assert!(
                    count < 16 || chance.abs_diff(exact) < 500,
                    "from {start} over {width}, command {count} got {chance} for {exact}"
                );
            }
        }
    }
}

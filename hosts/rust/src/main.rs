//! A sketch of a scheduler. It ranks a queue, learns that long seeks have become slower, and ranks
//! the queue again.

use std::{error::Error, process::ExitCode};
use stet_deadlines::{stet, Command, Completion, Predictor};

const MILLISECOND: u64 = 1_000_000;
const LONG_SEEK: u64 = 800_000_000;

fn command(kib: u64, seek_sectors: u64, due_ms: u64) -> Command {
    Command { bytes: kib * 1024, seek_sectors, deadline: due_ms * MILLISECOND }
}

fn print_ranking(predictor: &Predictor, queue: &[Command]) -> Result<(), Box<dyn Error>> {
    // This demo's clock stands at 0. A real one might be the nanoseconds since an Instant.
    for risk in predictor.rank(queue, 0)? {
        let due_ms = risk.deadline / MILLISECOND;
        let mark = if risk.is_guess { " (a guess)" } else { "" };
        println!("  command {}, due in {due_ms} ms: {:>5}{mark}", risk.position, risk.chance);
    }
    Ok(())
}

async fn run(path: &str) -> Result<(), Box<dyn Error>> {
    let mut predictor = Predictor::load(path).await?;
    let queue = [
        command(4, 0, 10),
        command(4, LONG_SEEK, 15),
        command(1024, 50_000, 26),
        command(4, LONG_SEEK, 60),
    ];

    println!("Chances of a miss, in 10000:");
    print_ranking(&predictor, &queue)?;

    let slow = Completion { bytes: 4096, seek_sectors: LONG_SEEK, service_nanos: 30 * MILLISECOND };
    for _ in 0..10 {
        predictor.record(&slow)?;
    }

    println!("After ten slow seeks:");
    print_ranking(&predictor, &queue)
}

fn main() -> ExitCode {
    let arguments: Vec<String> = std::env::args().skip(1).collect();
    let [path] = arguments.as_slice() else {
        eprintln!("usage: scheduler HISTORY_FILE");
        return ExitCode::from(2);
    };

    match stet::block_on(run(path)) {
        Ok(()) => ExitCode::SUCCESS,
        Err(error) => {
            eprintln!("{error}");
            ExitCode::FAILURE
        }
    }
}

//! A sketch of a scheduler. It ranks a queue, learns that long seeks have become slower, and ranks
//! the queue again. Then it asks for a better order for another queue.

use std::{error::Error, process::ExitCode};
use stet_deadlines::{stet, Command, Completion, Predictor, Request};

const MILLISECOND: u64 = 1_000_000;
const LONG_SEEK: u64 = 800_000_000;

fn command(kib: u64, seek_sectors: u64, due_ms: u64) -> Command {
    Command { bytes: kib * 1024, seek_sectors, deadline: due_ms * MILLISECOND }
}

fn guess_mark(is_guess: bool) -> &'static str {
    if is_guess {
        " (a guess)"
    } else {
        ""
    }
}

fn print_ranking(predictor: &Predictor, queue: &[Command]) -> Result<(), Box<dyn Error>> {
    // This demo's clock stands at 0. A real one might be the nanoseconds since an Instant.
    for risk in predictor.rank(queue, 0)? {
        let due_ms = risk.deadline / MILLISECOND;
        let mark = guess_mark(risk.is_guess);
        println!("  command {}, due in {due_ms} ms: {:>5}{mark}", risk.position, risk.chance);
    }
    Ok(())
}

fn read(first_sector: u64, due_ms: u64) -> Request {
    let deadline = due_ms * MILLISECOND;
    Request { first_sector, bytes: 4096, is_write: false, deadline, patience: 8, is_urgent: false }
}

fn print_suggestion(predictor: &Predictor, queue: &[Request]) -> Result<(), Box<dyn Error>> {
    let (now, head) = (0, 0);
    let suggestion = predictor.suggest(queue, now, head)?;
    let (cost, original_cost) = (suggestion.cost, suggestion.original_cost);
    let mark = guess_mark(suggestion.is_guess);
    println!("A suggested order costs {cost}, where the queue's own costs {original_cost}{mark}:");
    for step in suggestion.steps {
        let (position, seek, mark) = (step.position, step.seek_sectors, guess_mark(step.is_guess));
        println!("  position {position}, after a seek of {seek}: {:>5}{mark}", step.chance);
    }
    Ok(())
}

async fn run(path: &str) -> Result<(), Box<dyn Error>> {
    let mut predictor = Predictor::load(path).await?;
    let queue = [
        command(4, 0, 10),
        command(4, LONG_SEEK, 15),
        command(1024, 50_000, 26),
        command(4, LONG_SEEK, 60),
    ];

    println!("Chances of a miss, in 10000:");
    print_ranking(&predictor, &queue)?;

    let slow = Completion { bytes: 4096, seek_sectors: LONG_SEEK, service_nanos: 30 * MILLISECOND };
    for _ in 0..10 {
        predictor.record(&slow)?;
    }

    println!("After ten slow seeks:");
    print_ranking(&predictor, &queue)?;

    print_suggestion(&predictor, &[read(LONG_SEEK, 60), read(0, 5), read(8, 5)])
}

fn main() -> ExitCode {
    let arguments: Vec<String> = std::env::args().skip(1).collect();
    let [path] = arguments.as_slice() else {
        eprintln!("usage: scheduler HISTORY_FILE");
        return ExitCode::from(2);
    };

    match stet::block_on(run(path)) {
        Ok(()) => ExitCode::SUCCESS,
        Err(error) => {
            eprintln!("{error}");
            ExitCode::FAILURE
        }
    }
}

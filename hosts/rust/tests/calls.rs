//! Calls the built library as a scheduler would.

mod common;

use common::read;
use std::{fs, future::poll_fn, future::Future, path::Path, sync::RwLock, task::Poll, thread};
use stet_deadlines::{stet, Command, Completion, LoadError, Predictor, Request, SuggestError};

fn load(path: &str) -> Result<Predictor, stet::Error<LoadError>> {
    stet::block_on(Predictor::load(path))
}

fn completion(service_nanos: u64) -> Completion {
    Completion { bytes: 4096, seek_sectors: 0, service_nanos }
}

fn command(deadline: u64) -> Command {
    Command { bytes: 4096, seek_sectors: 0, deadline }
}

fn ranked(predictor: &Predictor, queue: &[Command], now: u64) -> Vec<(usize, u16)> {
    predictor.rank(queue, now).unwrap().iter().map(|risk| (risk.position, risk.chance)).collect()
}

#[test]
fn a_loaded_history_ranks_a_queue() {
    let predictor = load("history.txt").unwrap();
    let queue = [command(1_000_000), command(100_000)];
    assert_eq!(ranked(&predictor, &queue, 0), [(1, 10_000), (0, 0)]);
}

/// The sample has enough short commands, and enough long seeks once the scheduler has added ten.
#[test]
fn the_small_scheduler_shows_which_chances_are_guesses() {
    let mut scheduler = std::process::Command::new(env!("CARGO_BIN_EXE_scheduler"));
    let printed = String::from_utf8(scheduler.arg("history.txt").output().unwrap().stdout).unwrap();
    let marks = |position: usize| -> Vec<bool> {
        let lines = printed.lines().filter(|line| line.contains(&format!("command {position},")));
        lines.map(|line| line.ends_with("(a guess)")).collect()
    };
    assert_eq!(
        [0, 1, 2, 3].map(marks),
        [[false, false], [true, false], [true, true], [true, true]]
    );
}

#[test]
fn the_small_scheduler_shows_a_suggestion() {
    let mut scheduler = std::process::Command::new(env!("CARGO_BIN_EXE_scheduler"));
    let printed = String::from_utf8(scheduler.arg("history.txt").output().unwrap().stdout).unwrap();
    assert_eq!(
        printed.lines().skip_while(|line| !line.contains("suggested")).collect::<Vec<_>>(),
        [
            "A suggested order costs 0, where the queue's own costs 20000:",
            "  position 1, after a seek of 0:     0",
            "  position 2, after a seek of 0:     0",
            "  position 0, after a seek of 799999984:     0",
        ]
    );
}

#[test]
fn the_small_scheduler_says_why_it_cannot_start() {
    for (arguments, code, message) in [
        (&[][..], 2, "usage: scheduler HISTORY_FILE\n"),
        (&["absent.txt"], 1, "there's no history file at absent.txt\n"),
    ] {
        let mut scheduler = std::process::Command::new(env!("CARGO_BIN_EXE_scheduler"));
        let output = scheduler.args(arguments).output().unwrap();
        assert_eq!(output.status.code(), Some(code));
        assert_eq!(String::from_utf8(output.stderr).unwrap(), message);
        assert!(output.stdout.is_empty());
    }
}

/// This is the README's example.
#[test]
fn an_urgent_command_goes_first_and_keeps_its_mark() {
    let page_fault = Request { is_urgent: true, ..read(800_000_000, u64::MAX) };
    let queue = [read(0, 5_000_000), read(8, 5_000_000), page_fault]
        .map(|request| Request { patience: 8, ..request });
    let suggestion = load("history.txt").unwrap().suggest(&queue, 0, 0).unwrap();
    let steps = suggestion.steps.iter().map(|step| (step.position, step.request.is_urgent));
    assert_eq!(steps.collect::<Vec<_>>(), [(2, true), (0, false), (1, false)]);
    assert_eq!((suggestion.original_cost, suggestion.cost), (0, 20_000));
}

#[test]
fn each_failure_to_suggest_is_told_apart() {
    use stet::Error::Failed;

    let predictor = Predictor::new().unwrap();
    let suggest = |sectors: &[u64]| {
        let one_byte = |&sector| Request { bytes: 1, patience: 0, ..read(sector, 0) };
        predictor.suggest(&sectors.iter().map(one_byte).collect::<Vec<_>>(), 0, 0)
    };
    assert!(matches!(suggest(&[u64::MAX; 1025]), Err(Failed(SuggestError::TooLong))));
    assert!(matches!(
        suggest(&[0, u64::MAX]),
        Err(Failed(SuggestError::PastLastSector { position: 1 }))
    ));
    assert!(matches!(suggest(&[0]), Err(Failed(SuggestError::NoHistory))));
    assert!(suggest(&[]).unwrap().steps.is_empty());

    let message = |sectors: &[u64]| suggest(sectors).unwrap_err().to_string();
    assert_eq!(message(&[0; 1025]), "the queue has over 1024 commands");
    assert_eq!(message(&[0, u64::MAX]), "command 1 would leave the head past the last sector");
    assert_eq!(message(&[0]), "no completions have been recorded yet");
}

#[test]
fn a_ranking_with_no_history_says_so() {
    let error = Predictor::new().unwrap().rank(&[command(u64::MAX)], 0).unwrap_err();
    assert_eq!(error.to_string(), "no completions have been recorded yet");
}

#[test]
fn each_failure_arrives_as_its_own_type() {
    use stet::Error::Failed;

    assert!(matches!(load("absent.txt"), Err(Failed(LoadError::Missing { .. }))));
    assert!(matches!(load("src"), Err(Failed(LoadError::Unreadable { .. }))));
    assert!(matches!(load("Cargo.toml"), Err(Failed(LoadError::BadLine { line_number: 1 }))));
    assert!(matches!(Predictor::new().unwrap().rank(&[command(1)], 0), Err(Failed(_))));
}

#[test]
fn a_long_load_lets_other_futures_run_and_can_be_dropped() {
    let path = Path::new(env!("CARGO_TARGET_TMPDIR")).join("steady_history.txt");
    fs::write(&path, "4096 0 100000\n".repeat(1_000_000)).unwrap();
    let name = path.to_str().unwrap();

    let mut abandoned = Box::pin(Predictor::load(name));
    let first_poll =
        stet::block_on(poll_fn(|context| Poll::Ready(abandoned.as_mut().poll(context))));
    assert!(first_poll.is_pending());
    drop(abandoned);

    assert_eq!(ranked(&load(name).unwrap(), &[command(99_999)], 0), [(0, 10_000)]);
    fs::remove_file(&path).unwrap();
}

/// A file that was given its space in advance reads as zeros, with no newline among them.
#[test]
fn a_huge_line_is_refused_without_holding_it_in_memory() {
    let path = Path::new(env!("CARGO_TARGET_TMPDIR")).join("preallocated_history.txt");
    fs::write(&path, "4096 0 100000\n").unwrap();
    fs::File::options().write(true).open(&path).unwrap().set_len(256 << 20).unwrap();

    for (name, line) in [(path.to_str().unwrap(), 2), ("/dev/zero", 1)] {
        let limits = stet::Limits::new().memory(16 << 20);
        match stet::block_on(limits.over(Predictor::load(name))).err() {
            Some(stet::Error::Failed(LoadError::BadLine { line_number })) => {
                assert_eq!(line_number, line)
            }
            other => panic!("{name} gave {other:?}"),
        }
    }
    fs::remove_file(&path).unwrap();
}

#[test]
fn the_largest_numbers_are_accepted() {
    const MAX: u64 = u64::MAX;

    let mut predictor = Predictor::new().unwrap();
    predictor.record(&Completion { bytes: MAX, seek_sectors: MAX, service_nanos: MAX }).unwrap();
    let queue = [command(MAX), command(MAX - 1)];
    assert_eq!(ranked(&predictor, &queue, MAX), [(1, 10_000), (0, 0)]);
}

#[test]
fn some_threads_record_while_others_rank() {
    let mut alone = Predictor::new().unwrap();
    let shared = RwLock::new(Predictor::new().unwrap());
    for predictor in [&mut alone, &mut shared.write().unwrap()] {
        predictor.record(&completion(100_000)).unwrap();
    }

    let queue = [command(150_000)];
    thread::scope(|scope| {
        for _ in 0..4 {
            scope.spawn(|| {
                for _ in 0..25 {
                    shared.write().unwrap().record(&completion(200_000)).unwrap();
                }
            });
            scope.spawn(|| {
                let chances = (0..100).map(|_| ranked(&shared.read().unwrap(), &queue, 0)[0].1);
                assert!(chances.is_sorted(), "slow completions can only raise the chance");
            });
        }
    });

    for _ in 0..100 {
        alone.record(&completion(200_000)).unwrap();
    }
    assert_eq!(ranked(&shared.read().unwrap(), &queue, 0), ranked(&alone, &queue, 0));
}

#[test]
fn threads_that_ask_at_once_get_the_same_suggestion_and_change_nothing() {
    let predictor = load("history.txt").unwrap();
    let queue = (0..12).map(|index| Request {
        is_write: index % 2 == 0,
        patience: 6,
        ..read(index % 3 * 400_000_000 + index / 3 * 8, (12 - index) * 5_000_000)
    });
    let queue: Vec<_> = queue.collect();
    let alone = predictor.suggest(&queue, 0, 0).unwrap();
    assert!(alone.cost < alone.original_cost);

    thread::scope(|scope| {
        for _ in 0..4 {
            scope.spawn(|| {
                assert!((0..25).all(|_| predictor.suggest(&queue, 0, 0).unwrap() == alone))
            });
        }
    });

    let (untouched, commands) =
        (load("history.txt").unwrap(), [command(120_000), command(230_000)]);
    assert_eq!(ranked(&predictor, &commands, 0), ranked(&untouched, &commands, 0));
}

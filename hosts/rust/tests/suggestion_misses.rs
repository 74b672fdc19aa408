//! Counts the misses of suggested orders on the seeking disk. `--nocapture` shows the numbers.

mod common;

use common::seeking_disk::{by_shortest_seek, end_of, SeekingDisk};
use common::MILLISECOND;
use stet_deadlines::{Completion, Predictor, Request};

impl SeekingDisk {
    fn count_misses(&mut self, queue: &[Request], head: u64) -> usize {
        let mut clock = 0;
        let late = self.serve(queue, head).into_iter().zip(queue).filter(|(done, request)| {
            clock += done.service_nanos;
            clock > request.deadline
        });
        late.count()
    }

    /// Returns the real misses of the suggested orders, and those of taking the shortest seek.
    fn compare(&mut self, predictor: &Predictor, length: u64, queues: u64) -> (usize, usize) {
        let (mut suggested, mut nearest) = (0, 0);
        for _ in 0..queues {
            let (queue, head) = self.draw_a_queue(length);
            let steps = predictor.suggest(&queue, 0, head).unwrap().steps;
            let order: Vec<_> = steps.into_iter().map(|step| step.request).collect();
            suggested += self.count_misses(&order, head);
            nearest += self.count_misses(&by_shortest_seek(queue, head), head);
        }
        println!("{queues} queues of {length}: {suggested} misses, against {nearest}");
        (suggested, nearest)
    }
}

#[test]
fn suggestions_miss_far_fewer_deadlines_than_the_shortest_seek() {
    for seed in 1..=5 {
        let mut disk = SeekingDisk::new(seed);
        let predictor = disk.teach_a_predictor();
        let (suggested, nearest) = disk.compare(&predictor, 32, 100);
        assert!((700..=900).contains(&nearest));
        assert!(suggested * 100 <= nearest * 60);
    }
}

#[test]
fn suggestions_miss_far_fewer_in_longer_queues_and_after_a_stall() {
    let mut disk = SeekingDisk::new(6);
    let mut predictor = disk.teach_a_predictor();
    for (length, queues) in [(128, 20), (1024, 3)] {
        let (suggested, nearest) = disk.compare(&predictor, length, queues);
        assert!(suggested * 100 <= nearest * 60);
    }

    let service_nanos = 30_000 * MILLISECOND;
    predictor.record(&Completion { bytes: 128 << 10, seek_sectors: 0, service_nanos }).unwrap();
    let (suggested, nearest) = disk.compare(&predictor, 32, 100);
    assert!(suggested * 100 <= nearest * 60);
}

#[test]
fn suggestions_that_begin_with_an_urgent_read_miss_far_fewer_than_the_shortest_seek() {
    for seed in 1..=5 {
        let mut disk = SeekingDisk::new(seed);
        let predictor = disk.teach_a_predictor();
        let (mut suggested, mut nearest) = (0, 0);
        for _ in 0..100 {
            let (mut queue, head) = disk.draw_a_queue(32);
            queue[31].is_urgent = true;
            let steps = predictor.suggest(&queue, 0, head).unwrap().steps;
            assert_eq!(steps[0].position, 31);
            let order: Vec<_> = steps.into_iter().map(|step| step.request).collect();
            suggested += disk.count_misses(&order, head);

            let mut simple = queue.split_off(31);
            simple.extend(by_shortest_seek(queue, end_of(&simple[0])));
            nearest += disk.count_misses(&simple, head);
        }
        println!("100 queues with an urgent read: {suggested} misses, against {nearest}");
        assert!((750..=950).contains(&nearest));
        assert!(suggested * 100 <= nearest * 60);
    }
}

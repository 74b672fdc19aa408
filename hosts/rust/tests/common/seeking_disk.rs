//! The simulated hard disk that suggestions are measured on.

use super::{read, Random, MILLISECOND};
use stet_deadlines::{Completion, Predictor, Request};

const SECTORS: u64 = 1 << 31;

pub fn end_of(request: &Request) -> u64 {
    request.first_sector + request.bytes.div_ceil(512)
}

pub struct SeekingDisk {
    pub random: Random,
}

impl SeekingDisk {
    pub fn new(seed: u64) -> SeekingDisk {
        SeekingDisk { random: Random::new(seed) }
    }

    /// Returns a queue of reads, due from 10 ms up to 12 ms for each, and where the head is.
    pub fn draw_a_queue(&mut self, length: u64) -> (Vec<Request>, u64) {
        let mut streams = [(); 4].map(|_| self.random.below(SECTORS));
        let queue = (0..length).map(|_| {
            let (first_sector, bytes) = if self.random.below(10) < 4 {
                let stream = &mut streams[self.random.below(4) as usize];
                *stream += 256;
                (*stream - 256, 128 << 10)
            } else {
                (self.random.below(SECTORS), 4096 << (2 * self.random.below(2)))
            };
            let deadline = 10 * MILLISECOND + self.random.below((12 * length - 10) * MILLISECOND);
            Request { bytes, ..read(first_sector, deadline) }
        });
        (queue.collect(), self.random.below(SECTORS))
    }

    pub fn serve(&mut self, queue: &[Request], mut head: u64) -> Vec<Completion> {
        let completions = queue.iter().map(|request| {
            let seek_sectors = request.first_sector.abs_diff(head);
            head = end_of(request);
            let mut service_nanos = 60_000 + 5 * request.bytes;
            if seek_sectors > 0 {
                let travel = (300.0 * (seek_sectors as f64).sqrt()) as u64;
                service_nanos += 500_000 + travel + self.random.below(8_330_000);
            }
            Completion { bytes: request.bytes, seek_sectors, service_nanos }
        });
        completions.collect()
    }

    pub fn teach_a_predictor(&mut self) -> Predictor {
        let mut predictor = Predictor::new().unwrap();
        for turn in 0..3000 {
            let (mut queue, head) = self.draw_a_queue(32);
            match turn % 3 {
                0 => {}
                1 => queue.sort_by_key(|request| request.first_sector),
                _ => queue = by_shortest_seek(queue, head),
            }
            for completion in self.serve(&queue, head) {
                predictor.record(&completion).unwrap();
            }
        }
        predictor
    }
}

pub fn by_shortest_seek(mut waiting: Vec<Request>, mut head: u64) -> Vec<Request> {
    let mut order = Vec::new();
    while let Some(next) =
        (0..waiting.len()).min_by_key(|&i| waiting[i].first_sector.abs_diff(head))
    {
        head = end_of(&waiting[next]);
        order.push(waiting.remove(next));
    }
    order
}

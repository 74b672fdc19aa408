//! The proof that `record` never allocates covers the Stet code. This covers the call from Rust.

use std::alloc::{GlobalAlloc, Layout, System};
use std::cell::Cell;
use stet_deadlines::{stet, Completion, Predictor};

thread_local! {
    static HEAP_CALLS: Cell<u64> = const { Cell::new(0) };
}

struct CountingAllocator;

unsafe impl GlobalAlloc for CountingAllocator {
    unsafe fn alloc(&self, layout: Layout) -> *mut u8 {
        HEAP_CALLS.set(HEAP_CALLS.get() + 1);
        System.alloc(layout)
    }

    unsafe fn dealloc(&self, pointer: *mut u8, layout: Layout) {
        HEAP_CALLS.set(HEAP_CALLS.get() + 1);
        System.dealloc(pointer, layout)
    }
}

#[global_allocator]
static ALLOCATOR: CountingAllocator = CountingAllocator;

fn record_all_sorts(predictor: &mut Predictor) {
    for step in 0..100_000 {
        let (bytes, seek_sectors) = (1 << (step % 25), 1 << (step % 41));
        predictor.record(&Completion { bytes, seek_sectors, service_nanos: step * step }).unwrap();
    }
}

/// A thread's first call may set up the library's runtime, so the count starts after `new`.
#[test]
fn recording_leaves_rusts_heap_alone() {
    let mut predictor = Predictor::new().unwrap();
    let before = HEAP_CALLS.get();
    record_all_sorts(&mut predictor);
    assert_eq!(HEAP_CALLS.get(), before);
}

/// The library has a heap of its own, which Rust's allocator never sees.
#[test]
fn recording_leaves_the_librarys_heap_as_it_was() {
    let mut predictor = Predictor::new().unwrap();
    let before = stet::held(&predictor).unwrap();
    record_all_sorts(&mut predictor);
    assert_eq!(stet::held(&predictor).unwrap(), before);
}

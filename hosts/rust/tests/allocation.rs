//! The proof that `record` never allocates covers the Stet code. This covers the call from Rust.

use std::alloc::{GlobalAlloc, Layout, System};
use std::cell::Cell;
use stet_deadlines::{Completion, Predictor};

thread_local! {
    static HEAP_CALLS: Cell<u64> = const { Cell::new(0) };
}

struct CountingAllocator;

unsafe impl GlobalAlloc for CountingAllocator {
    unsafe fn alloc(&self, layout: Layout) -> *mut u8 {
        HEAP_CALLS.set(HEAP_CALLS.get() + 1);
        System.alloc(layout)
    }

    unsafe fn dealloc(&self, pointer: *mut u8, layout: Layout) {
        HEAP_CALLS.set(HEAP_CALLS.get() + 1);
        System.dealloc(pointer, layout)
    }
}

#[global_allocator]
static ALLOCATOR: CountingAllocator = CountingAllocator;

/// A thread's first call may set up the library's runtime, so the count starts after `new`.
#[test]
fn recording_leaves_the_heap_alone() {
    let mut predictor = Predictor::new().unwrap();
    let before = HEAP_CALLS.get();
    for step in 0..100_000 {
        let (bytes, seek_sectors) = (1 << (step % 25), 1 << (step % 41));
        predictor.record(&Completion { bytes, seek_sectors, service_nanos: step * step }).unwrap();
    }

    assert_eq!(HEAP_CALLS.get(), before);
}

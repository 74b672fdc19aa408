// Commands that several files of tests are written with.

import ./requests { Request }

pub const millisecond: u64 = 1_000_000
pub const no_deadline = u64.max_value()

// A sector that's a long seek away from sector 0.
pub const far: u64 = 1_000_000

pub fn read_at(
  first_sector: u64,
  bytes: u64 = 4096,
  due_ms: u64? = none,
  patience: u64 = 2000,
) -> Request {
  deadline = due_ms.map(due => due * millisecond) else no_deadline
  Request { first_sector, bytes, is_write: false, deadline, patience, is_urgent: false }
}

pub fn write_at(first_sector: u64, bytes: u64 = 4096, due_ms: u64? = none) -> Request {
  Request { ..read_at(first_sector, bytes, due_ms), is_write: true }
}

pub fn flush_at(first_sector: u64, due_ms: u64? = none) -> Request {
  write_at(first_sector, bytes: 0, due_ms: due_ms)
}

pub fn urgent(request: Request) -> Request { Request { ..request, is_urgent: true } }

// Commands as places on the drive, from which the seeks of any order can be worked out.

import ./buckets { sector_bytes }

// A queued read or write that may be moved.
pub data Request {
  first_sector: u64,
  // It covers this many bytes' worth of 512-byte sectors, rounded up.
  bytes: u64,
  is_write: Bool,
  // When it has to be finished, in nanoseconds on the same clock as `now`. The largest u64 means
  // that it has no deadline.
  deadline: u64,
  // The most commands from behind it that may go ahead of it.
  patience: u64,
}

// The sector after its last, which is where it leaves the head.
pub fn Request.end_sector(self) -> i128 {
  claim @bytes <= (result - @first_sector) * 512 < @bytes + 512

  i128(@first_sector) + @bytes.ceil_div(sector_bytes)
}

pub fn Request.seek_from(self, head: u64) -> u64 {
  claim result == (i128(@first_sector) - head).abs()

  max(@first_sector, head) - min(@first_sector, head)
}

// Swapping two that clash would read stale data or lose a write.
pub fn Request.clashes_with(self, other: Request) -> Bool {
  (@is_write or other.is_write)
    and max(@first_sector, other.first_sector) < min(@end_sector(), other.end_sector())
}

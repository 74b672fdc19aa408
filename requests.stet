// Commands as places on the drive, from which the seeks of any order can be worked out.

import ./buckets { sector_bytes }

// A queued read or write that may be moved.
pub data Request {
  first_sector: u64,
  // It covers this many bytes' worth of 512-byte sectors, rounded up. A write of size 0 is a
  // flush, which keeps its order with every other write.
  bytes: u64,
  is_write: Bool,
  // When it has to be finished, in nanoseconds on the same clock as `now`. The largest u64 means
  // that it has no deadline.
  deadline: u64,
  // The most commands from behind it that may go ahead of it.
  patience: u64,
  // It goes as early as it can, whatever its deadline and seek.
  is_urgent: Bool,
}

// The sector after its last, which is where it leaves the head.
pub fn Request.end_sector(self) -> i128 {
  claim @bytes <= (result - @first_sector) * 512 < @bytes + 512

  i128(@first_sector) + @bytes.ceil_div(sector_bytes)
}

pub fn Request.seek_from(self, head: u64) -> u64 {
  claim result == (i128(@first_sector) - head).abs()

  max(@first_sector, head) - min(@first_sector, head)
}

// Swapping two that clash would read stale data or lose a write. A write of size 0 is a flush, so
// it clashes with every other write.
pub fn Request.clashes_with(self, other: Request) -> Bool {
  claim result
    == ((@is_write and other.is_write and (@bytes == 0 or other.bytes == 0))
      or ((@is_write or other.is_write)
        and any sector: i128 { @covers(sector) and other.covers(sector) }))

  if @is_write and other.is_write and (@bytes == 0 or other.bytes == 0) { return true }

  spec first = i128(max(@first_sector, other.first_sector))
  prove if first < min(@end_sector(), other.end_sector()) { @covers(first) and other.covers(first) }
  (@is_write or other.is_write)
    and max(@first_sector, other.first_sector) < min(@end_sector(), other.end_sector())
}

// One of its bytes is in this sector.
spec fn Request.covers(self, sector: Int) -> Bool { 0 <= (sector - @first_sector) * 512 < @bytes }

pub const max_queue_size = 1024

// Why no order could be suggested. These are checked in this order.
pub type SuggestError =
  // The queue has over 1,024 commands.
  | too_long
  // The command at this position is the first that would leave the head past the largest u64.
  | past_last_sector(position: Size)
  // No completion has been recorded, and the queue isn't empty.
  | no_history

SuggestError is Shown {
  fn text(self) -> Text {
    match self {
      :too_long => "the queue has over {max_queue_size} commands"
      :past_last_sector(position) => "command {position} would leave the head past the last sector"
      :no_history => "no completions have been recorded yet"
    }
  }
}

// Commands that an order can be suggested for, and when and where the drive starts on them.
pub type Queue { pub readonly requests: [Request], pub readonly now: u64, pub readonly head: u64 }
  claim @requests.size <= max_queue_size
  claim every request in @requests { request.end_sector() <= u64.max_value() }

pub fn Queue.new(requests: [Request], now: u64, head: u64) -> Queue fails SuggestError {
  claim if requests.size > max_queue_size {
    fails :too_long
  } else if requests.find_where(request => request.end_sector() > u64.max_value()) is some(first) {
    fails :past_last_sector(position) and position == first
  } else {
    succeeds and result.requests == requests and result.now == now and result.head == head
  }

  if requests.size > max_queue_size { fail :too_long }
  if requests.find_where(request => request.end_sector() > u64.max_value()) is some(position) {
    fail :past_last_sector(position)
  }

  Queue { requests, now, head }
}

// A command that's due just at `now` isn't overdue yet.
pub fn Queue.overdue_count(self) -> Size { @requests.count(request => request.deadline < @now) }

// Where the head is once the commands at these positions have been served.
pub fn Queue.head_after(self, served: [Size]) -> u64 {
  proved require every position in served { position < @requests.size }

  last = served.last() else return @head
  u64(@requests[last].end_sector())
}

// The seek of the command at `next`, once those at these positions have been served.
pub spec fn Queue.seek_after(self, served: [Size], next: Size) -> Int {
  request = @requests.get(next) else return 0
  last = served.last() else return (Int(request.first_sector) - @head).abs()
  before = @requests.get(last) else return 0
  (Int(request.first_sector) - before.first_sector - (before.bytes + 511) / 512).abs()
}

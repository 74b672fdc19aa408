// Reads a completion-history file, which has a line such as "4096 81920 6200000" for each command.

import io
import streams { LineReader, LineTooLong }
import tasks

// A command that the drive has finished.
pub data Completion {
  bytes: u64,
  seek_sectors: u64,
  // How long the drive worked on it, without its wait in the queue.
  service_nanos: u64,
}

// Why a history file couldn't be loaded.
pub type LoadError =
  // There's no such file, as on a first run.
  | missing(path: Text)
  // The file couldn't be opened or read. The message has its path and the reason.
  | unreadable(message: Text)
  // A line, counting from 1, isn't three whole numbers that each fit in a u64, or is over 1 MiB.
  | bad_line(line_number: Int)
  // The call was canceled or ran out of time before the file's end.
  | canceled

LoadError is Shown {
  fn text(self) -> Text {
    match self {
      :missing(path) => "there's no history file at {path}"
      :unreadable(message) => "can't read the history file: {message}"
      :bad_line(line_number) =>
        "line {line_number} of the history file isn't a size, a seek distance and a time"
      :canceled => "reading the history file was canceled"
    }
  }
}

// Reading a file doesn't yield by itself, so a long one would hold up the caller's other futures.
const lines_between_yields = 4096

// This is ample for a comment. With no limit, a file of zeros would be read into memory whole.
const max_line_bytes = 1 << 20

// Calls `visit` with each completion in the file's order. Only a chunk and a line are in memory at
// a time.
pub fn each_completion(path: Path, visit: fn(Completion)) fails LoadError {
  read_completions(path, visit) catch failure {
    fail match failure {
      LoadError(error) => error
      LineTooLong(line) => LoadError.bad_line(line.number)
      io.Error(error) if error.reason is :missing => LoadError.missing(error.path)
      io.Error(error) if error.reason is :canceled => LoadError.canceled
      io.Error(error) => LoadError.unreadable("{error}")
    }
  }
}

// `each_line` can't tell whether the last line was finished, and `next_line` doesn't notice a file
// that shrinks as it's read.
fn read_completions(path: Path, visit: fn(Completion)) {
  var lines = LineReader.new_fail_fast(max_line_bytes), unread = List<u8>()
  io.open(path).read_with(chunk => {
    unread.extend(chunk)
    while lines.next_from_buffer(edit unread, ended: false) {
      if lines.number % lines_between_yields == 0 and not tasks.yield_now() {
        fail LoadError.canceled
      }

      line = without_mark(lines.line(), lines.number)
      if not is_blank_or_comment(line) {
        visit(parse_line(line) else fail LoadError.bad_line(lines.number))
      }
    }
  })

  // A last line with no newline may be cut off or still being written, so it's left out.
  if lines.next_from_buffer(edit unread, ended: true)
      and not could_be_cut_off(lines.line(), lines.number) {
    fail LoadError.bad_line(lines.number)
  }
}

const byte_order_mark = "\u{feff}"

// Only the first line may begin with a byte-order mark.
fn without_mark(line: [u8], line_number: Int) -> [u8] {
  if line_number == 1 { line.strip_prefix(byte_order_mark) else line } else { line }
}

// A good file can be cut off at any byte: inside its byte-order mark, in a blank line or a comment,
// or among a line's three numbers. A power cut can also leave zeros where the rest should be.
fn could_be_cut_off(line: [u8], line_number: Int) -> Bool {
  written = line.trim_end_chars("\u{0}")
  start = without_mark(written, line_number)
  (line_number == 1 and byte_order_mark.bytes.starts_with(written))
    or is_blank_or_comment(start)
    or (start.words().count() <= 3 and start.words().all(word => word.to_u64() is not none))
}

fn is_blank_or_comment(line: [u8]) -> Bool { line.trim_start().first() is none | some('#') }

fn parse_line(line: [u8]) -> Completion? {
  var words = line.words()
  bytes = try words.next()?.to_u64()
  seek_sectors = try words.next()?.to_u64()
  service_nanos = try words.next()?.to_u64()
  if words.next() is not none { return none }

  Completion { bytes, seek_sectors, service_nanos }
}

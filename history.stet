// Reads a completion-history file, which has a line such as "4096 81920 6200000" for each command.

import io
import tasks

// A command that the drive has finished.
pub data Completion {
  bytes: u64,
  seek_sectors: u64,
  // How long the drive worked on it, without its wait in the queue.
  service_nanos: u64,
}

// Why a history file couldn't be loaded.
pub type LoadError =
  // There's no such file, as on a first run.
  | missing(path: Text)
  // The file couldn't be opened or read. The message has its path and the reason.
  | unreadable(message: Text)
  // A line, counting from 1, isn't three whole numbers that each fit in a u64, or is over 1 MiB.
  | bad_line(line_number: Int)
  // The call was canceled or ran out of time before the file's end.
  | canceled

LoadError is Shown {
  fn text(self) -> Text {
    match self {
      :missing(path) => "there's no history file at {path}"
      :unreadable(message) => "can't read the history file: {message}"
      :bad_line(line_number) =>
        "line {line_number} of the history file isn't a size, a seek distance and a time"
      :canceled => "reading the history file was canceled"
    }
  }
}

// Reading a file doesn't yield by itself, so a long one would hold up the caller's other futures.
const lines_between_yields = 4096

// This is ample for a comment. With no limit, a file of zeros would be read into memory whole.
const max_line_bytes = 1 << 20

// Calls `visit` with each completion in the file's order. Only a chunk is in memory at a time.
pub fn each_completion(path: Path, visit: fn(Completion)) fails LoadError {
  var line_number = 0
  io.open(path).each_line(max_line_bytes, line => {
    line_number += 1
    if line_number % lines_between_yields == 0 and not tasks.yield_now() { fail LoadError.canceled }

    if not is_blank_or_comment(line) {
      visit(parse_line(line) else fail LoadError.bad_line(line_number))
    }
  }) catch io.Error(error) {
    if error.reason is :missing { fail LoadError.missing(error.path) }
    if error.reason is :canceled { fail LoadError.canceled }
    if error.line_number > 0 { fail LoadError.bad_line(error.line_number) }
    fail LoadError.unreadable("{error}")
  }
}

fn is_blank_or_comment(line: [u8]) -> Bool { line.trim_start().first() is none | some('#') }

fn parse_line(line: [u8]) -> Completion? {
  var words = line.words()
  bytes = try words.next()?.to_u64()
  seek_sectors = try words.next()?.to_u64()
  service_nanos = try words.next()?.to_u64()
  if words.next() is not none { return none }

  Completion { bytes, seek_sectors, service_nanos }
}

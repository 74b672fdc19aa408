import sim
import system { FakeDisk }
import tasks

with Fs, Disk, FileInfo, FileControl = FakeDisk.new()

fn completions_in(path: Path) -> List<Completion> {
  var completions = List<Completion>()
  each_completion(path, completion => completions.push(completion))
  completions
}

fn read_back(contents: [u8]) -> List<Completion> {
  Fs.files["history"] = copy contents
  completions_in("history")
}

test "what's written is read back in order" (completions: List<Completion>) {
  lines = completions.map(each => "{each.bytes} {each.seek_sectors} {each.service_nanos}\n")
  expect read_back(lines.join("")) == completions
}

test "comments, blank lines, tabs, CR LF and a byte-order mark are all accepted" {
  expect read_back("\u{feff}# bytes sectors ns\r\n\r\n 1\t2  3 \r\n  # more\n \t\n4 5 6\n") == [
    Completion { bytes: 1, seek_sectors: 2, service_nanos: 3 },
    Completion { bytes: 4, seek_sectors: 5, service_nanos: 6 },
  ]
}

test "a bad line is refused by its number" {
  line =
    each("1", "1 2", "1 2 3 4", "1 -2 3", "1 2 3.5", "1,2,3", "x 2 3", "1 2 18446744073709551616")
  expect read_back("# header\n1 2 3\n\n{line}\n1 2 3\n") fails :bad_line(4)
}

test "a line may have 1 MiB with its newline, and no more" {
  start = each("# a comment", "4 5 6")
  longest = start.pad_end((1 << 20) - 1)
  expect read_back("{longest}\n1 2 3\n").last()?.service_nanos == 3
  expect read_back("1 2 3\n{longest} \n1 2 3\n") fails :bad_line(2)
}

test "a last line that was cut off gives no false time, and doesn't cost the lines before it" {
  expect read_back("4096 0 95000\n{each("4096 0 95", "40", "4096 ", "4096 0", "4096 0 ")}")
    == [Completion { bytes: 4096, seek_sectors: 0, service_nanos: 95_000 }]
}

test "wherever a file is cut off, it gives just the completions whose lines are whole" (
  completions: List<Completion>,
  zero_count: u16,
) {
  ending = each("\n", "\r\n")
  var contents = "# bytes sectors ns{ending}", line_ends = List<Int>()
  for completion in completions {
    contents.add("{completion.bytes} {completion.seek_sectors} {completion.service_nanos}{ending}")
    line_ends.push(contents.size)
  }

  size = Sim.below(contents.size + 1)
  whole_lines = line_ends.count(end => end <= size)
  expect read_back(contents.bytes[..size]) == completions[..whole_lines]

  // A power cut can also leave zeros where the rest should be.
  expect read_back(concat([contents.bytes[..size], zeros(zero_count)]))
    == completions[..whole_lines]
}

// Everything else that a good file may have around a completion.
data Layout { has_comment: Bool, has_blank_line: Bool, is_padded: Bool, ends_with_cr: Bool }

test "a file of any layout may be cut off at every byte" (lines: [(Completion, Layout); 2]) {
  var contents: Text = each("", "\u{feff}"), line_ends = List<Int>()
  for (completion, layout) in lines {
    ending = if layout.ends_with_cr { "\r\n" } else { "\n" }
    padding = if layout.is_padded { " \t" } else { "" }
    if layout.has_comment { contents.add("{padding}# 5 µs{ending}") }
    if layout.has_blank_line { contents.add("{padding}{ending}") }
    contents.add("{padding}{completion.bytes} {padding}{completion.seek_sectors} ")
    contents.add("{completion.service_nanos}{padding}{ending}")
    line_ends.push(contents.size)
  }

  for size in 0..=contents.size {
    whole = lines[..line_ends.count(end => end <= size)].map(((completion, _)) => completion)
    expect read_back(contents.bytes[..size]) == whole
    expect read_back(concat([contents.bytes[..size], zeros(3)])) == whole
  }
}

test "a file that's cut off inside its byte-order mark has no history" {
  start = byte_order_mark.bytes[..each(1, 2)]
  expect read_back(concat([start, zeros(each(0, 1, 4096))])).is_empty()
}

test "part of a byte-order mark is refused anywhere but as the whole file" {
  start = byte_order_mark.bytes[..each(1, 2)]
  expect read_back(concat([start, each("\n", "\r", " ", "1", "\u{0}\n")])) fails :bad_line(1)
  expect read_back(concat([each("\u{feff}", " ", "\u{0}"), start])) fails :bad_line(1)
  expect read_back(concat(["4096 0 5\n", start])) fails :bad_line(2)
}

test "a last line with no newline is still refused if no cut could have left it" {
  line =
    each("1 2 3 4", "1 -2", "1,2,3", "x", "1 2 18446744073709551616", "1 2 3\r4 5 6\r", "x\u{0}")
  expect read_back("1 2 3\n{line}") fails :bad_line(2)
}

fn zeros(count: Int) -> List<u8> { List.filled(count, u8(0)) }

test "zeros that aren't at the very end make a bad line" {
  rest = each("\n4096 0 1\n", "\n", "\r", " ", "1", "1\u{0}")
  expect read_back(concat(["4096 0 95000\n", zeros(2), rest])) fails :bad_line(2)
}

test "zeros at the end never change what a file gives, or where it fails" (
  ending: List<u8>,
  zero_count: u16,
) {
  set_time_limit(120s)
  contents = concat([each("", "\u{feff}", "1 2 3\n", "1 2 3\n4 5", "1 2 3\n# "), ending])
  expect outcome_of(concat([contents, zeros(zero_count)])) == outcome_of(contents)
}

fn outcome_of(contents: [u8]) -> Text {
  "{read_back(contents)}" catch error { "{error}" }
}

test "a last line may have 1 MiB with its zeros, and no more" {
  start = each("", "4096 0 95", "# a comment")
  room = (1 << 20) - start.size
  expect read_back(concat(["4096 0 95000\n", start, zeros(room)])).size == 1
  expect read_back(concat([
    "4096 0 95000\n",
    start,
    zeros(each(room + 1, 2 << 20)),
  ])) fails :bad_line(2)
}

test "any bytes are either read or refused as a bad line" (contents: List<u8>) {
  _ = read_back(contents) catch error { expect error is :bad_line(_) }
}

test "a missing file is told apart from one that can't be read" {
  expect completions_in("absent") fails :missing("absent")

  Fs.files["folder/history"] = []
  expect completions_in("folder") fails :unreadable(_)
}

test "a failing disk never passes for a shorter history" {
  Fs.files["history"] = copy "4096 0 100000\n".repeat(10_000).bytes
  simulate(() => {
    completions = completions_in("history") catch error {
      expect error is :unreadable(_)
      return
    }

    expect completions.size == 10_000
  })
}

test "a file that's emptied during a load doesn't pass for a shorter history" {
  Fs.files["history"] = copy "4096 0 100000\n".repeat(30_000).bytes
  expect each_completion("history", _ => { Fs.files["history"] = [] }) fails :unreadable(_)
}

test "a read that runs out of time partway is canceled, and doesn't pass for a shorter history" {
  Fs.files["history"] = copy "4096 0 100000\n".repeat(10_000).bytes
  expect tasks.within(1s, () => each_completion("history", _ => {
    _ = tasks.sleep(1ms)
  })) fails :canceled
}

test "a read that's canceled before it starts isn't blamed on the file" {
  Fs.files["history"] = copy "4096 0 100000\n".bytes
  expect tasks.within(1s, () => {
    _ = tasks.sleep(2s)
    _ = completions_in("history")
  }) fails :canceled
}

test "a failure's message says which file or line it was" {
  expect "{LoadError.missing("drive.txt")}" == "there's no history file at drive.txt"
  expect "{LoadError.bad_line(7)}"
    == "line 7 of the history file isn't a size, a seek distance and a time"
}

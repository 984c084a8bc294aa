import system { FakeDisk }
import ./reading { Reading }

with Fs, Disk, FileInfo, FileControl = FakeDisk.new()

fn write(text: Str) { Fs.files["feed.csv"] = copy text.bytes }

fn line_at(time: reading.Time, pressure: reading.Pressure) -> Line {
  :reading(Reading { time, pressure })
}

test "each line is given once, when it's whole" {
  var feed = Feed.new()
  write("1,10,,,\n2,11,,,2")
  expect feed.poll("feed.csv", 1s) == Batch { lines: [line_at(1, 10)], written_after: none }
  expect feed.poll("feed.csv", 2s).lines.is_empty()

  write("1,10,,,\n2,11,,,2000\nnoise\n")
  expect feed.poll("feed.csv", 3s) == Batch { lines: [line_at(2, 11), :damaged], written_after: 2s }
}

test "a file that's replaced by a shorter or equal one is read from its top" {
  var feed = Feed.new()
  write("1,10,,,\n2,11,,,\n")
  _ = feed.poll("feed.csv", 1s)
  write(each("0,12,,,\n", "0,12.000000,,,\n"))
  expect feed.poll("feed.csv", 2s)
    == Batch { lines: [line_at(0, 12)], written_after: none, is_file_replaced: true }
}

test "a file that's replaced by a longer one is read from its top" {
  var feed = Feed.new()
  write("1,0,,,\n")
  _ = feed.poll("feed.csv", 1s)
  write("1,10,,,\n2,11,,,\n")
  expect feed.poll("feed.csv", 2s) == Batch {
    lines: [line_at(1, 10), line_at(2, 11)],
    written_after: none,
    is_file_replaced: true,
  }
}

test "a line too long for one poll doesn't hold up the rest, and no backlog counts as new" {
  var feed = Feed.new()
  write("")
  _ = feed.poll("feed.csv", 1s)
  write("x".repeat(max_poll_bytes) + "\n1,10,,,\n")
  expect feed.poll("feed.csv", 2s) == Batch { lines: [:damaged], written_after: none }
  expect feed.poll("feed.csv", 3s) == Batch { lines: [line_at(1, 10)], written_after: none }
}

test "a line that's cut by the end of a backlog's piece is given whole" {
  var feed = Feed.new()
  write("#".repeat(max_poll_bytes - 9) + "\n1,10,,,200\n")
  expect feed.poll("feed.csv", 1s).lines.is_empty()
  expect feed.poll("feed.csv", 2s).lines
    == [:reading(Reading { time: 1, pressure: 10, oxygen: 200 })]
}

type Growth = Int where 0 <= it <= 30

test "however the file grows, a line is given as soon as it's whole, and only then" (
  growths: List<Growth>,
) {
  ending = each("\n", "\r\n")
  var text = ""
  for second in 0..4 * growths.size { text.add("{second},10,,,{ending}") }

  var feed = Feed.new(), size = 0, given = List<Line>()
  for second, growth in growths {
    size += growth
    write(text[..size])
    batch = feed.poll("feed.csv", 1s * second)
    given += batch.lines
    whole = text[..size].count("\n")
    expect given == List.filled_by(whole, at => line_at(reading.Seconds.units(at * 1000), 10))
    expect batch.written_after == if second == 0 { none } else { 1s * (second - 1) }
  }
}

type LineCount = Int where 0 <= it <= 300
type Change = add(LineCount) | replace(LineCount) | remove

test "whatever happens to the file, each of its lines is given, and only added ones are new" (
  changes: List<Change>,
) {
  var feed = Feed.new(), text = "", next_second = 0
  var has_read_any = false, is_file_replaced = false, polled_at: Duration? = none
  for second, change in changes.first_items(12) {
    if change is not :add(_) {
      text = ""

      // Until a line has been read, a new file can't be told from one that has grown.
      if has_read_any { (is_file_replaced, polled_at) = (true, none) }
      has_read_any = false
    }

    (:add(count) | :replace(count)) = change else {
      _ = Fs.files.swap_remove("feed.csv")
      expect feed.poll("feed.csv", 1s * second) fails io.Error { reason: :missing, .. }
      continue
    }

    var lines = List<Line>()
    for _ in 0..count {
      text.add("{next_second},10,,,\n")
      lines.push(line_at(reading.Seconds.units(next_second * 1000), 10))
      next_second += 1
    }

    write(text)
    expect feed.poll("feed.csv", 1s * second)
      == Batch { lines, written_after: polled_at, is_file_replaced }
    (has_read_any, is_file_replaced, polled_at) = (not text.is_empty(), false, 1s * second)
  }
}

test "a missing file is a failure" {
  var feed = Feed.new()
  expect feed.poll("feed.csv", 1s) fails io.Error { reason: :missing, .. }
}

type Event = grow(Growth) | poll | cut | replace

test "a line is earlier just if it was whole in the file at the latest cut" (events: List<Event>) {
  var feed = Feed.new(), files = 1, size = 0, cut_size = 0, given_size = 0
  for event in events.first_items(30) + [Event.poll] {
    match event {
      :grow(growth) => size += growth
      :replace => (files, size, cut_size, given_size) = (files + 1, 0, 0, 0)
      :poll | :cut => {}
    }

    // Each line has 12 bytes, and begins with its file's own letter.
    text = "{Char(u8(files) + 'A')}-damaged--\n".repeat(size / 12 + 1)[..size]
    write(text)
    if event is :cut {
      feed.cut_at_end("feed.csv")
      cut_size = size
    } else if event is :poll {
      batch = feed.poll("feed.csv", 0s)
      expect batch.lines.size == size / 12 - given_size / 12
      expect batch.earlier == max(cut_size / 12 - given_size / 12, 0)
      given_size = size
    }
  }
}

test "a cut holds through a backlog, even if the file is missing when it's cut again" {
  var feed = Feed.new()
  text = "1,10,,,\n" + "#".repeat(max_poll_bytes - 9) + "\n2,11,,,\n"
  write(text)
  feed.cut_at_end("feed.csv")
  expect feed.poll("feed.csv", 1s).earlier == 1

  _ = Fs.files.swap_remove("feed.csv")
  feed.cut_at_end("feed.csv")
  write(text + "3,12,,,\n")
  expect feed.poll("feed.csv", 2s)
    == Batch { lines: [line_at(2, 11), line_at(3, 12)], written_after: none, earlier: 1 }
}

test "a file that can't be read when it's cut is cut at its next end, unless it's replaced" {
  var feed = Feed.new()
  write("1,10,,,\n")
  _ = feed.poll("feed.csv", 1s)
  Fs.denied = ["feed.csv"]
  feed.cut_at_end("feed.csv")

  Fs.denied = []
  (text, earlier) = each(("1,10,,,\n2,11,,,\n", 1), ("7,10,,,\n8,11,,,\n", 0))
  write(text)
  expect feed.poll("feed.csv", 2s).earlier == earlier
  write("{text}9,12,,,\n")
  expect feed.poll("feed.csv", 3s) == Batch { lines: [line_at(9, 12)], written_after: 2s }
}

// There are a few different files, and the feed is a copy of one of them that has got some way.
type Source = Int where 0 <= it <= 2
type Reach = Int where 0 <= it <= 120
type Copying = grow(Growth) | replace(Source, Reach, is_seen_empty: Bool) | cut

// No two lines are alike, but for the header, and every third is damaged.
fn source_lines(source: Source) -> List<Text> {
  var lines: List<Text> = ["time,pressure\n"]
  for at in 0..100 {
    lines.push("{at},{source}{if at % 3 == 0 { "?" } else { "" }},,,\n")
  }

  lines
}

test "no line is given twice or lost, however the feed is copied, and an r outlasts the copy" (
  steps: List<Copying>,
) {
  var feed = Feed.new(), source: Source = 0, size = 0, given = [0; 3], thrown_out = 0
  for step in steps.first_items(20) {
    match step {
      :grow(growth) => size += growth
      :replace(next, reach, is_seen_empty) => {
        write("")
        if is_seen_empty { expect feed.poll("feed.csv", 0s).lines.is_empty() }
        if next != source { thrown_out = 0 }
        (source, size) = (next, reach)
      }
      :cut => {}
    }

    text = source_lines(source).join("")
    write(text[..size])
    whole = source_lines(source)[..text[..size].count("\n")].filter(line => line[0] != 't')
    expect feed.poll("feed.csv", 0s).lines
      == whole[min(given[source], whole.size)..].map(line => reading.parse_line(line))
    given[source] = max(given[source], whole.size)

    // Only the latest file to have new lines is known again by a relaunch.
    if step is :cut {
      feed.cut_at_end("feed.csv")
      thrown_out = if given.sum() == given[source] { given[source] } else { 0 }
    }
  }

  write(source_lines(source).join(""))
  var relaunched = Feed.new(feed.cut)
  expect relaunched.poll("feed.csv", 0s).earlier >= thrown_out
}

test "a long copy is all repeats, even with other line ends, a new header or a garbled line" {
  var feed = Feed.new(), text = ""
  for second in 0..10_000 { text.add("{second},10,,,\n") }
  write(text)
  _ = feed.poll("feed.csv", 1s)

  (top, garbled): (Str, List<Line>) = each(("# copied\n", []), ("\x00\x00\n", [:damaged]))
  copied = top + text.replace("\n", "\r\n")
  write(copied[..60_000])
  expect feed.poll("feed.csv", 2s).lines == garbled

  // After a new reading, even a line that has been read before counts.
  write("{copied}10000,11,,,\n5,10,,,\n")
  expect feed.poll("feed.csv", 3s)
    == Batch { lines: [line_at(10_000, 11), line_at(5, 10)], written_after: 2s }
}

import system { FakeDisk }
import ./reading { Reading }

with Fs, Disk, FileInfo, FileControl = FakeDisk.new()

fn write(text: Str) { Fs.files["feed.csv"] = copy text.bytes }

fn line_at(time: reading.Time, pressure: reading.Pressure) -> Line {
  :reading(Reading { time, pressure })
}

test "each line is given once, when it's whole" {
  var feed = Feed.new()
  write("1,10,,,\n2,11,,,2")
  expect feed.poll("feed.csv", 1s) == Batch { lines: [line_at(1, 10)], written_after: none }
  expect feed.poll("feed.csv", 2s).lines.is_empty()

  write("1,10,,,\n2,11,,,2000\nnoise\n")
  expect feed.poll("feed.csv", 3s) == Batch { lines: [line_at(2, 11), :damaged], written_after: 2s }
}

test "a file that's started again is read from its top" {
  var feed = Feed.new()
  write("1,10,,,\n2,11,,,\n")
  _ = feed.poll("feed.csv", 1s)
  write("0,12,,,\n")
  expect feed.poll("feed.csv", 2s) == Batch { lines: [line_at(0, 12)], written_after: none }
}

test "a line too long for one poll doesn't hold up the rest, and no backlog counts as new" {
  var feed = Feed.new()
  write("")
  _ = feed.poll("feed.csv", 1s)
  write("x".repeat(max_poll_bytes) + "\n1,10,,,\n")
  expect feed.poll("feed.csv", 2s) == Batch { lines: [:damaged], written_after: none }
  expect feed.poll("feed.csv", 3s) == Batch { lines: [line_at(1, 10)], written_after: none }
}

test "a missing file is a failure" {
  var feed = Feed.new()
  expect feed.poll("feed.csv", 1s) fails io.Error { reason: :missing, .. }
}

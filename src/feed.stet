// Follows the file that the deck unit's software adds its readings to.
import io
import ./reading { Line }

// A long backlog is read in pieces of this size, so that the screen stays alive.
const max_poll_bytes = 1 << 20

pub type Feed {
  // Where the next line starts.
  offset: Size = 0,
  // When a poll last reached the end of the file.
  drained_at: Duration? = none,
}

pub fn Feed.new() -> Feed { Feed {} }

// `written_after` is a time at which these lines weren't yet in the file. It's none for a backlog,
// whose age isn't known.
pub data Batch { lines: List<Line>, written_after: Duration? }

// Returns the whole lines that have been added since the last poll.
pub fn Feed.poll(edit self, path: Path, now: Duration) -> Batch {
  file = io.open(path)
  stat = file.stat()
  if stat.kind is not :file { fail file.error(:not_file) }

  // The deck unit's software has started the file again.
  if stat.size < @offset { self = Feed {} }

  var buffer = List.filled(min(stat.size - @offset, max_poll_bytes), u8(0))
  bytes = buffer[..file.read_at(@offset, edit buffer)]
  is_backlog = bytes.size == max_poll_bytes
  written_after = if is_backlog { none } else { @drained_at }
  @drained_at = if is_backlog { none } else { now }

  // Half a line may look like a whole one, so it waits for its end, unless it fills a whole piece.
  used = if bytes.find_last('\n') is some(end) {
    end + 1
  } else if is_backlog {
    bytes.size
  } else {
    0
  }

  @offset += used
  lines = bytes[..used].split('\n').map(line => reading.parse_line(line))
  Batch { lines: lines.filter(line => line is not :comment), written_after }
}

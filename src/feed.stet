// Follows the file that the deck unit's software adds its readings to.
import cores
import io
import tasks
import ./reading { Line }

// A long backlog is read in pieces of this size, so that the screen stays alive.
const max_poll_bytes = 1 << 20

// The screen stands still during a read, and may be saying READY. So a share that has hung gets
// only this long.
pub const max_read_time = 1s

// This much of what was last read is read again each time, to see that it's still the same file.
const max_tail_bytes = 4096

pub data Hung {}

pub type Feed {
  // Where the next line starts.
  offset: Size = 0,
  // The bytes just before `offset`.
  tail: List<u8> = [],
  // When a poll last reached the end of the file.
  drained_at: Duration? = none,
}

pub fn Feed.new() -> Feed {
  // So what's in the file at the start isn't live.
  claim result.offset == 0 and result.drained_at is none

  Feed {}
}

// `written_after` is a time at which these lines weren't yet in the file. It's none for a backlog,
// whose age isn't known.
pub data Batch { lines: List<Line>, written_after: Duration? }

// Returns a piece of the file from `offset` on, and where it starts. That's the top, if the deck
// unit's software has started the file again, or another has taken its place.
fn read_piece(path: Path, offset: Size, tail: [u8]) -> (Size, List<u8>) {
  file = io.open(path)
  stat = file.stat()
  if stat.kind is not :file { fail file.error(:not_file) }

  is_same = offset <= stat.size
    and file.read_exact(offset - tail.size, tail.size) is some(found)
    and found == tail
  start = if is_same { offset } else { 0 }
  var piece = List.filled(min(stat.size - start, max_poll_bytes), u8(0))
  size = file.read_at(start, edit piece)
  piece.truncate(size)
  (start, piece)
}

// Returns the whole lines that have been added since the last poll.
pub fn Feed.poll(edit self, path: Path, now: Duration) -> Batch {
  // Lines are dated from the poll before this one, so they're never taken for newer than they are.
  claim if succeeds and result.written_after is some(time) { old @drained_at == time }
  claim if succeeds { @drained_at is none or @drained_at == now } else { self == old self }

  (offset, tail) = (@offset, @tail)
  (start, bytes) = tasks.limit_waits(
    max_read_time,
    () => cores.without_blocking(() => read_piece(path, offset, tail)),
  ) catch cores.Interrupted(_) {
    fail Hung {}
  }

  if start != offset { self = Feed {} }

  is_backlog = bytes.size == max_poll_bytes
  written_after = if is_backlog { none } else { @drained_at }
  @drained_at = if is_backlog { none } else { now }

  // Half a line may look like a whole one, so it waits for its end, unless it fills a whole piece.
  used = if bytes.find_last('\n') is some(end) {
    end + 1
  } else if is_backlog {
    bytes.size
  } else {
    0
  }

  @offset += used
  @tail = (@tail + bytes[..used].last_items(max_tail_bytes)).last_items(max_tail_bytes)
  lines = bytes[..used].split('\n').map(line => reading.parse_line(line))
  Batch { lines: lines.filter(line => line is not :comment), written_after }
}

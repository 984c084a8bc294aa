// Follows the file that the deck unit's software adds its readings to.
import cores
import io
import tasks
import ./reading { Line }
import ./repeats { Repeats }

// A long backlog is read in pieces of this size, so that the screen stays alive.
const max_poll_bytes = 1 << 20

// The screen stands still during a read, and may be saying READY. So a share that has hung gets
// only this long.
pub const max_read_time = 1s

// This much of what was last read is read again each time, to see that it's still the same file.
const max_tail_bytes = 4096

pub data Hung {}

// `tail` is the bytes just before `offset`, by which the file is known again.
pub data Place { offset: Size = 0, tail: List<u8> = [] } where tail.size <= offset

// Where the feed ended when the profile was last started again. It's open if the file couldn't be
// read just then, and may have gone on past `place`. It then moves to the end that's next seen.
// `read_to` is past `place` if the feed was partway through being written again, and is then the
// cut in a file that has it.
pub data Cut { place: Place = Place {}, is_open: Bool = false, read_to: Place = Place {} }

pub type Feed {
  // Where the next line starts.
  next: Place = Place {},
  // How far the feed has been read. It doesn't go back while the feed only repeats itself.
  read_to: Place = Place {},
  repeats: Repeats = Repeats.new(),
  // When a poll last reached the end of the file.
  drained_at: Duration? = none,
  pub readonly cut: Cut = Cut {},
  // How much of the file at hand is before the cut. It's none until that has been looked up.
  earlier_bytes: Size? = none,
}

pub fn Feed.new(take cut: Cut = Cut {}) -> Feed {
  // So what's in the file at the start isn't live.
  claim result.next.offset == 0 and result.drained_at is none
  claim result.cut == cut

  Feed { cut }
}

pub data Batch {
  lines: List<Line>,
  // A time at which these lines weren't yet in the file. It's none for a backlog, whose age isn't
  // known.
  written_after: Duration?,
  // This many of the first lines are from before the cut.
  earlier: Size = 0,
  // The file that was being read has been replaced, and is being read from its top.
  starts_again: Bool = false,
}

// Passes the file and its size to `read`, and gives up if that takes too long.
fn with_file<T: Owned>(path: Path, read: concurrent fn(io.File, Size) -> T fails io.Error) -> T {
  tasks.limit_waits(max_read_time, () => cores.without_blocking(() => {
    file = io.open(path)
    stat = file.stat()
    if stat.kind is not :file { fail file.error(:not_file) }
    read(file, stat.size)
  })) catch cores.Interrupted(_) {
    fail Hung {}
  }
}

// It doesn't if the deck unit's software has started the file again, or another has taken its
// place.
fn has_place(file: io.File, size: Size, place: Place) -> Bool {
  place.offset <= size
    and file.read_exact(place.offset - place.tail.size, place.tail.size) is some(found)
    and found == place.tail
}

fn end_of(file: io.File, size: Size) -> Place {
  start = max(size - max_tail_bytes, 0)
  tail = file.read_exact(start, size - start) else fail file.error(:changed)
  Place { offset: size, tail }
}

// `cut_at` is where the cut is in this file, if that had to be looked up and it's there.
data Piece { start: Size, bytes: List<u8>, cut_at: Place? }

// Reads on from the next line, or from the top if it's no longer the same file.
fn Feed.read_piece(self, file: io.File, size: Size) -> Piece {
  start = if has_place(file, size, @next) { @next.offset } else { 0 }
  var bytes = List.filled(min(size - start, max_poll_bytes), u8(0))
  count = file.read_at(start, edit bytes)
  bytes.truncate(count)

  // A copy may not have reached the cut when it was last looked for.
  needs_cut = start == 0 or @earlier_bytes is none or @repeats.is_watching()
  Piece { start, bytes, cut_at: if needs_cut { @cut.find(file, size) } else { none } }
}

fn Cut.find(self, file: io.File, size: Size) -> Place? {
  is_copied = @read_to.offset > @place.offset and has_place(file, size, @read_to)
  if not is_copied and not has_place(file, size, @place) { return none }
  if @is_open { end_of(file, size) } else if is_copied { @read_to } else { @place }
}

// Returns the whole lines that have been added since the last poll, unless they're repeats.
pub fn Feed.poll(edit self, path: Path, now: Duration) -> Batch {
  // Lines are dated from the poll before this one, so they're never taken for newer than they are.
  claim if succeeds and result.written_after is some(time) { old @drained_at == time }
  claim if succeeds { @drained_at is none or @drained_at == now } else { self == old self }

  Piece { start, bytes, cut_at } = with_file(path, (file, size) => @read_piece(file, size))
  starts_again = start != @next.offset
  if starts_again {
    (@next, @drained_at) = (Place {}, none)
    @repeats.start_again()
  }

  // The cut outlasts a file that doesn't have it, since the one that does may be put back.
  earlier_bytes = cut_at?.offset else if start == 0 { 0 } else { @earlier_bytes else 0 }
  (@cut, @earlier_bytes) =
    (Cut { ..@cut, place: cut_at else @cut.place, is_open: false }, earlier_bytes)

  is_backlog = bytes.size == max_poll_bytes
  written_after = if is_backlog { none } else { @drained_at }
  @drained_at = if is_backlog { none } else { now }

  // Half a line may look like a whole one, so it waits for its end, unless it fills a whole piece.
  used = if bytes.find_last('\n') is some(end) {
    end + 1
  } else if is_backlog {
    bytes.size
  } else {
    0
  }

  tail = (@next.tail + bytes[..used].last_items(max_tail_bytes)).last_items(max_tail_bytes)
  @next = Place { offset: start + used, tail }

  // A line is earlier if it was whole by the cut.
  split = (bytes.first_items(max(earlier_bytes - start, 0)).find_last('\n') else -1) + 1
  earlier = new_lines(bytes[..split], edit @repeats)
  later = new_lines(bytes[split..used], edit @repeats)
  if not @repeats.is_watching() or @next.offset > @read_to.offset { @read_to = @next }
  Batch { earlier: earlier.size, lines: earlier + later, written_after, starts_again }
}

fn new_lines(bytes: [u8], edit seen: Repeats) -> List<Line> {
  var lines = List<Line>()
  for text in bytes.split('\n') {
    line = reading.parse_line(text)
    if line is not :comment and seen.admit(text, is_reading: line is :reading(_)) {
      lines.push(line)
    }
  }

  lines
}

// From now on, all that the file has so far counts as earlier, even if it hasn't been read yet.
pub fn Feed.cut_at_end(edit self, path: Path) {
  (place, is_open) = (with_file(path, (file, size) => end_of(file, size)), false) catch e {
    // The old cut may be ahead of the lines that have been read.
    is_past_cut = @earlier_bytes is some(size) and @next.offset > size
    is_missing = e is io.Error(io.Error { reason: :missing, .. })
    (if is_past_cut { @next } else { @cut.place }, not is_missing)
  }

  (@cut, @earlier_bytes) = (Cut { place, is_open, read_to: @read_to }, none)
}

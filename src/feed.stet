// Follows the file that the deck unit's software adds its readings to.
//
// It keeps three places in the feed:
// - `next_line` is where the next poll begins. It goes back to the top when the file is replaced.
// - `furthest_read` is the same place, except that it stays ahead while a copy catches up with it.
// - The cut is where the profile begins. Only `r` sets it, and only it is saved.
import cores
import io
import json { Json }
import tasks
import ./reading { Line }
import ./repeats { Repeats }

// A long backlog is read in pieces of this size, so that the screen stays alive.
const max_poll_bytes = 1 << 20

// The screen stands still during a read, and may be saying READY. So a share that has hung gets
// only this long.
pub const max_read_time = 1s

// This much of what was last read is read again each time, to see that it's still the same file.
const max_tail_bytes = 4096

pub data Hung {}

// `tail` is the bytes just before `offset`, by which the file is known again.
pub data Place { offset: Size = 0, tail: List<u8> = [] } where tail.size <= offset

// It isn't if the file has been replaced, unless that was by a copy that has got this far.
fn Place.is_in(self, file: io.File, size: Size) -> Bool {
  @offset <= size
    and file.read_exact(@offset - @tail.size, @tail.size) is some(found)
    and found == @tail
}

// The place that's reached by reading these bytes from here.
fn Place.after(self, bytes: [u8]) -> Place {
  tail = (@tail + bytes.last_items(max_tail_bytes)).last_items(max_tail_bytes)
  Place { offset: @offset + bytes.size, tail }
}

fn end_of(file: io.File, size: Size) -> Place {
  start = max(size - max_tail_bytes, 0)
  tail = file.read_exact(start, size - start) else fail file.error(:changed)
  Place { offset: size, tail }
}

// Divides the lines from before the latest `r` from those after it.
pub data Cut {
  // Where the file ended at `r`, unless one of the fields below has moved it since.
  place: Place = Place {},
  // The file couldn't be read at `r`, and may have gone on past `place`. So the cut moves to the
  // end that's next seen.
  is_open: Bool = false,
  // The feed's `furthest_read` at `r`. That's past `place` if a copy was under way, and the cut
  // moves there once the copy does.
  furthest_read: Place = Place {},
}

pub Cut is Json { furthest_read as "read_to" }

// Returns where the cut belongs in this file, or none if this isn't the file that was cut.
fn Cut.find(self, file: io.File, size: Size) -> Place? {
  has_caught_up = @furthest_read.offset > @place.offset and @furthest_read.is_in(file, size)
  if not has_caught_up and not @place.is_in(file, size) { return none }
  if @is_open { end_of(file, size) } else if has_caught_up { @furthest_read } else { @place }
}

// Whether the cut is in the file at hand.
type Search = not_made | found | not_found

pub type Feed {
  next_line: Place = Place {},
  furthest_read: Place = Place {},
  repeats: Repeats = Repeats.new(),
  // When a poll last reached the end of the file.
  drained_at: Duration? = none,
  pub readonly cut: Cut = Cut {},
  cut_search: Search = :not_made,
}

pub fn Feed.new(take cut: Cut = Cut {}) -> Feed {
  // So what's in the file at launch isn't live.
  claim result.next_line.offset == 0 and result.drained_at is none
  claim result.cut == cut

  Feed { cut }
}

pub data Batch {
  lines: List<Line>,
  // A time at which these lines weren't yet in the file. It's none for a backlog, whose age isn't
  // known.
  written_after: Duration?,
  // This many of the first lines are from before the cut.
  earlier: Size = 0,
  // The file that was being read has been replaced, and these lines are from the new one's top.
  is_file_replaced: Bool = false,
}

// Returns the whole lines that have been added since the last poll, unless they're repeats.
pub fn Feed.poll(edit self, path: Path, now: Duration) -> Batch {
  // Lines are dated from the poll before this one, so they're never taken for newer than they are.
  claim if succeeds and result.written_after is some(time) { old @drained_at == time }
  claim if succeeds { @drained_at is none or @drained_at == now } else { self == old self }

  piece = with_file(path, (file, size) => @read_piece(file, size))
  if piece.is_file_replaced { @go_to_top() }
  if piece.cut_at is some(place) { @move_cut(place) } else { @keep_cut() }

  written_after = @date(piece, now)
  (earlier, later) = @take_lines(piece.whole_lines())
  Batch {
    earlier: earlier.size,
    lines: earlier + later,
    written_after,
    is_file_replaced: piece.is_file_replaced,
  }
}

// From now on, all that the file has so far counts as earlier, even if it hasn't been read yet.
pub fn Feed.cut_at_end(edit self, path: Path) {
  (place, is_open) = (with_file(path, (file, size) => end_of(file, size)), false) catch e {
    // The old cut may be ahead of the lines that have been read.
    is_past_cut = @cut_search is not :not_made and @next_line.offset > @cut_offset()
    is_missing = e is io.Error(io.Error { reason: :missing, .. })
    (if is_past_cut { @next_line } else { @cut.place }, not is_missing)
  }

  (@cut, @cut_search) = (Cut { place, is_open, furthest_read: @furthest_read }, :not_made)
}

// Passes the file and its size to `read`, and gives up if that takes too long.
fn with_file<T: Owned>(path: Path, read: concurrent fn(io.File, Size) -> T fails io.Error) -> T {
  tasks.limit_waits(max_read_time, () => cores.without_blocking(() => {
    file = io.open(path)
    stat = file.stat()
    if stat.kind is not :file { fail file.error(:not_file) }
    read(file, stat.size)
  })) catch cores.Interrupted(_) {
    fail Hung {}
  }
}

// All that one poll learns from the file. `cut_at` is none unless the cut was looked for and found.
data Piece { is_file_replaced: Bool, bytes: List<u8>, cut_at: Place? }

// Reads on from the next line, or from the top if it's no longer the same file.
fn Feed.read_piece(self, file: io.File, size: Size) -> Piece {
  is_file_replaced = not @next_line.is_in(file, size)
  start = if is_file_replaced { 0 } else { @next_line.offset }
  var bytes = List.filled(min(size - start, max_poll_bytes), u8(0))
  count = file.read_at(start, edit bytes)
  bytes.truncate(count)

  // A copy may not have reached the cut when it was last looked for.
  needs_search = start == 0 or @cut_search is :not_made or @repeats.may_be_copy()
  Piece { is_file_replaced, bytes, cut_at: if needs_search { @cut.find(file, size) } else { none } }
}

// The file may have more than one poll can take.
fn Piece.is_backlog(self) -> Bool { @bytes.size == max_poll_bytes }

// Half a line may look like a whole one, so it waits for its end, unless it fills a whole piece.
fn Piece.whole_lines(self) -> [u8] {
  lines = through_last_line_end(@bytes)
  if lines.is_empty() and @is_backlog() { @bytes } else { lines }
}

fn through_last_line_end(bytes: [u8]) -> [u8] { bytes[..(bytes.find_last('\n') else -1) + 1] }

fn Feed.go_to_top(edit self) {
  (@next_line, @drained_at) = (Place {}, none)
  @repeats.expect_copy()
}

fn Feed.move_cut(edit self, take place: Place) {
  (@cut.place, @cut.is_open, @cut_search) = (place, false, :found)
}

// The cut outlasts a file that doesn't have it, since the one that does may be put back. Once it
// has been found in a file, it holds until that's read from its top again.
fn Feed.keep_cut(edit self) {
  @cut.is_open = false
  if @next_line.offset == 0 or @cut_search is :not_made { @cut_search = :not_found }
}

// No line of a file is earlier, unless the cut has been found in it.
fn Feed.cut_offset(self) -> Size {
  if @cut_search is :found { @cut.place.offset } else { 0 }
}

// Returns a time at which the piece wasn't yet in the file, if one is known.
fn Feed.date(edit self, piece: Piece, now: Duration) -> Duration? {
  if piece.is_backlog() {
    @drained_at = none
    return none
  }

  replace(edit @drained_at, now)
}

// Moves past these lines, and returns the new ones from before the cut, and those from after it.
fn Feed.take_lines(edit self, bytes: [u8]) -> (List<Line>, List<Line>) {
  // A line is earlier if it was whole by the cut.
  before_cut = through_last_line_end(bytes.first_items(max(@cut_offset() - @next_line.offset, 0)))
  earlier = new_lines(before_cut, edit @repeats)
  later = new_lines(bytes[before_cut.size..], edit @repeats)

  @next_line = @next_line.after(bytes)
  is_catching_up = @repeats.may_be_copy() and @next_line.offset <= @furthest_read.offset
  if not is_catching_up { @furthest_read = @next_line }
  (earlier, later)
}

fn new_lines(bytes: [u8], edit seen: Repeats) -> List<Line> {
  var lines = List<Line>()
  for text in bytes.split('\n') {
    line = reading.parse_line(text)
    if line is not :comment and seen.admit(text, is_reading: line is :reading(_)) {
      lines.push(line)
    }
  }

  lines
}

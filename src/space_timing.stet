// When Space was pressed, and the two rules that depend on that. A terminal doesn't say, so this
// goes by when the keyboard is read. The screen's timers can't tell, since they run on while a
// terminal that takes no output holds up the keys.
import screen_io { ScreenIo }
import tasks

// A Space that follows another sooner than this may be a key that bounced or is held down.
const min_space_gap = 1s

// If a Space may have waited longer than this, nobody knows where the frame was when it came.
const max_space_wait = 1s

// The screen's timers end a read every 100 ms, so after a longer gap than this, it has stood still.
const max_read_gap = 250ms

// For this long after that, a Space may still be the repeat of a key that's held.
const time_to_catch_up = 100ms

// A read that has this long is sure to look at the keyboard.
const time_to_look = 5ms

// One press of Space.
pub data Press {
  // The screen's time as the key is used.
  used_at: Duration,
  // How long the screen stood still just before, if it did.
  stood_still_for: Duration = 0s,
  // The key is no older than this. That includes any read of the feed since the key was read.
  max_age: Duration = 0s,
}

// A key that's held goes on repeating while the screen stands still, so that time is no gap.
pub fn Press.may_be_bounce(self, previous_at: Duration?) -> Bool {
  previous_at is some(previous) and @used_at - @stood_still_for - previous < min_space_gap
}

// The latest reading may be from long after the bottle was closed.
pub fn Press.may_be_stale(self) -> Bool { @max_age > max_space_wait }

pub shared port SpaceTiming = KeyboardTimer { note_read, press }

pub type KeyboardTimer {
  read_at: MonotonicTime,
  // The keys that were read then came after this.
  came_after: MonotonicTime,
  // How long the screen stood still, until it has caught up, and when it came back.
  stood_still_for: Duration = 0s,
  woke_at: MonotonicTime,
}

pub fn KeyboardTimer.new(now: MonotonicTime) -> KeyboardTimer {
  KeyboardTimer { read_at: now, came_after: now, woke_at: now }
}

// Returns true if the screen has just come back from standing still.
fn KeyboardTimer.note_read(edit self, now: MonotonicTime) -> Bool {
  @came_after = replace(edit @read_at, now)
  has_woken = now - @came_after > max_read_gap
  if has_woken {
    (@stood_still_for, @woke_at) = (now - @came_after, now)
  } else if now - @woke_at >= time_to_catch_up {
    @stood_still_for = 0s
  }

  has_woken
}

fn KeyboardTimer.press(self, used_at: Duration, now: MonotonicTime) -> Press {
  Press { used_at, stood_still_for: @stood_still_for, max_age: now - @came_after }
}

// Times the Space that's being used now.
pub fn time_press(used_at: Duration) -> Press { SpaceTiming.press(used_at, Clock.monotonic()) }

// The terminal, with its reads timed.
pub data TimedScreen {}

pub TimedScreen is ScreenIo {
  forward size, palette, is_full_screen, hold, release, draw, write, wait_for_resize, suspend

  fn read(self, max_bytes: Size) -> ScreenIo.read {
    input = ScreenIo.read(max_bytes)
    has_woken = SpaceTiming.note_read(Clock.monotonic())
    if not has_woken or input is not :timed_out | :canceled { return input }

    // A read that's overdue may end without looking, and leave an old key to pass for a new one.
    queued = tasks.uncanceled(time_to_look, () => ScreenIo.read(max_bytes))
    if queued is :timed_out | :canceled { input } else { queued }
  }
}

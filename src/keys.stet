// A terminal doesn't say when a key was pressed, so this works out how long one may have waited.
// It goes by when the keyboard is read. The screen's timers can't tell, since they run on while a
// terminal that takes no output holds up the keys.
import screen_io { ScreenIo }
import tasks
import ./app { App }

// The screen's timers end a read every 100 ms, so after a longer gap than this, it has stood still.
const max_read_gap = 250ms

// For this long after that, a Space may still be the repeat of a key that's held.
const time_to_catch_up = 100ms

// A read that has this long is sure to look at the keyboard.
const time_to_look = 5ms

pub shared port Keys = KeyTimer { note_read, delay, wait }

pub type KeyTimer {
  read_at: MonotonicTime,
  // The keys that were read then came after this.
  came_after: MonotonicTime,
  // How long the screen stood still, until it has caught up, and when it came back.
  still_for: Duration = 0s,
  woke_at: MonotonicTime,
}

pub fn KeyTimer.new(now: MonotonicTime) -> KeyTimer {
  KeyTimer { read_at: now, came_after: now, woke_at: now }
}

// Returns true if the screen has just come back from standing still.
fn KeyTimer.note_read(edit self, now: MonotonicTime) -> Bool {
  @came_after = replace(edit @read_at, now)
  has_woken = now - @came_after > max_read_gap
  if has_woken {
    (@still_for, @woke_at) = (now - @came_after, now)
  } else if now - @woke_at >= time_to_catch_up {
    @still_for = 0s
  }

  has_woken
}

fn KeyTimer.delay(self) -> Duration { @still_for }

fn KeyTimer.wait(self, now: MonotonicTime) -> Duration { now - @came_after }

// The terminal, with its reads timed.
pub data TimedScreen {}

pub TimedScreen is ScreenIo {
  forward size, palette, is_full_screen, hold, release, draw, write, wait_for_resize, suspend

  fn read(self, max_bytes: Size) -> ScreenIo.read {
    input = ScreenIo.read(max_bytes)
    has_woken = Keys.note_read(Clock.monotonic())
    if not has_woken or input is not :timed_out | :canceled { return input }

    // A read that's overdue may end without looking, and leave an old key to pass for a new one.
    queued = tasks.uncanceled(time_to_look, () => ScreenIo.read(max_bytes))
    if queued is :timed_out | :canceled { input } else { queued }
  }
}

// Call this after taking in readings, which happens between a key's being read and its being used.
pub fn time(edit app: App) {
  (app.key_delay, app.key_wait) = (Keys.delay(), Keys.wait(Clock.monotonic()))
}

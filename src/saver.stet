// Saves the record in a task of its own, so that a slow disk can't hold up the screen. There's one
// save at a time, so an older record never lands on a newer one.
import cores
import tasks
import ./app { SaveStatus }
import ./archive { Progress }

// A save that's still going when the screen closes gets this much longer.
const time_to_finish = 30s

// Woken when a save is asked for, and when one ends.
const changed = tasks.Notify.new()

pub shared port Saves = Ledger { ask, begin, succeed, give_up, is_idle, has_saved, status }

pub type Ledger {
  // What to save next. It makes all that was asked for before it needless, so it takes its place.
  waiting: Progress? = none,
  is_writing: Bool = false,
  // What this run last saved, until another save begins. Even one that fails may overwrite it.
  saved: Progress? = none,
  // Why the latest save failed.
  problem: Text? = none,
}
  claim if @is_writing { @saved is none }
  claim every method except [succeed] { @saved == old @saved or @saved is none }

pub fn Ledger.new() -> Ledger {
  claim result.saved is none

  Ledger {}
}

pub fn Ledger.ask(edit self, progress: Progress) {
  // Nothing that was asked for earlier is left to land on it.
  claim if @has_saved(progress) { @is_idle() } else { @waiting == progress }

  @waiting = if @has_saved(progress) { none } else { progress }
  changed.wake_all()
}

fn Ledger.begin(edit self) -> Progress? {
  claim if result is not none { @saved is none }

  @is_writing = @waiting is not none
  if @is_writing { @saved = none }
  @waiting.take()
}

fn Ledger.succeed(edit self, take progress: Progress) {
  claim @saved == progress

  if @waiting == progress { @waiting = none }
  (@is_writing, @saved, @problem) = (false, progress, none)
  changed.wake_all()
}

fn Ledger.give_up(edit self, take problem: Text) {
  (@is_writing, @problem) = (false, problem)
  changed.wake_all()
}

fn Ledger.is_idle(self) -> Bool { @waiting is none and not @is_writing }

fn Ledger.has_saved(self, progress: Progress) -> Bool {
  claim result == (@saved == progress)

  @saved == progress
}

pub fn Ledger.status(self) -> SaveStatus {
  if @problem is some(problem) { :failed(problem) } else if @is_idle() { :saved } else { :saving }
}

// Makes the saves that are asked for, until it's canceled.
pub fn keep_saving(folder: Path) {
  claim before Saves.succeed(progress) { archive.save(folder, progress) returned _ }

  while changed.wait_for_item(() => Saves.begin()) is :ok(progress) {
    // Under the limits in package.stet, the rename that ends a save still blocks the core.
    cores.without_blocking(() => archive.save(folder, progress)) catch e {
      Saves.give_up("{e}")
      continue
    }

    Saves.succeed(progress)
  }
}

pub data Unsaved { reason: Text }

// Tries once more if the folder doesn't have this yet, and waits for that.
pub fn finish(progress: Progress) {
  claim if succeeds { Saves.has_saved(progress) returned true }

  Saves.ask(progress)
  if not changed.wait_until(1s, () => Saves.is_idle()) {
    Log.line("sampler: waiting up to {time_to_finish} for the folder's disk")
    _ = changed.wait_until(time_to_finish, () => Saves.is_idle())
  }

  if Saves.has_saved(progress) { return }
  fail Unsaved {
    reason: if Saves.status() is :failed(problem) { problem } else { "its disk isn't answering" },
  }
}

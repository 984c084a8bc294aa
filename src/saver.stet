// Saves the record in a task of its own, so that a slow disk can't hold up the screen. There's one
// save at a time, so an older record never lands on a newer one.
import cores
import tasks
import ./app { SaveStatus }
import ./archive { Folder, Progress }

// A save that's still going when the screen closes gets this much longer.
const time_to_finish = 30s

// Between saves, this is how often it looks to see that the folder is still there.
const check_interval = 1s

// Woken when a save is asked for, and when one ends.
const changed = tasks.Notify.new()

pub shared port Saves = Ledger {
  ask,
  begin,
  succeed,
  give_up,
  is_idle,
  has_saved,
  has_intact_save,
  status,
}

pub type Ledger {
  // What to save next. It makes all that was asked for before it needless, so it takes its place.
  waiting: Progress? = none,
  is_writing: Bool = false,
  // What was last saved, until another save begins or the folder is lost. Even a save that
  // fails may overwrite it.
  saved: Progress? = none,
  // Why the latest save or check failed.
  problem: Text? = none,
}
  claim if @is_writing { @saved is none }
  claim every method except [succeed] { @saved == old @saved or @saved is none }

pub fn Ledger.new() -> Ledger {
  claim result.saved is none

  Ledger {}
}

pub fn Ledger.ask(edit self, progress: Progress) {
  // Nothing that was asked for earlier is left to land on it.
  claim if @has_saved(progress) { @is_idle() } else { @waiting == progress }

  @waiting = if @has_saved(progress) { none } else { progress }
  changed.wake_all()
}

fn Ledger.begin(edit self) -> Progress? {
  claim if result is not none { @saved is none }

  @is_writing = @waiting is not none
  if @is_writing { @saved = none }
  @waiting.take()
}

fn Ledger.succeed(edit self, take progress: Progress) {
  claim @saved == progress

  if @waiting == progress { @waiting = none }
  (@is_writing, @saved, @problem) = (false, progress, none)
  changed.wake_all()
}

fn Ledger.give_up(edit self, take problem: Text) {
  (@is_writing, @saved, @problem) = (false, none, problem)
  changed.wake_all()
}

fn Ledger.is_idle(self) -> Bool { @waiting is none and not @is_writing }

fn Ledger.has_saved(self, progress: Progress) -> Bool {
  claim result == (@saved == progress)

  @saved == progress
}

// The latest save succeeded, and the folder hasn't been found to be gone since.
fn Ledger.has_intact_save(self) -> Bool { @saved is not none }

pub fn Ledger.status(self) -> SaveStatus {
  if @problem is some(problem) { :failed(problem) } else if @is_idle() { :saved } else { :saving }
}

// Makes the saves that are asked for, and watches over them, until it's canceled.
pub fn keep_saving(folder: Folder) {
  claim before Saves.succeed(progress) { archive.save(folder, progress) returned _ }

  loop {
    next = tasks.limit_waits(check_interval, () => changed.wait_for_item(() => Saves.begin()))
    if tasks.is_canceled() { return }

    {
      if next is :ok(progress) {
        // Under the limits in package.stet, the rename that ends a save still blocks the core.
        cores.without_blocking(() => archive.save(folder, progress))
        Saves.succeed(progress)
      } else if Saves.has_intact_save() {
        cores.without_blocking(() => archive.check(folder))
      }
    } catch e {
      Saves.give_up("{e}")
    }
  }
}

pub data Unsaved { reason: Text }

const no_answer = "its disk isn't answering"

// Tries once more if the folder doesn't have this yet, and waits for that.
pub fn finish(progress: Progress) {
  claim if succeeds { Saves.has_saved(progress) returned true }

  Saves.ask(progress)
  _ = wait_for_disk(limit => changed.wait_until(limit, () => Saves.is_idle()))
  if Saves.has_saved(progress) { return }
  fail Unsaved { reason: if Saves.status() is :failed(problem) { problem } else { no_answer } }
}

// Fails unless the folder is seen to be there now.
pub fn confirm(folder: Folder) {
  claim if succeeds { archive.check(folder) returned _ }

  if not wait_for_disk(limit => check_within(limit, folder)) { fail Unsaved { reason: no_answer } }
}

// Returns false if the disk doesn't answer in time, and fails if its answer is bad.
fn check_within(limit: Duration, folder: Folder) -> Bool {
  tasks.limit_waits(limit, () => cores.without_blocking(() => archive.check(folder))) catch e {
    if e is cores.Interrupted(_) { return false }
    fail Unsaved { reason: "{e}" }
  }

  true
}

// `has_answered` waits for up to the time that it's given. Returns false if it never does answer.
fn wait_for_disk<E>(has_answered: fn(Duration) -> Bool fails E) -> Bool {
  if has_answered(1s) { return true }
  Log.line("sampler: waiting up to {time_to_finish} for the folder's disk")
  has_answered(time_to_finish)
}

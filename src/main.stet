// sampler watch PLAN FEED FOLDER
// sampler practice
//
// Shows a cast on the terminal until the operator quits.
import cli
import io
import screen_io { ScreenIo }
import system
import tasks
import terminal
import extra/term_ui as ui
import ./app { App }
import ./archive { Folder, Progress }
import ./cast { Cast }
import ./feed { Cut }
import ./plan { Plan }
import ./practice { Practice }
import ./saver { Ledger, Saves }
import ./sheet
import ./space_timing { KeyboardTimer, SpaceTiming, TimedScreen }
import ./watch { Watch }

// Nothing else writes to the folder, or says that a record has been saved.
claim never uses files except [files.read, lock_folder, archive.save]
claim never uses archive.save except [saver.keep_saving]
claim never uses Saves.succeed except [saver.keep_saving]

// Draws a live depth profile, and calls the stops for the sample bottles.
type Command =
  | watch(plan: cli.File, feed: cli.File, folder: cli.File)  // follow FEED, and record in FOLDER
  | practice(PracticeOptions)                                // try a cast from a simulated ship

data PracticeOptions {
  plan: cli.File?,  // use this plan, and not the example
  seed: Int?,       // the same seed gives the same sea
}

Command is cli.Cli
PracticeOptions is cli.Cli

// How long the program has to finish after a signal such as SIGTERM.
const time_to_stop = 5s

type Failure { message: LogLine }

// Takes over the terminal, runs the view until it ends, and then puts the terminal back.
fn run_on_screen<S: Copy + Owned>(
  edit state: S,
  view: concurrent fn(edit S, edit ui.ViewProvider),
) -> ui.Ending {
  (ending, received) = terminal.full_screen(time_to_stop, screen => with ScreenIo = screen.io() {
    with ScreenIo = TimedScreen {} { ui.run(edit state, ui.Options { uses_mouse: false }, view) }
  }) catch e {
    fail Failure { message: "can't use the terminal: {e}" }
  }

  // If a signal stopped the program, it exits by that signal once main has returned.
  if received is some(signal) { Signals.exit_with_signal(signal) }
  ending
}

fn load_plan(path: Path) -> Plan {
  plan.parse(io.read_text(path)) catch e { fail Failure { message: "can't use the plan: {e}" } }
}

// Two copies of the program would overwrite each other's records.
fn lock_folder(path: Path) -> (Folder, io.Lock) {
  {
    io.make_folders(path)
    opened = io.Folder.open_to_edit(path)
    identity = opened.stat() else fail io.error(path, :missing)
    (Folder { path, identity }, opened.lock(wait: 0s))
  } catch e {
    if e.reason is :busy {
      fail Failure { message: "another sampler is using that folder" }
    }

    fail Failure { message: "can't use the folder: {e}" }
  }
}

fn run_watch(plan_path: Path, feed_path: Path, folder: Path) -> ui.Ending {
  // Nothing is written unless the feed is safe from it.
  claim before lock_folder(_) { archive.name_clash(folder, feed_path) returned none }

  claim before open_cast(_, _) { lock_folder returned _ }
  claim if succeeds { show_and_save returned _ }

  if archive.name_clash(folder, feed_path) is some(name) {
    fail Failure { message: "can't use the feed: the program saves a file of its own as {name}" }
  }

  (locked, _lock) = lock_folder(folder)
  var state = open_cast(plan_path, folder)
  with Saves = Ledger.new() {
    tasks.cancel_when(
      () => show_and_save(edit state, feed_path, locked),
      () => saver.keep_saving(locked),
    )
  }
}

// Takes up the folder's ascent, or else begins a descent where the operator last said.
fn open_cast(plan_path: Path, folder: Path) -> Watch {
  // A new cast is begun only in a folder that has no record.
  claim before load_plan(_) { archive.load returned none }
  claim if succeeds and result.app.cast.ascent is none {
    any archive.load_bookmark(_) returned saved {
      result.progress() == saved.map(bookmark => Progress.descent(bookmark))
    }
  }

  bookmark = {
    if archive.load(folder) is some(resumed) { return Watch.new(App.new(resumed)) }
    archive.load_bookmark(folder)
  } catch e {
    fail Failure { message: "can't resume the folder's cast: {e}" }
  }

  Watch.new(App.new(Cast.new(load_plan(plan_path), bookmark?.restart)), bookmark?.cut else Cut {})
}

fn show_and_save(edit state: Watch, feed_path: Path, folder: Folder) -> ui.Ending {
  // However the screen ends, there's a last save, and the run ends well only if that does.
  claim save_or_print called
  claim if succeeds {
    any save_or_print(ended, _) returned _ { identical(ended, state) }
  }

  ending = run_on_screen(edit state, (edit draft, edit provider) => with ui.View = edit provider {
    draft.show(feed_path)
  }) catch failure {
    save_or_print(state, folder)
    fail failure
  }

  save_or_print(state, folder)
  ending
}

fn save_or_print(ended: Watch, folder: Folder) {
  claim if fails { print_sheet called }
  claim if succeeds and ended.progress() is some(progress) { saver.finish(progress) returned _ }

  // However lately the folder went, the run doesn't end well without it.
  claim if succeeds { saver.confirm(folder) returned _ }
  claim before saver.finish(_) { saver.confirm never called }

  progress = ended.progress()
  {
    if progress is some(latest) { saver.finish(latest) }
    saver.confirm(folder)
  } catch e {
    print_sheet(ended.app)
    reason = system.unquoted_line(e.reason)
    if progress is none { fail Failure { message: "can't use the folder: {reason}" } }
    if ended.app.cast.ascent is none {
      fail Failure { message: "can't save that the profile was started again: {reason}" }
    }

    fail Failure {
      message: "can't save the record, so the bottle sheet is printed above: {reason}",
    }
  }
}

fn print_sheet(ended: App) {
  if ended.cast.ascent is some(ascent) { Console.print(sheet.write(ascent).trim_end()) }
}

fn run_practice(options: PracticeOptions) -> ui.Ending {
  claim never uses files except [files.read]

  chosen = if options.plan is some(file) { load_plan(file.path()) } else { plan.example }
  var state = Practice.new(App.new(Cast.new(chosen)), options.seed else Random.below(1 << 32))
  ending = run_on_screen(edit state, (edit draft, edit provider) => with ui.View = edit provider {
    draft.show()
  })

  print_sheet(state.app)
  ending
}

fn run(command: Command) -> ui.Ending {
  with SpaceTiming = KeyboardTimer.new(Clock.monotonic()) {
    match command {
      :watch(plan_file, feed, folder) => run_watch(plan_file.path(), feed.path(), folder.path())
      :practice(options) => run_practice(options)
    }
  }
}

fn main() -> u8 {
  command = cli.read<Command>("sampler") catch e { return cli.report(e) }
  ending = run(command) catch failure { return io.report(1, "sampler: {failure.message}") }
  match ending {
    :quit => 0
    :interrupted => 130  // as a shell reports Ctrl-C
  }
}

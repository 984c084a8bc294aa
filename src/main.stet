// sampler watch FEED
//
// Shows a cast on the terminal until the operator quits.
import cli
import io
import screen_io { ScreenIo }
import terminal
import extra/term_ui as ui
import ./app { App }
import ./feed { Feed }
import ./view

// Draws a live depth profile, and calls the stops for the sample bottles.
type Command =
  | watch(feed: cli.File)  // follow the readings that are added to FEED

Command is cli.Cli

const poll_interval = 100ms

// How long the program has to finish after a signal such as SIGTERM.
const time_to_stop = 5s

type Watch { app: App, feed: Feed }

// The frame won't wait for a missing file, so the problem is shown and the next poll tries again.
fn Watch.read_feed(edit self, path: Path, now: Duration) {
  batch = @feed.poll(path, now) catch e {
    @app.feed_problem = "Can't read the feed: {e}"
    return
  }

  @app.feed_problem = none
  @app.receive(batch)
}

fn watch(feed_path: Path) -> ui.Ending {
  var state = Watch { app: App {}, feed: Feed.new() }
  (ending, received) = terminal.full_screen(time_to_stop, screen => with ScreenIo = screen.io() {
    ui.run(edit state, (edit draft, edit provider) => with ui.View = edit provider {
      if ui.every("poll", poll_interval) { draft.read_feed(feed_path, ui.elapsed()) }
      view.show(edit draft.app)
    })
  })

  // If a signal stopped the program, it exits by that signal once main has returned.
  if received is some(signal) { Signals.exit_with_signal(signal) }
  ending
}

fn main() -> u8 {
  :watch(feed_file) = cli.read<Command>("sampler") catch e { return cli.report(e) }
  ending = watch(feed_file.path()) catch e {
    return io.report(1, "sampler: can't use the terminal: {e}")
  }

  match ending {
    :quit => 0
    :interrupted => 130  // as a shell reports Ctrl-C
  }
}

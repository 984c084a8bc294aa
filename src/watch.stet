// A real cast, whose readings come from a feed file.
import extra/term_ui as ui
import ./app { App }
import ./feed { Feed }
import ./view

const poll_interval = 100ms

pub type Watch { pub readonly app: App, feed: Feed = Feed.new() }

pub fn Watch.new(take app: App) -> Watch { Watch { app } }

pub fn Watch.show(edit self, feed_path: Path) {
  if ui.every("poll", poll_interval) { @read_feed(feed_path, ui.elapsed()) }
  view.show(edit @app, "live")
}

// The frame won't wait for a missing file, so the problem is shown and the next poll tries again.
fn Watch.read_feed(edit self, path: Path, now: Duration) {
  batch = @feed.poll(path, now) catch e {
    @app.feed_problem = "Can't read the feed: {e}"
    return
  }

  @app.feed_problem = none
  @app.receive(batch)
}

// A real cast, whose readings come from a feed file and whose record is kept in a folder.
import io
import extra/term_ui as ui
import ./app { App }
import ./archive { Bookmark, Progress }
import ./cast { is_record_of, keeps_ascent }
import ./feed { Cut, Feed }
import ./saver { Saves }
import ./view

const poll_interval = 100ms
const save_retry_interval = 1s

// This is longer than a read may take, or reads that hang would leave no time for the keys.
const hung_poll_interval = 2s

pub type Watch {
  pub readonly app: App,
  feed: Feed,
  no_poll_until: Duration = 0s,
  // What `progress` was when it was last looked at. It's shared, since the screen copies its state
  // for every event.
  noted: Frozen<Progress?> = Frozen.of(none),
}
  claim every method { keeps_ascent(old @app.cast, @app.cast) }
  claim if @noted.value is some(:ascent(record)) {
    record.plan == @app.cast.plan
      and record.profile == @app.cast.profile
      and @app.cast.ascent is not none
  }

pub fn Watch.new(take app: App, take cut: Cut = Cut {}) -> Watch {
  claim identical(result.app, app) and result.feed.cut == cut

  var watch = Watch { app, feed: Feed.new(cut) }
  watch.noted = Frozen.of(watch.progress())
  watch
}

// What the folder should have. That's nothing until the operator has confirmed `r` or `u`.
pub fn Watch.progress(self) -> Progress? {
  claim match result {
    some(:ascent(record)) => is_record_of(record, @app.cast)
    some(:descent(bookmark)) => @app.cast.ascent is none
      and bookmark.restart == @app.cast.restart
      and bookmark.cut == @feed.cut
    none => @app.cast.ascent is none and @app.cast.restart is none
  }

  if @app.cast.to_record() is some(record) { return :ascent(record) }
  :descent(Bookmark { restart: try @app.cast.restart, cut: @feed.cut })
}

// Returns true if the progress has changed since it was last noted.
fn Watch.note_progress(edit self) -> Bool {
  claim @noted.value == @progress() and result == (@noted.value != old @noted.value)

  // This runs for every frame, so it leaves out a record's profile, which is large and can't
  // change.
  has_changed = if @noted.value is some(:ascent(record)) {
    record.ascent != @app.cast.ascent
  } else {
    @noted.value != @progress()
  }

  if has_changed { @noted = Frozen.of(@progress()) }
  has_changed
}

pub fn Watch.show(edit self, feed_path: Path) {
  // The screen stands still during any call on a file, and only these have a time limit.
  claim never uses files except [Feed.poll, Feed.cut_at_end]

  // The feed is cut whenever the operator restarts the profile, and only then.
  claim (Feed.cut_at_end called) == (@app.cast.restart != old @app.cast.restart)

  if ui.every("poll", poll_interval) { @read_feed(feed_path, ui.elapsed()) }

  // This comes before the view, so that nothing is drawn as saved before it is.
  if @note_progress() or ui.every("retry", save_retry_interval) {
    if @noted.value is some(progress) { Saves.ask(progress) }
  }

  @app.save_status = Saves.status()
  restart = @app.cast.restart
  view.show(edit @app, "live")
  if @app.cast.restart != restart { @feed.cut_at_end(feed_path) }
}

// The frame won't wait for a missing file, so the problem is shown and the next poll tries again.
fn Watch.read_feed(edit self, path: Path, now: Duration) {
  // The cast gets all that the feed gave, and nothing else.
  claim before App.receive(_, batch) { last Feed.poll returned given and given == batch }
  claim after Feed.poll(_, _, _) returned _ { App.receive called }

  if now < @no_poll_until { return }
  batch = @feed.poll(path, now) catch e {
    match e {
      io.Error(reason) => @app.feed_problem = "Can't read the feed: {reason}"

      // The screen is seldom drawn while that lasts, so it can't wait for the silence to add up.
      feed.Hung(_) => {
        @app.feed_problem = "Can't read the feed: its disk isn't answering"
        @app.lose_signal()
        @no_poll_until = now + hung_poll_interval
      }
    }

    return
  }

  @app.feed_problem = none
  @app.receive(batch)
}

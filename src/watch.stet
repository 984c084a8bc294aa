// A real cast, whose readings come from a feed file and whose record is kept in a folder.
import io
import extra/term_ui as ui
import ./app { App }
import ./archive
import ./cast { Cast, Record, is_record_of, keeps_ascent }
import ./feed { Feed }
import ./schedule { continues }
import ./view

const poll_interval = 100ms
const save_retry_interval = 1s

// This is longer than a read may take, or reads that hang would leave no time for the keys.
const hung_poll_interval = 2s

pub type Watch {
  pub readonly app: App,
  feed: Feed = Feed.new(),
  no_poll_until: Duration = 0s,
  // The `progress` that the folder holds.
  saved_progress: Int = 0,
  // The record that this run last saved.
  saved: ProofOnly<Record?> = proof_only(none),
}
  claim if @saved is some(record) {
    @saved_progress == 1 + record.ascent.outcomes.size and carries_on(record, @app.cast)
  } else {
    @saved_progress == 0
  }

  claim every method { keeps_ascent(old @app.cast, @app.cast) }

// The cast has all that's in the record, and perhaps more outcomes.
spec fn carries_on(record: Record, cast: Cast) -> Bool {
  record.plan == cast.plan
    and record.profile == cast.profile
    and cast.ascent is some(ascent)
    and continues(record.ascent, ascent)
}

pub fn Watch.new(take app: App) -> Watch {
  claim identical(result.app, app) and result.saved is none

  Watch { app }
}

pub fn Watch.show(edit self, feed_path: Path, folder: Path) {
  // The screen stands still during any call on a file, and only a poll has a time limit.
  claim never uses files except [Feed.poll]

  if ui.every("poll", poll_interval) { @read_feed(feed_path, ui.elapsed()) }
  view.show(edit @app, "live")

  // The frame won't wait for a full disk, so the cast goes on after a failure.
  if ui.has_changed("progress", "{@progress()}") or ui.every("retry", save_retry_interval) {
    @save(folder) catch e { @app.save_problem = "Not saved: {e}" }
  }
}

// Nor will it wait for a missing file, so the problem is shown and the next poll tries again.
fn Watch.read_feed(edit self, path: Path, now: Duration) {
  // The cast gets all that the feed gave, and nothing else.
  claim before App.receive(_, batch) { last Feed.poll returned given and given == batch }
  claim after Feed.poll(_, _, _) returned _ { App.receive called }

  if now < @no_poll_until { return }
  batch = @feed.poll(path, now) catch e {
    match e {
      io.Error(reason) => @app.feed_problem = "Can't read the feed: {reason}"

      // The screen is seldom drawn while that lasts, so it can't wait for the silence to add up.
      feed.Hung(_) => {
        @app.feed_problem = "Can't read the feed: its disk isn't answering"
        @app.lose_signal()
        @no_poll_until = now + hung_poll_interval
      }
    }

    return
  }

  @app.feed_problem = none
  @app.receive(batch)
}

// The record changes only by beginning and by gaining outcomes, so this counts its changes.
fn Watch.progress(self) -> Int {
  if @app.cast.ascent is some(ascent) { 1 + ascent.outcomes.size } else { 0 }
}

// Saves the record, if the folder doesn't have all of it yet.
pub fn Watch.save(edit self, folder: Path) {
  claim if succeeds and @app.cast.ascent is not none {
    @saved is some(record) and is_record_of(record, @app.cast)
  }

  claim @saved == old @saved or any archive.save(_, record) returned _ { @saved == record }
  claim fails == (archive.save failed _)

  if @progress() != @saved_progress and @app.cast.to_record() is some(record) {
    archive.save(folder, record)
    (@saved_progress, @saved) = (@progress(), proof_only(record))
    @app.save_problem = none
  }
}

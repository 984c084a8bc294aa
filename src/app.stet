// The state of the interface. There are no ports here, so the caller says what time it is.
import ./feed { Batch }
import ./track { Track }

// After this long with no new reading, nobody knows where the frame is.
const max_silence = 3s

pub data App {
  track: Track = Track.new(0),
  damaged_lines: Size = 0,
  // The latest reading was written after this time.
  heard_at: Duration? = none,
  feed_problem: Text? = none,
}

pub fn App.receive(edit self, batch: Batch) {
  for line in batch.lines {
    match line {
      :reading(reading) => {
        @track.add(reading)
        @heard_at = batch.written_after
      }
      :damaged => @damaged_lines += 1
      :comment => {}
    }
  }
}

pub fn App.is_live(self, now: Duration) -> Bool {
  @heard_at is some(heard_at) and now - heard_at <= max_silence
}

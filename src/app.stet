// The state of the interface. There are no ports here, so the caller says what time it is.
import ./cast { Cast }
import ./feed { Batch }
import ./plan

// After this long with no new reading, nobody knows where the frame is.
const max_silence = 3s

pub data App {
  cast: Cast = Cast.new(plan.example),
  damaged_lines: Size = 0,
  // The latest reading was written after this time.
  heard_at: Duration? = none,
  feed_problem: Text? = none,
  is_close_up: Bool = false,
}

pub fn App.receive(edit self, batch: Batch) {
  for line in batch.lines {
    match line {
      :reading(reading) => {
        @cast.add(reading)
        @heard_at = batch.written_after
      }
      :damaged => @damaged_lines += 1
      :comment => {}
    }
  }
}

pub fn App.is_live(self, now: Duration) -> Bool {
  @heard_at is some(heard_at) and now - heard_at <= max_silence
}

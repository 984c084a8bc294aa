// Where the frame has been lately: whether its readings can be trusted, how fast it's moving, and
// how long it has stayed in a band.
import ./reading { Dbar, Reading, Seconds, Time, approximate }

// In a longer gap between readings, the frame could leave a band and come back unseen.
const max_gap: Seconds = 2

// No winch and swell move a frame this fast, so a larger step is a glitch in the pressure.
const max_dbar_per_second = 5
const max_noise: Dbar = 1

// A glitch can last for several readings, so they have to agree for this long to be trusted.
const time_to_trust: Seconds = 1

// About one roll of the ship, so that the roll cancels out of the speed.
const speed_window: Seconds = 8

// The pressures from `shallow` to `deep`, including both.
pub data Band { shallow: Dbar, deep: Dbar }

// A run is a series of readings with no gap, jump or step back in time.
pub type Track {
  // `recent` goes back at least this far, or else to the start of the current run.
  pub readonly memory: Time,
  recent: List<Reading> = [],
  pub readonly history: ProofOnly<List<Reading>> = proof_only([]),
}
  claim @memory >= time_to_trust
  claim @recent.size <= @history.size and (@recent.size > 0 or @history.size == 0)
  claim every i in 0..@recent.size { @recent[i] == @history[@history.size - @recent.size + i] }
  claim every i in 1..@recent.size { is_unbroken(@recent[i - 1], @recent[i]) }
  claim @recent.size == @history.size
    or not is_unbroken(@history[@history.size - @recent.size - 1], @recent[0])
    or @recent[@recent.size - 1].time - @recent[0].time >= @memory

// The later reading came within 2 seconds, and no farther away than a frame can move.
pub spec fn is_unbroken(earlier: Reading, later: Reading) -> Bool {
  milliseconds = later.time.units - earlier.time.units
  0 < milliseconds <= 2000
    and (later.pressure.units - earlier.pressure.units).abs() <= 1000 + 5 * milliseconds
}

// From `start` to the latest reading, the frame was seen all the time, and always in the band.
pub spec fn is_stay(history: [Reading], start: Int, band: Band) -> Bool {
  0 <= start < history.size
    and (every i in start..history.size { band.shallow <= history[i].pressure <= band.deep })
    and (every i in start + 1..history.size { is_unbroken(history[i - 1], history[i]) })
}

// The frame is in the band, and has stayed there for at least `time`.
pub spec fn has_stayed(history: [Reading], band: Band, time: Seconds) -> Bool {
  any start in 0..history.size {
    is_stay(history, start, band) and history[history.size - 1].time - history[start].time >= time
  }
}

// The frame is in the band, and its stay is exactly `left` short of `time`.
pub spec fn is_left(history: [Reading], band: Band, time: Seconds, left: Seconds) -> Bool {
  any start in 0..history.size {
    is_stay(history, start, band)
      and not is_stay(history, start - 1, band)
      and history[history.size - 1].time.units - history[start].time.units
        == time.units - left.units
  }
}

// The latest reading ends a run that's at least a second long, so it's no glitch.
pub spec fn is_trusted(history: [Reading]) -> Bool {
  has_stayed(history, Band { shallow: -20, deep: 12_000 }, 1)
}

pub fn Track.new(settling_time: Time) -> Track {
  claim result.memory >= settling_time and result.history.size == 0

  Track { memory: max(settling_time, speed_window) }
}

fn follows(earlier: Reading, later: Reading) -> Bool {
  claim result == is_unbroken(earlier, later)

  interval = later.time - earlier.time
  0 < interval <= max_gap and (later.pressure - earlier.pressure).abs() <= max_step(interval)
}

// The most that the pressure can really change in this time.
pub fn max_step(interval: Seconds) -> Dbar {
  max_noise + Dbar.units(interval.units * max_dbar_per_second)
}

pub fn Track.add(edit self, reading: Reading) {
  claim @history == old @history + [reading] and @memory == old @memory

  if @recent.last() is some(previous) and not follows(previous, reading) { @recent.clear() }
  @recent.push(reading)
  @history = proof_only(@history + [reading])

  // Old readings are dropped in batches, since each drop moves all of the others.
  if reading.time - @recent[0].time > @memory * 2
      and @recent.find_last_where(earlier => reading.time - earlier.time >= @memory)
        is some(first) {
    @recent.remove_range(0, first)
  }
}

pub fn Track.latest(self) -> Reading? {
  claim result == @history.last()

  @recent.last()
}

// The latest reading, unless it may be a glitch.
pub fn Track.trusted(self) -> Reading? {
  claim result == if is_trusted(@history) { @history.last() } else { none }

  latest = try @recent.last()
  if latest.time - @recent[0].time >= time_to_trust { latest } else { none }
}

// In dbar a second. It's positive on the way down.
pub fn Track.speed(self) -> F64? {
  latest = try @trusted()
  earlier = @recent.last_where(each => latest.time - each.time >= speed_window) else @recent[0]
  approximate<Dbar>(latest.pressure - earlier.pressure)
    / approximate<Seconds>(latest.time - earlier.time)
}

// How much longer the frame has to stay in the band, to have been there for `time`. Returns none if
// it's outside.
pub fn Track.time_left(self, band: Band, time: Time) -> Seconds? {
  require time <= @memory
  claim (result == 0) == has_stayed(@history, band, time)
  claim (result is not none)
    == (@history.last() is some(last) and band.shallow <= last.pressure <= band.deep)
  claim if result is some(left) and left != 0 { is_left(@history, band, time, left) }

  latest = try @recent.last()
  last_outside = @recent.find_last_where(each => not (band.shallow <= each.pressure <= band.deep))
  first_inside = if last_outside is some(at) { at + 1 } else { 0 }
  entry = try @recent.get(first_inside)
  max(time - (latest.time - entry.time), 0)
}

// One cast: the frame's trip down and back up. It knows nothing about screens or files.
import json { Json }
import ./allocation { Demand, is_fair }
import ./features
import ./plan { Plan }
import ./profile { Depth, Profile, keeps_readings, waterline }
import ./reading { Dbar, Reading, Seconds }
import ./schedule {
  Addition, Bottle, Outcome, Refusal, Schedule, Stop, continues, gains, is_safe_depth, may_add,
  moves, planned,
}
import ./track { Band, Track, has_stayed, is_left, is_trusted, max_step }

// What the operator is told about the next stop.
pub type Call =
  | no_signal
  | haul(Dbar)         // The frame is this far below the stop.
  | lower(Dbar)        // It's this far above.
  | settling(Seconds)  // It has to stay in the band for this much longer.
  | ready

// The latest of the operator's restarts of the profile, with `r`. Nothing else is called a restart.
// `believed` is kept since it depended on the profile that was thrown out, so the feed alone can't
// give it again.
pub data Restart { count: Size, believed: Reading? }

pub type Cast {
  pub readonly plan: Plan,
  pub readonly track: Track,
  pub readonly profile: Profile = Profile.new(),
  // The latest reading that was both trusted and within the frame's reach.
  pub readonly believed: Reading? = none,
  pub readonly restart: Restart? = none,
  // This is none during the descent.
  pub readonly ascent: Schedule? = none,
}
  claim @track.memory >= @plan.settling_time
  claim every method { @plan == old @plan }

  claim every method { keeps_ascent(old self, self) }

  // Only a reading moves the frame or adds to the profile.
  claim every method except [add, pass_over] {
    @track.history == old @track.history and @believed == old @believed
  }
  claim every method except [add, restart_profile] { @profile == old @profile }
  claim every method except [restart_profile] { @restart == old @restart }
  claim every method except [restart_profile] { keeps_readings(old @profile, @profile) }

  // There's no other way to record a bottle as settled.
  claim every method except [close_if_ready] { settled_count(self) == settled_count(old self) }

  // Nor is there another way to add or move a stop, and none is put below the profile or a sample.
  claim every method except [begin_ascent, add_stop, move_stop] {
    stops_of(self) == stops_of(old self)
  }
  claim every method { places_safely(old self, self) }

  claim every method except [mark_misfire] { misfires(self) == misfires(old self) }

  // However an ascent begins, its stops are those for the profile that it ends.
  claim every method {
    if old @ascent is none and @ascent is some(ascent) { is_proposed(ascent, @plan, @profile) }
  }

// Once the ascent has begun, it never ends or starts over, and nothing alters the profile.
pub spec fn keeps_ascent(before: Cast, after: Cast) -> Bool {
  if before.ascent is some(earlier) {
    after.profile == before.profile and after.ascent is some(later) and continues(earlier, later)
  }
}

pub spec fn places_safely(before: Cast, after: Cast) -> Bool {
  if before.ascent is some(earlier) {
    every stop in stops_of(after) {
      earlier.stops.has(stop) or is_safe_depth(earlier, stop.depth, before.profile.depth())
    }
  }
}

// No bottle has been used, and the highest are kept as the reserve. The rest are shared by priority
// among the plan's requests, each at the depth where its feature is located in the profile.
pub spec fn is_proposed(schedule: Schedule, plan: Plan, profile: Profile) -> Bool {
  schedule.outcomes.size == 0
    and schedule.bottles == plan.bottles
    and (every stop in schedule.stops { stop.bottle <= plan.bottles - plan.reserve })
    and planned(schedule.stops).size == schedule.stops.size
    and is_fair(planned(schedule.stops), schedule.demands, plan.bottles - plan.reserve)
    and schedule.demands.size == plan.requests.size
    and every i, request in plan.requests {
      schedule.demands[i].request == request
        and schedule.demands[i].depth == features.locate(request.feature, profile)
    }
}

// Near the stop, and under water.
spec fn band_at(plan: Plan, depth: Depth) -> Band {
  Band {
    shallow: Dbar.units(max(depth * 1000 - plan.band.units, 1000)),
    deep: Dbar.units(depth * 1000 + plan.band.units),
  }
}

// There's a next stop, and the frame has stayed in its band for the whole settling time.
pub spec fn is_settled(cast: Cast) -> Bool {
  cast.ascent is some(ascent)
    and ascent.stops.get(ascent.outcomes.size) is some(stop)
    and has_stayed(cast.track.history, band_at(cast.plan, stop.depth), cast.plan.settling_time)
}

// `restart` is from before a relaunch.
pub fn Cast.new(take plan: Plan, restart: Restart? = none) -> Cast {
  claim result.plan == plan and result.profile.bins.is_empty() and result.ascent is none
  claim result.track.history.size == 0 and result.believed is none and result.restart == restart

  Cast { track: Track.new(plan.settling_time), plan, restart }
}

// All that's needed to carry on with an ascent.
pub data Record { plan: Plan, profile: Profile, ascent: Schedule }

pub Record is Json { is_saved = true }

// The record has the cast's plan, its whole descent, and every stop and outcome.
pub spec fn is_record_of(record: Record, cast: Cast) -> Bool {
  record.plan == cast.plan and record.profile == cast.profile and record.ascent == cast.ascent
}

pub fn Cast.to_record(self) -> Record? {
  claim if result is some(record) { is_record_of(record, self) } else { @ascent is none }

  Record { plan: @plan, profile: @profile, ascent: try @ascent }
}

// Where the frame is, and how long it has been there, have to come from the feed again.
pub fn Cast.resume(take record: Record) -> Cast {
  claim is_record_of(record, result) and result.track.history.size == 0

  Cast { ..Cast.new(record.plan), profile: record.profile, ascent: record.ascent }
}

pub fn Cast.add(edit self, reading: Reading) {
  claim @track.history == old @track.history + [reading] and @ascent == old @ascent

  // A reading that's no deeper than the one before it, or than the profile, never enters it.
  claim if reading.pressure <= old @profile.deepest
      or ((old @track.history).last() is some(previous) and reading.pressure <= previous.pressure) {
    @profile.bins == old @profile.bins
  }

  spec is_possible = (old self).is_within_reach(reading)
  claim @believed
    == if is_trusted(@track.history) and is_possible { reading } else { old @believed }

  // Nor does one that may be a glitch. Every other reading of the descent does, and is counted.
  claim if @ascent is none
      and is_trusted(@track.history)
      and is_possible
      and reading.pressure > old @profile.deepest
      and (old @track.history).last() is some(previous)
      and reading.pressure > previous.pressure {
    @profile.kept == old @profile.kept + 1 and @profile.deepest == reading.pressure
  } else {
    @profile.kept == old @profile.kept
      and @profile.deepest == old @profile.deepest
      and @profile.bins == old @profile.bins
  }

  latest = @track.latest()
  @track.add(reading)
  if @track.trusted() is none or not @is_within_reach(reading) { return }

  @believed = reading
  if @ascent is none and latest is some(previous) { @profile.add(reading, previous.pressure) }
}

// A reading from before the profile was restarted only says where the frame has been.
pub fn Cast.pass_over(edit self, reading: Reading) {
  claim @track.history == old @track.history + [reading] and @ascent == old @ascent
  claim @believed == @restart?.believed

  @track.add(reading)
  @believed = @restart?.believed
}

// A glitch can be steady for long enough to be trusted, and one that entered the profile would hide
// all the water above it. This measures from the profile's end if that's deeper, so that a glitch
// toward the surface can't put the real frame out of reach.
pub fn Cast.is_within_reach(self, reading: Reading) -> Bool {
  // That's 1 dbar and 5 dbar a second. A clock that has gone back says nothing about it.
  claim result
    == if @believed is some(known) and reading.time > known.time {
      reading.pressure.units - max(known.pressure.units, @profile.deepest.units)
        <= 1000 + 5 * (reading.time.units - known.time.units)
    } else {
      true
    }

  known = @believed else return true
  reading.time <= known.time
    or reading.pressure - max(known.pressure, @profile.deepest)
      <= max_step(reading.time - known.time)
}

// The latest reading, unless it follows a break too closely or is out of the frame's reach.
pub fn Cast.sample(self) -> Reading? {
  if @track.trusted() == @believed { @believed } else { none }
}

// The frame's track is kept, so the next reading is judged by those before it as usual.
pub fn Cast.restart_profile(edit self) {
  claim @ascent == old @ascent
  claim if @ascent is none {
    @profile.bins.is_empty()
      and @profile.kept == @profile.set_aside == 0
      and @restart != old @restart
  }

  if @ascent is not none { return }
  @profile = Profile.new()
  @restart = Restart { count: (@restart?.count else 0) + 1, believed: @believed }
}

// The schedule that the ascent would have, if it began now.
pub fn Cast.proposal(self) -> Schedule {
  claim result.bottles == @plan.bottles and result.outcomes.is_empty()
  claim result.demands.map(demand => demand.request) == @plan.requests
  claim is_proposed(result, @plan, @profile)

  demands = @plan.requests.map(request => Demand {
    request,
    depth: features.locate(request.feature, @profile),
  })

  Schedule.new(demands, @plan.bottles, @plan.reserve)
}

pub fn Cast.begin_ascent(edit self) {
  claim @ascent is not none and @profile == old @profile
  claim @ascent == if old @ascent is none { (old self).proposal() } else { old @ascent }

  if @ascent is none { @ascent = @proposal() }
}

// However wide the plan's band is, a frame that's in the air isn't in it.
pub fn Cast.band_around(self, depth: Depth) -> Band {
  middle = Dbar.units(depth * 1000)
  Band { shallow: max(middle - @plan.band, waterline), deep: middle + @plan.band }
}

// Returns none unless there's a next stop. `is_live` says whether the latest reading is recent.
pub fn Cast.call(self, is_live: Bool) -> Call? {
  claim (result == Call.ready) == (is_live and is_settled(self))
  claim (result is not none) == has_next_stop(self)

  // The winch is sent the right way and the right distance, and the countdown is exact.
  claim if result is some(call)
      and @ascent is some(ascent)
      and ascent.stops.get(ascent.outcomes.size) is some(stop) {
    if is_live and @track.history.last() is some(latest) {
      band = band_at(@plan, stop.depth)
      if latest.pressure > band.deep {
        call is :haul(distance) and latest.pressure.units - distance.units == stop.depth * 1000
      } else if latest.pressure < band.shallow {
        call is :lower(distance) and latest.pressure.units + distance.units == stop.depth * 1000
      } else {
        call is :ready
          or (call is :settling(left) and is_left(@track.history, band, @plan.settling_time, left))
      }
    } else {
      call is :no_signal
    }
  }

  stop = try (try @ascent).next()
  latest = @track.latest() else return :no_signal
  if not is_live { return :no_signal }

  match @track.time_left(@band_around(stop.depth), @plan.settling_time) {
    some(left) => if left == 0 { :ready } else { :settling(left) }
    none => {
      below = latest.pressure - Dbar.units(stop.depth * 1000)
      if below > 0 { :haul(below) } else { :lower(-below) }
    }
  }
}

// If the next bottle is ready, records it as closed on the latest reading, and returns true.
pub fn Cast.close_if_ready(edit self, is_live: Bool) -> Bool {
  claim result == (is_live and is_settled(old self))
  claim if result {
    @track.history.last() is some(sample)
      and recorded(self) == recorded(old self) + [Outcome.settled(sample)]
  } else {
    @ascent == old @ascent
  }

  if @call(is_live) != Call.ready { return false }
  record_next(
    edit @ascent,
    :settled(@track.latest() else panic("a frame that has settled has been seen")),
  )
  true
}

// Records that the next bottle was closed when it wasn't ready.
pub fn Cast.close_unsettled(edit self, sample: Reading?) {
  claim if has_next_stop(old self) {
    recorded(self) == recorded(old self) + [Outcome.unsettled(sample)]
  }

  record_next(edit @ascent, :unsettled(sample))
}

// The bottle stays open, and isn't used for another stop.
pub fn Cast.skip_stop(edit self) {
  claim if has_next_stop(old self) { recorded(self) == recorded(old self) + [Outcome.skipped] }

  record_next(edit @ascent, :skipped)
}

fn record_next(edit ascent: Schedule?, outcome: Outcome) {
  if edit ascent is some(begun) and begun.next() is not none { begun.record(outcome) }
}

// The stop has been added if the rules allow it, and otherwise the ascent is as it was.
pub spec fn is_added_if_allowed(before: Cast, after: Cast, addition: Addition) -> Bool {
  if before.ascent is some(earlier) and may_add(earlier, addition, before.profile.depth()) {
    after.ascent is some(later) and gains(earlier, later, addition)
  } else {
    after.ascent == before.ascent
  }
}

pub fn Cast.refusal(self, addition: Addition) -> Refusal? {
  (try @ascent).refusal(addition, @profile.depth())
}

// Gives a spare bottle a stop, or fails with the reason why it can't.
pub fn Cast.add_stop(edit self, addition: Addition) {
  claim is_added_if_allowed(old self, self, addition)
  claim if old @ascent is some(earlier) { succeeds == may_add(earlier, addition, @profile.depth()) }

  // allow(slow-guard): it looks through at most 99 stops, to check that a replaced bottle misfired.
  if edit @ascent is some(ascent) { ascent.add(addition, @profile.depth()) }
}

// The next stop has been moved if the depth is safe, and otherwise the ascent is as it was.
pub spec fn is_moved_if_allowed(before: Cast, after: Cast, depth: Depth) -> Bool {
  if before.ascent is some(earlier)
      and has_next_stop(before)
      and is_safe_depth(earlier, depth, before.profile.depth()) {
    after.ascent is some(later) and moves(earlier, later, depth)
  } else {
    after.ascent == before.ascent
  }
}

// Gives the next stop a new depth, or fails with the reason why it can't.
pub fn Cast.move_stop(edit self, depth: Depth) {
  claim is_moved_if_allowed(old self, self, depth)
  claim if old @ascent is some(earlier) and has_next_stop(old self) {
    succeeds == is_safe_depth(earlier, depth, @profile.depth())
  }

  if edit @ascent is some(ascent) and ascent.next() is not none {
    ascent.move_next(depth, @profile.depth())
  }
}

pub fn Cast.mark_misfire(edit self, bottle: Bottle) {
  // allow(slow-guard): it looks through at most 99 stops, to check that the bottle was closed.
  if edit @ascent is some(ascent) { ascent.mark_misfire(bottle) }
}

pub spec fn misfires(cast: Cast) -> [Bottle] {
  if cast.ascent is some(ascent) { ascent.misfired } else { [] }
}

pub spec fn stops_of(cast: Cast) -> [Stop] {
  if cast.ascent is some(ascent) { ascent.stops } else { [] }
}

pub spec fn recorded(cast: Cast) -> [Outcome] {
  if cast.ascent is some(ascent) { ascent.outcomes } else { [] }
}

pub spec fn settled_count(cast: Cast) -> Int {
  recorded(cast).count(outcome => outcome is :settled(_))
}

pub spec fn has_next_stop(cast: Cast) -> Bool {
  cast.ascent is some(ascent) and ascent.outcomes.size < ascent.stops.size
}

import ./reading { Pressure, Value }

// Gives the cast a reading each second, with these pressures and temperatures.
fn cast_after(readings: [(Pressure, Value)]) -> Cast {
  var cast = Cast.new(plan.example)
  for second, (pressure, temperature) in readings {
    cast.add(Reading { time: Seconds.units(second * 1000), pressure, temperature })
  }

  cast
}

fn temperatures(cast: Cast) -> List<(Int, Int)> {
  cast.profile.series(:temperature).map(point => (point.depth, point.value / 10_000))
}

test "readings are averaged in each decibar, and those from the air are left out" {
  cast = cast_after([(0, 40), (0.5, 40), (1.5, 20), (2.499, 18), (2.5, 17), (5, 16)])
  expect temperatures(cast) == [(2, 19), (3, 17), (5, 16)]
  expect cast.profile.series(:oxygen).is_empty() and cast.profile.depth() == 5
}

test "readings are set aside from when the roll lifts the frame until it's back in new water" {
  cast = cast_after([(9, 20), (10, 20), (11, 19), (10, 30), (10.6, 30), (11, 30), (12, 18)])
  expect temperatures(cast) == [(10, 20), (11, 19), (12, 18)]
  expect cast.profile.kept == 3 and cast.profile.set_aside == 3
}

test "a spike in the pressure doesn't hide the rest of the descent" {
  cast = cast_after([(9, 20), (10, 20), (5000, 30), (12, 30), (13, 18)])
  expect temperatures(cast) == [(10, 20), (13, 18)]
}

test "a spike that lasts for two readings doesn't hide the rest of the descent" {
  cast = cast_after([(9, 20), (10, 20), (3000, 30), (3000.5, 30), (13, 30), (14, 18)])
  expect temperatures(cast) == [(10, 20), (14, 18)]
}

test "a frame that's rising after a jump isn't in new water" {
  cast = cast_after([(9, 20), (10, 20), (20, 30), (19, 30), (21, 18)])
  expect temperatures(cast) == [(10, 20), (21, 18)]
}

// The feed breaks off at 2 s and 10 dbar, and comes back with a second of readings that ends here.
fn deepest_after_break(time: reading.Time, pressure: Pressure) -> Pressure {
  var cast = cast_after([(8, 20), (9, 20), (10, 20)])
  cast.add(Reading { time: time - 1, pressure: pressure - 1 })
  cast.add(Reading { time, pressure })
  cast.profile.deepest
}

test "the profile carries on after a break in the feed, as far down as a frame can have sunk" {
  expect deepest_after_break(102, 511) == 511 and deepest_after_break(102, 511.001) == 10
}

test "the profile carries on at any depth if the instrument's clock has gone back" {
  expect deepest_after_break(1, 900) == 900
}

// A frame that sinks a decibar a second to 60 dbar, and waits there for 40 seconds.
fn true_pressure(milliseconds: Int) -> Pressure { Dbar.units(min(milliseconds, 60_000)) }

// For a while, the pressure is wrong by `error` dbar, which is more than a frame can move by then.
data Glitch { second: GlitchStart, seconds: GlitchLength, error: GlitchError, is_too_deep: Bool }

type GlitchStart = Int where 3 <= it <= 90
type GlitchLength = Int where 1 <= it <= 10
type GlitchError = Int where 70 <= it <= 11_000

test "a glitch in the pressure adds no false water, and hides none that comes later" (
  glitch: Glitch,
) {
  interval = each(250, 1000, 2000)
  (start, end) = (glitch.second * 1000, (glitch.second + glitch.seconds) * 1000)
  var cast = Cast.new(plan.example)
  for now in 0..=100_000 by interval {
    truth = Reading { time: Seconds.units(now), pressure: true_pressure(now), temperature: 10 }
    error = if glitch.is_too_deep { glitch.error } else { -glitch.error }
    wrong = Dbar.units(max(truth.pressure.units + error * 1000, 0) + now % 7)
    cast.add(if start <= now < end { Reading { ..truth, pressure: wrong } } else { truth })

    expect cast.profile.deepest <= max(truth.pressure, 1)
    if end + 4000 <= now <= 60_000 { expect cast.profile.deepest == truth.pressure }
  }
}

// Gives the cast one reading, a second after the last.
fn Cast.move_to(edit self, pressure: Pressure) {
  time = if @track.latest() is some(latest) { latest.time + 1 } else { 0 }
  @add(Reading { time, pressure, oxygen: 200 })
}

// A cast that has gone down to 20 dbar, and begun its ascent there.
fn ascending(plan_text: Str) -> Cast {
  var cast = Cast.new(plan.parse(plan_text))
  for depth in 0..=20 { cast.move_to(Dbar.units(depth * 1000)) }
  cast.begin_ascent()
  cast
}

fn Cast.calls_at(edit self, pressures: [Pressure]) -> List<Call?> {
  var calls = List<Call?>()
  for pressure in pressures {
    @move_to(pressure)
    calls.push(@call(true))
  }

  calls
}

fn Cast.outcomes(self) -> List<Outcome> {
  if @ascent is some(ascent) { ascent.outcomes } else { [] }
}

test "a stop is called, overshot, settled at and then lost to a roll" {
  var cast = ascending("bottles 1\nsettle 2\n10")
  expect cast.calls_at([15, 12, 7.5, 8, 10, 12, 12.1, 11]) == [
    :haul(5),
    :settling(2),
    :lower(2.5),
    :settling(2),
    :settling(1),
    :ready,
    :haul(2.1),
    :settling(2),
  ]
}

test "bottles at one depth share a wait, and the next depth has its own" {
  var cast = ascending("bottles 3\nsettle 2\n15 x2\n12")
  expect cast.calls_at([15, 15, 14]).last() == Call.ready
  expect cast.close_if_ready(true) and cast.close_if_ready(true)
  expect not cast.close_if_ready(true) and cast.call(true) == Call.settling(2)

  sample = Reading { time: 23, pressure: 14, oxygen: 200 }
  expect cast.outcomes() == [:settled(sample), :settled(sample)]
}

test "a bottle isn't ready while the feed is silent" {
  var cast = ascending("bottles 1\nsettle 2\n15")
  expect cast.calls_at([15, 15, 15]).last() == Call.ready
  expect cast.call(false) == Call.no_signal and not cast.close_if_ready(false)
}

test "a bottle that's closed early or skipped is used up" {
  var cast = ascending("bottles 3\n15 x2")
  cast.close_unsettled(none)
  cast.skip_stop()
  cast.skip_stop()  // The third bottle is spare, and has no stop.
  expect cast.outcomes() == [:unsettled(none), :skipped] and cast.call(true) is none
}

test "a frame on deck is never ready, however wide the band" {
  var cast = ascending("bottles 1\nband 10\nsettle 2\nsurface")
  expect not cast.calls_at([15, 0, 0, 0, 0, 0]).has(Call.ready)
}

test "going deeper after the ascent has begun changes neither the profile nor the stops" {
  var cast = ascending("bottles 2\nbottom\n25")
  before = copy cast
  _ = cast.calls_at([22, 24, 26, 28])
  cast.begin_ascent()
  expect cast.profile == before.profile and cast.ascent == before.ascent
}

fn Cast.route(self) -> List<(Int, Int)> {
  if @ascent is some(ascent) {
    ascent.stops.map(stop => (Int(stop.bottle), Int(stop.depth)))
  } else {
    []
  }
}

test "an added stop gets the lowest spare, and comes after the others at its depth" {
  var cast = ascending("bottles 6\nreserve 2\n15\n10")
  for depth in [10, 20, 1, 10] { cast.add_stop(:extra(depth)) }
  expect cast.route() == [(4, 20), (1, 15), (2, 10), (3, 10), (6, 10), (5, 1)]
  expect cast.add_stop(:extra(5)) fails :no_spare
}

test "no stop is added below the profile, even once the frame has been there" {
  var cast = ascending("bottles 2\n15")
  _ = cast.calls_at([22, 24, 26])
  expect cast.add_stop(:extra(21)) fails :outside_profile

  var empty = Cast.new(plan.example)
  empty.begin_ascent()
  expect empty.add_stop(:extra(1)) fails :outside_profile
}

test "a closed bottle limits the depth of an added stop, and a skipped one doesn't" {
  var cast = ascending("bottles 4\n15\n10\n5")
  cast.close_unsettled(none)
  cast.skip_stop()
  cast.skip_stop()
  expect cast.add_stop(:extra(16)) fails :below_closed(Stop { bottle: 1, .. })
  cast.add_stop(:extra(15))
  expect cast.route() == [(1, 15), (2, 10), (3, 5), (4, 15)] and cast.call(true) == Call.haul(5)
}

test "a moved stop needs no spare, and falls behind just those that are then deeper" {
  var cast = ascending("bottles 4\n15\n10 x2\n5")
  (depth, route): (Depth, List<(Int, Int)>) = each(
    (20, [(1, 20), (2, 10), (3, 10), (4, 5)]),
    (10, [(1, 10), (2, 10), (3, 10), (4, 5)]),
    (9, [(2, 10), (3, 10), (1, 9), (4, 5)]),
    (1, [(2, 10), (3, 10), (4, 5), (1, 1)]),
  )
  cast.move_stop(depth)
  expect cast.route() == route
}

test "a move to a stop's own depth changes nothing" {
  var cast = ascending("bottles 2\n10 x2")
  before = copy cast.ascent
  cast.move_stop(10)
  expect cast.ascent == before
}

test "the profile and a closed bottle limit a move, and a skipped one doesn't" {
  var cast = ascending("bottles 3\n15\n10\n5")
  expect cast.move_stop(21) fails :outside_profile
  cast.close_unsettled(none)
  cast.skip_stop()
  expect cast.move_stop(16) fails :below_closed(Stop { bottle: 1, .. })
  cast.move_stop(15)
  expect cast.route() == [(1, 15), (2, 10), (3, 15)]
}

// A model of the rules, written from SPEC.md and NOTES.md, which keeps every reading.

type Interval = Int where -1 <= it <= 5  // in half seconds
type Shift = Int where -8 <= it <= 8     // in half decibars

type Step =
  | scan(Interval, Shift)
  | hover
  | spike
  | glitch
  | go_up
  | close
  | skip
  | add(TypedDepth)
  | move(TypedDepth)

type TypedDepth = Int where 6 <= it <= 13

// Returns the readings at the end of `all` that have no gap or jump among them.
fn model_run(all: [Reading]) -> [Reading] {
  for at in reverse 1..all.size {
    milliseconds = (all[at].time - all[at - 1].time).units
    moved = (all[at].pressure - all[at - 1].pressure).units.abs()
    if milliseconds <= 0 or milliseconds > 2000 or moved > 1000 + 5 * milliseconds {
      return all[at..]
    }
  }

  all
}

// The band is 2 dbar, and the settling time is 3 seconds.
fn model_is_ready(all: [Reading], depth: Int) -> Bool {
  run = model_run(all)
  for reading in reverse run {
    if (reading.pressure.units - depth * 1000).abs() > 2000 { return false }
    if run[run.size - 1].time - reading.time >= 3 { return true }
  }

  false
}

fn model_is_believed(all: [Reading], believed: [Reading], kept: [Reading]) -> Bool {
  run = model_run(all)
  latest = run[run.size - 1]
  if latest.time - run[0].time < 1 { return false }

  known = believed.last() else return true
  milliseconds = (latest.time - known.time).units
  milliseconds <= 0
    or (kept + [known, Reading { time: 0, pressure: 1 }]).any(
      from => (latest.pressure - from.pressure).units <= 1000 + 5 * milliseconds
    )
}

fn model_is_kept(all: [Reading], kept: [Reading]) -> Bool {
  latest = all[all.size - 1]
  latest.pressure > all[all.size - 2].pressure
    and latest.pressure > 1
    and kept.all(earlier => earlier.pressure < latest.pressure)
}

test "a cast agrees with the model, whatever the frame and the operator do" (steps: List<Step>) {
  var cast = Cast.new(plan.parse("bottles 5\nreserve 2\nsettle 3\n8 x2\n11\n9"))
  var all = List<Reading>(), believed = List<Reading>(), kept = List<Reading>()
  var stops: List<Int>? = none, half_seconds = 100, half_dbar = 18
  var spares = 2, closed = List<Int>()

  // The profile starts out reaching 10 dbar, so 11 is the only request that may not be found.
  for step in [Step.hover, :scan(2, 2), :scan(2, -2)] + steps {
    scans: List<(Int, Int)> = match step {
      :scan(interval, shift) => [(interval, shift)]
      :hover => [(2, 0), (2, 0), (1, 0)]
      :spike => [(1, 400), (1, -400)]
      :glitch => [(1, 30), (2, 1), (1, -31)]
      :go_up | :close | :skip | :add(_) | :move(_) => []
    }

    for (interval, shift) in scans {
      (half_seconds, half_dbar) =
        (max(half_seconds + interval, 0), (half_dbar + shift).clamp(0, 2000))
      reading = Reading {
        time: Seconds.units(half_seconds * 500),
        pressure: Dbar.units(half_dbar * 500),
      }

      cast.add(reading)
      all.push(reading)
      if not model_is_believed(all, believed, kept) { continue }
      believed.push(reading)
      if stops is none and model_is_kept(all, kept) { kept.push(reading) }
    }

    if step is :go_up {
      cast.begin_ascent()
      reached = kept.any(reading => reading.pressure >= 10.5)
      if stops is none {
        stops = if reached { [11, 8, 8] } else { [9, 8, 8] }
      }
    }

    if step is :add(depth) {
      cast.add_stop(:extra(depth)) catch _ {}
      if edit stops is some(left)
          and spares > 0
          and kept.any(reading => reading.pressure.units + 500 >= depth * 1000)
          and closed.all(earlier => depth <= earlier) {
        left = (left + [depth]).sorted().reversed()
        spares -= 1
      }
    }

    if step is :move(depth) {
      cast.move_stop(depth) catch _ {}
      if edit stops is some(left)
          and not left.is_empty()
          and kept.any(reading => reading.pressure.units + 500 >= depth * 1000)
          and closed.all(earlier => depth <= earlier) {
        left = (left[1..] + [depth]).sorted().reversed()
      }
    }

    is_ready = stops?.first() is some(depth) and model_is_ready(all, depth)
    expect (cast.call(true) == Call.ready) == is_ready
    if step is :close { expect cast.close_if_ready(true) == is_ready }
    if step is :skip { cast.skip_stop() }
    if (step is :skip or (step is :close and is_ready))
        and edit stops is some(left)
        and not left.is_empty() {
      depth = left.remove(0)
      if step is :close { closed.push(depth) }
    }

    expect cast.profile.kept == kept.size
    expect cast.ascent.map(
      ascent => ascent.stops[ascent.outcomes.size..].map(stop => Int(stop.depth))
    ) == stops
  }
}

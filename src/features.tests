import ./cast { Cast }
import ./plan
import ./reading { Dbar, Quantity, Reading }
import ./ship { Ship }

// Every sensor reads `units(depth)`, in ten-thousandths, at each decibar from `first` to `last`. A
// decibar that's missing has no line, or else a line with no values.
fn profile_with_gaps(
  first: Int,
  last: Int,
  units: fn(Int) -> Int,
  is_missing: fn(Int) -> Bool,
  has_empty_lines: Bool = false,
) -> Profile {
  var built = Profile.new()
  for depth in first..=last {
    (pressure, value) = (Dbar.units(depth * 1000), Quantity.units(units(depth)))
    if not is_missing(depth) {
      built.add(
        Reading { time: 0, pressure, temperature: value, salinity: value, oxygen: value },
        0,
      )
    } else if has_empty_lines {
      built.add(Reading { time: 0, pressure }, 0)
    }
  }

  built
}

// The same with nothing missing, in the hundredths that suit a short test.
fn profile_of(first: Int, last: Int, hundredths: fn(Int) -> Int) -> Profile {
  profile_with_gaps(first, last, depth => hundredths(depth) * 100, _ => false)
}

fn find(layer: Layer, within: Profile) -> Depth? { locate(:layer(layer, none), within) }

fn find_between(layer: Layer, from: Depth, to: Depth, within: Profile) -> Depth? {
  locate(:layer(layer, Range { from, to }), within)
}

// It cools by 0.1 °C a dbar from 50 to 90 dbar, and by 0.02 °C a dbar below that.
fn two_slopes(depth: Int) -> Int {
  250_000 - 1000 * (depth - 50).clamp(0, 40) - 200 * max(depth - 90, 0)
}

// It's 25 °C down to 50 dbar, and 20 °C below.
fn sharp_step(depth: Int) -> Int {
  if depth <= 50 { 250_000 } else { 200_000 }
}

test "an extreme is found at the tip of a V" {
  expect find(
    each(:oxygen_min, :salinity_min, :temperature_min),
    profile_of(2, 200, depth => (depth - 120).abs() * 10),
  ) == 120
  expect find(
    each(:oxygen_max, :salinity_max, :temperature_max),
    profile_of(2, 200, depth => 4000 - (depth - 70).abs() * 10),
  ) == 70
}

test "a flat core is sampled in its middle" {
  expect find(:oxygen_min, profile_of(2, 200, depth => if 60 <= depth <= 140 { 0 } else { 2000 }))
    == 100
}

test "a spike isn't a minimum, even at the end of the profile" {
  spike = each(40, 199)
  spiked = profile_of(2, 200, depth => if spike <= depth <= spike + 1 {
    0
  } else {
    1000 + (depth - 120).abs() * 10
  })

  expect find(:oxygen_min, spiked) == 120
}

test "a cline is found at a step, whichever way it goes" {
  sign = each(1, -1)
  stepped = profile_of(2, 200, depth => 2000 + sign * (depth - 80).clamp(-1, 1) * 500)
  expect find(each(:thermocline, :halocline, :oxycline), stepped) == 80
}

test "water that's mixed all the way down has no layers" {
  mixed = profile_of(2, 200, depth => 1000 + depth % 2)
  expect find(each(Layer.all), mixed) is none and locate(:mixed_layer_base, mixed) is none
}

test "the mixed layer ends 0.2 °C from the temperature at 10 dbar" {
  expect locate(:mixed_layer_base, profile_of(2, 200, depth => 2000 - max(depth - 50, 0) * 2)) == 61
  expect locate(:mixed_layer_base, profile_of(100, 200, depth => 2000 - depth * 2)) is none
}

test "the mixed layer needs a temperature by 20 dbar" {
  expect locate(:mixed_layer_base, profile_of(20, 200, depth => 2000 - max(depth - 50, 0) * 2))
    == 61
  expect locate(:mixed_layer_base, profile_of(21, 200, depth => 2000 - max(depth - 50, 0) * 2))
    is none
}

test "the surface, the bottom and fixed depths are found once the frame has reached them" {
  even = profile_of(2, 200, _ => 1000)
  expect [Feature.surface, :bottom, :fixed(200), :fixed(201)].map(feature => locate(feature, even))
    == [5, 198, 200, none]
  expect locate(each(Feature.surface, :bottom), profile_of(2, 4, _ => 1000)) is none
}

test "the practice sea's layers are found through roll and noise" {
  var ship = Ship.new(each(1..=3)), cast = Cast.new(plan.example)
  for _ in 0..10_500 { cast.add(ship.scan(1000)) }

  for (layer, truth, tolerance) in [
    (Layer.thermocline, ship.sea.thermocline, 2.0),
    (Layer.oxygen_min, ship.sea.oxygen_minimum, 10.0),
    (Layer.salinity_min, ship.sea.salinity_minimum, 10.0),
  ] {
    expect find(layer, cast.profile) is some(depth) and (F64(depth) - truth).abs() <= tolerance
  }
}

test "any feature can be looked for in any profile" (feature: Feature, readings: List<Reading>) {
  var built = Profile.new()
  for reading in readings.sorted_by(reading => reading.pressure) { built.add(reading, 0) }
  _ = locate(feature, built)
}

// A model of the rules in NOTES.md, which takes a layer's meaning from its name.

// A decibar in which a sensor gave nothing, or else how many halves of its contrast it read.
type Level = Int where 0 <= it <= 6
type Levels = List<Level?> where it.size <= 40
type Shallow = Int where 1 <= it <= 30

table model_sensor(layer: Layer) -> Sensor {
  :temperature_min or :temperature_max or :thermocline => :temperature
  :salinity_min or :salinity_max or :halocline         => :salinity
  :oxygen_min or :oxygen_max or :oxycline              => :oxygen
}

// In ten-thousandths of the sensor's unit.
table model_contrast(sensor: Sensor) -> Int {
  :temperature => 1000
  :salinity    => 200
  :oxygen      => 50_000
}

// The first level is at 2 dbar, and the other two sensors have failed.
fn profile_at(sensor: Sensor, levels: [Level?]) -> Profile {
  var built = Profile.new()
  for at, level in levels {
    value = level.map(halves => Quantity.units(halves * model_contrast(sensor) / 2))
    var reading = Reading { time: 0, pressure: Dbar.units((at + 2) * 1000) }
    if value is some(measured) {
      match sensor {
        :temperature => reading.temperature = measured
        :salinity => reading.salinity = measured
        :oxygen => reading.oxygen = measured
      }
    }

    built.add(reading, 0)
  }

  built
}

fn nearest_five(values: [Int], at: Int) -> List<Int> {
  positions = List.filled_by(values.size, other => other).sorted_by(other => (other - at).abs())
  positions.first_items(5).map(other => values[other]).sorted()
}

// A depth that has a value. Its stages are that value as measured, after a median, and after a
// mean.
data Sounding { depth: Int, stages: [Int; 3] }

fn model_water(sensor: Sensor, levels: [Level?]) -> List<Sounding> {
  var depths = List<Int>(), values = List<Int>()
  for at, level in levels {
    halves = level else continue
    depths.push(at + 2)
    values.push(halves * model_contrast(sensor) / 2)
  }

  count = min(values.size, 5)
  medians = List.filled_by(values.size, at => nearest_five(values, at)[count / 2])
  List.filled_by(values.size, at => Sounding {
    depth: depths[at],
    stages: [values[at], medians[at], nearest_five(medians, at).sum() / count],
  })
}

// The stages that have to show a layer: all of them, if a decibar is missing within six points.
fn model_stages(soundings: [Sounding], at: Int) -> List<Int> {
  near = soundings[max(at - 6, 0)..].first_items(min(at, 6) + 7)
  is_whole = List.filled_by(near.size, step => near[0].depth + step) == near.map(each => each.depth)
  if is_whole { [2] } else { [0, 1, 2] }
}

// Whether there's a gap between this point and the next.
fn model_gap(soundings: [Sounding], at: Int) -> Bool {
  widths =
    List.filled_by(soundings.size - 1, upper => soundings[upper + 1].depth - soundings[upper].depth)
  width = widths.get(at) else return false
  [widths[..at].last_items(5), widths[at + 1..].first_items(5)].any(
    side => width * side.size > 3 * side.sum()
  )
}

fn model_slope(soundings: [Sounding], at: Int, stage: Int) -> Int {
  five = soundings[at - 2..at + 3]
  has_gap = stage < 2 and [-4, -3, -2, -1, 0, 1, 2, 3].any(step => model_gap(soundings, at + step))
  spans: List<(Int, Int)> = if has_gap { [(0, 1), (1, 2), (2, 3), (3, 4)] } else { [(0, 4)] }
  spans
    .map(((from, to)) => {
      10 * (five[to].stages[stage] - five[from].stages[stage]).abs()
        / (five[to].depth - five[from].depth)
    })
    .sorted()[0]
}

fn model_layer(layer: Layer, from: Int, to: Int, levels: [Level?]) -> Int? {
  inside = List.filled_by(levels.size, at => if from <= at + 2 <= to { levels[at] } else { none })
  soundings = model_water(model_sensor(layer), inside)
  (is_cline, sign) =
    (layer.name.ends_with("cline"), if layer.name.ends_with("min") { -1 } else { 1 })
  var scores = List<(Int, Int)>(), smoothed = List<Int>()
  for at, Sounding { depth, stages } in soundings {
    if depth < 5 { continue }
    if is_cline and not (2 <= at < soundings.size - 2) { continue }
    shown = model_stages(soundings, at)
      .map(stage => if is_cline { model_slope(soundings, at, stage) } else { sign * stages[stage] })

    scores.push((depth, shown.sorted()[0]))
    smoothed.push(sign * stages[2])
  }

  best = try scores.map(each => each.1).max()
  variation = if is_cline { best } else { best - smoothed.sorted()[0] }
  tied = scores.filter(each => each.1 == best)
  if variation >= model_contrast(model_sensor(layer)) { tied[tied.size / 2].0 } else { none }
}

fn model_base(levels: [Level?]) -> Int? {
  soundings = model_water(:temperature, levels)
  start = try soundings.find_where(each => 10 <= each.depth <= 20)
  reference = if model_stages(soundings, start) == [2] {
    soundings[start].stages[2]
  } else {
    model_water(:temperature, levels.first_items(19))[start].stages[1]
  }

  for at, Sounding { depth, stages } in soundings {
    differs = model_stages(soundings, at).all(stage => (stages[stage] - reference).abs() > 2000)
    if at >= start and differs { return depth }
  }

  none
}

test "each layer is where the model finds it" (levels: Levels, asked: (Shallow, Shallow)?) {
  range = asked.map(((from, extent)) => Range { from, to: from + extent })
  for layer in Layer.all {
    found = locate(:layer(layer, range), profile_at(model_sensor(layer), levels))
    expect found == model_layer(layer, range?.from else 0, range?.to else 12_000, levels)
  }
}

test "the base of the mixed layer is where the model finds it" (levels: Levels) {
  expect locate(:mixed_layer_base, profile_at(:temperature, levels)) == model_base(levels)
}

test "the water has to vary by a sensor's full contrast" {
  (layer, sensor) = each(
    (Layer.temperature_max, Sensor.temperature),
    (Layer.salinity_max, Sensor.salinity),
    (Layer.oxygen_max, Sensor.oxygen),
  )
  height: Level = each(1, 2)
  levels = List.filled_by(40, at => if at < 20 { Level.of(0) } else { Level.of(height) })
  expect (find(layer, profile_at(sensor, levels)) is not none) == (height == 2)
}

// Missing readings make no false layer. These say what's true of the water, whichever way a layer
// is looked for.

test "a gap in the descent doesn't move the thermocline" {
  expect find(:thermocline, profile_with_gaps(2, 600, two_slopes, _ => false)) == 70
  expect find(
    :thermocline,
    profile_with_gaps(2, 600, two_slopes, depth => 301 <= depth <= 360, each(false, true)),
  ) == 70
}

test "a gap in the descent doesn't make a thermocline" {
  last_missing = each(300, 308)
  gentle = profile_with_gaps(
    2,
    600,
    depth => 250_000 - 70 * (depth - 2),
    depth => 301 <= depth <= last_missing,
  )
  expect find(:thermocline, gentle) is none
}

test "a gap in the descent doesn't end the mixed layer above it" {
  (last_missing, base) = each((30, 73), (90, 91))
  mixed = profile_with_gaps(
    2,
    200,
    depth => 250_000 - 1000 * max(depth - 70, 0),
    depth => 31 <= depth <= last_missing,
  )
  expect locate(:mixed_layer_base, mixed) == base
}

// For `length` dbar, the water changes by `slope` in each, and one in `spacing` has a value.
data Stretch { length: Length, slope: Slope, spacing: Spacing }

type Length = Int where 1 <= it <= 25
type Slope = Int where -9 <= it <= 9
type Spacing = Int where 1 <= it <= 30
type Stretches = List<Stretch> where it.size <= 8

// For each decibar, the sum of the slopes down to it, and whether it's missing.
fn column(stretches: [Stretch]) -> List<(Int, Bool)> {
  var decibars = List<(Int, Bool)>(), total = 0
  for stretch in stretches {
    for step in 1..=stretch.length {
      total += stretch.slope
      decibars.push((total, step % stretch.spacing != 0))
    }
  }

  decibars
}

test "gentle water has no thermocline, whatever is missing" (stretches: Stretches, is_empty: Bool) {
  decibars = column(stretches)
  gentle = profile_with_gaps(
    2,
    decibars.size + 1,
    depth => 200_000 + 11 * decibars[depth - 2].0,
    depth => decibars[depth - 2].1,
    has_empty_lines: is_empty,
  )

  expect find(:thermocline, gentle) is none
}

type Top = Int where 2 <= it <= 20

test "nothing beyond a gap shows in the even water above it" (
  top: Top,
  extent: Length,
  missing: Length,
  stretches: Stretches,
) {
  // The water beyond is colder, however it varies.
  edge = max(top, 9) + extent
  (resumes_at, beyond) = (edge + missing + 1, [(0, false)] + column(stretches))
  broken = profile_with_gaps(
    2,
    resumes_at + beyond.size - 1,
    depth => if depth < resumes_at {
      400_000
    } else {
      200_000 + 100 * beyond[depth - resumes_at].0
    },
    depth => depth < top
      or edge < depth < resumes_at
      or (depth > edge and beyond[depth - resumes_at].1),
  )

  expect (locate(:mixed_layer_base, broken) else resumes_at) >= resumes_at
  expect (find(:temperature_min, broken) else resumes_at) >= resumes_at

  // Across a decibar or two, a step is known as closely as any layer is.
  if missing > 2 {
    expect (find(:thermocline, broken) else resumes_at) >= resumes_at
  }
}

test "layers are still found in readings that are few and far between" {
  spacing = each(2..=10)
  expect find(:thermocline, profile_with_gaps(2, 300, sharp_step, depth => depth % spacing != 0))
      is some(step)
    and (step - 50).abs() <= spacing
  expect locate(
    :mixed_layer_base,
    profile_with_gaps(2, 300, sharp_step, depth => depth % spacing != 0),
  ) == (50 / spacing + 1) * spacing
  expect find(
    :oxygen_min,
    profile_with_gaps(2, 300, depth => (depth - 120).abs() * 2000, depth => depth % spacing != 0),
  ) is some(tip) and (tip - 120).abs() <= spacing

  // Or that come a few at a time.
  expect find(:thermocline, profile_with_gaps(2, 600, two_slopes, depth => depth % 10 >= spacing))
      is some(slope)
    and 50 <= slope <= 90
}

test "a step is found across a decibar or two, but not inside a wider gap" {
  (last_missing, found): (Int, Depth?) = each((51, 52), (52, 53), (53, none), (120, none))
  expect find(
    :thermocline,
    profile_with_gaps(2, 300, sharp_step, depth => 51 <= depth <= last_missing),
  ) == found
}

test "a spike beside a gap is no layer" {
  (spike, height) = (each(297..=300), each(-50_000, 50_000))
  at = each(spike, 661 - spike)
  spiked = profile_with_gaps(
    2,
    600,
    depth => two_slopes(depth) + if depth == at { height } else { 0 },
    depth => 301 <= depth <= 360,
  )
  expect find(:thermocline, spiked) == 70 and find(:temperature_min, spiked) == 599
}

test "the practice sea's layers are found with a line only every second or two" {
  var ship = Ship.new(each(1..=3)), cast = Cast.new(plan.example)
  scans_per_line = each(10, 20)
  for scan in 0..10_500 {
    reading = ship.scan(1000)
    if scan % scans_per_line == 0 { cast.add(reading) }
  }

  for (layer, truth, tolerance) in [
    (Layer.thermocline, ship.sea.thermocline, 5.0),
    (Layer.oxygen_min, ship.sea.oxygen_minimum, 15.0),
    (Layer.salinity_min, ship.sea.salinity_minimum, 15.0),
  ] {
    expect find(layer, cast.profile) is some(depth) and (F64(depth) - truth).abs() <= tolerance
  }
}

test "a sharp step is found, however the roll spaces the lines" {
  (seconds, phase) = (each(1, 2), each(0..16))
  var seen = List<Int>()
  for second in 0..200 by seconds {
    depth = (F64(second) + 2.0 * (F64(second + phase) * 0.8).sin()).to_int_clamped(0, 300)
    if seen.all(earlier => earlier < depth) { seen.push(depth) }
  }

  expect find(:thermocline, profile_with_gaps(2, 190, sharp_step, depth => not seen.has(depth)))
      is some(step)
    and (step - 50).abs() <= 6
}

// A request with a range looks at just the water inside it.

test "a range picks out the second of two minima" {
  two = profile_of(2, 200, depth => min((depth - 30).abs() * 10, 100 + (depth - 150).abs() * 20))
  expect find(:salinity_min, two) == 30
  expect locate(:layer(:salinity_min, Range { from: 100, to: 900 }), two) == 150
  expect locate(:layer(:salinity_min, Range { from: 300, to: 900 }), two) is none
}

test "a step just above a range isn't found inside it" {
  stepped = profile_with_gaps(
    2,
    300,
    depth => sharp_step(depth) - 500 * (depth - 130).clamp(0, 40),
    _ => false,
  )
  expect find(:thermocline, stepped) == 51
  expect find_between(:thermocline, 53, 300, stepped) == 150
  expect find_between(:thermocline, 53, 120, stepped) is none
}

test "an extreme just above a range isn't found inside it" {
  dipped = profile_with_gaps(
    2,
    300,
    depth => 10_000 * if depth < 100 { 20 } else { min(170 + 2 * (depth - 200).abs(), 200) },
    _ => false,
  )

  expect find_between(:oxygen_min, 100, 300, dipped) == 200
}

test "water outside a range has no say in its answer" (
  levels: Levels,
  others: Levels,
  from: Shallow,
  extent: Shallow,
) {
  to = from + extent
  altered = List.filled_by(max(levels.size, others.size), at => {
    source = if from <= at + 2 <= to { levels } else { others }
    if at < source.size { source[at] } else { none }
  })

  for layer in Layer.all {
    sensor = model_sensor(layer)
    expect find_between(layer, from, to, profile_at(sensor, altered))
      == find_between(layer, from, to, profile_at(sensor, levels))
  }
}

test "a range with five readings or fewer shows no layer" (levels: Levels, from: Shallow) {
  for layer in Layer.all {
    expect find_between(layer, from, from + 4, profile_at(model_sensor(layer), levels)) is none
  }
}

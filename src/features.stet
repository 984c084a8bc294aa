// The things that a scientist can ask to have sampled, and how each is found in a profile.
import ./profile { Depth, Point, Profile }
import ./reading { Sensor }
import ./water { Water, is_near_gap, median, reach }

// `oxygen_min` is written `oxygen-min` in a plan.
pub table Layer   | shape: Shape {
  oxygen_min      | :minimum(:oxygen)
  oxygen_max      | :maximum(:oxygen)
  salinity_min    | :minimum(:salinity)
  salinity_max    | :maximum(:salinity)
  temperature_min | :minimum(:temperature)
  temperature_max | :maximum(:temperature)
  thermocline     | :steepest(:temperature)
  halocline       | :steepest(:salinity)
  oxycline        | :steepest(:oxygen)
}

pub type Shape = minimum(Sensor) | maximum(Sensor) | steepest(Sensor)

// Where to look for a layer, including both ends.
pub data Range { from: Depth, to: Depth } where from < to

pub type Feature = layer(Layer, Range?) | mixed_layer_base | surface | bottom | fixed(Depth)

// Any shallower, and a roll could lift the frame out of the water. No layer is looked for above it.
const surface_depth: Depth = 5

// The deepest reading was at the bottom of a roll, and the seabed may be close below it.
const bottom_clearance = 2

// The mixed layer ends where the temperature is 0.2 °C from what it is at 10 dbar (de Boyer
// Montégut and others, 2004).
const mixed_layer_reference: Depth = 10
const mixed_layer_step = 2000

// With no temperature from there to here, the profile has missed the mixed layer.
const deepest_reference: Depth = 20

// A gradient is a layer if it would change the water by the sensor's contrast in this many dbar.
const cline_thickness = 10

// Returns none if the profile doesn't show the feature, or doesn't reach it yet.
pub fn locate(feature: Feature, profile: Profile) -> Depth? {
  // No stop is deeper than the frame has safely been.
  claim if result is some(depth) { profile.depth() is some(deepest) and depth <= deepest }

  // A layer is at 5 dbar or below, and within the range that was asked for.
  claim if result is some(depth) and feature is :layer(_, range) {
    depth >= 5 and if range is some(asked) { asked.from <= depth <= asked.to }
  }

  // The rest are found as soon as the frame has reached them.
  claim if profile.depth() is some(deepest) {
    match feature {
      :fixed(depth) => if depth <= deepest { result == depth } else { result is none }
      :surface => if deepest >= 5 { result == 5 } else { result is none }
      :bottom => if deepest >= 7 { result == deepest - 2 } else { result is none }
      :layer(_, _) | :mixed_layer_base => true
    }
  }

  deepest = try profile.depth()
  match feature {
    :layer(layer, range) =>
      locate_shape(layer.shape, within(range, profile.series(layer.shape.sensor())))
    :mixed_layer_base => mixed_layer_base(Water.new(profile.series(:temperature)))
    :surface => if surface_depth <= deepest { surface_depth } else { none }
    :bottom => if deepest - bottom_clearance >= surface_depth {
      deepest - bottom_clearance
    } else {
      none
    }
    :fixed(depth) => if depth <= deepest { depth } else { none }
  }
}

// Two profiles that have the same water in a range have its layer at the same depth.
pub proof fn outside_has_no_say(layer: Layer, range: Range, one: Profile, other: Profile) {
  claim if one.series(layer.shape.sensor()).filter(point => range.from <= point.depth <= range.to)
        == other.series(layer.shape.sensor()).filter(point => range.from <= point.depth <= range.to)
      and one.depth() is not none
      and other.depth() is not none {
    locate(:layer(layer, range), one) == locate(:layer(layer, range), other)
  }
}

fn Shape.sensor(self) -> Sensor {
  match self {
    :minimum(sensor) | :maximum(sensor) | :steepest(sensor) => sensor
  }
}

// This comes before any smoothing, which would bring in the water outside.
fn within(range: Range?, take points: List<Point>) -> List<Point> {
  asked = range else return points
  points.filter(point => asked.from <= point.depth <= asked.to)
}

fn locate_shape(shape: Shape, take points: List<Point>) -> Depth? {
  claim if result is some(depth) {
    depth >= surface_depth and any point in points { point.depth == depth }
  }

  water = Water.new(points)
  margin = if shape is :steepest(_) { reach } else { 0 }
  var scores = List<Point>(), lowest = Int.max_value()
  for at in margin..water.means.size - margin {
    invariant every scored in scores {
      scored.depth >= surface_depth and any point in water.measured { point.depth == scored.depth }
    }

    depth = water.means[at].depth
    if depth < surface_depth { continue }
    smoothed = score(shape, water.means, at)
    value = water.weakest_showing(at, smoothed, stage => score_allowing_for_gaps(shape, stage, at))
    scores.push(Point { depth, value })
    lowest = min(lowest, smoothed)
  }

  best = try scores.map(point => point.value).max()
  baseline = if shape is :steepest(_) { 0 } else { lowest }
  if best - baseline < shape.sensor().contrast.units { return none }

  // In a flat core, such as water with no oxygen left, the middle is the surest place to sample.
  tied = scores.filter(point => point.value == best)
  tied[tied.size / 2].depth
}

fn mixed_layer_base(temperatures: Water) -> Depth? {
  claim if result is some(depth) {
    any point in temperatures.measured { point.depth == depth }
  }

  Water { measured, means, .. } = temperatures
  start = try measured.find_where(point => point.depth >= mixed_layer_reference)
  if measured[start].depth > deepest_reference { return none }

  reference = if temperatures.is_near_missing_decibar(start) {
    median(measured.filter(point => point.depth <= deepest_reference), start)
  } else {
    means[start].value
  }

  for at in start..measured.size {
    smoothed = (means[at].value - reference).abs()
    change =
      temperatures.weakest_showing(at, smoothed, stage => (stage[at].value - reference).abs())
    if change > mixed_layer_step { return measured[at].depth }
  }

  none
}

// The layer is where this is highest.
fn score(shape: Shape, points: [Point], at: Int) -> Int {
  match shape {
    :minimum(_) => -points[at].value
    :maximum(_) => points[at].value
    :steepest(_) => steepness(points[at - reach], points[at + reach])
  }
}

// A change across a gap may be anywhere in it, and a median can bring it to this side. So near one,
// a gradient is only as steep as its gentlest step.
fn score_allowing_for_gaps(shape: Shape, points: [Point], at: Int) -> Int {
  if shape is not :steepest(_) or not is_near_gap(points, at) { return score(shape, points, at) }

  var gentlest = Int.max_value()
  for upper in at - reach..at + reach {
    gentlest = min(gentlest, steepness(points[upper], points[upper + 1]))
  }

  gentlest
}

// How much the value would change in `cline_thickness`, at this gradient.
fn steepness(upper: Point, lower: Point) -> Int {
  (lower.value - upper.value).abs() * cline_thickness / (lower.depth - upper.depth)
}

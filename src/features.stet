// The things that a scientist can ask to have sampled, and how each is found in a profile.
import ./profile { Depth, Point, Profile }
import ./reading { Sensor }

// `oxygen_min` is written `oxygen-min` in a plan.
pub table Layer   | shape: Shape {
  oxygen_min      | :minimum(:oxygen)
  oxygen_max      | :maximum(:oxygen)
  salinity_min    | :minimum(:salinity)
  salinity_max    | :maximum(:salinity)
  temperature_min | :minimum(:temperature)
  temperature_max | :maximum(:temperature)
  thermocline     | :steepest(:temperature)
  halocline       | :steepest(:salinity)
  oxycline        | :steepest(:oxygen)
}

pub type Shape = minimum(Sensor) | maximum(Sensor) | steepest(Sensor)

// Where to look for a layer, including both ends.
pub data Range { from: Depth, to: Depth } where from < to

pub type Feature = layer(Layer, Range?) | mixed_layer_base | surface | bottom | fixed(Depth)

// Any shallower, and a roll could lift the frame out of the water. No layer is looked for above it.
const surface_depth: Depth = 5

// The deepest reading was at the bottom of a roll, and the seabed may be close below it.
const bottom_clearance = 2

// The mixed layer ends where the temperature is 0.2 °C from what it is at 10 dbar (de Boyer
// Montégut and others, 2004).
const mixed_layer_reference: Depth = 10
const mixed_layer_step = 2000

// With no temperature from there to here, the profile has missed the mixed layer.
const deepest_reference: Depth = 20

// Smoothing and gradients use this many points on each side.
const reach = 2

// A gradient is a layer if it would change the water by the sensor's contrast in this many dbar.
const cline_thickness = 10

// The roll can make a step between readings three times as wide as the mean of the five beside
// it.
const max_unevenness = 3
const usual_steps = 5

// Returns none if the profile doesn't show the feature, or doesn't reach it yet.
pub fn locate(feature: Feature, profile: Profile) -> Depth? {
  // No stop is deeper than the frame has safely been.
  claim if result is some(depth) { profile.depth() is some(deepest) and depth <= deepest }

  // A layer is at 5 dbar or below, and within the range that was asked for.
  claim if result is some(depth) and feature is :layer(_, range) {
    depth >= 5 and if range is some(asked) { asked.from <= depth <= asked.to }
  }

  // The rest are found as soon as the frame has reached them.
  claim if profile.depth() is some(deepest) {
    match feature {
      :fixed(depth) => if depth <= deepest { result == depth } else { result is none }
      :surface => if deepest >= 5 { result == 5 } else { result is none }
      :bottom => if deepest >= 7 { result == deepest - 2 } else { result is none }
      :layer(_, _) | :mixed_layer_base => true
    }
  }

  deepest = try profile.depth()
  match feature {
    :layer(layer, range) =>
      locate_shape(layer.shape, within(range, profile.series(layer.shape.sensor())))
    :mixed_layer_base => mixed_layer_base(Water.new(profile.series(:temperature)))
    :surface => if surface_depth <= deepest { surface_depth } else { none }
    :bottom => if deepest - bottom_clearance >= surface_depth {
      deepest - bottom_clearance
    } else {
      none
    }
    :fixed(depth) => if depth <= deepest { depth } else { none }
  }
}

// Two profiles that have the same water in a range have its layer at the same depth.
pub proof fn outside_has_no_say(layer: Layer, range: Range, one: Profile, other: Profile) {
  claim if one.series(layer.shape.sensor()).filter(point => range.from <= point.depth <= range.to)
        == other.series(layer.shape.sensor()).filter(point => range.from <= point.depth <= range.to)
      and one.depth() is not none
      and other.depth() is not none {
    locate(:layer(layer, range), one) == locate(:layer(layer, range), other)
  }
}

fn Shape.sensor(self) -> Sensor {
  match self {
    :minimum(sensor) | :maximum(sensor) | :steepest(sensor) => sensor
  }
}

// This comes before any smoothing, which would bring in the water outside.
fn within(range: Range?, take points: List<Point>) -> List<Point> {
  asked = range else return points
  points.filter(point => asked.from <= point.depth <= asked.to)
}

fn locate_shape(shape: Shape, take points: List<Point>) -> Depth? {
  claim if result is some(depth) {
    depth >= surface_depth and any point in points { point.depth == depth }
  }

  water = Water.new(points)
  margin = if shape is :steepest(_) { reach } else { 0 }
  var scores = List<Point>(), lowest = Int.max_value()
  for at in margin..water.means.size - margin {
    invariant every scored in scores {
      scored.depth >= surface_depth and any point in water.measured { point.depth == scored.depth }
    }

    depth = water.means[at].depth
    if depth < surface_depth { continue }
    scores.push(Point { depth, value: water.sure_score(shape, at) })
    lowest = min(lowest, score(shape, water.means, at))
  }

  best = try scores.map(point => point.value).max()
  baseline = if shape is :steepest(_) { 0 } else { lowest }
  if best - baseline < shape.sensor().contrast.units { return none }

  // In a flat core, such as water with no oxygen left, the middle is the surest place to sample.
  tied = scores.filter(point => point.value == best)
  tied[tied.size / 2].depth
}

fn mixed_layer_base(temperatures: Water) -> Depth? {
  claim if result is some(depth) {
    any point in temperatures.measured { point.depth == depth }
  }

  Water { measured, medians, means } = temperatures
  start = try measured.find_where(point => point.depth >= mixed_layer_reference)
  if measured[start].depth > deepest_reference { return none }

  reference = if is_patchy(measured, start) {
    median(measured.filter(point => point.depth <= deepest_reference), start)
  } else {
    means[start].value
  }

  for at in start..measured.size {
    var change = (means[at].value - reference).abs()
    if is_patchy(measured, at) {
      for point in [medians[at], measured[at]] {
        change = min(change, (point.value - reference).abs())
      }
    }

    if change > mixed_layer_step { return measured[at].depth }
  }

  none
}

// One sensor's values at each stage of smoothing. The median removes a spike, such as a jellyfish
// in the pump, and then the mean evens out noise.
type Water { measured: List<Point>, medians: List<Point>, means: List<Point> }
  claim @medians.size == @measured.size and @means.size == @measured.size
  claim every i, point in @means { point.depth == @measured[i].depth }

fn Water.new(take measured: List<Point>) -> Water {
  claim result.measured == measured

  medians =
    List.filled_by(measured.size, at => Point { ..measured[at], value: median(measured, at) })
  means = List.filled_by(medians.size, at => {
    window = around(medians, at)
    Point { ..medians[at], value: window.sum(point => point.value) / window.size }
  })

  Water { measured, medians, means }
}

fn median(points: [Point], at: Int) -> Int {
  values = around(points, at).map(point => point.value).sorted()
  values[values.size / 2]
}

// The window keeps its size at each end, so that a spike there is removed too.
fn around(points: [Point], at: Int) -> [Point] {
  size = min(2 * reach + 1, points.size)
  start = (at - reach).clamp(0, points.size - size)
  points[start..start + size]
}

// A decibar is missing within reach of the median, the mean and the gradient together. Smoothing
// may then have brought values from far away.
fn is_patchy(points: [Point], at: Int) -> Bool {
  (first, last) = (max(at - 3 * reach, 0), min(at + 3 * reach, points.size - 1))
  points[last].depth - points[first].depth > last - first
}

// Where the water is patchy, a depth scores no more than the values that were measured there.
fn Water.sure_score(self, shape: Shape, at: Int) -> Int {
  smoothed = score(shape, @means, at)
  if not is_patchy(@measured, at) { return smoothed }
  min(smoothed, min(own_score(shape, @medians, at), own_score(shape, @measured, at)))
}

// The layer is where this is highest.
fn score(shape: Shape, points: [Point], at: Int) -> Int {
  match shape {
    :minimum(_) => -points[at].value
    :maximum(_) => points[at].value
    :steepest(_) => steepness(points[at - reach], points[at + reach])
  }
}

// A change across a gap may be anywhere in it, and a median can bring it to this side. So near one,
// a gradient is only as steep as its gentlest step.
fn own_score(shape: Shape, points: [Point], at: Int) -> Int {
  if shape is not :steepest(_) or not is_near_gap(points, at) { return score(shape, points, at) }

  var gentlest = Int.max_value()
  for upper in at - reach..at + reach {
    gentlest = min(gentlest, steepness(points[upper], points[upper + 1]))
  }

  gentlest
}

// A gap is a step between readings that's far wider than is usual just above it, or just below.
fn is_near_gap(points: [Point], at: Int) -> Bool {
  for upper in max(at - 2 * reach, 0)..min(at + 2 * reach, points.size - 1) {
    width = points[upper + 1].depth - points[upper].depth
    if width <= max_unevenness { continue }  // No step is under 1 dbar.

    above = points[..upper + 1].last_items(usual_steps + 1)
    below = points[upper + 1..].first_items(usual_steps + 1)
    if is_far_wider(width, above) or is_far_wider(width, below) { return true }
  }

  false
}

fn is_far_wider(width: Int, than: [Point]) -> Bool {
  steps = than.size - 1
  width * steps > max_unevenness * (than[steps].depth - than[0].depth)
}

// How much the value would change in `cline_thickness`, at this gradient.
fn steepness(upper: Point, lower: Point) -> Int {
  (lower.value - upper.value).abs() * cline_thickness / (lower.depth - upper.depth)
}

// The things that a scientist can ask to have sampled, and how each is found in a profile.
import ./profile { Depth, Point, Profile }
import ./reading { Sensor }

// `oxygen_min` is written `oxygen-min` in a plan.
pub table Layer   | shape: Shape {
  oxygen_min      | :minimum(:oxygen)
  oxygen_max      | :maximum(:oxygen)
  salinity_min    | :minimum(:salinity)
  salinity_max    | :maximum(:salinity)
  temperature_min | :minimum(:temperature)
  temperature_max | :maximum(:temperature)
  thermocline     | :steepest(:temperature)
  halocline       | :steepest(:salinity)
  oxycline        | :steepest(:oxygen)
}

pub type Shape = minimum(Sensor) | maximum(Sensor) | steepest(Sensor)

// Where to look for a layer, including both ends.
pub data Range { from: Depth, to: Depth } where from < to

pub type Feature = layer(Layer, Range?) | mixed_layer_base | surface | bottom | fixed(Depth)

// Any shallower, and a roll could lift the frame out of the water. No layer is looked for above it.
const surface_depth: Depth = 5

// The deepest reading was at the bottom of a roll, and the seabed may be close below it.
const bottom_clearance = 2

// The mixed layer ends where the temperature is 0.2 °C from what it is at 10 dbar (de Boyer
// Montégut and others, 2004).
const mixed_layer_reference: Depth = 10
const mixed_layer_step = 2000

// Smoothing and gradients use this many points on each side.
const reach = 2

// A gradient is a layer if it would change the water by the sensor's contrast in this many dbar.
const cline_thickness = 10

// Returns none if the profile doesn't show the feature, or doesn't reach it yet.
pub fn locate(feature: Feature, profile: Profile) -> Depth? {
  // No stop is deeper than the frame has safely been.
  claim if result is some(depth) { profile.depth() is some(deepest) and depth <= deepest }

  // A layer is at 5 dbar or below, and within the range that was asked for.
  claim if result is some(depth) and feature is :layer(_, range) {
    depth >= 5 and if range is some(asked) { asked.from <= depth <= asked.to }
  }

  // The rest are found as soon as the frame has reached them.
  claim if profile.depth() is some(deepest) {
    match feature {
      :fixed(depth) => if depth <= deepest { result == depth } else { result is none }
      :surface => if deepest >= 5 { result == 5 } else { result is none }
      :bottom => if deepest >= 7 { result == deepest - 2 } else { result is none }
      :layer(_, _) | :mixed_layer_base => true
    }
  }

  deepest = try profile.depth()
  match feature {
    :layer(layer, range) => locate_shape(layer.shape, range, profile)
    :mixed_layer_base => mixed_layer_base(smoothed(profile.series(:temperature)))
    :surface => if surface_depth <= deepest { surface_depth } else { none }
    :bottom => if deepest - bottom_clearance >= surface_depth {
      deepest - bottom_clearance
    } else {
      none
    }
    :fixed(depth) => if depth <= deepest { depth } else { none }
  }
}

fn locate_shape(shape: Shape, range: Range?, profile: Profile) -> Depth? {
  claim if result is some(depth) {
    is_searched(depth, range) and profile.depth() is some(deepest) and depth <= deepest
  }

  sensor = match shape {
    :minimum(sensor) | :maximum(sensor) | :steepest(sensor) => sensor
  }

  points = smoothed(profile.series(sensor))
  scored = match shape {
    :minimum(_) => points.map(point => Point { ..point, value: -point.value })
    :maximum(_) => points
    :steepest(_) => steepness(points)
  }

  scores = scored.filter(point => is_searched(point.depth, range))
  best = try scores.map(point => point.value).max()
  baseline = if shape is :steepest(_) { 0 } else { try scores.map(point => point.value).min() }
  if best - baseline < sensor.contrast.units { return none }

  // In a flat core, such as water with no oxygen left, the middle is the surest place to sample.
  tied = scores.filter(point => point.value == best)
  tied[tied.size / 2].depth
}

fn is_searched(depth: Depth, range: Range?) -> Bool {
  depth >= surface_depth
    and (if range is some(asked) { asked.from <= depth <= asked.to } else { true })
}

fn mixed_layer_base(temperatures: [Point]) -> Depth? {
  claim if result is some(depth) {
    any point in temperatures { point.depth == depth }
  }

  start = try temperatures.find_where(point => point.depth >= mixed_layer_reference)
  reference = temperatures[start]

  // A profile that begins far below the reference has missed the mixed layer.
  if reference.depth > 2 * mixed_layer_reference { return none }
  temperatures[start..].first_where(
    point => (point.value - reference.value).abs() > mixed_layer_step
  )?.depth
}

// The median removes a spike, such as a jellyfish in the pump, and then the mean evens out noise.
fn smoothed(points: [Point]) -> List<Point> {
  claim result.size == points.size and every i, point in result { point.depth == points[i].depth }

  medians = List.filled_by(points.size, at => {
    values = around(points, at).map(point => point.value).sorted()
    Point { ..points[at], value: values[values.size / 2] }
  })

  List.filled_by(medians.size, at => {
    window = around(medians, at)
    Point { ..medians[at], value: window.sum(point => point.value) / window.size }
  })
}

// The window keeps its size at each end, so that a spike there is removed too.
fn around(points: [Point], at: Int) -> [Point] {
  size = min(2 * reach + 1, points.size)
  start = (at - reach).clamp(0, points.size - size)
  points[start..start + size]
}

// How much the value would change in `cline_thickness`, at each point's gradient.
fn steepness(points: [Point]) -> List<Point> {
  claim every step in result {
    any point in points { point.depth == step.depth }
  }

  var steps = List<Point>()
  for at in reach..points.size - reach {
    (upper, lower) = (points[at - reach], points[at + reach])
    value = (lower.value - upper.value).abs() * cline_thickness / (lower.depth - upper.depth)
    steps.push(Point { depth: points[at].depth, value })
  }

  steps
}

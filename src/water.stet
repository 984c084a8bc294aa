// One sensor's values down a profile: how they're smoothed, and where missing readings put that in
// doubt. There are two degrees of that:
// - Near any missing decibar, smoothing may have brought values from far away.
// - Near a gap, which is a step far wider than those beside it, even a median can mislead.
import ./profile { Point }

// Smoothing and gradients use this many points on each side.
pub const reach = 2

// The roll can make a step between readings three times as wide as the mean of the five beside
// it.
const max_unevenness = 3
const usual_steps = 5

// The values at each stage of smoothing. The median removes a spike, such as a jellyfish in the
// pump, and then the mean evens out noise.
pub type Water {
  pub readonly measured: List<Point>,
  medians: List<Point>,
  pub readonly means: List<Point>,
}
  claim @medians.size == @measured.size and @means.size == @measured.size
  claim every i, point in @means { point.depth == @measured[i].depth }

pub fn Water.new(take measured: List<Point>) -> Water {
  claim result.measured == measured

  medians =
    List.filled_by(measured.size, at => Point { ..measured[at], value: median(measured, at) })
  means = List.filled_by(medians.size, at => {
    window = around(medians, at)
    Point { ..medians[at], value: window.sum(point => point.value) / window.size }
  })

  Water { measured, medians, means }
}

pub fn median(points: [Point], at: Int) -> Int {
  values = around(points, at).map(point => point.value).sorted()
  values[values.size / 2]
}

// The window keeps its size at each end, so that a spike there is removed too.
fn around(points: [Point], at: Int) -> [Point] {
  size = min(2 * reach + 1, points.size)
  start = (at - reach).clamp(0, points.size - size)
  points[start..start + size]
}

// That's within reach of the median, the mean and a gradient together.
pub fn Water.is_near_missing_decibar(self, at: Int) -> Bool {
  (first, last) = (max(at - 3 * reach, 0), min(at + 3 * reach, @measured.size - 1))
  @measured[last].depth - @measured[first].depth > last - first
}

// How strongly a feature shows at this point. That's as it does in the means, but near a missing
// decibar it's the weakest of the three stages, so `in_stage` is asked about the other two.
pub fn Water.weakest_showing(self, at: Int, in_means: Int, in_stage: fn([Point]) -> Int) -> Int {
  if not @is_near_missing_decibar(at) { return in_means }
  min(in_means, min(in_stage(@medians), in_stage(@measured)))
}

// That's within reach of the median and a gradient together.
pub fn is_near_gap(points: [Point], at: Int) -> Bool {
  for upper in max(at - 2 * reach, 0)..min(at + 2 * reach, points.size - 1) {
    width = points[upper + 1].depth - points[upper].depth
    if width <= max_unevenness { continue }  // No step is under 1 dbar.

    above = points[..upper + 1].last_items(usual_steps + 1)
    below = points[upper + 1..].first_items(usual_steps + 1)
    if is_far_wider(width, above) or is_far_wider(width, below) { return true }
  }

  false
}

fn is_far_wider(width: Int, than: [Point]) -> Bool {
  steps = than.size - 1
  width * steps > max_unevenness * (than[steps].depth - than[0].depth)
}

import ./reading { Pressure, Seconds, Value }

// Gives the cast a reading each second, with these pressures and temperatures.
fn cast_after(readings: [(Pressure, Value)]) -> Cast {
  var cast = Cast.new()
  for second, (pressure, temperature) in readings {
    cast.add(Reading { time: Seconds.units(second * 1000), pressure, temperature })
  }

  cast
}

fn temperatures(cast: Cast) -> List<(Int, Int)> {
  cast.profile.series(:temperature).map(point => (point.depth, point.value / 10_000))
}

test "readings are averaged in each decibar, and those from the air are left out" {
  cast = cast_after([(0, 40), (0.5, 40), (1.5, 20), (2.499, 18), (2.5, 17), (5, 16)])
  expect temperatures(cast) == [(2, 19), (3, 17), (5, 16)]
  expect cast.profile.series(:oxygen).is_empty() and cast.profile.depth() == 5
}

test "readings are set aside from when the roll lifts the frame until it's back in new water" {
  cast = cast_after([(9, 20), (10, 20), (11, 19), (10, 30), (10.6, 30), (11, 30), (12, 18)])
  expect temperatures(cast) == [(10, 20), (11, 19), (12, 18)]
  expect cast.profile.kept == 3 and cast.profile.set_aside == 3
}

test "a spike in the pressure doesn't hide the rest of the descent" {
  cast = cast_after([(9, 20), (10, 20), (5000, 30), (12, 30), (13, 18)])
  expect temperatures(cast) == [(10, 20), (13, 18)]
}

test "a frame that's rising after a jump isn't in new water" {
  cast = cast_after([(9, 20), (10, 20), (50, 30), (49, 30), (51, 18)])
  expect temperatures(cast) == [(10, 20), (51, 18)]
}

import ./cast { Cast }
import ./plan
import ./reading { Dbar, Quantity, Reading }
import ./ship { Ship }

// Every sensor reads `hundredths(depth)`, at each decibar from `first` to `last`.
fn profile_of(first: Int, last: Int, hundredths: fn(Int) -> Int) -> Profile {
  var built = Profile.new()
  for depth in first..=last {
    value = Quantity.units(hundredths(depth) * 100)
    built.add(
      Reading {
        time: 0,
        pressure: Dbar.units(depth * 1000),
        temperature: value,
        salinity: value,
        oxygen: value,
      },
      0,
    )
  }

  built
}

fn find(layer: Layer, within: Profile) -> Depth? { locate(:layer(layer, none), within) }

test "an extreme is found at the tip of a V" {
  expect find(
    each(:oxygen_min, :salinity_min, :temperature_min),
    profile_of(2, 200, depth => (depth - 120).abs() * 10),
  ) == 120
  expect find(
    each(:oxygen_max, :salinity_max, :temperature_max),
    profile_of(2, 200, depth => 4000 - (depth - 70).abs() * 10),
  ) == 70
}

test "a flat core is sampled in its middle" {
  expect find(:oxygen_min, profile_of(2, 200, depth => if 60 <= depth <= 140 { 0 } else { 2000 }))
    == 100
}

test "a spike isn't a minimum, even at the end of the profile" {
  spike = each(40, 199)
  spiked = profile_of(2, 200, depth => if spike <= depth <= spike + 1 {
    0
  } else {
    1000 + (depth - 120).abs() * 10
  })

  expect find(:oxygen_min, spiked) == 120
}

test "a range picks out the second of two minima" {
  two = profile_of(2, 200, depth => min((depth - 30).abs() * 10, 100 + (depth - 150).abs() * 20))
  expect find(:salinity_min, two) == 30
  expect locate(:layer(:salinity_min, Range { from: 100, to: 900 }), two) == 150
  expect locate(:layer(:salinity_min, Range { from: 300, to: 900 }), two) is none
}

test "a cline is found at a step, whichever way it goes" {
  sign = each(1, -1)
  stepped = profile_of(2, 200, depth => 2000 + sign * (depth - 80).clamp(-1, 1) * 500)
  expect find(each(:thermocline, :halocline, :oxycline), stepped) == 80
}

test "water that's mixed all the way down has no layers" {
  mixed = profile_of(2, 200, depth => 1000 + depth % 2)
  expect find(each(Layer.all), mixed) is none and locate(:mixed_layer_base, mixed) is none
}

test "the mixed layer ends 0.2 °C from the temperature at 10 dbar" {
  expect locate(:mixed_layer_base, profile_of(2, 200, depth => 2000 - max(depth - 50, 0) * 2)) == 61
  expect locate(:mixed_layer_base, profile_of(100, 200, depth => 2000 - depth * 2)) is none
}

test "the surface, the bottom and fixed depths are found once the frame has reached them" {
  even = profile_of(2, 200, _ => 1000)
  expect [Feature.surface, :bottom, :fixed(200), :fixed(201)].map(feature => locate(feature, even))
    == [5, 198, 200, none]
  expect locate(each(Feature.surface, :bottom), profile_of(2, 4, _ => 1000)) is none
}

test "the practice sea's layers are found through roll and noise" {
  var ship = Ship.new(each(1..=3)), cast = Cast.new(plan.example)
  for _ in 0..10_500 { cast.add(ship.scan(1000)) }

  for (layer, truth, tolerance) in [
    (Layer.thermocline, ship.sea.thermocline, 2.0),
    (Layer.oxygen_min, ship.sea.oxygen_minimum, 10.0),
    (Layer.salinity_min, ship.sea.salinity_minimum, 10.0),
  ] {
    expect find(layer, cast.profile) is some(depth) and (F64(depth) - truth).abs() <= tolerance
  }
}

test "any feature can be looked for in any profile" (feature: Feature, readings: List<Reading>) {
  var built = Profile.new()
  for reading in readings.sorted_by(reading => reading.pressure) { built.add(reading, 0) }
  _ = locate(feature, built)
}

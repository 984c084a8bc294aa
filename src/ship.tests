import ./cast { Cast }
import ./plan

test "the roll sets some readings aside, and the profile still has every decibar" {
  var ship = Ship.new(1), cast = Cast.new(plan.example)
  for _ in 0..3000 { cast.add(ship.scan(200)) }

  expect cast.profile.set_aside > 200
  expect cast.profile.depth() is some(200..=202) and cast.profile.bins.size >= 199
}

test "the winch never goes below the cast's depth" {
  var ship = Ship.new(1)
  for _ in 0..12_000 { expect ship.scan(12_000).pressure < 1003 }
}

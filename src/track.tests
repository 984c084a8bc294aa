import ./reading { Pressure }

const band = Band { shallow: 98, deep: 102 }

fn track_of(fixes: [(Time, Pressure)]) -> Track {
  var track = Track.new(3)
  for (time, pressure) in fixes { track.add(Reading { time, pressure }) }
  track
}

fn left_after(fixes: [(Time, Pressure)]) -> Seconds? { track_of(fixes).time_left(band, 3) }

test "the countdown starts at the first reading in the band, whose edges count" {
  expect left_after([]) is none and left_after([(0, 102.001)]) is none
  expect left_after([(0, 103), (1, 102)]) == 3
  expect left_after([(0, 103), (1, 102), (2, 98), (3.999, 100)]) == 0.001
  expect left_after([(0, 103), (1, 102), (2, 98), (4, 100)]) == 0
}

test "one reading outside the band resets the countdown" {
  expect left_after([(0, 100), (2, 100), (4, 100), (4.1, 99), (4.2, 97.999), (4.3, 99)]) == 3
}

test "a gap, or a clock that stops or goes back, resets the countdown" {
  expect left_after([(10, 100), (12, 100), (each(14.001, 9000, 12, 5), 100)]) == 3
}

test "a glitch isn't trusted, and the readings after it soon are" {
  expect track_of([(0, 100), (1, 101)]).trusted()?.pressure == 101
  expect track_of([(0, 100), (1, 101), (1.1, 5000), (1.2, 5000)]).trusted() is none
  expect track_of([(1, 101), (1.1, 5000), (1.2, 101), (2.2, 102)]).trusted()?.pressure == 102
}

test "the speed is an average over one roll" {
  var track = Track.new(3)
  for second in 0..100 {
    roll = if second % 8 < 4 { 0 } else { 2 }
    track.add(Reading {
      time: Seconds.units(second * 1000),
      pressure: Dbar.units((500 - second + roll) * 1000),
    })

    if second >= 8 { expect track.speed() == -1.0 }
  }

  expect track.recent.size <= 17
}

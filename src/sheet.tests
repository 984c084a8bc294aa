import ./allocation { Demand }
import ./plan { Request }
import ./reading { Dbar, Quantity, Seconds }
import ./schedule { Outcome }

test "every bottle has a row, with what was measured and not what was planned" {
  var ascent = Schedule.new(
    [Demand { request: Request { feature: :layer(:oxygen_min, none), wanted: 5 }, depth: 400 }],
    6,
  )
  ascent.record(:settled(Reading {
    time: 90.5,
    pressure: 401.2,
    temperature: 8,
    salinity: 34.5,
    oxygen: 15,
  }))

  ascent.record(:unsettled(Reading { time: 99, pressure: 390, salinity: 34.6 }))
  ascent.record(:unsettled(none))
  ascent.record(:skipped)

  expect write(ascent).lines() == [
    "bottle,request,target,status,time,pressure,temperature,salinity,oxygen,misfired,replaces",
    "1,oxygen-min,400,settled,90.500,401.200,8.0000,34.5000,15.0000,,",
    "2,oxygen-min,400,unsettled,99.000,390.000,,34.6000,,,",
    "3,oxygen-min,400,unsettled,,,,,,,",
    "4,oxygen-min,400,skipped,,,,,,,",
    "5,oxygen-min,400,pending,,,,,,,",
    "6,,,spare,,,,,,,",
  ]
}

test "rows stay in the bottles' order, and a misfire keeps its status" {
  var ascent = Schedule.new([Demand { request: Request { feature: :surface }, depth: 5 }], 2)
  ascent.add(:extra(60), 100)
  ascent.record(:unsettled(none))
  ascent.mark_misfire(2)
  expect write(ascent).lines()[1..]
    == ["1,surface,5,pending,,,,,,,", "2,extra,60,unsettled,,,,,,yes,"]
}

// The row of a plan's only bottle.
fn row_for(outcome: Outcome) -> Text {
  var ascent = Schedule.new([Demand { request: Request { feature: :surface }, depth: 5 }], 1)
  ascent.record(outcome)
  Text(write(ascent).lines()[1])
}

test "polar water and a frame on deck keep their minus signs" {
  sample = Reading { time: 243, pressure: -0.25, temperature: -0.5, salinity: 34, oxygen: 300 }
  expect row_for(:unsettled(sample))
    == "1,surface,5,unsettled,243.000,-0.250,-0.5000,34.0000,300.0000,,"
}

test "any sample can be read back from its row exactly" (sample: Reading) {
  row = row_for(each(Outcome.settled(sample), :unsettled(sample)))
  [_, _, _, _, time, pressure, temperature, salinity, oxygen, "", ""] =
    row.split(',').list() else panic("a row has eleven cells")
  expect Seconds.read(time) == sample.time and Dbar.read(pressure) == sample.pressure
  expect Quantity.read(temperature) == sample.temperature
  expect Quantity.read(salinity) == sample.salinity and Quantity.read(oxygen) == sample.oxygen
}

import ./allocation { Demand }
import ./plan { Request }

test "every bottle has a row, with what was measured and not what was planned" {
  var ascent = Schedule.new(
    [Demand { request: Request { feature: :layer(:oxygen_min, none), wanted: 5 }, depth: 400 }],
    6,
  )
  ascent.record(:settled(Reading {
    time: 90.5,
    pressure: 401.2,
    temperature: 8,
    salinity: 34.5,
    oxygen: 15,
  }))

  ascent.record(:unsettled(Reading { time: 99, pressure: 390, salinity: 34.6 }))
  ascent.record(:unsettled(none))
  ascent.record(:skipped)

  expect write(ascent).lines() == [
    "bottle,request,target,status,time,pressure,temperature,salinity,oxygen",
    "1,oxygen-min,400,settled,90.500,401.200,8.0000,34.5000,15.0000",
    "2,oxygen-min,400,unsettled,99.000,390.000,,34.6000,",
    "3,oxygen-min,400,unsettled,,,,,",
    "4,oxygen-min,400,skipped,,,,,",
    "5,oxygen-min,400,pending,,,,,",
    "6,,,spare,,,,,",
  ]
}

import ./cast { Record }
import ./plan { Request }

test "whatever was saved before stops could be added is read, with its bottles numbered in order" (
  demands: List<Demand>,
  bottles: BottleCount,
  happened: List<Outcome>,
) {
  shares = allocation.assign(demands, bottles)
  outcomes = happened.first_items(shares.size)
  before = json.encode(ScheduleV1 { bottles, demands, stops: shares, outcomes })
  saved = `{"plan":{"bottles":1,"requests":[]},"profile":{},"ascent":` + before + "}"

  after = json.decode_saved<Record>(saved).ascent
  expect after.bottles == bottles and after.demands == demands and after.outcomes == outcomes
  expect after.stops == List.filled_by(shares.size, at => Stop {
    bottle: at + 1,
    depth: shares[at].depth,
    demand: shares[at].demand,
  })
}

test "a saved schedule that breaks a rule of the spares is refused" {
  var schedule = Schedule.new([Demand { request: Request { feature: :surface }, depth: 5 }], 3, 2)
  schedule.record(:unsettled(none))
  schedule.mark_misfire(1)
  schedule.add(:replacement(schedule.stops[0]), 100)
  schedule.add(:extra(4), 100)
  saved = json.encode(schedule)
  expect json.decode<Schedule>(saved) == schedule

  (sound, broken) = each(
    (`"bottle":3`, `"bottle":2`),
    (`"bottle":2,"depth":5`, `"bottle":2,"depth":6`),
    (`"depth":4`, `"depth":4,"replaces":1`),
    (`"demand":0,"replaces":1`, `"demand":1,"replaces":1`),
    (`"misfired":[1]`, `"misfired":[]`),
    (`"misfired":[1]`, `"misfired":[1,2]`),
  )
  expect json.decode<Schedule>(saved.replace(sound, broken)) fails json.Error { .. }
}

test "a stop can be moved out of its request's range, and the schedule still reads back" {
  request = plan.parse("bottles 1\noxygen-min 8-12").requests[0]
  var schedule = Schedule.new([Demand { request, depth: 10 }], 1)
  depth: Depth = each(7, 13)
  schedule.move_next(depth, 20)
  expect schedule.stops == [Stop { bottle: 1, depth, demand: 0 }]
  expect json.decode<Schedule>(json.encode(schedule)) == schedule
}

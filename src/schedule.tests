import ./cast { Record }

test "whatever the last version saved is read, with its bottles numbered in order" (
  demands: List<Demand>,
  bottles: BottleCount,
  happened: List<Outcome>,
) {
  shares = allocation.assign(demands, bottles)
  outcomes = happened.first_items(shares.size)
  before = json.encode(ScheduleV1 { bottles, demands, stops: shares, outcomes })
  saved = `{"plan":{"bottles":1,"requests":[]},"profile":{},"ascent":` + before + "}"

  after = json.decode_saved<Record>(saved).ascent
  expect after.bottles == bottles and after.demands == demands and after.outcomes == outcomes
  expect after.stops == List.filled_by(shares.size, at => Stop {
    bottle: at + 1,
    depth: shares[at].depth,
    demand: shares[at].demand,
  })
}

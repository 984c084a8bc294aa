fn demand(wanted: BottleCount, depth: Depth?) -> Demand {
  Demand { request: Request { feature: :bottom, wanted }, depth }
}

fn stops_for(demands: [Demand], bottles: BottleCount) -> List<(Int, Int)> {
  assign(demands, bottles).map(stop => (stop.depth, stop.demand))
}

test "bottles go by priority, and stops by depth" {
  demands = [demand(2, 400), demand(1, 1000), demand(3, 5), demand(1, 2000)]
  expect stops_for(demands, 4) == [(1000, 1), (400, 0), (400, 0), (5, 2)]
}

test "a feature that wasn't found leaves its bottles for the others" {
  expect stops_for([demand(2, none), demand(1, 50)], 2) == [(50, 1)]
  expect stops_for([], 2).is_empty()
}

test "at the same depth, the more important request comes first" {
  expect stops_for([demand(1, 50), demand(1, 90), demand(1, 50)], 3) == [(90, 1), (50, 0), (50, 2)]
}

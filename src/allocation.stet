// Shares the bottles among the requests, and puts the stops in the order of the ascent.
import ./plan { BottleCount, Request }
import ./profile { Depth }

// A request, and where its feature is, if it was found.
pub data Demand { request: Request, depth: Depth? }

// Where one bottle is to be closed. `demand` is a position in the list of demands.
pub data Stop { depth: Depth, demand: Size }

pub spec fn is_deep_to_shallow(stops: [Stop]) -> Bool {
  every i in 0..stops.size {
    every j in i..stops.size { stops[i].depth >= stops[j].depth }
  }
}

pub spec fn given_to(stops: [Stop], demand: Int) -> Int {
  stops.count(stop => stop.demand == demand)
}

// Each stop is at its feature's depth, and no request gets more than it asked for. One that was
// found goes short only if every bottle is taken, and then by more important requests.
pub spec fn is_fair(stops: [Stop], demands: [Demand], bottles: Int) -> Bool {
  stops.size <= bottles
    and (every stop in stops {
      stop.demand < demands.size and demands[stop.demand].depth == stop.depth
    })
    and (every i, demand in demands { given_to(stops, i) <= demand.request.wanted })
    and (every i, demand in demands {
      if demand.depth is not none and given_to(stops, i) < demand.request.wanted {
        stops.size == bottles and every stop in stops { stop.demand <= i }
      }
    })
}

// The demands come with the most important first. Returns a stop for each bottle that's used.
pub fn assign(demands: [Demand], bottles: BottleCount) -> List<Stop> {
  claim is_deep_to_shallow(result)
  claim is_fair(result, demands, bottles)

  var stops = List<Stop>()
  for index, demand in demands {
    // The stops so far are the answer for the demands so far.
    invariant is_deep_to_shallow(stops) and is_fair(stops, demands[..index], bottles)

    depth = demand.depth else continue
    add_stops(
      edit stops,
      Stop { depth, demand: index },
      min(demand.request.wanted, bottles - stops.size),
    )
  }

  stops
}

// They go after any others at the same depth, so that the more important bottle closes first.
fn add_stops(edit stops: List<Stop>, new: Stop, copies: Size) {
  proved require is_deep_to_shallow(stops)
  claim is_deep_to_shallow(stops) and stops.size == old stops.size + copies
  claim every stop in stops { (old stops).has(stop) or (stop == new and copies > 0) }
  claim every demand: Int {
    given_to(stops, demand)
      == given_to(old stops, demand) + if demand == new.demand { copies } else { 0 }
  }

  at = stops.find_where(stop => stop.depth < new.depth) else stops.size
  stops = stops[..at] + List.filled(copies, new) + stops[at..]
}

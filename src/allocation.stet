// Shares the bottles among the requests, and puts them in the order of the ascent.
import ./plan { BottleCount, Request }
import ./profile { Depth }

// A request, and where its feature is, if it was found.
pub data Demand { request: Request, depth: Depth? }

// One bottle for a request. `demand` is a position in the list of demands.
pub data Share { depth: Depth, demand: Size }

pub spec fn is_deep_to_shallow(shares: [Share]) -> Bool {
  every i in 0..shares.size {
    every j in i..shares.size { shares[i].depth >= shares[j].depth }
  }
}

pub spec fn given_to(shares: [Share], demand: Int) -> Int {
  shares.count(share => share.demand == demand)
}

// Each share is at its feature's depth, and they went by priority.
pub spec fn is_fair(shares: [Share], demands: [Demand], bottles: Int) -> Bool {
  is_by_priority(shares, demands, bottles)
    and every share in shares { demands[share.demand].depth == share.depth }
}

// Only a request that was found gets a share, and none gets more than it asked for. One goes short
// only if every bottle is taken, and then by more important requests.
pub spec fn is_by_priority(shares: [Share], demands: [Demand], bottles: Int) -> Bool {
  shares.size <= bottles
    and (every share in shares {
      share.demand < demands.size and demands[share.demand].depth is not none
    })
    and (every i, demand in demands { given_to(shares, i) <= demand.request.wanted })
    and (every i, demand in demands {
      if demand.depth is not none and given_to(shares, i) < demand.request.wanted {
        shares.size == bottles and every share in shares { share.demand <= i }
      }
    })
}

// The demands come with the most important first. Returns a share for each bottle that's used.
pub fn assign(demands: [Demand], bottles: BottleCount) -> List<Share> {
  claim is_deep_to_shallow(result)
  claim is_fair(result, demands, bottles)

  var shares = List<Share>()
  for index, demand in demands {
    // The shares so far are the answer for the demands so far.
    invariant is_deep_to_shallow(shares) and is_fair(shares, demands[..index], bottles)

    depth = demand.depth else continue
    add_shares(
      edit shares,
      Share { depth, demand: index },
      min(demand.request.wanted, bottles - shares.size),
    )
  }

  shares
}

// They go after any others at the same depth, so that the more important bottle closes first.
fn add_shares(edit shares: List<Share>, new: Share, copies: Size) {
  proved require is_deep_to_shallow(shares)
  claim is_deep_to_shallow(shares) and shares.size == old shares.size + copies
  claim every share in shares { (old shares).has(share) or (share == new and copies > 0) }
  claim every demand: Int {
    given_to(shares, demand)
      == given_to(old shares, demand) + if demand == new.demand { copies } else { 0 }
  }

  at = shares.find_where(share => share.depth < new.depth) else shares.size
  shares = shares[..at] + List.filled(copies, new) + shares[at..]
}

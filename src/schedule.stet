// The stops of the ascent, and what has happened at each.
import json { Json }
import ./allocation { Demand, Share, is_deep_to_shallow, is_fair }
import ./plan { BottleCount, Reserve }
import ./profile { Depth }
import ./reading { Reading }

pub type Outcome =
  | settled(Reading)
  // Closed when it wasn't ready. There's no reading if the feed couldn't be trusted just then.
  | unsettled(Reading?)
  | skipped

// The number on a bottle, and on its flasks.
pub type Bottle = Int where 1 <= it <= 99

// Where one bottle is to be closed. `demand` is a position in the list of demands.
pub data Stop { bottle: Bottle, depth: Depth, demand: Size }

// The stops are in the order that they're taken, and those beyond the last outcome remain.
pub type Schedule {
  pub readonly bottles: BottleCount,
  pub readonly reserve: Reserve = 0,
  pub readonly demands: List<Demand>,
  pub readonly stops: List<Stop>,
  pub readonly outcomes: List<Outcome> = [],
}
  claim @outcomes.size <= @stops.size <= @bottles
  // allow(slow-guard): there are at most 99 stops.
  claim has_lowest_bottles(@stops)
  // allow(slow-guard): as above.
  claim is_deep_to_shallow(planned(@stops))
  // allow(slow-guard): as above.
  claim is_fair(planned(@stops), @demands, @bottles - @reserve)
  claim every method { continues(old self, self) }

pub Schedule is Json {
  version = 2
  fn upgrade(take old: ScheduleV1) -> Schedule {
    claim never panics

    Schedule {
      bottles: old.bottles,
      demands: old.demands,
      stops: numbered(old.stops),
      outcomes: old.outcomes,
    }
  }
}

// A Schedule as it was saved while bottles always closed in their numbers' order.
type ScheduleV1 {
  bottles: BottleCount,
  demands: List<Demand>,
  stops: List<Share>,
  outcomes: List<Outcome> = [],
}
  claim @outcomes.size <= @stops.size <= @bottles
  // allow(slow-guard): there are at most 99 stops.
  claim is_deep_to_shallow(@stops)
  // allow(slow-guard): as above.
  claim is_fair(@stops, @demands, @bottles)

pub ScheduleV1 is Json

// No bottle has two stops, and each spare has a higher number than any bottle that has one.
spec fn has_lowest_bottles(stops: [Stop]) -> Bool {
  every i, stop in stops {
    stop.bottle <= stops.size and every j in 0..i { stops[j].bottle != stop.bottle }
  }
}

// What the plan's requests were given when the ascent began.
pub spec fn planned(stops: [Stop]) -> [Share] {
  stops.map(stop => Share { depth: stop.depth, demand: stop.demand })
}

// No bottle has been given another stop, and nothing that was recorded has changed.
pub spec fn continues(earlier: Schedule, later: Schedule) -> Bool {
  later.bottles == earlier.bottles
    and later.reserve == earlier.reserve
    and later.demands == earlier.demands
    and later.stops == earlier.stops
    and later.outcomes.size >= earlier.outcomes.size
    and later.outcomes[..earlier.outcomes.size] == earlier.outcomes
}

pub fn Schedule.new(
  take demands: List<Demand>,
  bottles: BottleCount,
  reserve: Reserve = 0,
) -> Schedule {
  require reserve < bottles
  claim result.demands == demands and result.bottles == bottles and result.reserve == reserve
  claim result.outcomes.is_empty() and result.stops.size <= bottles - reserve

  stops = numbered(allocation.assign(demands, bottles - reserve))
  Schedule { bottles, reserve, demands, stops }
}

fn numbered(shares: [Share]) -> List<Stop> {
  proved require shares.size <= 99
  claim result.size == shares.size and planned(result) == shares
  claim every at, stop in result { stop.bottle == at + 1 }

  List.filled_by(shares.size, at => Stop {
    bottle: at + 1,
    depth: shares[at].depth,
    demand: shares[at].demand,
  })
}

pub fn Schedule.next(self) -> Stop? { @stops.get(@outcomes.size) }

pub fn Schedule.spares(self) -> Int { @bottles - @stops.size }

// Records what happened at the next stop.
pub fn Schedule.record(edit self, outcome: Outcome) {
  require @outcomes.size < @stops.size
  claim @outcomes == old @outcomes + [outcome]

  @outcomes.push(outcome)
}

pub fn Schedule.request_name(self, stop: Stop) -> Text { @demands[stop.demand].request.name() }

pub fn Schedule.given_to(self, demand: Int) -> Int { @stops.count(stop => stop.demand == demand) }

pub fn Outcome.reading(self) -> Reading? {
  match self {
    :settled(reading) => reading
    :unsettled(reading) => reading
    :skipped => none
  }
}

pub fn Outcome.label(self) -> Str {
  match self {
    :settled(_) => "settled"
    :unsettled(_) => "unsettled"
    :skipped => "skipped"
  }
}

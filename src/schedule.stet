// The stops of the ascent, and what has happened at each.
import json { Json }
import ./allocation { Demand, Stop, is_deep_to_shallow, is_fair }
import ./plan { BottleCount }
import ./reading { Reading }

pub type Outcome =
  | settled(Reading)
  // Closed when it wasn't ready. There's no reading if the feed couldn't be trusted just then.
  | unsettled(Reading?)
  | skipped

// Bottle `n` has stop `n - 1` and outcome `n - 1`, so it can't have two of either. The stops beyond
// the last outcome are the ones that remain, and the bottles beyond the last stop are spare.
pub type Schedule {
  pub readonly bottles: BottleCount,
  pub readonly demands: List<Demand>,
  pub readonly stops: List<Stop>,
  pub readonly outcomes: List<Outcome> = [],
}
  claim @outcomes.size <= @stops.size <= @bottles
  // allow(slow-guard): there are at most 99 stops.
  claim is_deep_to_shallow(@stops)
  // allow(slow-guard): as above.
  claim is_fair(@stops, @demands, @bottles)
  claim every method { continues(old self, self) }

pub Schedule is Json

// No bottle has been given another stop, and nothing that was recorded has changed.
pub spec fn continues(earlier: Schedule, later: Schedule) -> Bool {
  later.bottles == earlier.bottles
    and later.demands == earlier.demands
    and later.stops == earlier.stops
    and later.outcomes.size >= earlier.outcomes.size
    and later.outcomes[..earlier.outcomes.size] == earlier.outcomes
}

pub fn Schedule.new(take demands: List<Demand>, bottles: BottleCount) -> Schedule {
  claim result.demands == demands and result.bottles == bottles and result.outcomes.is_empty()

  stops = allocation.assign(demands, bottles)
  Schedule { bottles, demands, stops }
}

pub fn Schedule.next(self) -> Stop? { @stops.get(@outcomes.size) }

pub fn Schedule.next_bottle(self) -> Int { @outcomes.size + 1 }

// Records what happened at the next stop.
pub fn Schedule.record(edit self, outcome: Outcome) {
  require @outcomes.size < @stops.size
  claim @outcomes == old @outcomes + [outcome]

  @outcomes.push(outcome)
}

pub fn Schedule.request_name(self, stop: Stop) -> Text { @demands[stop.demand].request.name() }

pub fn Schedule.given_to(self, demand: Int) -> Int { @stops.count(stop => stop.demand == demand) }

pub fn Outcome.reading(self) -> Reading? {
  match self {
    :settled(reading) => reading
    :unsettled(reading) => reading
    :skipped => none
  }
}

pub fn Outcome.label(self) -> Str {
  match self {
    :settled(_) => "settled"
    :unsettled(_) => "unsettled"
    :skipped => "skipped"
  }
}

// The stops of the ascent, and what has happened at each.
import json { Json }
import ./allocation { Demand, Share, is_by_priority, is_deep_to_shallow, is_fair }
import ./plan { BottleCount, Reserve }
import ./profile { Depth }
import ./reading { Reading }

pub type Outcome =
  | settled(Reading)
  // Closed when it wasn't ready. There's no reading if the feed couldn't be trusted just then.
  | unsettled(Reading?)
  | skipped

// The number on a bottle, and on its flasks.
pub type Bottle = Int where 1 <= it <= 99

// Where one bottle is to be closed.
pub data Stop {
  bottle: Bottle,
  depth: Depth,
  // A position in the list of demands. An extra stop has none.
  demand: Size? = none,
  replaces: Bottle? = none,
}

// What the operator wants a spare bottle for. A replacement has the stop of the one that misfired.
pub type Addition = extra(Depth) | replacement(Stop)

// Why a stop can't be added or moved.
pub type Refusal = no_spare | outside_profile | below_closed(Stop) | replaced_by(Bottle)

// The stops are in the order that they're taken, and those beyond the last outcome remain.
pub type Schedule {
  pub readonly bottles: BottleCount,
  pub readonly reserve: Reserve = 0,
  pub readonly demands: List<Demand>,
  pub readonly stops: List<Stop>,
  pub readonly outcomes: List<Outcome> = [],
  pub readonly misfired: List<Bottle> = [],
}
  claim @outcomes.size <= @stops.size <= @bottles
  // allow(slow-guard): there are at most 99 stops.
  claim has_lowest_bottles(@stops)
  // allow(slow-guard): as above.
  claim is_in_order(@stops, @outcomes)
  // allow(slow-guard): as above.
  claim is_by_priority(planned(@stops), @demands, @bottles - @reserve)
  // allow(slow-guard): as above.
  claim every bottle in @misfired { is_closed(@stops, @outcomes, bottle) }
  // allow(slow-guard): as above.
  claim replaces_once(@stops, @misfired)
  claim every stop in @stops {
    if stop.demand is some(demand) { demand < @demands.size }
  }
  claim every method { continues(old self, self) }
  claim every method except [add, move_next] { @stops == old @stops }
  claim every method except [mark_misfire] { @misfired == old @misfired }

  // Whatever is done to the next stop, every other stays just as it was.
  claim every method {
    every at, stop in old @stops { at == old @outcomes.size or @stops.has(stop) }
  }

pub Schedule is Json {
  version = 2
  fn upgrade(take old: ScheduleV1) -> Schedule {
    claim never panics

    Schedule {
      bottles: old.bottles,
      demands: old.demands,
      stops: numbered(old.stops),
      outcomes: old.outcomes,
    }
  }
}

// A Schedule as it was saved while bottles always closed in their numbers' order.
type ScheduleV1 {
  bottles: BottleCount,
  demands: List<Demand>,
  stops: List<Share>,
  outcomes: List<Outcome> = [],
}
  claim @outcomes.size <= @stops.size <= @bottles
  // allow(slow-guard): there are at most 99 stops.
  claim is_deep_to_shallow(@stops)
  // allow(slow-guard): as above.
  claim is_fair(@stops, @demands, @bottles)

pub ScheduleV1 is Json

// No bottle has two stops, and each spare has a higher number than any bottle that has one.
spec fn has_lowest_bottles(stops: [Stop]) -> Bool {
  every i, stop in stops {
    stop.bottle <= stops.size and every j in 0..i { stops[j].bottle != stop.bottle }
  }
}

// The stops run from deep to shallow, except that a skipped one holds no sample to take back down.
spec fn is_in_order(stops: [Stop], outcomes: [Outcome]) -> Bool {
  every i in 0..stops.size {
    outcomes.get(i) is some(:skipped)
      or every j in i..stops.size { stops[i].depth >= stops[j].depth }
  }
}

// It's recorded as settled or unsettled, even if it misfired.
pub spec fn is_closed(stops: [Stop], outcomes: [Outcome], bottle: Int) -> Bool {
  any at, outcome in outcomes { outcome is not :skipped and stops.get(at)?.bottle == bottle }
}

// Only a bottle that misfired is replaced, and none is replaced twice.
spec fn replaces_once(stops: [Stop], misfired: [Bottle]) -> Bool {
  every i, stop in stops {
    if stop.replaces is some(failed) {
      misfired.has(failed) and every j in 0..i { stops[j].replaces != failed }
    }
  }
}

// What the plan's requests were given when the ascent began, and where those stops are now.
pub spec fn planned(stops: [Stop]) -> [Share] {
  stops.filter_map(stop => if stop.replaces is none and stop.demand is some(demand) {
    Share { depth: stop.depth, demand }
  } else {
    none
  })
}

// No bottle has lost its stop or its request, and nothing that was recorded has changed.
pub spec fn continues(earlier: Schedule, later: Schedule) -> Bool {
  later.bottles == earlier.bottles
    and later.reserve == earlier.reserve
    and later.demands == earlier.demands
    and (every stop in earlier.stops {
      any kept in later.stops { kept == Stop { ..stop, depth: kept.depth } }
    })
    and (every bottle in earlier.misfired { later.misfired.has(bottle) })
    and later.outcomes.size >= earlier.outcomes.size
    and later.outcomes[..earlier.outcomes.size] == earlier.outcomes
    and every at in 0..earlier.outcomes.size { later.stops[at] == earlier.stops[at] }
}

// It's within the profile, and no sample would be taken back down to it. `deepest` is how far down
// the profile goes. An empty one has no such depth, and so no safe one.
pub spec fn is_safe_depth(schedule: Schedule, depth: Depth, deepest: Depth?) -> Bool {
  deepest is some(limit) and depth <= limit and every at, outcome in schedule.outcomes {
    outcome is :skipped or depth <= schedule.stops[at].depth
  }
}

// There's a spare, the depth is safe, and no bottle would be replaced twice.
pub spec fn may_add(schedule: Schedule, addition: Addition, deepest: Depth?) -> Bool {
  schedule.stops.size < schedule.bottles and match addition {
    :extra(depth) => is_safe_depth(schedule, depth, deepest)
    :replacement(failed) => is_safe_depth(schedule, failed.depth, deepest)
      and every stop in schedule.stops { stop.replaces != failed.bottle }
  }
}

// The only change is the stop that was asked for. It has the lowest-numbered spare, and comes after
// all that remain at its depth or below.
pub spec fn gains(earlier: Schedule, later: Schedule, addition: Addition) -> Bool {
  later.outcomes == earlier.outcomes
    and later.misfired == earlier.misfired
    and later.stops.size == earlier.stops.size + 1
    and any at in earlier.outcomes.size..later.stops.size {
      new = later.stops[at]
      later.stops == earlier.stops[..at] + [new] + earlier.stops[at..]
        and new.bottle == later.stops.size
        and is_as_asked(new, addition)
        and every other in earlier.outcomes.size..earlier.stops.size {
          (other < at) == (earlier.stops[other].depth >= new.depth)
        }
    }
}

// The only change is the next stop's depth. It falls behind just those that are now deeper.
pub spec fn moves(earlier: Schedule, later: Schedule, depth: Depth) -> Bool {
  next = earlier.outcomes.size
  later.outcomes == earlier.outcomes
    and later.misfired == earlier.misfired
    and later.stops.size == earlier.stops.size
    and any at in next..earlier.stops.size {
      later.stops[at] == Stop { ..earlier.stops[next], depth }
        and later.stops[..at] == earlier.stops[..next] + earlier.stops[next + 1..at + 1]
        and later.stops[at + 1..] == earlier.stops[at + 1..]
        and every other in next + 1..earlier.stops.size {
          (other <= at) == (earlier.stops[other].depth > depth)
        }
    }
}

spec fn is_as_asked(stop: Stop, addition: Addition) -> Bool {
  match addition {
    :extra(depth) => stop.depth == depth and stop.demand is none and stop.replaces is none
    :replacement(failed) =>
      stop.depth == failed.depth and stop.demand == failed.demand and stop.replaces == failed.bottle
  }
}

pub fn Schedule.new(
  take demands: List<Demand>,
  bottles: BottleCount,
  reserve: Reserve = 0,
) -> Schedule {
  require reserve < bottles
  claim result.demands == demands and result.bottles == bottles and result.reserve == reserve
  claim result.outcomes.is_empty() and result.stops.size <= bottles - reserve
  claim is_fair(planned(result.stops), demands, bottles - reserve)

  stops = numbered(allocation.assign(demands, bottles - reserve))
  Schedule { bottles, reserve, demands, stops }
}

type Numbers = List<Bottle> where it.size == 99 and every at, bottle in it { bottle == at + 1 }

const all_bottles: Numbers = List.filled_by(99, at => at + 1)

// `upgrade` calls this, so it has no loop and no guard. With either, the prover can't show that a
// saved record reads back.
fn numbered(shares: [Share]) -> List<Stop> {
  proved require shares.size <= 99
  claim result.size == shares.size and planned(result) == shares
  claim every at, stop in result { stop.bottle == at + 1 }

  proof numbers_in_order(shares, all_bottles)
  all_bottles.filter_map(bottle => planned_stop(shares, bottle))
}

fn planned_stop(shares: [Share], bottle: Bottle) -> Stop? {
  share = try shares.get(bottle - 1)
  Stop { bottle, depth: share.depth, demand: share.demand }
}

proof fn numbers_in_order(shares: [Share], bottles: [Bottle]) {
  require shares.size <= 99, every at, bottle in bottles { bottle == at + 1 }

  spec stops = bottles.filter_map(bottle => planned_stop(shares, bottle))
  claim stops.size == min(shares.size, bottles.size) and planned(stops) == shares[..stops.size]
  claim every at, stop in stops { stop.bottle == at + 1 }

  if bottles.size > 0 { numbers_in_order(shares, bottles[..bottles.size - 1]) }
}

pub fn Schedule.next(self) -> Stop? { @stops.get(@outcomes.size) }

pub fn Schedule.spares(self) -> Int { @bottles - @stops.size }

// Records what happened at the next stop.
pub fn Schedule.record(edit self, outcome: Outcome) {
  require @outcomes.size < @stops.size
  claim @outcomes == old @outcomes + [outcome]

  @outcomes.push(outcome)
}

// The stop at this position, if its bottle has been closed.
pub fn Schedule.closed_at(self, at: Size) -> Stop? {
  if (try @outcomes.get(at)) is :skipped { none } else { @stops[at] }
}

// The stop of the bottle that was closed last. No other closed bottle's is shallower.
pub fn Schedule.last_closed(self) -> Stop? {
  @stops[try @outcomes.find_last_where(outcome => outcome is not :skipped)]
}

// Returns none if the stop may be added. `deepest` is the profile's depth, or none if it's empty.
pub fn Schedule.refusal(self, addition: Addition, deepest: Depth?) -> Refusal? {
  claim (result is none) == may_add(self, addition, deepest)

  if addition is :replacement(failed)
      and @stops.first_where(stop => stop.replaces == failed.bottle) is some(other) {
    return :replaced_by(other.bottle)
  }

  if @spares() == 0 { return :no_spare }
  @depth_refusal(addition.depth(), deepest)
}

fn Schedule.depth_refusal(self, depth: Depth, deepest: Depth?) -> Refusal? {
  claim (result is none) == is_safe_depth(self, depth, deepest)

  limit = deepest else return :outside_profile
  if depth > limit { return :outside_profile }
  if @last_closed() is some(closed) and depth > closed.depth { return :below_closed(closed) }
  none
}

// Gives the lowest-numbered spare a stop, or fails with the reason why it can't.
pub fn Schedule.add(edit self, addition: Addition, deepest: Depth?) {
  require if addition is :replacement(failed) { @stops.has(failed) and @has_misfired(failed) }
  claim succeeds == may_add(old self, addition, deepest)
  claim if succeeds { gains(old self, self, addition) } else { self == old self }

  if @refusal(addition, deepest) is some(reason) { fail reason }
  bottle = @stops.size + 1
  new = match addition {
    :extra(depth) => Stop { bottle, depth }
    :replacement(failed) => Stop { ..failed, bottle, replaces: failed.bottle }
  }

  remaining = @stops[@outcomes.size..]
  ahead = remaining.find_where(stop => stop.depth < new.depth) else remaining.size
  @stops.insert(@outcomes.size + ahead, new)
}

fn Addition.depth(self) -> Depth {
  match self {
    :extra(depth) => depth
    :replacement(failed) => failed.depth
  }
}

// Gives the next stop a new depth, or fails with the reason why it can't.
pub fn Schedule.move_next(edit self, depth: Depth, deepest: Depth?) {
  require @outcomes.size < @stops.size
  claim succeeds == is_safe_depth(old self, depth, deepest)
  claim if succeeds { moves(old self, self, depth) } else { self == old self }

  if @depth_refusal(depth, deepest) is some(reason) { fail reason }
  moved = Stop { ..@stops.remove(@outcomes.size), depth }
  remaining = @stops[@outcomes.size..]
  ahead = remaining.find_where(stop => stop.depth <= depth) else remaining.size
  @stops.insert(@outcomes.size + ahead, moved)

  spec (was, next) = (old @stops, @outcomes.size)
  spec (done, passed, rest) = (was[..next], was[next + 1..][..ahead], was[next + 1..][ahead..])
  prove was == done + [was[next]] + passed + rest

  // It has only changed places with those that it passed.
  prove @stops == done + passed + [moved] + rest
  proof keeps_priority(done, was[next], passed, moved, rest, @demands, @bottles - @reserve)
}

// Priority depends on neither a stop's depth nor its place.
proof fn keeps_priority(
  done: [Stop],
  stop: Stop,
  passed: [Stop],
  moved: Stop,
  rest: [Stop],
  demands: [Demand],
  bottles: Int,
) {
  require moved.demand == stop.demand, moved.replaces == stop.replaces
  require is_by_priority(planned(done + [stop] + passed + rest), demands, bottles)
  claim is_by_priority(planned(done + passed + [moved] + rest), demands, bottles)

  prove planned(done + [stop] + passed + rest)
    == planned(done) + planned([stop]) + planned(passed) + planned(rest)
  prove planned(done + passed + [moved] + rest)
    == planned(done) + planned(passed) + planned([moved]) + planned(rest)
}

pub fn Schedule.has_misfired(self, stop: Stop) -> Bool { @misfired.has(stop.bottle) }

pub fn Schedule.mark_misfire(edit self, bottle: Bottle) {
  require any at in 0..@outcomes.size { @closed_at(at)?.bottle == bottle }
  claim @outcomes == old @outcomes
  claim every each: Bottle {
    @misfired.has(each) == (each == bottle or (old @misfired).has(each))
  }

  _ = @misfired.push_unique(bottle)
}

pub fn Schedule.request_name(self, stop: Stop) -> Text {
  if stop.demand is some(demand) { @demands[demand].request.name() } else { "extra" }
}

pub fn Schedule.given_to(self, demand: Int) -> Int { @stops.count(stop => stop.demand == demand) }

pub fn Outcome.reading(self) -> Reading? {
  match self {
    :settled(reading) => reading
    :unsettled(reading) => reading
    :skipped => none
  }
}

pub fn Outcome.label(self) -> Str {
  match self {
    :settled(_) => "settled"
    :unsettled(_) => "unsettled"
    :skipped => "skipped"
  }
}

// What the scientists want from a cast, and the text file that says so.
import ./features { Feature, Layer, Range }
import ./profile { Depth }
import ./reading { Dbar, Pressure, Seconds, Time }

// The largest frames hold 36.
pub type BottleCount = Int where 1 <= it <= 99

pub type Reserve = Int where 0 <= it <= 98

pub data Request { feature: Feature, wanted: BottleCount = 1 }

pub data Plan {
  bottles: BottleCount,
  // This many of them are kept from the requests, as spares.
  reserve: Reserve = 0,
  // How far the frame may stray above or below a stop.
  band: Pressure = 2,
  settling_time: Time = 30,
  // The most important is first.
  requests: List<Request>,
} where reserve < bottles and band > 0 and settling_time > 0

pub table Problem   | message: LogLine {
  bad_count         | "a count of bottles goes from 1 to 99"
  bad_reserve       | "the reserve goes from 0 to one less than the number of bottles"
  bad_band          | "the band is a number of dbar above 0, such as 2"
  bad_settling_time | "the settling time is a number of seconds above 0, such as 30"
  bad_range         | "a range goes from shallow to deep in whole dbar, such as 300-1500"
  unknown_request   | "expected a feature such as oxygen-min, or a whole number of dbar up to 12000"
  set_twice         | "that was already set"
  no_bottle_count   | "it needs a line such as `bottles 12`"
  no_requests       | "it needs at least one request, such as `oxygen-min`"
}

pub data Invalid { line_number: Int?, problem: Problem }

pub Invalid is Shown {
  fn text(self) -> LogLine {
    if @line_number is some(number) {
      "line {number}: {@problem.message}"
    } else {
      @problem.message
    }
  }
}

data Draft {
  bottles: BottleCount? = none,
  // With its line number, since it can't be checked until the bottles are known.
  reserve: (Reserve, Int)? = none,
  band: Pressure? = none,
  settling_time: Time? = none,
  requests: List<Request> = [],
}

pub fn parse(text: Str) -> Plan {
  var draft = Draft {}
  for index, line in text.trim_prefix("\u{feff}").lines() {
    draft.add(line.cut('#').0.words().list(), index + 1) catch problem {
      fail Invalid { line_number: index + 1, problem }
    }
  }

  bottles = draft.bottles else fail Invalid { line_number: none, problem: :no_bottle_count }
  if draft.reserve is some((reserve, line_number)) and reserve >= bottles {
    fail Invalid { line_number, problem: :bad_reserve }
  }

  if draft.requests.is_empty() { fail Invalid { line_number: none, problem: :no_requests } }
  usual = Plan { bottles, requests: draft.requests }
  Plan {
    ..usual,
    reserve: draft.reserve?.0 else usual.reserve,
    band: draft.band else usual.band,
    settling_time: draft.settling_time else usual.settling_time,
  }
}

fn Draft.add(edit self, words: [Str], line_number: Int) {
  match words {
    [] => {}
    ["bottles", count] => set_once(edit @bottles, parse_count(count))
    ["reserve", count] =>
      set_once(edit @reserve, (parse_reserve(count) else fail Problem.bad_reserve, line_number))
    ["band", dbar] => set_once(edit @band, parse_band(dbar) else fail Problem.bad_band)
    ["settle", seconds] =>
      set_once(edit @settling_time, parse_time(seconds) else fail Problem.bad_settling_time)
    else => @requests.push(parse_request(words))
  }
}

fn set_once<T>(edit setting: T?, take value: T) {
  if setting is not none { fail Problem.set_twice }
  setting = value
}

fn parse_count(word: Str) -> BottleCount {
  BottleCount.of(word.to_int() else fail Problem.bad_count) else fail Problem.bad_count
}

fn parse_reserve(word: Str) -> Reserve? { Reserve.of(try word.to_int()) }

fn parse_band(word: Str) -> Pressure? {
  dbar = try Dbar.read(word)
  if dbar > 0 { Pressure.of(dbar) } else { none }
}

fn parse_time(word: Str) -> Time? {
  seconds = try Seconds.read(word)
  if seconds > 0 { Time.of(seconds) } else { none }
}

pub fn parse_depth(word: Str) -> Depth? { Depth.of(try word.to_int()) }

fn parse_request(words: [Str]) -> Request {
  if words.last() is some(last) and last.strip_prefix("x") is some(count) {
    return Request { feature: parse_feature(words[..words.size - 1]), wanted: parse_count(count) }
  }

  Request { feature: parse_feature(words) }
}

fn parse_feature(words: [Str]) -> Feature {
  match words {
    ["surface"] => :surface
    ["bottom"] => :bottom
    ["mixed-layer-base"] => :mixed_layer_base
    [word] | [word, "dbar"] if parse_depth(word) is some(depth) => :fixed(depth)
    [word] => :layer(parse_layer(word), none)
    [word, range] => :layer(parse_layer(word), parse_range(range) else fail Problem.bad_range)
    else => fail Problem.unknown_request
  }
}

fn parse_layer(word: Str) -> Layer {
  Layer.from_name(word.replace("-", "_")) else fail Problem.unknown_request
}

fn parse_range(word: Str) -> Range? {
  (shallow, deep) = word.cut('-')

  // Nothing is found at 0 dbar, but it's natural to start a range there.
  from: Depth = if shallow == "0" { 1 } else { try parse_depth(shallow) }
  to = try parse_depth(try deep)
  if from < to { Range { from, to } } else { none }
}

// The feature as it's written in a plan.
pub fn Request.name(self) -> Text {
  match @feature {
    :layer(layer, range) => {
      name = layer.name.replace("_", "-")
      if range is some(asked) { "{name} {asked.from}-{asked.to}" } else { name }
    }
    :mixed_layer_base => "mixed-layer-base"
    :surface => "surface"
    :bottom => "bottom"
    :fixed(depth) => "{depth} dbar"
  }
}

const example_file: [u8] = embed "../plans/example.plan"

pub const example: Plan = parse(example_file.utf8_lossy()) catch _ { panic("the example is valid") }

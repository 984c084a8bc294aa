test "a plan has settings and requests, and may have comments" {
  text = "# Station 4\r\nbottles 6\nband 1.5 # calm\n\noxygen-min x2\nsalinity-min 0-900\n500 x3\n"
  expect parse(text) == Plan {
    bottles: 6,
    band: 1.5,
    settling_time: 30,
    requests: [
      Request { feature: :layer(:oxygen_min, none), wanted: 2 },
      Request { feature: :layer(:salinity_min, Range { from: 1, to: 900 }) },
      Request { feature: :fixed(500), wanted: 3 },
    ],
  }
}

test "a mistake is reported with its line" {
  mistakes: List<(Str, Problem)> = [
    ("oxygen-minimum", :unknown_request),
    ("12001", :unknown_request),
    ("bottom 10-20", :unknown_request),
    ("x2", :unknown_request),
    ("bottom x0", :bad_count),
    ("bottom x100", :bad_count),
    ("thermocline 200-100", :bad_range),
    ("reserve 6", :bad_reserve),
    ("reserve 99", :bad_reserve),
    ("reserve -1", :bad_reserve),
    ("reserve two", :bad_reserve),
    ("band 0", :bad_band),
    ("settle 0", :bad_settling_time),
    ("bottles 12", :set_twice),
  ]

  for (line, expected) in mistakes {
    expect parse("bottles 6\n{line}\nsurface") fails Invalid { line_number: 2, problem }
      and problem == expected
  }
}

test "no setting can be given twice" {
  line = each("reserve 0", "band 3", "settle 9")
  expect parse("{line}\n{line}") fails Invalid { line_number: 2, problem: :set_twice }
}

test "the band is 2 dbar and the wait is 30 seconds, unless the plan says otherwise" (
  bottles: BottleCount,
  band: Pressure,
  settling_time: Time,
) {
  requests: List<Request> = [Request { feature: :surface }]
  expect parse("bottles {bottles}\nsurface")
    == Plan { bottles, band: 2, settling_time: 30, requests }
  if band > 0 and settling_time > 0 {
    expect parse("settle {settling_time}\nsurface\nband {band}\nbottles {bottles}")
      == Plan { bottles, band, settling_time, requests }
  }
}

test "the reserve is 0 unless the plan says otherwise, and leaves a bottle wherever it's set" (
  bottles: BottleCount,
) {
  expect parse("bottles {bottles}\nsurface").reserve == 0
  reserve = each(0, bottles - 1)
  expect parse("reserve {reserve}\nbottles {bottles}\nsurface").reserve == reserve
  expect parse("reserve {bottles}\nbottles {bottles}\nsurface") fails Invalid {
    line_number: 1,
    problem: :bad_reserve,
  }
}

test "a byte-order mark is passed over" { expect parse("\u{feff}bottles 6\nsurface").bottles == 6 }

test "a plan needs bottles and requests" {
  expect parse("surface") fails Invalid { problem: :no_bottle_count, .. }
  expect parse("bottles 6") fails Invalid { problem: :no_requests, .. }
}

test "a request's name reads back as that request" (request: Request) {
  expect parse("bottles 1\n{request.name()} x{request.wanted}").requests == [request]
}

test "the example asks for more than its bottles" {
  expect example.requests.sum(request => request.wanted) > example.bottles
}

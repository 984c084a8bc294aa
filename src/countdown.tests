import ./reading { Seconds }

test "the countdown shows no 0 before the bottle is ready" {
  lefts: List<Seconds> = [0.001, 1, 1.001, 30]
  expect lefts.map(left => describe(:settling(left), 1, none).figure) == ["1", "1", "2", "30"]
}

test "only a ready bottle is called ready" (call: Call) {
  expect (describe(call, 1, none).figure == "READY") == (call is :ready)
}

test "no digit can be taken for another, or for no signal" {
  drawn = "0123456789-".char_list().map(char => glyph(char).join(""))
  expect Set.of(drawn).size == drawn.size
}

expect describe(:ready, 4, none).advice == "Close bottle 4, then press Space"

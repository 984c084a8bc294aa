// Calling a stop: the countdown, when a bottle is ready, and what it records.
import io
import server/scenarios { becomes_true, consistently, start_command, write_file }
import /src/feed { Batch }
import /src/main { play }
import /src/reading { Dbar, Pressure }
import ./desk { Desk, Reply, ascending, has_row, lowered_to, ready }
import ./scene {
  add_lines, add_readings, depths, feed_lines, launch, screen, shows, shows_all, small_plan,
  start_ascent, start_at_bottom, three_stops_plan,
}

test "the countdown goes from hauling to settling to ready" {
  var desk = ascending()
  expect desk.press("sy").contains("Bottle 2 at 30 dbar")

  far = desk.move_through([50, 49, 48, 47, 46, 45, 44, 43, 42])
  expect far.contains("╺┻╸┗━╸ dbar to haul") and far.contains("Arriving in 0:12")
  expect desk.move_through([37]).contains("Slow down")
  expect desk.move_through([32, 27]).contains("too shallow")
  expect desk.move_through([30, 30, 30, 30]).contains("╺┻╸ s to settle")
  expect desk.move_through([30.4]).contains(ready)

  closed = desk.press(" ")
  expect has_row(closed, "2 30 oxygen-min 30.4 ✓")
  expect has_row(closed, "Bottle 2 settled at 30.4 dbar T 12.000 S -- O₂ 20.8")
  expect has_row(desk.press_after(1s, " "), "2 settled, 0 unsettled")
    and has_row(desk.screen(), "1 skipped, 0 spare")
}

test "a frame that's holding below its stop is hauled in, and one above it is lowered"
    with scenarios {
  play(() => {
    program = start_at_bottom()
    program.type_text("uy")
    add_readings(List.filled(10, 100))
    expect shows_all(program, [
      "holding",
      "│ ╺━┓┏━┓ │",
      "│ ┏━┛┃ ┃ │",
      "│ ┗━╸┗━┛ dbar to haul",
      "Haul in",
    ])

    add_readings(depths(99, 75))
    expect shows_all(program, [
      "│ ┏━╸ │",
      "│ ┗━┓ │",
      "│ ╺━┛ dbar too shallow",
      "Lower, or skip with s",
    ])
  })
}

test "a roll out of the band takes ready back at once, however much follows it" with scenarios {
  play(() => {
    program = start_ascent()
    var lines = "8,20.001,,,\n"
    for millisecond in 1..1000 { lines.add("8.{millisecond.zero_pad(3)},19.5,,,\n") }
    add_lines(lines)
    scenarios.wait(200ms)
    expect screen(program).contains("s to settle")
  })
}

test "a bottle that's closed early is unsettled, even if the frame settles before the answer" {
  var desk = ascending()
  expect desk.press(" ").contains("Bottle 1 wasn't ready")
  _ = desk.move_through([48, 48, 48, 48, 48])
  expect has_row(desk.press("y"), "1 48 bottom 51.0 !")
}

test "a glitch isn't recorded as what a bottle sampled" {
  var desk = ascending()
  for _ in 0..each(1, 2, 10) { _ = desk.move_through([900]) }
  expect has_row(desk.press(" y"), "1 48 bottom unknown !")
}

test "saying no records nothing" {
  var desk = ascending()
  expect has_row(desk.press(each(" n", "sn", "    n")), "1 48 bottom next")
}

// A bottle is ready only while the feed is live.

test "the screen waits for the feed, and then follows it" with scenarios {
  play(() => {
    write_file("plan", small_plan)
    program = start_command("watch plan feed.csv cast", has_terminal: true)
    expect shows(program, "Can't read the feed")

    write_file("feed.csv", "1,103.2,14.021,35.11,\n")
    expect shows(program, "103.2 dbar") and shows(program, "T 14.021 °C   S 35.110 PSU   O₂ --")
    expect not screen(program).contains("Can't read the feed")

    // What was in the file at first may be old, and only what's added to it is live.
    expect shows(program, "no signal")
    write_file("feed.csv", "1,103.2,14.021,35.11,\n2,104,,,\n3,103.5,,,\nnoise\n")
    expect shows(program, "● live") and shows(program, "1 kept, 1 set aside, 1 damaged")
    expect becomes_true(4s, () => screen(program).contains("no signal"))

    program.type_text("q")
    expect program.wait_for_exit(1s) == 0
  })
}

test "a feed that's a folder is reported until a file takes its place" with scenarios {
  play(() => {
    write_file("plan", three_stops_plan)
    io.make_folders("feed.csv")
    program = launch()
    expect shows(program, "DESCENT") and shows(program, "Can't read the feed")

    io.remove("feed.csv")
    add_lines(feed_lines(1, depths(2, 100)).join(""))
    expect shows(program, "98 kept, 0 set aside")
    expect not screen(program).contains("Can't read the feed")
  })
}

test "a feed with a line every 2 seconds stays live, and one of garbage doesn't" with scenarios {
  play(() => {
    program = start_ascent()
    for _ in 0..3 {
      add_readings([18])
      expect consistently(2s, () => screen(program).contains("Close bottle"))
    }

    for _ in 0..3 {
      add_lines("noise\n")
      scenarios.wait(500ms)
    }

    expect screen(program).contains("No signal") and screen(program).contains("3 damaged")
  })
}

test "ready is taken back when the feed falls silent" {
  var desk = ascending()
  expect desk.move_through([48, 48, 48, 48, 48]).contains(ready)
  desk.wait(3s)
  expect desk.screen().contains(ready)
  desk.wait(1ms)
  expect desk.screen().contains("No signal") and not desk.screen().contains(ready)
  expect has_row(desk.press(" y"), "1 48 bottom unknown !")
}

test "ready is taken back when the feed brings only garbage" {
  var desk = ascending()
  expect desk.move_through([48, 48, 48, 48, 48]).contains(ready)
  for second in 1..=4 {
    desk.wait(1s)
    desk.app.receive(Batch { lines: [:damaged, :comment], written_after: desk.now })
    expect desk.screen().contains(ready) == (second <= 3)
  }
}

test "ready is taken back if the feed is on a share that hangs" with scenarios {
  play(() => {
    program = start_ascent()
    scenarios.set_disk_fault(:stalled("feed.csv"))
    expect shows(program, "isn't answering") and not screen(program).contains("Close bottle")

    // The keys still work meanwhile.
    program.type_text(" y")
    expect becomes_true(5s, () => screen(program).contains("unknown !"))

    scenarios.set_disk_fault(:ok)
    scenarios.wait(2s)
    add_readings([14, 10, 10, 10])
    expect shows(program, "Close bottle")
  })
}

// A model of what the operator sees on the way up, written from the rules, and not the code.

type Level = Int where 3 <= it <= 13
type Action = scan(Level) | hold | silence | garbage | close(Reply) | skip(Reply) | go_up
type Actions = List<Action> where it.size <= 20

const model_stops = [11, 8, 8, 5]

// `run` has a pressure for each second on the instrument's clock, since the last gap or jump.
// `closed` is the last column of each row that has one.
type Model {
  run: List<Int> = [11, 12, 13],
  silent_seconds: Int = 0,
  closed: List<Text> = [],
  space_at: Duration? = none,
}

fn Model.see(edit self, level: Int) {
  if @silent_seconds > 0 or (level - @run[@run.size - 1]).abs() > 6 { @run.clear() }
  @run.push(level)
  @silent_seconds = 0
}

fn Model.is_ready(self) -> Bool {
  stop = model_stops.get(@closed.size) else return false
  @silent_seconds <= 3
    and @run.size >= 3
    and @run.last_items(3).all(level => (level - stop).abs() <= 2)
}

fn Desk.act(edit self, edit model: Model, action: Action) {
  (next, latest) = (model_stops.get(model.closed.size), model.run[model.run.size - 1])
  match action {
    :scan(level) => @follow(edit model, [level])
    :hold => @follow(edit model, [next else 3; 3])
    :silence | :garbage => {
      @wait(2s)
      if action is :garbage {
        @app.receive(Batch { lines: [:damaged], written_after: @now })
      }

      model.silent_seconds += 2
    }
    :close(reply) => {
      // Time passes only in whole seconds here.
      counts = replace(edit model.space_at, @now) != @now
      expect @press(" ").contains("wasn't ready")
        == (counts and next is not none and not model.is_ready())
      @reply(reply)
      if not counts { return }

      if model.is_ready() {
        model.closed.push("{latest}.0 ✓")
      } else if next is not none and reply is :yes {
        is_known = model.silent_seconds <= 3 and model.run.size >= 2
        model.closed.push(if is_known { "{latest}.0 !" } else { "unknown !" })
      }
    }
    :skip(reply) => {
      expect @press("s").contains("Skip this stop?") == (next is not none)
      @reply(reply)
      if next is not none and reply is :yes { model.closed.push("skipped") }
    }
    :go_up => _ = @press("uy")
  }
}

fn Desk.follow(edit self, edit model: Model, levels: [Int]) {
  _ = @move_through(levels.map(level => Pressure(Dbar.units(level * 1000))))
  for level in levels { model.see(level) }
}

fn expect_as_modeled(actions: [Action]) {
  var desk = lowered_to(13, "bottles 4\nsettle 2\n8 x2\n5\n11"), model = Model {}
  _ = desk.press("uy")
  for action in actions {
    desk.act(edit model, action)
    screen = desk.screen()
    expect screen.contains(ready) == model.is_ready()
    for at, stop in model_stops {
      is_next = at == model.closed.size
      status = model.closed.get(at) else if is_next { "next" } else { "" }
      expect has_row(screen, "{at + 1} {stop} {stop} dbar {status}".trim())
      expect screen.contains("Bottle {at + 1} at {stop} dbar") == is_next
    }
  }
}

test "the calls agree with the model, whatever happens" (actions: Actions) {
  expect_as_modeled(actions)
}

// A quick run's few generated lists seldom get past the second bottle.
test "the calls agree with the model up to the last bottle and beyond" {
  last: Action = each(Action.close(:yes), Action.skip(:yes))
  expect_as_modeled([
    :hold,
    :close(:no),
    :close(:yes),
    :scan(11),
    :close(:escape),
    :scan(11),
    :close(:yes),
    :skip(:yes),
    :hold,
    :garbage,
    :silence,
    last,
    :close(:yes),
    :skip(:yes),
  ])
}

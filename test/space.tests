// Which Spaces count: one that may be a bounce is ignored, one that comes during a question records
// nothing, and one that may have waited gets no reading.
import server/scenarios { start_command, write_file }
import /src/cast
import /src/feed { Batch }
import /src/main { play }
import /src/reading { Reading }
import ./desk { after_closing, at_triple_stop, has_rows, lowered_to, ready, with_spares }
import ./scene {
  add_readings, close_bottle, launch, saved_record, screen, sheet_rows, shows, start_holding,
  stream,
}

// A held or bounced Space records one bottle at most.

test "a Space within a second of the last is ignored, whether or not that one counted" {
  var desk = at_triple_stop()
  expect not desk.press(" ").contains("Space ignored")
  for gap in [500ms, 700ms] {
    screen = desk.press_after(gap, " ")
    expect screen.count("50.0 ✓") == 1 and screen.contains("Space ignored")
  }

  screen = desk.press_after(1300ms, " ")
  expect screen.count("50.0 ✓") == 2 and not screen.contains("Space ignored")
  expect desk.press("r") == screen and desk.press("y") == screen
}

test "the notice of an ignored Space soon goes, and hides no warning" {
  var desk = at_triple_stop()
  desk.app.save_status = :saving
  screen = desk.press("  ")
  expect screen.contains("Space ignored") and screen.contains("Not saved")
  expect not desk.press_after(2s, "").contains("Space ignored")
}

test "a Space that's held from before the ascent closes nothing" {
  var desk = lowered_to(50, "bottles 1\nsettle 2\n50")
  _ = desk.move_through([50])
  expect desk.press(" uy ").contains(ready)
}

// The edge of the second gets cases of its own, since drawn gaps would seldom hit it.
table Gap | time: Duration {
  bounce  | 30ms
  repeat  | 500ms
  almost  | 999ms
  second  | 1s
  leisure | 2500ms
}

data Tap { gap: Gap, is_answered: Bool }

type Taps = List<Tap> where it.size <= 8

test "only a Space that follows a second without one records or asks anything" (taps: Taps) {
  var desk = lowered_to(52, "bottles 8\nsettle 2\n50 x8")
  _ = desk.press("uy")
  is_ready = each(true, false)
  _ = desk.move_through([if is_ready { 50 } else { 55 }; 3])
  latest = desk.app.cast.track.latest() else panic("the frame has been seen")

  var closed = 0, is_asking = false
  for at, tap in taps {
    desk.wait(tap.gap.time)
    desk.app.receive(Batch {
      lines: [
        :reading(Reading { ..latest, time: latest.time + reading.Seconds.units((at + 1) * 1000) }),
      ],
      written_after: desk.now,
    })

    screen = desk.press(" ")
    counts = at == 0 or tap.gap.time >= 1s
    if counts and is_ready { closed += 1 }
    if counts and not is_ready { is_asking = true }
    expect screen.contains("wasn't ready") == is_asking

    if tap.is_answered {
      _ = desk.press("y")
      if replace(edit is_asking, false) { closed += 1 }
    }

    expect desk.app.schedule().outcomes.size == closed
    expect screen.contains("Space ignored") == not counts
  }
}

test "a held Space records one bottle, even if the screen stands still between its repeats"
    with scenarios {
  play(() => {
    write_file("plan", "bottles 3\nsettle 2\nbottom x3\n")
    add_readings([0, 4, 8, 12, 16, 20])
    program = launch()
    expect shows(program, "20.0 dbar")
    program.type_text("uy")
    add_readings([18, 18])
    expect shows(program, "Close bottle")

    program.type_text(" ")
    scenarios.wait(350ms)
    scenarios.set_disk_fault(:stalled("feed.csv"))
    scenarios.wait(150ms)
    for _ in 0..each(20, 40) {
      program.type_text(" ")
      scenarios.wait(30ms)
    }

    scenarios.set_disk_fault(:ok)
    expect shows(program, "Space ignored")
    expect screen(program).count("18.0 ✓") == 1 and not screen(program).contains("wasn't ready")

    // A Space that's meant still counts.
    scenarios.wait(2s)
    add_readings([18])
    scenarios.wait(300ms)
    program.type_text(" ")
    expect shows(program, "Bottle 2 settled")
  })
}

test "a Space that may have come within a second of the last is still ignored after a pause"
    with scenarios {
  play(() => {
    program = start_holding(146)
    program.type_text(" ")
    stream(1460, 1465)
    scenarios.main_host().pause(2500ms)
    program.type_text(" ")
    stream(1465, 1490)
    expect shows(program, "Space ignored") and not screen(program).contains("wasn't ready")
  })
}

// A Space during a question records nothing.

test "Space records nothing while a depth is asked for, and nor does its bounce" {
  var desk = with_spares()
  _ = desk.settle()
  expect has_rows(desk.press("a6 5\r "), ["1 80 80 dbar next", "4 65 extra", "Space ignored"])
}

test "Space records nothing while a misfire is asked about" {
  var desk = after_closing(1)
  expect desk.settle().contains(ready)
  _ = desk.press("x y")
  expect desk.press_after(1s, " ").contains("Replace it")
  expect has_rows(desk.press("n "), ["2 50 50 dbar next", "Space ignored"])
}

test "Space records nothing while a move is asked about, and the move takes ready back" {
  var desk = after_closing(1)
  expect desk.settle().contains(ready)
  _ = desk.press("m4 ")
  expect desk.move_through([50.4, 50.2]).contains("50.2 dbar")
  _ = desk.move_through([50])
  expect has_rows(desk.press("5\r"), ["┗━┓", "╺━┛ dbar to haul", "2 45 50 dbar next"])
  expect desk.app.cast.call(true) == cast.Call.haul(5)
  expect desk.press(" ").contains("Bottle 2 wasn't ready")
}

// A Space that may have waited over a second never settles a bottle or gives it a reading.

test "a Space that waited while the program was paused asks, and gets no reading" with scenarios {
  play(() => {
    (time, haul) = each((144, 0), (151, 1))
    program = start_holding(time)
    scenarios.main_host().pause(2500ms)
    program.type_text(" ")
    stream(time * 10, time * 10 + 25, haul)
    expect shows(program, "Bottle 1 wasn't ready")

    program.type_text("y")
    expect shows(program, "Bottle 1 unsettled")
      and sheet_rows()[0] == "1,80 dbar,80,unsettled,,,,,,,"
  })
}

test "after n to a Space that waited, the next Space is judged as usual" with scenarios {
  play(() => {
    program = start_holding(144)
    scenarios.main_host().pause(2500ms)
    program.type_text(" ")
    stream(1440, 1465)
    expect shows(program, "Bottle 1 wasn't ready")

    program.type_text("n")
    stream(1465, 1485)
    close_bottle(program, 1)
    expect sheet_rows()[0].starts_with("1,80 dbar,80,settled,148.500,80.000,")
  })
}

test "a Space that waited gets no reading in a practice cast either" with scenarios {
  play(() => {
    write_file("plan", "bottles 1\n7")
    program = start_command("practice --plan plan --seed 1", has_terminal: true)
    expect shows(program, "1 of 1")
    program.type_text("uy")
    expect shows(program, "ASCENT")
    scenarios.main_host().pause(1500ms)
    program.type_text(" yq")
    expect program.wait_for_exit(2s) == 0
      and program.stdout().contains("1,7 dbar,7,unsettled,,,,,,,")
  })
}

type Tenths = Int where 0 <= it <= 12

// The program is paused from `before` Space until `after` it, and its next read of the feed then
// takes `slow_read`.
fn expect_judged_when_pressed(is_ready: Bool, before: Tenths, after: Tenths, slow_read: Tenths) {
  start = if is_ready { 147 } else { 140 }
  program = start_holding(start)
  pressed_at = start * 10 + before
  if slow_read > 0 {
    scenarios.set_disk_fault(:stalled("feed.csv"), optional: true)
  }

  scenarios.main_host().pause(100ms * (before + after))
  stream(start * 10, pressed_at)
  program.type_text(" ")
  stream(pressed_at, pressed_at + after + slow_read)
  if slow_read > 0 { scenarios.set_disk_fault(:ok) }
  stream(pressed_at + after + slow_read, pressed_at + after + slow_read + 3)
  program.type_text("yq")
  expect program.wait_for_exit(3s) == 0

  // A reading is from within a second of the press, give or take a line.
  [outcome] = saved_record().ascent.outcomes else panic("one bottle was closed")
  if outcome.reading() is some(sample) { expect (sample.time.units / 100 - pressed_at).abs() <= 11 }
  if outcome is :settled(_) { expect is_ready }

  // A short wait costs nothing.
  if before + after + slow_read <= 7 {
    expect outcome.reading() is not none and (outcome is :settled(_)) == is_ready
  }
}

test "however a Space is held up, its bottle never gets a reading from long after it" (
  is_ready: Bool,
  before: Tenths,
  after: Tenths,
  slow_read: Tenths,
) with scenarios {
  play(() => expect_judged_when_pressed(is_ready, before, after, slow_read))
}

// A quick run's few generated waits seldom fall on either side of the limit.
test "a pause and a slow read count together in a Space's wait" with scenarios {
  play(() => {
    (after, slow_read) = each((7, 0), (0, 7), (7, 7), (9, 2))
    expect_judged_when_pressed(each(true, false), 0, after, slow_read)
  })
}

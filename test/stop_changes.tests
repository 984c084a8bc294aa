// Changing the stops on the way up: adding one for a spare, marking and replacing a misfire, and
// moving the next. stop_changes_model.tests tries them together.
import server/scenarios { write_file }
import /src/cast
import /src/main { play }
import /src/sheet
import ./desk {
  after_closing, at_triple_stop, has_row, has_rows, holding_at_50, lowered_to, ready, reserve_plan,
  up, with_spares,
}
import ./scene {
  add_readings, close_bottle, launch, settle, sheet_rows, shows, shows_all, start_at_bottom,
  start_with_spares, three_stops_plan,
}

// Adding a stop.

test "the reserve is kept from the requests, and the screen counts the spares" {
  var desk = with_spares()
  expect has_rows(desk.screen(), [
    "1 80 80 dbar next",
    "2 50 50 dbar",
    "3 20 20 dbar",
    "10 10 dbar no bottle",
    "2 spares left",
  ])
}

test "a and x do nothing on the way down, and aren't offered" {
  var desk = lowered_to(100, reserve_plan)
  screen = desk.screen()
  expect desk.press(each("a", "x")) == screen
  expect not screen.contains("add stop") and not screen.contains("misfire")
  expect has_row(desk.press("uy"), "a add stop")
}

test "an added stop is called in its place, by its own bottle's number" {
  var desk = after_closing(1)
  screen = desk.press("a65\r")
  expect has_rows(screen, [
    "Bottle 4 at 65 dbar",
    "1 80 80 dbar 80.0 ✓",
    "4 65 extra next",
    "2 50 50 dbar",
    "3 20 20 dbar",
    "1 spare left",
  ])

  expect screen.contains("◂4") and desk.press("s").contains("Bottle 4 will stay open")
  expect desk.press_after(1s, "n ").contains("Bottle 4 wasn't ready")
  _ = desk.press("n")
  expect desk.settle().contains("Close bottle 4, then press Space")
  expect has_rows(desk.press(" "), ["4 65 extra 65.0 ✓", "Bottle 4 settled at 65.0 dbar"])
}

test "Backspace corrects the depth, and Escape cancels it" {
  var desk = with_spares()
  before = desk.screen()
  expect desk.press("a65").contains("65") and desk.press("\x1b") == before
  expect has_row(desk.press("a79\x7f0\r"), "4 70 extra")
}

test "an added stop is refused if its depth isn't a whole decibar of the profile" {
  var desk = with_spares()
  before = copy desk.app.cast.ascent
  screen = desk.press("a{each("0", "101", "", "6.5", "-5", "1o", "9".repeat(30))}\r")
  expect screen.contains("has to be a whole number from 1 to 100 dbar")
  expect desk.app.cast.ascent == before

  taken = desk.press("a100\r")
  expect has_rows(taken, ["4 100 extra next", "1 80 80 dbar"]) and not taken.contains("Can't")
}

test "an added stop is refused below a closed bottle's stop, and shares its wait at that depth" {
  var desk = after_closing(1)
  expect has_rows(desk.press("a81\r"), ["2 spares left", "take bottle 1 back down from 80 dbar"])
  expect desk.press("a80\r").contains("Close bottle 4")
}

test "a skipped bottle isn't spare, and doesn't limit the depth" {
  var desk = with_spares()
  expect has_rows(desk.press("sya90\r"), [
    "1 80 80 dbar skipped",
    "4 90 extra next",
    "2 50 50 dbar",
  ])
}

test "time that was already spent in an added stop's band counts" {
  var desk = holding_at_50()
  expect desk.press("a51\r").contains("Bottle 4 at 51 dbar")
  expect desk.app.cast.call(true) == cast.Call.settling(17)
  expect has_rows(desk.press("a50\r"), [
    "4 51 extra next", "2 50 50 dbar", "5 50 extra", "3 20 20 dbar",
  ])

  screen = desk.press("a")
  expect screen.contains("there's no spare") and not screen.contains("Add a stop")
}

test "time that was spent in another stop's band doesn't count for an added stop" {
  var desk = holding_at_50()
  screen = desk.press("a53\r")
  expect screen.contains("Bottle 4 at 53 dbar") and screen.contains("╺━┛ dbar too shallow")
  expect desk.app.cast.call(true) == cast.Call.lower(3)
}

test "a stop can be added after the last" {
  var desk = after_closing(3)
  expect desk.screen().contains("No more stops")
  expect desk.press("a1\r").contains("Bottle 4 at 1 dbar")
}

test "an ascent from an empty profile has only spares, and none can be given a stop"
    with scenarios {
  play(() => {
    write_file("plan", three_stops_plan)
    write_file("feed.csv", "")
    program = launch()
    program.type_text("uy")
    expect shows(program, "No more stops") and shows(program, "5 spares left")
    program.type_text("a5\r")
    expect shows(program, "Can't add a stop: the profile is empty.")

    program.type_text("q")
    expect program.wait_for_exit(1s) == 0
    expect sheet_rows() == List.filled_by(5, at => "{at + 1},,,spare,,,,,,,")
  })
}

test "a refusal hides no warning, and goes when the next bottle is recorded" {
  var desk = with_spares()
  desk.app.save_status = :saving
  expect has_rows(desk.press("a0\r"), ["Can't add a stop", "Not saved"])
  expect not desk.press("sy").contains("Can't add a stop")
}

// Marking a misfire, and replacing it.

test "x does nothing until a bottle has been closed" {
  var desk = with_spares()
  screen = desk.press(each("", "sy"))
  expect desk.press("x") == screen and not screen.contains("misfire")
  expect has_row(desk.press(" y"), "x misfire")
}

test "x is about the selected bottle if that's closed, and otherwise the one closed last" {
  var desk = after_closing(2)
  _ = desk.press("sy")

  // The selection goes up from the request with no bottle, and past the skipped bottle.
  for bottle in [2, 2, 2, 1] {
    expect desk.press("x").contains("Did bottle {bottle} misfire?")
    _ = desk.press("n{up}")
  }
}

test "a misfire is marked only once it's confirmed, and keeps what was recorded" {
  var desk = after_closing(2)
  before = desk.screen()
  expect desk.press(each("xn", "x\x1b")) == before

  screen = desk.press("xyn")
  expect has_rows(screen, [
    "1 80 80 dbar 80.0 ✓",
    "2 50 50 dbar misfired",
    "3 20 20 dbar next",
    "2 spares left",
    "Bottle 2 settled at 50.0 dbar T 12.000 S -- O₂ 60.0 misfired",
  ])

  expect has_rows(desk.press("sy"), [
    "2 settled, 0 unsettled",
    "1 skipped, 2 spare",
    "│ 1 misfired",
  ])
}

test "a misfire can be replaced later, but only once" {
  var desk = after_closing(2)
  expect desk.press("xy").contains("Replace it with bottle 4?")
  _ = desk.press(each("n", "\x1b"))

  offer = desk.press("x")
  expect offer.contains("Replace it with bottle 4?") and not offer.contains("misfire?")
  expect has_rows(desk.press("y"), ["Close bottle 4", "4 50 50 dbar next", "1 spare left"])

  before = copy desk.app.cast.ascent
  expect desk.press("xy").contains("Can't replace bottle 2: bottle 4 already replaces it.")
  expect desk.app.cast.ascent == before
}

test "the selection stays on a misfire, so another x can't mark its neighbor" {
  var desk = at_triple_stop()
  _ = desk.press(" ")
  _ = desk.press_after(1s, " {up}{up}")
  expect desk.press("xy").contains("Can't replace bottle 1: there's no spare bottle.")
  expect desk.press("xy").contains("Can't replace bottle 1") and desk.app.schedule().misfired == [1]
}

test "an extra stop's replacement is extra too, and readings arrive while it's offered" {
  var desk = with_spares()
  _ = desk.press("a90\r y")
  _ = desk.press("xy")
  expect desk.move_through([95, 90]).contains("90.0 dbar")
  expect has_rows(desk.press_after(1s, " y"), [
    "4 90 extra misfired",
    "5 90 extra next",
    "0 spares left",
  ])
}

test "a replacement can itself misfire and be replaced" with scenarios {
  play(() => {
    program = start_with_spares(2)
    add_readings([50])
    scenarios.wait(200ms)
    program.type_text("xyy")
    close_bottle(program, 4)
    program.type_text("xyy")
    expect shows(program, "Close bottle 5")
    expect sheet_rows() == [
      "1,80 dbar,80,settled,146.000,80.000,10.0000,35.0000,200.0000,,",
      "2,50 dbar,50,settled,204.000,50.000,10.0000,35.0000,200.0000,yes,",
      "3,20 dbar,20,pending,,,,,,,",
      "4,50 dbar,50,settled,205.000,50.000,10.0000,35.0000,200.0000,yes,2",
      "5,50 dbar,50,pending,,,,,,,4",
    ]
  })
}

test "a bottle whose replacement was skipped gets no other, but a stop can be added at its depth"
    with scenarios {
  play(() => {
    program = start_at_bottom()
    program.type_text("uy")
    settle(100, 80)
    close_bottle(program, 1)
    program.type_text("xyy")
    expect shows_all(program, ["1 80 80 dbar misfired", "4 80 80 dbar next"])
    program.type_text("syx")
    expect shows(program, "Can't replace bottle 1: bottle 4 already replaces it.")

    program.type_text("a80\r")
    expect shows_all(program, ["5 80 extra next"])
    expect sheet_rows()[3..] == ["4,80 dbar,80,skipped,,,,,,,1", "5,extra,80,pending,,,,,,,"]
  })
}

// Moving the next stop.

test "m does nothing on the way down or after the last stop, and isn't offered" {
  var desk = if each(true, false) { lowered_to(100, reserve_plan) } else { after_closing(3) }
  screen = desk.screen()
  expect desk.press("m") == screen and not screen.contains("move")
}

test "m names the next bottle and its depth, and moves just that stop" {
  var desk = after_closing(1)
  expect has_row(desk.screen(), "m move") and desk.press("m").contains("Move bottle 2 from 50 dbar")
  expect has_rows(desk.press("57\x7f6\r"), [
    "Bottle 2 at 56 dbar",
    "1 80 80 dbar 80.0 ✓",
    "2 56 50 dbar next",
    "3 20 20 dbar",
    "2 spares left",
  ])

  expect desk.press("m").contains("Move bottle 2 from 56 dbar")
  expect has_row(desk.press("45\r"), "2 45 50 dbar next")
}

test "a move is refused if its depth isn't a whole decibar of the profile" {
  var desk = with_spares()
  before = copy desk.app.cast.ascent
  expect desk.press("m{each("0", "101", "6.5", "", "-5", "9".repeat(30))}\r")
    .contains("Can't move bottle 1: the depth has to be a whole number from 1 to 100 dbar.")
  expect desk.app.cast.ascent == before

  taken = desk.press("m100\r")
  expect has_row(taken, "1 100 80 dbar next") and not taken.contains("Can't")
}

test "a move is refused if it's below a closed bottle's stop, and Escape cancels one" {
  var desk = after_closing(1)
  (before, screen) = (copy desk.app.cast.ascent, desk.screen())
  expect desk.press("m81\r")
    .contains("Can't move bottle 2: it would take bottle 1 back down from 80 dbar.")
  expect desk.press("m60\x1b") == screen and desk.app.cast.ascent == before
}

test "a move needs no spare" {
  var desk = with_spares("bottles 3\n80\n50\n20")
  expect has_rows(desk.press("m85\r"), ["1 85 80 dbar next", "0 spares left"])
}

test "time that was already spent in a moved stop's band counts, and no other" {
  var desk = holding_at_50()
  for (depth, call) in [(51, cast.Call.settling(17)), (53, :lower(3)), (50, :settling(18))] {
    expect desk.press("m{depth}\r").contains("Bottle 2 at {depth} dbar")
    expect desk.app.cast.call(true) == call
  }
}

test "a stop that's moved above another is called after it, with a wait of its own" {
  var desk = after_closing(1)
  expect has_rows(desk.press("m15\r"), ["Bottle 3 at 20 dbar", "3 20 20 dbar next", "2 15 50 dbar"])
  expect desk.settle().contains("Close bottle 3") and not desk.press(" ").contains(ready)
  expect desk.settle().contains("Close bottle 2")
}

test "a moved bottle's replacement gets the new depth, and can be moved too" {
  var desk = after_closing(1)
  _ = desk.press("m56\r")
  _ = desk.settle()
  expect has_row(desk.press(" xyy"), "4 56 50 dbar next")

  // The close-up has a label on that row.
  expect desk.press("m40\rz")
    .lines()
    .any(line => line.trim().starts_with("40") and line.contains("◂4"))

  rows = sheet.write(desk.app.schedule())
  expect rows.contains("\n4,50 dbar,40,pending,,,,,,,2\n")
    and rows.contains("\n2,50 dbar,56,settled,")
}

// What the screen shows beside the calls. The tests of each key are in test/, by subject.
import ./cast { Cast }
import /test/desk { Desk, ascending, has_row, lowered_to, up }

// The first bottle was closed at 51 dbar and the second was skipped, before a relaunch.
fn resumed() -> Desk {
  var desk = ascending()
  _ = desk.press(" ysy")
  record = desk.app.cast.to_record() else panic("the ascent has begun")
  Desk { app: App.new(Cast.resume(record)) }
}

test "the plot marks each stop with its bottle, and prefers one that's still to come" {
  var desk = ascending()
  expect desk.screen().contains("◂1") and desk.screen().contains("◂2")
  expect desk.press("sysy").contains("◂3") and not desk.screen().contains("◂2")
}

test "the zoom goes in and back out" {
  var desk = lowered_to(200)
  whole = desk.screen()
  expect desk.press("z") != whole and desk.press("z") == whole
}

test "the arrow shows which way the frame is going" {
  var desk = lowered_to(50)
  expect desk.screen().contains("▼ 1.00/s")
  expect desk.move_through([49, 48, 47, 46, 45, 44, 43, 42]).contains("▲ 1.00/s")
}

test "no other message hides a failed save" {
  var desk = ascending()
  desk.app.save_status = each(app.SaveStatus.failed("the disk is full"), app.SaveStatus.saving)
  desk.app.feed_problem = "Can't read the feed"
  expect desk.move_through([900]).contains("Not saved")
}

test "what's in a bottle can be seen after a relaunch" {
  var desk = resumed()
  expect has_row(desk.press(up.repeat(2)), "Bottle 1 unsettled at 51.0 dbar T 12.000")
}

test "no message hides the bottle that's selected" {
  var desk = if each(true, false) { resumed() } else { ascending() }
  if not desk.app.is_just_resumed { _ = desk.press(" ysy") }
  desk.app.save_status = each(app.SaveStatus.saved, :saving, :failed("the disk is full"))
  if each(true, false) { desk.app.feed_problem = "Can't read the feed" }
  _ = desk.move_through([48, each(48, 900)])

  expect has_row(desk.press(up), "Bottle 2 skipped")
  expect has_row(desk.press(up), "Bottle 1 unsettled at 51.0 dbar T 12.000")
}

test "the notice of a resumed ascent doesn't hide the reason why readings aren't being used" {
  var desk = resumed()
  expect desk.move_through([48, 900]).contains("no gap, jump")
  expect desk.move_through([48, 48]).contains("Resumed")
}

type Step = key(u8) | space | move(reading.Pressure) | resize(u8, u8)

test "no keys, readings or window size break the screen" (is_ascending: Bool, steps: List<Step>) {
  var desk = if is_ascending { ascending() } else { lowered_to(0) }
  for step in steps.first_items(40) {
    match step {
      :key(choice) => {
        _ = desk.screen()
        events = desk.session.active_events()
        desk.session.send_event(events[choice % events.size])
      }
      :space => _ = desk.press(" ")
      :move(pressure) => _ = desk.move_through([pressure, pressure])
      :resize(columns, rows) => desk.session.resize((columns, rows / 4))
    }
  }

  _ = desk.screen()
}

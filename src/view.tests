// A Session runs the view with no terminal.
import ./cast { Cast }
import ./feed { Batch }
import ./plan
import ./reading { Dbar, Pressure, Reading }

// An operator at the screen, with a feed that brings one reading each second.
type Desk { app: App, session: ui.Session = ui.Session.new((80, 24)), now: Duration = 0s }

fn Desk.screen(edit self) -> Text {
  @session
    .render((edit provider) => with ui.View = edit provider { show(edit @app, "live") })
    .text()
}

fn Desk.press(edit self, keys: Str) -> Text {
  @session.send_keys(keys)
  @screen()
}

fn Desk.wait(edit self, time: Duration) {
  @session.advance(time)
  @now += time
}

// The oxygen is lowest at 30 dbar.
fn Desk.move_through(edit self, pressures: [Pressure]) -> Text {
  for pressure in pressures {
    @wait(1s)
    oxygen = reading.Quantity.units(200_000 + (pressure.units - 30_000).abs() * 20)
    scan = Reading { time: reading.Seconds.units(@now.ms()), pressure, temperature: 12, oxygen }
    @app.receive(Batch { lines: [:reading(scan)], written_after: @now })
  }

  @screen()
}

fn lowered_to(deepest: Int) -> Desk {
  wishes = plan.parse("bottles 3\nsettle 4\noxygen-min x2\nthermocline\nbottom\nsurface")
  var desk = Desk { app: App.new(Cast.new(wishes)) }
  _ = desk.move_through(List.filled_by(deepest + 1, depth => Dbar.units(depth * 1000)))
  desk
}

// Whether a line has these words, however they're spaced.
fn has_row(screen: Str, words: Str) -> Bool {
  screen.lines().any(line => line.words().list().join(" ").contains(words))
}

test "bottles move to more important features as they're found" {
  var early = lowered_to(7), late = lowered_to(50)
  expect has_row(early.screen(), "oxygen-min not found")
    and has_row(early.screen(), "surface 5 1 of 1")
  expect has_row(late.screen(), "oxygen-min 30 2 of 2")
    and has_row(late.screen(), "surface 5 0 of 1")
}

test "the ascent begins only once it's confirmed, and then lists the bottles from deep to shallow" {
  var desk = lowered_to(50)
  expect desk.press("un").contains("DESCENT")

  screen = desk.press("uy")
  expect screen.contains("ASCENT")
  for row in [
    "1 48 bottom next",
    "2 30 oxygen-min",
    "3 30 oxygen-min",
    "thermocline not found",
    "5 surface no bottle",
  ] {
    expect has_row(screen, row)
  }
}

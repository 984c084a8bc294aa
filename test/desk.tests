// Helpers for tests that run the view in a Session, with no terminal and no files.
import extra/term_ui as ui
import /src/app { App }
import /src/cast { Call, Cast }
import /src/feed { Batch }
import /src/plan
import /src/reading { Dbar, Pressure, Quantity, Reading, Seconds }
import /src/space_timing { KeyboardTimer, SpaceTiming }
import /src/view

// An operator at the screen, with a feed that brings one reading each second.
pub data Desk { app: App, session: ui.Session = ui.Session.new((80, 24)), now: Duration = 0s }

// The timer is new each time, so no key has waited.
pub fn Desk.screen(edit self) -> Text {
  with SpaceTiming = KeyboardTimer.new(Clock.monotonic()) {
    @session
      .render((edit provider) => with ui.View = edit provider { view.show(edit @app, "live") })
      .text()
  }
}

pub fn Desk.press(edit self, keys: Str) -> Text {
  @session.send_keys(keys)
  @screen()
}

pub fn Desk.wait(edit self, time: Duration) {
  @session.advance(time)
  @now += time
}

pub fn Desk.press_after(edit self, time: Duration, keys: Str) -> Text {
  @wait(time)
  @press(keys)
}

pub const up = "\x1b[A"

pub type Reply = yes | no | escape

pub fn Desk.reply(edit self, reply: Reply) {
  _ = match reply {
    :yes => @press("y")
    :no => @press("n")
    :escape => @press("\x1b")
  }
}

// The oxygen is lowest at 30 dbar.
pub fn Desk.move_through(edit self, pressures: [Pressure]) -> Text {
  for pressure in pressures {
    @wait(1s)
    oxygen = Quantity.units(200_000 + min((pressure.units - 30_000).abs(), 100_000) * 20)
    scan = Reading { time: Seconds.units(@now.ms()), pressure, temperature: 12, oxygen }
    @app.receive(Batch { lines: [:reading(scan)], written_after: @now })
  }

  @screen()
}

// Comes up to the next stop, and holds there until its bottle is ready.
pub fn Desk.settle(edit self) -> Text {
  stop = @app.schedule().next() else panic("a stop remains")
  for _ in 0..200 {
    if @app.cast.call(true) == Call.ready { break }
    now_at = @app.cast.track.latest()?.pressure else panic("the frame has been seen")
    _ = @move_through([Dbar.units(max(now_at.units - 1000, stop.depth * 1000))])
  }

  @screen()
}

// Reading the screen.

pub const ready = "╹┗╸┗━╸╹ ╹╺┻┛ ╹"  // The last row of READY.

// Whether a line has these words, however they're spaced.
pub fn has_row(screen: Str, words: Str) -> Bool {
  screen.lines().any(line => line.words().list().join(" ").contains(words))
}

// Whether the screen has each of these rows, in this order.
pub fn has_rows(screen: Str, rows: [Str]) -> Bool {
  places = rows.filter_map(row => screen.lines().find_where(line => has_row(line, row)))
  places.size == rows.size and places.is_sorted()
}

// Bringing a cast to where a test begins.

const usual_plan = "bottles 3\nsettle 4\noxygen-min x2\nthermocline\nbottom\nsurface"

// The frame has come down at 1 dbar a second.
pub fn lowered_to(deepest: Int, plan_text: Str = usual_plan) -> Desk {
  var desk = Desk { app: App.new(Cast.new(plan.parse(plan_text))) }
  _ = desk.move_through(List.filled_by(deepest + 1, depth => Dbar.units(depth * 1000)))
  desk
}

// The frame is at 51 dbar, and the stops are at 48, 30 and 30.
pub fn ascending() -> Desk {
  var desk = lowered_to(50)
  _ = desk.press("uy")
  _ = desk.move_through([51])
  desk
}

// The first of three bottles at 50 dbar is ready.
pub fn at_triple_stop() -> Desk {
  var desk = lowered_to(52, "bottles 3\nsettle 2\n50 x3")
  _ = desk.press("uy")
  expect desk.move_through([50, 50, 50]).contains(ready)
  desk
}

pub const reserve_plan = "bottles 5\nreserve 2\n80\n50\n20\n10"

// The ascent has just begun from 100 dbar.
pub fn with_spares(plan_text: Str = reserve_plan) -> Desk {
  var desk = lowered_to(100, plan_text)
  _ = desk.press("uy")
  desk
}

// Closes this many bottles, each when it's ready.
pub fn after_closing(count: Int) -> Desk {
  var desk = with_spares()
  for _ in 0..count {
    expect desk.settle().contains(ready)
    _ = desk.press(" ")
  }

  desk
}

// Bottle 1 is closed, and the frame has reached 50 dbar and held there for 10 seconds more.
pub fn holding_at_50() -> Desk {
  var desk = after_closing(1)
  _ = desk.move_through(List.filled_by(40, second => Dbar.units(max(79 - second, 50) * 1000)))
  expect desk.app.cast.call(true) == Call.settling(18)
  desk
}

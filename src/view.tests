// A Session runs the view with no terminal.
import json
import ./cast { Cast }
import ./reading { Dbar, Pressure }
import ./sheet
import /test/desk {
  Desk, after_closing, ascending, at_triple_stop, has_row, has_rows, holding_at_50, lowered_to,
  ready, reserve_plan, up, with_spares,
}

test "the plot marks each stop with its bottle, and prefers one that's still to come" {
  var desk = ascending()
  expect desk.screen().contains("◂1") and desk.screen().contains("◂2")
  expect desk.press("sysy").contains("◂3") and not desk.screen().contains("◂2")
}

test "the zoom goes in and back out" {
  var desk = lowered_to(200)
  whole = desk.screen()
  expect desk.press("z") != whole and desk.press("z") == whole
}

test "the arrow shows which way the frame is going" {
  var desk = lowered_to(50)
  expect desk.screen().contains("▼ 1.00/s")
  expect desk.move_through([49, 48, 47, 46, 45, 44, 43, 42]).contains("▲ 1.00/s")
}

test "no other message hides a failed save" {
  var desk = ascending()
  desk.app.save_status = each(app.SaveStatus.failed("the disk is full"), app.SaveStatus.saving)
  desk.app.feed_problem = "Can't read the feed"
  expect desk.move_through([900]).contains("Not saved")
}

// The first bottle was closed at 51 dbar and the second was skipped, before a restart.
fn resumed() -> Desk {
  var desk = ascending()
  _ = desk.press(" ysy")
  record = desk.app.cast.to_record() else panic("the ascent has begun")
  Desk { app: App.new(Cast.resume(record)) }
}

test "what's in a bottle can be seen after a restart" {
  var desk = resumed()
  expect has_row(desk.press(up.repeat(2)), "Bottle 1 unsettled at 51.0 dbar T 12.000")
}

test "no message hides the bottle that's selected" {
  var desk = if each(true, false) { resumed() } else { ascending() }
  if not desk.app.is_just_resumed { _ = desk.press(" ysy") }
  desk.app.save_status = each(app.SaveStatus.saved, :saving, :failed("the disk is full"))
  if each(true, false) { desk.app.feed_problem = "Can't read the feed" }
  _ = desk.move_through([48, each(48, 900)])

  expect has_row(desk.press(up), "Bottle 2 skipped")
  expect has_row(desk.press(up), "Bottle 1 unsettled at 51.0 dbar T 12.000")
}

test "a restart doesn't hide the reason why readings aren't being used" {
  var desk = resumed()
  expect desk.move_through([48, 900]).contains("no gap, jump")
  expect desk.move_through([48, 48]).contains("Resumed")
}

type Step = key(u8) | move(Pressure) | resize(u8, u8)

test "no keys, readings or window size break the screen" (is_ascending: Bool, steps: List<Step>) {
  var desk = if is_ascending { ascending() } else { lowered_to(0) }
  for step in steps.first_items(40) {
    match step {
      :key(choice) => {
        _ = desk.screen()
        events = desk.session.active_events()
        desk.session.send_event(events[choice % events.size])
      }
      :move(pressure) => _ = desk.move_through([pressure, pressure])
      :resize(columns, rows) => desk.session.resize((columns, rows / 4))
    }
  }

  _ = desk.screen()
}

test "the reserve is kept from the requests, and the screen counts the spares" {
  var desk = with_spares()
  expect has_rows(desk.screen(), [
    "1 80 80 dbar next",
    "2 50 50 dbar",
    "3 20 20 dbar",
    "10 10 dbar no bottle",
    "2 spares left",
  ])
}

test "a and x do nothing on the way down, and aren't offered" {
  var desk = lowered_to(100, reserve_plan)
  screen = desk.screen()
  expect desk.press(each("a", "x")) == screen
  expect not screen.contains("add stop") and not screen.contains("misfire")
  expect has_row(desk.press("uy"), "a add stop")
}

test "an added stop is called in its place, by its own bottle's number" {
  var desk = after_closing(1)
  screen = desk.press("a65\r")
  expect has_rows(screen, [
    "Bottle 4 at 65 dbar",
    "1 80 80 dbar 80.0 ✓",
    "4 65 extra next",
    "2 50 50 dbar",
    "3 20 20 dbar",
    "1 spare left",
  ])

  expect screen.contains("◂4") and desk.press("s").contains("Bottle 4 will stay open")
  expect desk.press_after(1s, "n ").contains("Bottle 4 wasn't ready")
  _ = desk.press("n")
  expect desk.settle().contains("Close bottle 4, then press Space")
  expect has_rows(desk.press(" "), ["4 65 extra 65.0 ✓", "Bottle 4 settled at 65.0 dbar"])
}

test "Backspace corrects the depth, and Escape cancels it" {
  var desk = with_spares()
  before = desk.screen()
  expect desk.press("a65").contains("65") and desk.press("\x1b") == before
  expect has_row(desk.press("a79\x7f0\r"), "4 70 extra")
}

test "a depth that isn't a whole decibar of the profile is refused" {
  var desk = with_spares()
  before = copy desk.app.cast.ascent
  screen = desk.press("a{each("0", "101", "", "6.5", "-5", "1o", "9".repeat(30))}\r")
  expect screen.contains("has to be a whole number from 1 to 100 dbar")
  expect desk.app.cast.ascent == before

  taken = desk.press("a100\r")
  expect has_rows(taken, ["4 100 extra next", "1 80 80 dbar"]) and not taken.contains("Can't")
}

test "so is one below a closed bottle's stop, though that stop's own wait serves it" {
  var desk = after_closing(1)
  expect has_rows(desk.press("a81\r"), ["2 spares left", "take bottle 1 back down from 80 dbar"])
  expect desk.press("a80\r").contains("Close bottle 4")
}

test "a skipped bottle isn't spare, and doesn't limit the depth" {
  var desk = with_spares()
  expect has_rows(desk.press("sya90\r"), [
    "1 80 80 dbar skipped",
    "4 90 extra next",
    "2 50 50 dbar",
  ])
}

test "time that was already spent in an added stop's band counts" {
  var desk = holding_at_50()
  expect desk.press("a51\r").contains("Bottle 4 at 51 dbar")
  expect desk.app.cast.call(true) == cast.Call.settling(17)
  expect has_rows(desk.press("a50\r"), [
    "4 51 extra next", "2 50 50 dbar", "5 50 extra", "3 20 20 dbar",
  ])

  screen = desk.press("a")
  expect screen.contains("there's no spare") and not screen.contains("Add a stop")
}

test "but not time in another stop's" {
  var desk = holding_at_50()
  screen = desk.press("a53\r")
  expect screen.contains("Bottle 4 at 53 dbar") and screen.contains("╺━┛ dbar too shallow")
  expect desk.app.cast.call(true) == cast.Call.lower(3)
}

test "a stop can be added after the last" {
  var desk = after_closing(3)
  expect desk.screen().contains("No more stops")
  expect desk.press("a1\r").contains("Bottle 4 at 1 dbar")
}

test "a refusal hides no warning, and goes when the next bottle is recorded" {
  var desk = with_spares()
  desk.app.save_status = :saving
  expect has_rows(desk.press("a0\r"), ["Can't add a stop", "Not saved"])
  expect not desk.press("sy").contains("Can't add a stop")
}

test "x does nothing until a bottle has been closed" {
  var desk = with_spares()
  screen = desk.press(each("", "sy"))
  expect desk.press("x") == screen and not screen.contains("misfire")
  expect has_row(desk.press(" y"), "x misfire")
}

test "x is about the selected bottle if that's closed, and otherwise the one closed last" {
  var desk = after_closing(2)
  _ = desk.press("sy")

  // The selection goes up from the request with no bottle, and past the skipped bottle.
  for bottle in [2, 2, 2, 1] {
    expect desk.press("x").contains("Did bottle {bottle} misfire?")
    _ = desk.press("n{up}")
  }
}

test "a misfire is marked only once it's confirmed, and keeps what was recorded" {
  var desk = after_closing(2)
  before = desk.screen()
  expect desk.press(each("xn", "x\x1b")) == before

  screen = desk.press("xyn")
  expect has_rows(screen, [
    "1 80 80 dbar 80.0 ✓",
    "2 50 50 dbar misfired",
    "3 20 20 dbar next",
    "2 spares left",
    "Bottle 2 settled at 50.0 dbar T 12.000 S -- O₂ 60.0 misfired",
  ])

  expect has_rows(desk.press("sy"), [
    "2 settled, 0 unsettled",
    "1 skipped, 2 spare",
    "│ 1 misfired",
  ])
}

test "a misfire can be replaced later, but only once" {
  var desk = after_closing(2)
  expect desk.press("xy").contains("Replace it with bottle 4?")
  _ = desk.press(each("n", "\x1b"))

  offer = desk.press("x")
  expect offer.contains("Replace it with bottle 4?") and not offer.contains("misfire?")
  expect has_rows(desk.press("y"), ["Close bottle 4", "4 50 50 dbar next", "1 spare left"])

  before = copy desk.app.cast.ascent
  expect desk.press("xy").contains("Can't replace bottle 2: bottle 4 already replaces it.")
  expect desk.app.cast.ascent == before
}

test "the selection stays on a misfire, so another x can't mark its neighbor" {
  var desk = at_triple_stop()
  _ = desk.press(" ")
  _ = desk.press_after(1s, " {up}{up}")
  expect desk.press("xy").contains("Can't replace bottle 1: there's no spare bottle.")
  expect desk.press("xy").contains("Can't replace bottle 1") and desk.app.schedule().misfired == [1]
}

test "an extra stop's replacement is extra too, and readings arrive while it's offered" {
  var desk = with_spares()
  _ = desk.press("a90\r y")
  _ = desk.press("xy")
  expect desk.move_through([95, 90]).contains("90.0 dbar")
  expect has_rows(desk.press_after(1s, " y"), [
    "4 90 extra misfired",
    "5 90 extra next",
    "0 spares left",
  ])
}

test "m does nothing on the way down or after the last stop, and isn't offered" {
  var desk = if each(true, false) { lowered_to(100, reserve_plan) } else { after_closing(3) }
  screen = desk.screen()
  expect desk.press("m") == screen and not screen.contains("move")
}

test "m names the next bottle and its depth, and moves just that stop" {
  var desk = after_closing(1)
  expect has_row(desk.screen(), "m move") and desk.press("m").contains("Move bottle 2 from 50 dbar")
  expect has_rows(desk.press("57\x7f6\r"), [
    "Bottle 2 at 56 dbar",
    "1 80 80 dbar 80.0 ✓",
    "2 56 50 dbar next",
    "3 20 20 dbar",
    "2 spares left",
  ])

  expect desk.press("m").contains("Move bottle 2 from 56 dbar")
  expect has_row(desk.press("45\r"), "2 45 50 dbar next")
}

test "a move is refused if its depth isn't a whole decibar of the profile" {
  var desk = with_spares()
  before = copy desk.app.cast.ascent
  expect desk.press("m{each("0", "101", "6.5", "", "-5", "9".repeat(30))}\r")
    .contains("Can't move bottle 1: the depth has to be a whole number from 1 to 100 dbar.")
  expect desk.app.cast.ascent == before

  taken = desk.press("m100\r")
  expect has_row(taken, "1 100 80 dbar next") and not taken.contains("Can't")
}

test "or if it's below a closed bottle's stop, and Escape cancels it" {
  var desk = after_closing(1)
  (before, screen) = (copy desk.app.cast.ascent, desk.screen())
  expect desk.press("m81\r")
    .contains("Can't move bottle 2: it would take bottle 1 back down from 80 dbar.")
  expect desk.press("m60\x1b") == screen and desk.app.cast.ascent == before
}

test "a move needs no spare" {
  var desk = with_spares("bottles 3\n80\n50\n20")
  expect has_rows(desk.press("m85\r"), ["1 85 80 dbar next", "0 spares left"])
}

test "time that was already spent in a moved stop's band counts, and no other" {
  var desk = holding_at_50()
  for (depth, call) in [(51, cast.Call.settling(17)), (53, :lower(3)), (50, :settling(18))] {
    expect desk.press("m{depth}\r").contains("Bottle 2 at {depth} dbar")
    expect desk.app.cast.call(true) == call
  }
}

test "a stop that's moved above another is called after it, with a wait of its own" {
  var desk = after_closing(1)
  expect has_rows(desk.press("m15\r"), ["Bottle 3 at 20 dbar", "3 20 20 dbar next", "2 15 50 dbar"])
  expect desk.settle().contains("Close bottle 3") and not desk.press(" ").contains(ready)
  expect desk.settle().contains("Close bottle 2")
}

test "a moved bottle's replacement gets the new depth, and can be moved too" {
  var desk = after_closing(1)
  _ = desk.press("m56\r")
  _ = desk.settle()
  expect has_row(desk.press(" xyy"), "4 56 50 dbar next")

  // The close-up has a label on that row.
  expect desk.press("m40\rz")
    .lines()
    .any(line => line.trim().starts_with("40") and line.contains("◂4"))

  rows = sheet.write(desk.app.schedule())
  expect rows.contains("\n4,50 dbar,40,pending,,,,,,,2\n")
    and rows.contains("\n2,50 dbar,56,settled,")
}

// A model of the spares and of moves, written from the tickets. It keeps a row for each bottle that
// has a stop, and works out afresh which is next.

type TypedDepth = Int where 0 <= it <= 14
type Place = Int where 0 <= it <= 6

type Order =
  | close
  | close_early
  | skip
  | add(TypedDepth)
  | move(TypedDepth)
  | misfire(row: Place, is_marked: Bool, is_replaced: Bool)
  | resume

type Orders = List<Order> where it.size <= 16

data Row {
  request: Text,
  depth: Int,
  status: Text = "pending",
  is_misfired: Bool = false,
  replaces: Int? = none,
}

// Bottle `n` has row `n - 1`. `taken` has the bottles that were closed or skipped, in order.
// `precedence` has every bottle with a row, in the order that breaks a tie in depth.
type Log { rows: List<Row>, precedence: List<Int>, taken: List<Int> = [] }

fn Log.route(self) -> List<Int> {
  remaining = @precedence.filter(bottle => not @taken.has(bottle))
  @taken + remaining.sorted_by(bottle => -@rows[bottle - 1].depth)
}

fn Log.next(self) -> Int? { @route().get(@taken.size) }

fn Log.is_closed(self, bottle: Int) -> Bool { @rows[bottle - 1].status.ends_with("settled") }

fn Log.finish(edit self, status: Str) {
  bottle = @next() else return
  @rows[bottle - 1].status = status
  @taken.push(bottle)
}

// The profile reaches 13 dbar.
fn Log.allows(self, depth: Int) -> Bool {
  1 <= depth <= 13
    and @taken.all(bottle => not @is_closed(bottle) or depth <= @rows[bottle - 1].depth)
}

// There are 7 bottles.
fn Log.add(edit self, row: Row) -> Bool {
  is_allowed = @rows.size < 7
    and @allows(row.depth)
    and (row.replaces is none or @rows.all(other => other.replaces != row.replaces))
  if is_allowed {
    @rows.push(row)
    @precedence.push(@rows.size)
  }

  is_allowed
}

fn Desk.report_misfire(edit self, edit log: Log, row: Place, is_marked: Bool, is_replaced: Bool) {
  before = @press(up.repeat(7) + "\x1b[B".repeat(row))
  selected = log.route()[min(row, log.rows.size - 1)]
  screen = @press("x")
  bottle = (log.taken + [selected]).last_where(each => log.is_closed(each)) else {
    expect screen == before
    return
  }

  failed = copy log.rows[bottle - 1]
  expect screen.contains("Did bottle {bottle} misfire?") == not failed.is_misfired
  if not failed.is_misfired {
    _ = @press(if is_marked { "y" } else { "n" })
    if not is_marked { return }
    log.rows[bottle - 1].is_misfired = true
  }

  var replaced = copy log
  is_allowed = replaced.add(Row { request: failed.request, depth: failed.depth, replaces: bottle })
  expect @screen().contains("Replace it with bottle {log.rows.size + 1}?") == is_allowed
  expect @screen().contains("Can't replace bottle {bottle}:") == not is_allowed
  _ = @press(if is_replaced { "y" } else { "n" })
  if is_replaced { log = replaced }
}

fn Desk.move_next(edit self, edit log: Log, depth: Int) {
  (before, screen) = (@screen(), @press("m"))
  bottle = log.next() else {
    expect screen == before
    return
  }

  expect screen.contains("Move bottle {bottle} from {log.rows[bottle - 1].depth} dbar")
  expect @press("{depth}\r").contains("Can't move bottle {bottle}:") == not log.allows(depth)
  if not log.allows(depth) { return }
  log.rows[bottle - 1].depth = depth
  log.precedence = [bottle] + log.precedence.filter(other => other != bottle)
}

fn Desk.obey(edit self, edit log: Log, order: Order) {
  match order {
    :close => {
      depth = log.rows[(log.next() else return) - 1].depth
      _ = @move_through([Dbar.units(depth * 1000); 3])
      _ = @press(" ")
      log.finish("settled")
    }
    :close_early => {
      _ = @move_through([20])
      _ = @press(" y")
      log.finish("unsettled")
    }
    :skip => {
      _ = @press("sy")
      log.finish("skipped")
    }
    :add(depth) => {
      is_added = log.add(Row { request: "extra", depth })
      expect @press("a{depth}\r").contains("Can't add a stop") == not is_added
    }
    :move(depth) => @move_next(edit log, depth)
    :misfire(row, is_marked, is_replaced) => @report_misfire(edit log, row, is_marked, is_replaced)
    :resume => {
      saved = json.encode(@app.cast.to_record() else panic("the ascent has begun"))
      @app = App.new(Cast.resume(json.decode_saved<cast.Record>(saved)))
    }
  }
}

fn expect_as_logged(orders: [Order]) {
  var desk = lowered_to(13, "bottles 7\nreserve 2\nsettle 2\n8 x2\n11")
  var log = Log {
    rows: [11, 8, 8].map(depth => Row { request: "{depth} dbar", depth }),
    precedence: [1, 2, 3],
  }

  _ = desk.press("uy")
  for order in orders {
    desk.obey(edit log, order)
    screen = desk.screen()
    table_rows = log.route().map(bottle => {
      row = log.rows[bottle - 1]
      " {bottle} {row.depth} {row.request}"
    })

    expect has_rows(screen, table_rows.map(row => row[..]))
    expect screen.contains("No more stops") == (log.next() is none)
    expect screen.contains(" {(7 - log.rows.size).with_noun("spare", "spares")} left")

    written = sheet.write(desk.app.schedule())
    for at, row in log.rows {
      line = written.lines()[at + 1]
      expect line.starts_with("{at + 1},{row.request},{row.depth},{row.status},")
      expect line.ends_with(
        ",{if row.is_misfired { "yes" } else { "" }},{row.replaces.map(bottle => "{bottle}") else ""}"
      )
    }
  }
}

test "the table and the sheet agree with the model, whatever is added, moved or replaced" (
  orders: Orders,
) {
  expect_as_logged(orders)
}

// A quick run's few generated lists seldom use up the spares.
test "and until there are none left" {
  expect_as_logged([
    :skip,
    :add(13),
    :close_early,
    :misfire(0, true, true),
    :skip,
    :misfire(1, true, true),
    :resume,
    :close,
    :close,
    :misfire(3, true, true),
    :add(9),
    :add(1),
    :misfire(4, true, true),
    :add(1),
    :close,
    :close,
  ])
}

test "and when each kind of stop is moved past the others" {
  expect_as_logged([
    :move(7),
    :move(8),
    :add(13),
    :move(7),
    :resume,
    :skip,
    :move(12),
    :close,
    :move(13),
    :misfire(1, true, true),
    :move(1),
    :resume,
    :close_early,
    :move(8),
    :close,
    :move(7),
    :close,
    :move(1),
  ])
}

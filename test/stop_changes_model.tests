// A model of the spares and of moves, written from the tickets. It keeps a row for each bottle that
// has a stop, and works out afresh which is next.
import json
import /src/app { App }
import /src/cast { Cast }
import /src/reading { Dbar }
import /src/sheet
import ./desk { Desk, has_rows, lowered_to, up }
import ./scene { screen }

type TypedDepth = Int where 0 <= it <= 14
type Place = Int where 0 <= it <= 6

type Order =
  | close
  | close_early
  | skip
  | add(TypedDepth)
  | move(TypedDepth)
  | misfire(row: Place, is_marked: Bool, is_replaced: Bool)
  | resume

type Orders = List<Order> where it.size <= 16

data Row {
  request: Text,
  depth: Int,
  status: Text = "pending",
  is_misfired: Bool = false,
  replaces: Int? = none,
}

// Bottle `n` has row `n - 1`. `taken` has the bottles that were closed or skipped, in order.
// `precedence` has every bottle with a row, in the order that breaks a tie in depth.
type Log { rows: List<Row>, precedence: List<Int>, taken: List<Int> = [] }

fn Log.route(self) -> List<Int> {
  remaining = @precedence.filter(bottle => not @taken.has(bottle))
  @taken + remaining.sorted_by(bottle => -@rows[bottle - 1].depth)
}

fn Log.next(self) -> Int? { @route().get(@taken.size) }

fn Log.is_closed(self, bottle: Int) -> Bool { @rows[bottle - 1].status.ends_with("settled") }

fn Log.finish(edit self, status: Str) {
  bottle = @next() else return
  @rows[bottle - 1].status = status
  @taken.push(bottle)
}

// The profile reaches 13 dbar.
fn Log.allows(self, depth: Int) -> Bool {
  1 <= depth <= 13
    and @taken.all(bottle => not @is_closed(bottle) or depth <= @rows[bottle - 1].depth)
}

// There are 7 bottles.
fn Log.add(edit self, row: Row) -> Bool {
  is_allowed = @rows.size < 7
    and @allows(row.depth)
    and (row.replaces is none or @rows.all(other => other.replaces != row.replaces))
  if is_allowed {
    @rows.push(row)
    @precedence.push(@rows.size)
  }

  is_allowed
}

fn Desk.report_misfire(edit self, edit log: Log, row: Place, is_marked: Bool, is_replaced: Bool) {
  before = @press(up.repeat(7) + "\x1b[B".repeat(row))
  selected = log.route()[min(row, log.rows.size - 1)]
  screen = @press("x")
  bottle = (log.taken + [selected]).last_where(each => log.is_closed(each)) else {
    expect screen == before
    return
  }

  failed = copy log.rows[bottle - 1]
  expect screen.contains("Did bottle {bottle} misfire?") == not failed.is_misfired
  if not failed.is_misfired {
    _ = @press(if is_marked { "y" } else { "n" })
    if not is_marked { return }
    log.rows[bottle - 1].is_misfired = true
  }

  var replaced = copy log
  is_allowed = replaced.add(Row { request: failed.request, depth: failed.depth, replaces: bottle })
  expect @screen().contains("Replace it with bottle {log.rows.size + 1}?") == is_allowed
  expect @screen().contains("Can't replace bottle {bottle}:") == not is_allowed
  _ = @press(if is_replaced { "y" } else { "n" })
  if is_replaced { log = replaced }
}

fn Desk.move_next(edit self, edit log: Log, depth: Int) {
  (before, screen) = (@screen(), @press("m"))
  bottle = log.next() else {
    expect screen == before
    return
  }

  expect screen.contains("Move bottle {bottle} from {log.rows[bottle - 1].depth} dbar")
  expect @press("{depth}\r").contains("Can't move bottle {bottle}:") == not log.allows(depth)
  if not log.allows(depth) { return }
  log.rows[bottle - 1].depth = depth
  log.precedence = [bottle] + log.precedence.filter(other => other != bottle)
}

fn Desk.obey(edit self, edit log: Log, order: Order) {
  match order {
    :close => {
      depth = log.rows[(log.next() else return) - 1].depth
      _ = @move_through([Dbar.units(depth * 1000); 3])
      _ = @press(" ")
      log.finish("settled")
    }
    :close_early => {
      _ = @move_through([20])
      _ = @press(" y")
      log.finish("unsettled")
    }
    :skip => {
      _ = @press("sy")
      log.finish("skipped")
    }
    :add(depth) => {
      is_added = log.add(Row { request: "extra", depth })
      expect @press("a{depth}\r").contains("Can't add a stop") == not is_added
    }
    :move(depth) => @move_next(edit log, depth)
    :misfire(row, is_marked, is_replaced) => @report_misfire(edit log, row, is_marked, is_replaced)
    :resume => {
      saved = json.encode(@app.cast.to_record() else panic("the ascent has begun"))
      @app = App.new(Cast.resume(json.decode_saved<cast.Record>(saved)))
    }
  }
}

fn expect_as_logged(orders: [Order]) {
  var desk = lowered_to(13, "bottles 7\nreserve 2\nsettle 2\n8 x2\n11")
  var log = Log {
    rows: [11, 8, 8].map(depth => Row { request: "{depth} dbar", depth }),
    precedence: [1, 2, 3],
  }

  _ = desk.press("uy")
  for order in orders {
    desk.obey(edit log, order)
    screen = desk.screen()
    table_rows = log.route().map(bottle => {
      row = log.rows[bottle - 1]
      " {bottle} {row.depth} {row.request}"
    })

    expect has_rows(screen, table_rows.map(row => row[..]))
    expect screen.contains("No more stops") == (log.next() is none)
    expect screen.contains(" {(7 - log.rows.size).with_noun("spare", "spares")} left")

    written = sheet.write(desk.app.schedule())
    for at, row in log.rows {
      line = written.lines()[at + 1]
      expect line.starts_with("{at + 1},{row.request},{row.depth},{row.status},")
      expect line.ends_with(
        ",{if row.is_misfired { "yes" } else { "" }},{row.replaces.map(bottle => "{bottle}") else ""}"
      )
    }
  }
}

test "the table and the sheet agree with the model, whatever is added, moved or replaced" (
  orders: Orders,
) {
  expect_as_logged(orders)
}

// A quick run's few generated lists seldom use up the spares.
test "the table and the sheet agree with the model until no spares are left" {
  expect_as_logged([
    :skip,
    :add(13),
    :close_early,
    :misfire(0, true, true),
    :skip,
    :misfire(1, true, true),
    :resume,
    :close,
    :close,
    :misfire(3, true, true),
    :add(9),
    :add(1),
    :misfire(4, true, true),
    :add(1),
    :close,
    :close,
  ])
}

test "the table and the sheet agree with the model as each kind of stop is moved past the others" {
  expect_as_logged([
    :move(7),
    :move(8),
    :add(13),
    :move(7),
    :resume,
    :skip,
    :move(12),
    :close,
    :move(13),
    :misfire(1, true, true),
    :move(1),
    :resume,
    :close_early,
    :move(8),
    :close,
    :move(7),
    :close,
    :move(1),
  ])
}

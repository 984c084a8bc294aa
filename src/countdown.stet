// The panel that calls the next stop, in figures large enough to read from across the lab.
import extra/term_ui as ui
import extra/tui { Frame, Style }
import ./cast { Call, Cast }
import ./look
import ./reading { Dbar, approximate }
import ./schedule { Bottle, Schedule }

// The winch driver needs this much warning of a stop.
const slow_down_distance: Dbar = 10

// Any slower, and the frame isn't really on its way, so there's no time of arrival to give.
const min_dbar_per_second = 0.1

// `figure` is drawn large, with `unit` beside it and `advice` below.
data Notice { figure: Text, unit: Text, advice: Text, style: Style }

pub fn show(cast: Cast, ascent: Schedule, is_live: Bool) {
  (some(stop), some(call)) = (ascent.next(), cast.call(is_live)) else return summary(ascent)
  ui.panel("Bottle {stop.bottle} at {stop.depth} dbar", padding: (1, 0), () => {
    notice = describe(call, stop.bottle, cast.track.speed())
    ui.canvas(height: :fixed(3), (edit screen) => draw_large(edit screen, notice))
    ui.label(notice.advice, style: notice.style)
  })
}

fn describe(call: Call, bottle: Bottle, speed: F64?) -> Notice {
  match call {
    :no_signal => Notice {
      figure: "---",
      unit: "",
      advice: "No signal from the frame",
      style: look.alarm,
    }
    :haul(distance) => Notice {
      figure: "{distance.to_int(:half_up)}",
      unit: "dbar to haul",
      advice: hauling_advice(distance, speed),
      style: if distance <= slow_down_distance { look.caution } else { Style {} },
    }
    :lower(distance) => Notice {
      figure: "{distance.to_int(:half_up)}",
      unit: "dbar too shallow",
      advice: "Lower, or skip with s",
      style: look.alarm,
    }

    // Rounding up means that it never shows 0 before the bottle is ready.
    :settling(left) => Notice {
      figure: "{left.to_int(:up)}",
      unit: "s to settle",
      advice: "Stop the winch and hold",
      style: look.caution,
    }
    :ready => Notice {
      figure: "READY",
      unit: "",
      advice: "Close bottle {bottle}, then press Space",
      style: look.good,
    }
  }
}

fn hauling_advice(distance: Dbar, speed: F64?) -> Text {
  if distance <= slow_down_distance { return "Slow down" }
  if speed is some(sinking) and -sinking >= min_dbar_per_second {
    seconds = (approximate(distance) / -sinking).to_int() else panic("it's moving")
    return "Arriving in {seconds / 60}:{(seconds % 60).zero_pad(2)}"
  }

  "Haul in"
}

fn summary(ascent: Schedule) {
  settled = ascent.outcomes.count(outcome => outcome is :settled(_))
  unsettled = ascent.outcomes.count(outcome => outcome is :unsettled(_))
  ui.panel("No more stops", padding: (1, 0), () => {
    ui.label("{settled} settled, {unsettled} unsettled")
    ui.label("{ascent.stops.size - settled - unsettled} skipped, {ascent.spares()} spare")
    ui.label("{ascent.misfired.size} misfired")
    ui.label("Bring the frame aboard", style: look.good)
  })
}

fn draw_large(edit screen: Frame, notice: Notice) {
  var column = 0
  for char in notice.figure.chars {
    for row, line in glyph(char) { screen.put(column, row, line, notice.style) }
    column += 3
  }

  screen.put(column + 1, 2, notice.unit, notice.style)
}

table glyph(char: Char) -> [Str; 3] {
  '0'  => ["┏━┓", "┃ ┃", "┗━┛"]
  '1'  => ["╺┓ ", " ┃ ", "╺┻╸"]
  '2'  => ["╺━┓", "┏━┛", "┗━╸"]
  '3'  => ["╺━┓", " ━┫", "╺━┛"]
  '4'  => ["╻ ╻", "┗━┫", "  ╹"]
  '5'  => ["┏━╸", "┗━┓", "╺━┛"]
  '6'  => ["┏━╸", "┣━┓", "┗━┛"]
  '7'  => ["╺━┓", "  ┃", "  ╹"]
  '8'  => ["┏━┓", "┣━┫", "┗━┛"]
  '9'  => ["┏━┓", "┗━┫", "╺━┛"]
  'R'  => ["┏━┓", "┣┳┛", "╹┗╸"]
  'E'  => ["┏━╸", "┣━ ", "┗━╸"]
  'A'  => ["┏━┓", "┣━┫", "╹ ╹"]
  'D'  => ["╺┳┓", " ┃┃", "╺┻┛"]
  'Y'  => ["╻ ╻", "┗┳┛", " ╹ "]
  else => ["   ", "╺━╸", "   "]
}

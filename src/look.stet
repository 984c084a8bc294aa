// The colors and the ways of writing numbers that all parts of the screen share.
import extra/tui { Color, Style }
import ./reading { Dbar, Quantity, Sensor, Value, approximate }
import ./schedule { Outcome, Schedule }

pub const muted = Style { dim: true }
pub const good = Style { color: :green, bold: true }
pub const caution = Style { color: :yellow }
pub const alarm = Style { color: :red, bold: true }

pub table color(sensor: Sensor) -> Color {
  :temperature => :red
  :salinity    => :green
  :oxygen      => :cyan
}

// A bottle that's still to be closed has no outcome.
table outcome(happened: Outcome?) -> Style {
  none                => Style {}
  some(:settled(_))   => Style { color: :green }
  some(:unsettled(_)) => caution
  some(:skipped)      => muted
}

pub fn stop(schedule: Schedule, at: Size) -> Style {
  if schedule.has_misfired(schedule.stops[at]) { alarm } else { outcome(schedule.outcomes.get(at)) }
}

pub fn pressure(dbar: Dbar) -> Text { approximate(dbar).to_fixed(1) }

pub fn value(sensor: Sensor, measured: Value?) -> Text {
  if measured is some(number) {
    approximate<Quantity>(number).to_fixed(sensor.places)
  } else {
    "--"
  }
}

// The colors and the ways of writing numbers that all parts of the screen share.
import extra/tui { Color, Style }
import ./reading { Dbar, Quantity, Sensor, Value, approximate }

pub const muted = Style { dim: true }
pub const good = Style { color: :green, bold: true }
pub const alarm = Style { color: :red, bold: true }

pub table color(sensor: Sensor) -> Color {
  :temperature => :red
  :salinity    => :green
  :oxygen      => :cyan
}

pub fn pressure(dbar: Dbar) -> Text { approximate(dbar).to_fixed(1) }

pub fn value(sensor: Sensor, measured: Value?) -> Text {
  if measured is some(number) {
    approximate<Quantity>(number).to_fixed(sensor.places)
  } else {
    "--"
  }
}

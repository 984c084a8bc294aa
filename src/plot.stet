// Draws the profile in braille dots: one panel for each sensor, against a shared axis of pressure.
import extra/tui { Frame, Style }
import ./look
import ./profile { Depth, Point, Profile }
import ./reading { Pressure, Sensor }

const heading_rows = 2
const axis_columns = 7
const mark_columns = 4
const close_up_dbar_per_row = 5

// A short label beside the panels, such as a bottle's number.
pub data Mark { depth: Depth, label: Text, style: Style }

// Row `n` of the panels starts at `top + n * dbar_per_row`.
data Axis { top: Int, dbar_per_row: Int, rows: Int }

// A close-up follows the frame. Where marks share a row, the first is shown.
pub fn draw(
  edit screen: Frame,
  profile: Profile,
  frame_at: Pressure?,
  marks: [Mark],
  is_close_up: Bool,
) {
  rows = screen.rows - heading_rows
  panel_columns = (screen.columns - axis_columns - mark_columns) / Sensor.all.size
  if rows < 1 or panel_columns < 2 { return }

  frame_depth = frame_at.map(pressure => max(pressure.units / 1000, 0))
  axis = if is_close_up and frame_depth is some(depth) {
    close_up(depth, rows)
  } else {
    overview(profile.depth() else 0, rows)
  }

  draw_axis(edit screen, axis)
  for index, sensor in Sensor.all {
    points = profile.series(sensor).filter(point => axis.row_of(point.depth) is not none)
    draw_panel(
      edit screen,
      axis_columns + index * panel_columns,
      panel_columns - 1,
      axis,
      sensor,
      points,
    )
  }

  mark_column = axis_columns + Sensor.all.size * panel_columns
  for mark in reverse marks {
    row = axis.row_of(mark.depth) else continue
    screen.put(mark_column, heading_rows + row, "◂{mark.label}".pad_end(mark_columns), mark.style)
  }

  if frame_depth is some(depth) and axis.row_of(depth) is some(row) {
    screen.put(0, heading_rows + row, "{"{depth}".pad_start(5)}▶", Style {
      bold: true,
      reverse: true,
    })
  }
}

// Fits the whole profile, with a round number of decibars in each row.
fn overview(depth: Int, rows: Int) -> Axis {
  var power = 1
  loop {
    for round in [5, 6, 8, 10, 15, 20, 25, 30, 40] {
      if round * power * rows > depth { return Axis { top: 0, dbar_per_row: round * power, rows } }
    }

    power *= 10
  }
}

fn close_up(depth: Int, rows: Int) -> Axis {
  top = max(depth / close_up_dbar_per_row - rows / 2, 0) * close_up_dbar_per_row
  Axis { top, dbar_per_row: close_up_dbar_per_row, rows }
}

fn Axis.row_of(self, depth: Int) -> Int? {
  row = (depth - @top).floor_div(@dbar_per_row)
  if 0 <= row < @rows { row } else { none }
}

fn draw_axis(edit screen: Frame, axis: Axis) {
  screen.put(1, 1, "dbar", look.muted)
  for row in 0..axis.rows {
    depth = axis.top + row * axis.dbar_per_row
    if depth % (2 * axis.dbar_per_row) == 0 {
      screen.put(0, heading_rows + row, "{depth}".pad_start(5), look.muted)
    }
  }
}

// A braille character has two columns of four dots.
const dot_bits: [[u8; 2]; 4] = [[0x01, 0x08], [0x02, 0x10], [0x04, 0x20], [0x40, 0x80]]

// The panel's scale runs from the lowest of `points` to the highest, and is widened if that would
// only magnify noise.
fn draw_panel(
  edit screen: Frame,
  left: Int,
  columns: Int,
  axis: Axis,
  sensor: Sensor,
  points: [Point],
) {
  style = Style { color: look.color(sensor) }
  screen.put(
    left,
    0,
    if sensor.name.size <= columns {
      sensor.name
    } else {
      sensor.name.first_bytes(min(columns, 4))
    },
    style,
  )
  for row in 0..axis.rows { screen.put(left - 1, heading_rows + row, "│", look.muted) }

  values = points.map(point => point.value)
  (some(lowest), some(highest)) = (values.min(), values.max()) else return
  margin = max(2 * sensor.contrast.units - (highest - lowest), 0) / 2
  (low, high) = (lowest - margin, highest + margin)
  screen.put(left, 1, scale(sensor, low, high, columns), style)

  var cells = List.filled(columns * axis.rows, u8(0)), previous: Int? = none
  for point in points {
    x = (point.value - low) * (2 * columns - 1) / (high - low)
    y = (point.depth - axis.top) * 4 / axis.dbar_per_row

    // Joining it to the point above keeps a sharp layer from breaking the line.
    from = previous else x
    for dot in min(from, x)..=max(from, x) {
      cells[y / 4 * columns + dot / 2] |= dot_bits[y % 4][dot % 2]
    }

    previous = x
  }

  for at, dots in cells {
    if dots == 0 { continue }
    char = Char.of(0x2800 + u32(dots)) else panic("every braille pattern is a character")
    screen.put(left + at % columns, heading_rows + at / columns, "{char}", style)
  }
}

// The two ends of the scale, with as many places as there's room for.
fn scale(sensor: Sensor, low: Int, high: Int, columns: Int) -> Text {
  for places in reverse 0..sensor.places {
    (first, last) =
      ((F64(low) / 10_000.0).to_fixed(places), (F64(high) / 10_000.0).to_fixed(places))
    if first.size + last.size < columns { return first + last.pad_start(columns - first.size) }
  }

  ""
}

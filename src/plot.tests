import ./reading { Dbar, Quantity, Reading }

// The temperature falls steadily from 20 °C, the salinity is even, and the oxygen sensor has
// failed.
fn profile_to(deepest: Depth) -> Profile {
  var built = Profile.new()
  for depth in 2..=deepest {
    temperature = Quantity.units(200_000 - depth * 100_000 / deepest)
    built.add(Reading { time: 0, pressure: Dbar.units(depth * 1000), temperature, salinity: 35 }, 0)
  }

  built
}

fn drawn(size: (Int, Int), deepest: Depth, frame_at: Pressure, is_close_up: Bool) -> Text {
  var screen = Frame.new(size)
  marks = [
    Mark { depth: 31, label: "1", style: Style {} },
    Mark { depth: 30, label: "22", style: Style {} },
  ]
  draw(edit screen, profile_to(deepest), frame_at, marks, is_close_up)
  screen.text()
}

test "the plot shows each sensor, the marks and the frame" {
  expect drawn((50, 6), 39, 12.3, false) == """
           temperature  salinity     oxygen
     dbar  10.00  19.49 34.98  35.02
        0 │         ⣠⠴⠚│     ⢸      │
       12▶│      ⣠⠴⠋⠁  │     ⢸      │
       20 │   ⣠⠴⠋⠁     │     ⢸      │
          │⣠⠴⠋⠁        │     ⢸      │             ◂1
    """
}

test "a close-up follows the frame" {
  close = drawn((51, 6), 1000, 502, true)
  expect close.contains("  490") and close.contains("  502▶") and not close.contains("◂")
}

test "any profile can be drawn at any size" (
  columns: u8,
  rows: u8,
  deepest: Depth,
  frame_at: Pressure,
  is_close_up: Bool,
) {
  _ = drawn((Int(columns), Int(rows)), deepest, frame_at, is_close_up)
}

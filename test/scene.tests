// Helpers for scenes, which run the real main on a simulated machine, where waiting takes no time.
import json
import extra/tui
import server/scenarios { HostProcess, becomes_true, read_file, start_command, write_file }
import /src/cast { Record }

// Running the program.

pub const watch_command = "watch plan feed.csv cast"

pub fn launch() -> HostProcess { start_command(watch_command, has_terminal: true) }

// Kills the program, and launches it with the same command.
pub fn relaunch(program: HostProcess) -> HostProcess {
  program.signal(:kill)
  expect program.wait_for_exit(1s) is not none
  launch()
}

// Reading its screen and its folder.

pub fn screen(program: HostProcess) -> Text {
  var pane = tui.Pane.new(80, 24, 0)
  _ = pane.push(program.terminal_output().bytes)
  pane.frame(0).text()
}

// Whether the screen soon has this text.
pub fn shows(program: HostProcess, text: Str) -> Bool {
  becomes_true(2s, () => screen(program).contains(text))
}

// Whether the screen soon has all of these, however their words are spaced.
pub fn shows_all(program: HostProcess, rows: [Str]) -> Bool {
  becomes_true(2s, () => {
    words = " {screen(program).words().list().join(" ")} "
    rows.all(row => words.contains(" {row} ") or words.contains(" {row}, "))
  })
}

pub fn sheet_rows() -> List<Text> {
  (read_file("cast/bottles.csv") else "").lines()[1..].map(line => Text(line))
}

pub fn saved_record() -> Record {
  json.decode_saved<Record>(read_file("cast/cast.json") else panic("the ascent has begun"))
}

// Writing its feed.

pub fn add_lines(lines: Str) {
  write_file("feed.csv", "{read_file("feed.csv") else ""}{lines}")
}

// Each whole decibar, including both ends.
pub fn depths(from: Int, to: Int) -> List<Int> {
  List.filled_by((to - from).abs() + 1, step => from + step * (to - from).sign())
}

// A line a second from `first_time` on, with these pressures. The salinity is 20 if the pump is
// off, and otherwise it's lowest at 60 dbar.
pub fn feed_lines(first_time: Int, pressures: [Int], is_pump_on: Bool = true) -> List<Text> {
  List.filled_by(pressures.size, at => {
    salinity = if not is_pump_on { 20 } else if 58 <= pressures[at] <= 62 { 34 } else { 35 }
    "{first_time + at},{pressures[at]},10,{salinity},200\n"
  })
}

// Adds such lines to the feed. The time of each is the number of lines before it.
pub fn add_readings(pressures: [Int], is_pump_on: Bool = true) {
  first_time = (read_file("feed.csv") else "").count("\n")
  add_lines(feed_lines(first_time, pressures, is_pump_on).join(""))
}

// Comes up at 1 dbar a second, and holds at `to` until it has been in that band for 30 seconds.
pub fn settle(from: Int, to: Int) { add_readings(depths(from - 1, to) + List.filled(28, to)) }

// Adds a line every tenth of a second, until `to` on the instrument's clock. Both times are in
// tenths, and so is the distance that the frame is hauled from 80 dbar for each line.
pub fn stream(from: Int, to: Int, haul: Int = 0) {
  for time in from + 1..=to {
    pressure = 800 - haul * (time - from)
    add_lines("{time / 10}.{time % 10},{pressure / 10}.{pressure % 10},10,35,200\n")
    scenarios.wait(100ms)
  }
}

// Bringing a cast to where a test begins.

pub const small_plan = "bottles 3\nsettle 2\nbottom\n10\nsurface\n"

// Goes down to 20 dbar and begins the ascent, with the frame settled at the first stop.
pub fn start_ascent() -> HostProcess {
  write_file("plan", small_plan)
  add_readings([0, 4, 8, 12, 16, 20])
  program = launch()
  expect shows(program, "20.0 dbar")
  program.type_text("uy")
  add_readings([18, 18])
  expect shows(program, "Close bottle")
  program
}

pub const soak_plan = "bottles 2\nsalinity-min\nbottom\n"

// The frame has been down to 12 dbar and back, with its pump off.
pub fn start_soaked() -> HostProcess {
  write_file("plan", soak_plan)
  add_readings(depths(2, 12) + depths(11, 2), is_pump_on: false)
  program = launch()
  expect shows_all(program, ["10 kept, 10 set aside"])
  program
}

pub fn confirm_restart(program: HostProcess) {
  program.type_text("r")
  expect shows(program, "Start the profile again?")
  program.type_text("y")
  expect becomes_true(2s, () => not screen(program).contains("Start the profile again?"))
  expect shows_all(program, ["0 kept, 0 set aside", "salinity-min not found", "bottom not found"])
}

// What the screen has once the frame has gone on down to 100 dbar, if the soak was thrown out.
pub const after_soak: [Str; 3] = ["98 kept, 0 set aside", "salinity-min 60", "bottom 98"]

pub const three_stops_plan = "bottles 5\nreserve 2\n80\n50\n20\n"

// The frame has gone down from 2 dbar at time 1 to 100 dbar.
pub fn start_at_bottom() -> HostProcess {
  write_file("plan", three_stops_plan)
  add_lines("time,pressure,temperature,salinity,oxygen\n")
  add_readings(depths(2, 100))
  program = launch()
  expect shows(program, "98 kept, 0 set aside")
  program
}

// Goes down to 100 dbar with two bottles in reserve, and closes this many on the way up.
pub fn start_with_spares(closed: Int) -> HostProcess {
  write_file("plan", "bottles 5\nreserve 2\n80\n50\n20\n10\n")
  add_readings(depths(2, 100))
  program = launch()
  expect shows(program, "98 kept")
  program.type_text("uy")
  stops = [100, 80, 50]
  for bottle in 1..=closed {
    settle(stops[bottle - 1], stops[bottle])
    close_bottle(program, bottle)
  }

  program
}

pub fn close_bottle(program: HostProcess, bottle: Int) {
  expect shows(program, "Close bottle {bottle}, then press Space")
  program.type_text(" ")
  expect shows(program, "Bottle {bottle} settled")
  scenarios.wait(1s)
}

// Bottle 1 is ready at time 146, and the frame has held at 80 dbar until `time`.
pub fn start_holding(time: Int) -> HostProcess {
  program = start_with_spares(0)
  add_lines(feed_lines(99, depths(99, 80) + List.filled(time - 118, 80)).join(""))
  expect shows(program, "80.0 dbar")
  program
}

// Runs the built program, PROGRAM, on a real terminal and the largest cast: 12,000 dbar at 24
// readings a second, with 99 bottles, after a false start that's just as long. Then it takes
// that descent again, with all but one of the bottles given their stops on the way up, and one
// moved past all of the others.
import exec
import io
import net
import settings
import tasks
import extra/tui

const scans_per_dbar = 24
const deepest_scan = 12_000 * scans_per_dbar

// The frame sinks one decibar a second, and the oxygen is lowest at 800 dbar.
fn feed_line(scan: Int, depth: F64) -> Text {
  time = F64(scan) / F64(scans_per_dbar)
  oxygen = 20.0 + (depth - 800.0).abs() / 50.0
  "{time.to_fixed(3)},{depth.to_fixed(3)},{(20.0 - depth / 700.0).to_fixed(4)},34.7,{oxygen.to_fixed(3)}\n"
}

fn write_inputs() {
  var feed = ""
  for scan in 0..=deepest_scan { feed.add(feed_line(scan, F64(scan) / F64(scans_per_dbar))) }
  io.save("feed.csv", feed)

  var plan = "bottles 99\nbottom\n"
  for from in 1..=98 { plan.add("oxygen-min {from}-12000\n") }
  io.save("deep.plan", plan)
}

// Adds 31 seconds of readings at the first stop.
fn hold_at_bottom() {
  var lines = ""
  for scan in 1..=31 * scans_per_dbar {
    lines.add(feed_line(deepest_scan + scan, max(12_000.0 - F64(scan) / 24.0, 11_998.0)))
  }

  io.append_lines("feed.csv", lines)
}

// `screen` emulates the terminal.
fn wait_for(terminal: net.Conn, edit screen: tui.Pane, text: Str) {
  while not screen.frame(0).text().contains(text) {
    output = tasks.limit_waits(60s, () => terminal.next()) catch _ { none }
    _ = screen.push(output else panic("expected {text} in {screen.frame(0).text()}"))
  }
}

// Starts the program, and quits it once `operate` has returned.
fn run_program<E>(operate: fn(net.Conn, edit tui.Pane) fails E) {
  program = settings.program("PROGRAM") else panic("PROGRAM isn't set")
  options = exec.Start {
    input: :terminal,
    output: :terminal,
    rows: 24,
    columns: 80,
    input_permit: exec.any_input(),
  }

  :started(child) =
    exec.start("{program} watch deep.plan feed.csv cast", options) else panic("it didn't start")
  terminal = Exec.stream(child, :input) else panic("it has no terminal")
  var screen = tui.Pane.new(80, 24, 0)
  operate(terminal, edit screen)
  terminal.add("q".bytes)

  // It can't end while the terminal's buffer is full.
  while tasks.limit_waits(60s, () => terminal.next()) is not none {}
  if not exec.wait_for_end(child) is :exited(0) { panic("it didn't end cleanly") }
}

// The damaged line shows when all of the copy has been read.
fn copy_feed_again(terminal: net.Conn, edit screen: tui.Pane) {
  whole = io.read("feed.csv")
  io.save("feed.csv", "")
  wait_for(terminal, edit screen, "The feed started again")
  io.append_lines("feed.csv", concat([whole, "noise\n"]))
  wait_for(terminal, edit screen, "287,976 kept, 0 set aside, 1 damaged")
}

fn use_every_spare() {
  io.remove("cast/cast.json")
  io.save("deep.plan", "bottles 99\nreserve 98\nbottom\n")
  run_program((terminal, edit screen) => {
    wait_for(terminal, edit screen, "287,976 kept")
    terminal.add("uy".bytes)
    for depth in 11_904..=12_000 {
      terminal.add("a{depth}\r".bytes)
      wait_for(terminal, edit screen, " {12_001 - depth} spare")
    }

    terminal.add(" yxyy".bytes)
    wait_for(terminal, edit screen, "Bottle 99 at 12000 dbar")
    terminal.add("m1\r".bytes)
    wait_for(terminal, edit screen, "Bottle 97 at 11999 dbar")
  })

  run_program((terminal, edit screen) => wait_for(terminal, edit screen, "0 spares left"))
  sheet = io.read_text("cast/bottles.csv")
  if not sheet.ends_with(",yes,\n99,extra,1,pending,,,,,,,98\n") {
    panic("the sheet is wrong: {sheet}")
  }
}

fn main() {
  write_inputs()

  // The first run throws out all of the feed, most likely before it has read it all.
  run_program((terminal, edit screen) => {
    wait_for(terminal, edit screen, "DESCENT")
    terminal.add("ry".bytes)
    wait_for(terminal, edit screen, "12000.0 dbar")
    wait_for(terminal, edit screen, " 0 kept, 0 set aside")
  })

  io.append_lines("feed.csv", io.read("feed.csv"))
  run_program((terminal, edit screen) => {
    wait_for(terminal, edit screen, "287,976 kept, 0 set aside")
    copy_feed_again(terminal, edit screen)
    terminal.add("uy".bytes)
    wait_for(terminal, edit screen, "Bottle 1 at 11998 dbar")
    hold_at_bottom()
    wait_for(terminal, edit screen, "Close bottle 1, then press Space")
    terminal.add(" ".bytes)
    wait_for(terminal, edit screen, "Bottle 2 at 800 dbar")
  })

  // A last run reads the largest record, and saves it again as it was.
  record = io.read_text("cast/cast.json")
  io.remove("cast/bottles.csv")
  run_program((terminal, edit screen) => wait_for(terminal, edit screen, "Bottle 2 at 800 dbar"))
  if io.read_text("cast/cast.json") != record { panic("resuming changed the record") }

  sheet = io.read_text("cast/bottles.csv")
  if sheet.lines().size != 100
      or not sheet.contains("\n1,bottom,11998,settled,12031.000,11998.000,") {
    panic("the sheet is wrong: {sheet}")
  }

  use_every_spare()
}

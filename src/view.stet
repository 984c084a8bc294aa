// What the screen shows, and what each key does.
import extra/term_ui as ui
import extra/tui { Run, Style }
import ./app { App }
import ./look
import ./plot
import ./reading { Sensor }

// `source` says where the readings come from.
pub fn show(edit app: App, source: Str) {
  now = ui.elapsed()
  title_bar(app, source, now)
  readout(app, now)
  ui.separator()
  ui.canvas(
    (edit screen) => plot.draw(
      edit screen,
      app.cast.profile,
      app.cast.track.latest()?.pressure,
      [],
      app.is_close_up,
    )
  )
  if app.feed_problem is some(problem) { ui.label(problem, style: look.alarm) }
  if ui.is_pressed(:char('z'), help: "zoom") { app.is_close_up = not app.is_close_up }
  if ui.is_pressed(:char('q'), help: "quit") { ui.quit() }
  ui.key_help()
}

fn title_bar(app: App, source: Str, now: Duration) {
  profile = app.cast.profile
  var counts = "{profile.kept.with_commas()} kept, {profile.set_aside.with_commas()} set aside"
  if app.damaged_lines > 0 { counts.add(", {app.damaged_lines.with_commas()} damaged") }

  ui.row(gap: 1, () => {
    ui.label(" DESCENT ", style: Style { bold: true, reverse: true })
    if app.is_live(now) {
      ui.label("● {source}", style: look.good)
    } else {
      ui.label("○ no signal", style: look.alarm)
    }

    ui.label(counts, style: look.muted, align: :right, width: :fill)
  })
}

// The latest reading, which is dimmed once it's too old to steer by.
fn readout(app: App, now: Duration) {
  latest =
    app.cast.track.latest() else return ui.label("Waiting for the first reading", style: look.muted)
  dim = not app.is_live(now)
  var runs: List<Run> = [
    Run {
      text: "{look.pressure(latest.pressure).pad_start(7)} dbar",
      style: Style { bold: true, dim },
    },
  ]
  runs.push(Run { text: " {motion(app.cast.track.speed()).pad_end(8)}", style: Style { dim } })
  for sensor in Sensor.all {
    text = "   {sensor.symbol} {look.value(sensor, latest.value(sensor))} {sensor.unit}"
    runs.push(Run { text, style: Style { color: look.color(sensor), dim } })
  }

  ui.styled_text(runs, wraps: false)
}

fn motion(measured: F64?) -> Text {
  speed = measured else return ""
  if speed.abs() < 0.05 { return "holding" }
  "{if speed > 0.0 { "▼" } else { "▲" }} {speed.abs().to_fixed(2)}/s"
}

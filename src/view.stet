// What the screen shows, and what each key does.
import extra/term_ui as ui
import extra/tui { Run, Style }
import ./app { App, Question, Refused }
import ./cast { keeps_ascent }
import ./countdown
import ./look
import ./plot
import ./profile { Depth }
import ./reading { Dbar, Sensor }
import ./schedule { Schedule }
import ./space_timing
import ./tables

const side_columns = 37

// A frame that's higher than this above its deepest point is being hauled in.
const largest_roll: Dbar = 10

const time_to_read_notice = 2s

// `source` says where the readings come from.
pub fn show(edit app: App, source: Str) {
  claim keeps_ascent(old app.cast, app.cast) and app.cast.plan == old app.cast.plan

  now = ui.elapsed()
  title_bar(app, source, now)
  readout(app, now)
  ui.separator()
  ui.row(height: :fill, () => {
    frame_at = app.cast.track.latest()?.pressure
    ui.canvas(
      (edit screen) => plot.draw(
        edit screen,
        app.cast.profile,
        frame_at,
        marks(app.schedule()),
        app.is_close_up,
      )
    )
    ui.column(width: :fixed(side_columns), () => {
      if app.cast.ascent is some(ascent) {
        countdown.show(app.cast, ascent, app.is_live(now))
        app.selected = tables.bottles(ascent, app.selected)
        ui.label("{ascent.spares().with_noun("spare", "spares")} left", align: :right)
      } else {
        app.selected = tables.requests(app.schedule(), app.selected)
      }
    })
  })

  if app.cast.ascent is some(ascent) { sample_line(ascent, app.selected) }
  if app.refused is some(refused) { refusal_line(refused, app.cast.profile.depth()) }
  status_line(app)
  handle_space(edit app, now)
  handle_shortcuts(edit app)
  ui.key_help()
  space_notice(app, now)
  if app.question is some(question) { ask(edit app, question) }
}

// This gets every Space, even during a question. If one went unseen, its bounce would count.
fn handle_space(edit app: App, now: Duration) {
  ui.intercept_keys(event => {
    if event is not :key(:char(' '), :plain) { return false }
    app.press_space(space_timing.time_press(now))
    true
  })
}

fn handle_shortcuts(edit app: App) {
  has_stop = app.cast.ascent?.next() is not none

  // This only lists Space in the help, since `handle_space` takes it first.
  _ = ui.is_pressed(:char(' '), help: if has_stop { "closed" } else { "" })
  if has_stop and ui.is_pressed(:char('s'), help: "skip") { app.ask_to_skip() }
  if app.cast.ascent is none {
    if ui.is_pressed(:char('u'), help: "go up") { app.ask_to_ascend() }
    if ui.is_pressed(:char('r'), help: "start again") { app.ask_to_restart() }
  } else {
    if ui.is_pressed(:char('a'), help: "add stop") { app.ask_to_add() }
    if has_stop and ui.is_pressed(:char('m'), help: "move") { app.ask_to_move() }
    has_closed = app.schedule().last_closed() is not none
    if has_closed and ui.is_pressed(:char('x'), help: "misfire") { app.ask_about_misfire() }
  }

  if ui.is_pressed(:char('z'), help: "zoom") { app.is_close_up = not app.is_close_up }
  if ui.is_pressed(:char('q'), help: "quit") { ui.quit() }
}

// This has a corner to itself, since a bounce comes just as the status line says "Not saved yet".
fn space_notice(app: App, now: Duration) {
  if app.is_space_ignored and app.space_at is some(time) and now - time < time_to_read_notice {
    ui.overlay(:bottom_right, () => ui.label("Space ignored", style: look.caution))
  }
}

// This isn't on the status line, where it would hide "Not saved", or be hidden by it.
fn refusal_line(refused: Refused, deepest: Depth?) {
  reason: Text = match refused.reason {
    :no_spare => "there's no spare bottle"
    :outside_profile => if deepest is some(depth) {
      "the depth has to be a whole number from 1 to {depth} dbar"
    } else {
      "the profile is empty"
    }
    :below_closed(closed) =>
      "it would take bottle {closed.bottle} back down from {closed.depth} dbar"
    :replaced_by(bottle) => "bottle {bottle} already replaces it"
  }

  wish: Text = match refused.wish {
    :add => "add a stop"
    :move(bottle) => "move bottle {bottle}"
    :replace(bottle) => "replace bottle {bottle}"
  }

  ui.label("Can't {wish}: {reason}.", style: look.caution)
}

fn status_line(app: App) {
  match app.save_status {
    :failed(problem) => return ui.label("Not saved: {problem}", style: look.alarm)
    :saving => return ui.label("Not saved yet", style: look.caution)
    :saved => {}
  }

  if app.feed_problem is some(problem) { return ui.label(problem, style: look.alarm) }

  if app.cast.track.latest() is not none and app.cast.track.trusted() is none {
    return ui.label(
      "Waiting for a second of readings with no gap, jump or repeated time.",
      style: look.caution,
    )
  }

  if app.cast.track.trusted() is some(trusted) and not app.cast.is_within_reach(trusted) {
    return ui.label(
      "The frame can't have sunk so fast, so the pressure may be wrong.",
      style: look.caution,
    )
  }

  if app.is_just_resumed {
    return ui.label(
      "Resumed the ascent in this folder. A new cast needs a new folder.",
      style: look.caution,
    )
  }

  if app.cast.ascent is not none { return ui.label("") }

  if app.may_be_new_cast {
    return ui.label("The feed started again. If this is a new cast, press r.", style: look.caution)
  }

  is_rising = app.cast.track.trusted() is some(latest)
    and app.cast.profile.deepest - latest.pressure > largest_roll
  ui.label(
    if is_rising { "The frame is coming up. Press u to begin the ascent." } else { "" },
    style: look.caution,
  )
}

// What's in the selected bottle, or if that's still to come, in the latest one.
fn sample_line(ascent: Schedule, selected: Size) {
  index = min(selected, ascent.outcomes.size - 1)
  outcome = ascent.outcomes.get(index) else return ui.label("")
  stop = ascent.stops[index]
  var line = "Bottle {stop.bottle} {outcome.label()}"
  if outcome.reading() is some(sample) {
    line.add(" at {look.pressure(sample.pressure)} dbar")
    for sensor in Sensor.all {
      line.add("   {sensor.symbol} {look.value(sensor, sample.value(sensor))}")
    }
  }

  if ascent.has_misfired(stop) { line.add("   misfired") }
  ui.label(line, style: look.stop(ascent, index))
}

fn ask(edit app: App, question: Question) {
  schedule = app.schedule()
  bottle = schedule.next()?.bottle else 0
  deepest = app.cast.profile.depth() else 0  // An empty profile ends at the surface.
  (title, detail): (Text, Text) = match question {
    :restart_profile => (
      "Start the profile again?",
      "This throws out the {app.cast.profile.kept.with_noun("reading", "readings")} kept so far, and the layers that were found.",
    )
    :begin_ascent => (
      "Begin the ascent?",
      "This ends the profile at {deepest} dbar, and fixes the stops for {schedule.stops.size} of the {schedule.bottles} bottles.",
    )
    :skip_stop => ("Skip this stop?", "Bottle {bottle} will stay open, and won't get another stop.")
    :close_unsettled(_) =>
      ("Bottle {bottle} wasn't ready", "Did you close it anyway? It will be recorded as unsettled.")
    :misfire(stop) => (
      "Did bottle {stop.bottle} misfire?",
      "It will be marked for good. Its status and readings stay as they were recorded.",
    )
    :replace(failed) => (
      "Replace it with bottle {schedule.stops.size + 1}?",
      "Bottle {failed.bottle} misfired. This adds a stop at {failed.depth} dbar, with its request.",
    )
    :add_stop => return ask_for_depth(edit app, "Add a stop", "At what depth", "add")
    :move_stop => {
      heading = "Move bottle {bottle} from {schedule.next()?.depth else 0} dbar"
      return ask_for_depth(edit app, heading, "To what depth", "move")
    }
  }

  ui.dialog("question", title, gap: 1, () => {
    ui.text(detail)
    if ui.is_pressed(:char('y'), help: "yes") { app.answer(true) }
    if ui.is_pressed(:char('n'), help: "no") or ui.is_pressed(:escape) { app.answer(false) }
    ui.key_help()
  })
}

fn ask_for_depth(edit app: App, title: Str, prompt: Str, verb: Str) {
  ui.dialog("depth", title, gap: 1, () => {
    ui.text("{prompt}, in whole dbar?")
    if ui.text_input("depth", edit app.typed_depth) { app.answer(true) }
    if ui.is_pressed(:escape) { app.answer(false) }
    ui.label("enter {verb}  esc cancel", style: look.muted)
  })
}

// Each bottle's number, at its stop. Those that remain come first, so that they aren't hidden.
fn marks(schedule: Schedule) -> List<plot.Mark> {
  var all = List.filled_by(schedule.stops.size, index => plot.Mark {
    depth: schedule.stops[index].depth,
    label: "{schedule.stops[index].bottle}",
    style: look.stop(schedule, index),
  })

  all.rotate_left(schedule.outcomes.size)
  all
}

fn title_bar(app: App, source: Str, now: Duration) {
  profile = app.cast.profile
  var counts = "{profile.kept.with_commas()} kept, {profile.set_aside.with_commas()} set aside"
  if app.damaged_lines > 0 { counts.add(", {app.damaged_lines.with_commas()} damaged") }

  ui.row(gap: 1, () => {
    ui.label(if app.cast.ascent is none { " DESCENT " } else { " ASCENT " }, style: Style {
      bold: true,
      reverse: true,
    })

    if app.is_live(now) {
      ui.label("● {source}", style: look.good)
    } else {
      ui.label("○ no signal", style: look.alarm)
    }

    ui.label(counts, style: look.muted, align: :right, width: :fill)
  })
}

// The latest reading, which is dimmed once it's too old to steer by.
fn readout(app: App, now: Duration) {
  latest =
    app.cast.track.latest() else return ui.label("Waiting for the first reading", style: look.muted)
  dim = not app.is_live(now)
  var runs: List<Run> = [
    Run {
      text: "{look.pressure(latest.pressure).pad_start(7)} dbar",
      style: Style { bold: true, dim },
    },
  ]
  runs.push(Run { text: " {motion(app.cast.track.speed()).pad_end(8)}", style: Style { dim } })
  for sensor in Sensor.all {
    text = "   {sensor.symbol} {look.value(sensor, latest.value(sensor))} {sensor.unit}"
    runs.push(Run { text, style: Style { color: look.color(sensor), dim } })
  }

  ui.styled_text(runs, wraps: false)
}

fn motion(measured: F64?) -> Text {
  speed = measured else return ""
  if speed.abs() < 0.05 { return "holding" }
  "{if speed > 0.0 { "▼" } else { "▲" }} {speed.abs().to_fixed(2)}/s"
}

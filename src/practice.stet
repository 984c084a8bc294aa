// A practice cast, whose readings come from a simulated ship that can run faster than real time.
import extra/term_ui as ui
import ./app { App }
import ./cast { keeps_ascent }
import ./feed { Batch }
import ./profile { Depth }
import ./reading { Line }
import ./ship { Ship }
import ./view

// How many times faster than real time the ship runs.
type Pace = Int where 1 <= it <= max_pace

const max_pace = 64

pub type Practice { pub readonly app: App, ship: Ship, pace: Pace = 16 }
  claim every method { keeps_ascent(old @app.cast, @app.cast) }

pub fn Practice.new(take app: App, seed: Int) -> Practice { Practice { app, ship: Ship.new(seed) } }

pub fn Practice.show(edit self) {
  if ui.every("scan", ship.scan_interval) { @scan(ui.elapsed()) }
  view.show(edit @app, "practice ×{@pace}")
  if ui.is_pressed(:char('+'), help: "faster") { @pace = min(@pace * 2, max_pace) }
  if ui.is_pressed(:char('-'), help: "slower") { @pace = max(@pace / 2, 1) }
}

fn Practice.scan(edit self, now: Duration) {
  var lines = List<Line>()
  for _ in 0..@pace { lines.push(:reading(@ship.scan(@winch_target()))) }
  @app.receive(Batch { lines, written_after: now })
}

// The driver lowers until the ascent begins, goes to each stop that's called, and then surfaces.
fn Practice.winch_target(self) -> Depth {
  ascent = @app.cast.ascent else return ship.cast_depth
  ascent.next()?.depth else 1
}

// The bottle sheet: a CSV row for each bottle on the frame, saying what's in it.
import csv
import ./reading { Reading, Sensor }
import ./schedule { Schedule }

const headings: List<Text> = [
  "bottle", "request", "target", "status", "time", "pressure", "temperature", "salinity", "oxygen",
  "misfired", "replaces",
]

pub fn write(ascent: Schedule) -> Text {
  var sheet = csv.Writer.for_programs(',', :lf)
  sheet.write_row(headings)
  for bottle in 1..=ascent.bottles {
    var row: List<Text> = ["{bottle}"]
    if ascent.stops.find_where(stop => stop.bottle == bottle) is some(at) {
      row += stop_cells(ascent, at)
    } else {
      row += ["", "", "spare"]
    }

    row.grow_to(headings.size, "")
    sheet.write_row(row)
  }

  sheet.take_text()
}

fn stop_cells(ascent: Schedule, at: Size) -> List<Text> {
  (stop, outcome) = (ascent.stops[at], ascent.outcomes.get(at))
  var cells: List<Text> = [
    ascent.request_name(stop),
    "{stop.depth}",
    outcome?.label() else "pending",
  ]
  cells += if outcome?.reading() is some(sample) {
    sample_cells(sample)
  } else {
    List.filled(2 + Sensor.all.size, "")
  }

  cells.push(if ascent.has_misfired(stop) { "yes" } else { "" })
  cells.push(if stop.replaces is some(failed) { "{failed}" } else { "" })
  cells
}

fn sample_cells(sample: Reading) -> List<Text> {
  var cells: List<Text> = ["{sample.time}", "{sample.pressure}"]
  for sensor in Sensor.all {
    cells.push(if sample.value(sensor) is some(value) { "{value}" } else { "" })
  }

  cells
}

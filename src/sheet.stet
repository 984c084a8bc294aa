// The bottle sheet: a CSV row for each bottle on the frame, saying what's in it.
import csv
import ./reading { Reading, Sensor }
import ./schedule { Schedule }

const headings: List<Text> = [
  "bottle", "request", "target", "status", "time", "pressure", "temperature", "salinity", "oxygen",
]

pub fn write(ascent: Schedule) -> Text {
  var sheet = csv.Writer.for_programs(',', :lf)
  sheet.write_row(headings)
  for index in 0..ascent.bottles {
    var row: List<Text> = ["{index + 1}"]
    outcome = ascent.outcomes.get(index)
    if ascent.stops.get(index) is some(stop) {
      row += [ascent.request_name(stop), "{stop.depth}", outcome?.label() else "pending"]
    } else {
      row += ["", "", "spare"]
    }

    if outcome?.reading() is some(sample) { row += sample_cells(sample) }
    row.grow_to(headings.size, "")
    sheet.write_row(row)
  }

  sheet.take_text()
}

fn sample_cells(sample: Reading) -> List<Text> {
  var cells: List<Text> = ["{sample.time}", "{sample.pressure}"]
  for sensor in Sensor.all {
    cells.push(if sample.value(sensor) is some(value) { "{value}" } else { "" })
  }

  cells
}

// The tables beside the plot: the requests on the way down, and the bottles on the way up. Each
// returns the row that's selected.
import extra/term_ui as ui
import extra/tui { Style }
import ./look
import ./schedule { Schedule }

const request_columns = [
  ui.TableColumn { title: "Request" },
  ui.TableColumn { title: "dbar", width: :fixed(5), align: :right },
  ui.TableColumn { title: "Bottles", width: :fixed(9), align: :right },
]

const bottle_columns = [
  ui.TableColumn { title: "#", width: :fixed(2), align: :right },
  ui.TableColumn { title: "dbar", width: :fixed(5), align: :right },
  ui.TableColumn { title: "Request" },
  ui.TableColumn { title: "Closed at", width: :fixed(9), align: :right },
]

data Row { cells: List<Text>, style: Style }

fn show(name: Str, columns: [ui.TableColumn], rows: [Row], selected: Size) -> Size {
  ui.table_list(name, columns, rows.size, selected, (row, column) => {
    ui.label(rows[row].cells[column], style: rows[row].style, align: columns[column].align)
  })
}

pub fn requests(schedule: Schedule, selected: Size) -> Size {
  var rows = List<Row>()
  for index, demand in schedule.demands {
    (name, wanted, given) = (demand.request.name(), demand.request.wanted, schedule.given_to(index))
    rows.push(
      if demand.depth is some(depth) {
        Row {
          cells: [name, "{depth}", "{given} of {wanted}"],
          style: if given < wanted { look.caution } else { Style {} },
        }
      } else {
        Row { cells: [name, "", "not found"], style: look.muted }
      }
    )
  }

  show("requests", request_columns, rows, selected)
}

// A request that got no bottle is listed below them, so that nobody waits for its stop.
pub fn bottles(schedule: Schedule, selected: Size) -> Size {
  var rows = List.filled_by(schedule.stops.size, index => bottle_row(schedule, index))
  for index, demand in schedule.demands {
    if schedule.given_to(index) > 0 { continue }
    name = demand.request.name()
    cells: List<Text> = if demand.depth is some(depth) {
      ["", "{depth}", name, "no bottle"]
    } else {
      ["", "", name, "not found"]
    }

    rows.push(Row { cells, style: look.muted })
  }

  show("bottles", bottle_columns, rows, selected)
}

fn bottle_row(schedule: Schedule, index: Size) -> Row {
  stop = schedule.stops[index]
  status: Text = match schedule.outcomes.get(index) {
    some(_) if schedule.has_misfired(stop) => "misfired"
    some(:settled(sample)) => "{look.pressure(sample.pressure)} ✓"
    some(:unsettled(some(sample))) => "{look.pressure(sample.pressure)} !"
    some(:unsettled(none)) => "unknown !"
    some(:skipped) => "skipped"
    none => if index == schedule.outcomes.size { "next" } else { "" }
  }

  Row {
    cells: ["{stop.bottle}", "{stop.depth}", schedule.request_name(stop), status],
    style: look.stop(schedule, index),
  }
}

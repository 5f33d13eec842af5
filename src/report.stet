// The report for people: areas by room and exposure.
import unicode
import ./labels
import ./plan { Room }
import ./survey { Survey }
import ./totals { Areas }

pub fn render(rooms: [Room], survey: Survey) -> Text {
  var rows = List<List<Text>>()
  for number, room in rooms {
    pieces = survey.pieces[number]
    rows += heading("{room.name} ({labels.heating(room)})")
    for row in totals.by_exposure(pieces) {
      rows.push(cells(labels.exposure(row.exposure, number, rooms), row.areas))
    }

    rows.push(cells("whole surface", Areas.of(pieces)))
  }

  "Areas in square meters. Walls, floor and ceiling are net of windows.\n"
    + unicode.format_table(rows, [:left, :right, :right, :right, :right, :right])
}

// A blank row, and then the names of the columns.
fn heading(title: Text) -> List<List<Text>> {
  [[], [title, "walls", "floor", "ceiling", "windows", "total"]]
}

fn cells(label: Str, areas: Areas) -> List<Text> {
  columns = [areas.walls, areas.floor, areas.ceiling, areas.windows, areas.total()]
  ["  {label}"] + columns.map(area => if area == 0 { "-" } else { labels.square_meters(area) })
}

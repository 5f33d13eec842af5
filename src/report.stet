// The report of areas: a table for each room, by exposure, and one for all the heated rooms.
import ./choice { Choice }
import ./columns { Columns }
import ./labels
import ./page { heading }
import ./plan { Facing, Room }
import ./survey { Survey }
import ./totals

pub fn render(rooms: [Room], survey: Survey, choice: Choice) -> Text {
  var rows = List<List<Text>>()
  for number, room in rooms {
    if not choice.has(room) { continue }
    pieces = survey.pieces[number]
    rows += heading("{room.name} ({labels.heating(room)})")
    for row in totals.by_exposure(pieces) {
      rows.push(cells(labels.exposure(row.exposure, number, rooms), row.areas))
    }

    rows.push(cells("whole surface", totals.areas_of(pieces)))
  }

  rows += heading("All heated rooms")
  for facing in Facing.all {
    rows.push(cells(labels.heated_row(facing), totals.heated_areas(facing, rooms, survey, choice)))
  }

  title = "Areas in square meters. Walls, floor and ceiling are net of windows."
  page.render(title, page.tables(rows), rooms, survey, choice)
}

fn cells(label: Str, areas: Columns) -> List<Text> { page.row(label, areas, page.area_cell) }

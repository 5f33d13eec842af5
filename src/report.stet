// The report of areas: a table for each room, by exposure, and one for all the heated rooms.
import ./choice { Choice }
import ./labels
import ./page { heading }
import ./plan { Room }
import ./surroundings { Exposure }
import ./survey { Piece, Survey }
import ./totals { Areas }

pub fn render(rooms: [Room], survey: Survey, choice: Choice) -> Text {
  var rows = List<List<Text>>()
  for number, room in rooms {
    if not choice.has(room) { continue }
    pieces = survey.pieces[number]
    rows += heading("{room.name} ({labels.heating(room)})")
    for row in totals.by_exposure(pieces) {
      rows.push(cells(labels.exposure(row.exposure, number, rooms), row.areas))
    }

    rows.push(cells("whole surface", Areas.of(pieces)))
  }

  rows += heading("All heated rooms")
  for loss in Loss.all {
    rows.push(cells(loss.label, heat_loss(loss, rooms, survey, choice)))
  }

  title = "Areas in square meters. Walls, floor and ceiling are net of windows."
  page.render(title, page.tables(rows), rooms, survey, choice)
}

// What a heated room can lose heat to.
pub table Loss   | label: Str {
  outdoors       | "outdoors"
  soil           | "soil"
  voids          | "voids"
  unheated_rooms | "unheated rooms"
}

pub fn loss_to(exposure: Exposure, rooms: [Room]) -> Loss? {
  match exposure {
    :outdoors => :outdoors
    :soil => :soil
    :void(_) => :voids
    :room(other) => if rooms[other].is_heated { none } else { :unheated_rooms }
    :junction => none
  }
}

// The pieces of the first `count` rooms that belong in this row of the heated rooms' totals.
spec fn losing(loss: Loss, rooms: [Room], survey: Survey, choice: Choice, count: Int) -> [Piece] {
  range_list(0, count).flat_map(number => {
    if rooms.get(number) is some(room)
        and room.is_heated
        and choice.has(room)
        and survey.pieces.get(number) is some(own) {
      own.filter(piece => is_loss(loss, piece.exposure, rooms))
    } else {
      []
    }
  })
}

spec fn is_loss(loss: Loss, exposure: Exposure, rooms: [Room]) -> Bool {
  match loss {
    :outdoors => exposure is :outdoors
    :soil => exposure is :soil
    :voids => exposure is :void(_)
    :unheated_rooms =>
      exposure is :room(other) and rooms.get(other) is some(room) and not room.is_heated
  }
}

fn heat_loss(loss: Loss, rooms: [Room], survey: Survey, choice: Choice) -> Areas {
  claim result.tallies(losing(loss, rooms, survey, choice, rooms.size))

  var pieces = List<Piece>()
  for number, room in rooms {
    invariant pieces == losing(loss, rooms, survey, choice, number)

    if not room.is_heated or not choice.has(room) { continue }
    pieces += survey.pieces[number].filter(piece => loss_to(piece.exposure, rooms) == loss)
  }

  Areas.of(pieces)
}

fn cells(label: Str, areas: Areas) -> List<Text> {
  columns = [areas.walls, areas.floor, areas.ceiling, areas.windows, areas.total()]
  ["  {label}"] + columns.map(area => if area == 0 { "-" } else { labels.square_meters(area) })
}

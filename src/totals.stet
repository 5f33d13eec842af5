// Adds pieces up into the rows of the report.
import ./choice { Choice }
import ./columns { Columns }
import ./matching { facing_of }
import ./plan { Facing, Room }
import ./survey { Piece, Survey, area_of_pieces }
import ./surroundings { Exposure }

// Each column has the area of the pieces of its kind, and nothing else.
spec fn tallies(areas: Columns, pieces: [Piece]) -> Bool {
  areas.windows == area_of_pieces(pieces.filter(piece => piece.is_window))
    and areas.walls
      == area_of_pieces(pieces.filter(piece => not piece.is_window and piece.face.side.axis != :z))
    and areas.floor
      == area_of_pieces(pieces.filter(piece => not piece.is_window and piece.face.side == :floor))
    and areas.ceiling
      == area_of_pieces(pieces.filter(piece => not piece.is_window and piece.face.side == :ceiling))
}

pub fn areas_of(pieces: [Piece]) -> Columns {
  claim tallies(result, pieces)

  // Each piece is in just one column.
  claim result.exact_total() == area_of_pieces(pieces)

  var areas = Columns {}
  for piece in pieces { areas.add(piece, piece.face.rect.area()) }
  areas
}

pub data Row { exposure: Exposure, areas: Columns }

// One row for each exposure.
pub fn by_exposure(pieces: [Piece]) -> List<Row> {
  claim result.sum(row => row.areas.exact_total()) == area_of_pieces(pieces)

  // A row has the pieces that face what it names, and each piece has exactly one row.
  claim every row in result {
    tallies(row.areas, pieces.filter(piece => piece.exposure == row.exposure))
  }

  claim every piece in pieces { result.any(row => row.exposure == piece.exposure) }
  claim every i, row in result {
    every j in 0..i { result[j].exposure != row.exposure }
  }

  groups = pieces.group_by(piece => piece.exposure)
  proof sum_by_groups(
    pieces,
    piece => piece.exposure,
    groups,
    piece => piece.face.rect.exact_area(),
  )
  rows = groups.entry_list().map(group => Row { exposure: group.key, areas: areas_of(group.value) })
  rows.sorted_by(row => rank(row.exposure))
}

fn rank(exposure: Exposure) -> (Int, Int) {
  match exposure {
    :outdoors => (0, 0)
    :soil => (1, 0)
    :void(number) => (2, number)
    :room(number) => (3, number)
    :junction => (4, 0)
  }
}

// The table of all heated rooms has a row for each `Facing`, but leaves out what faces a heated
// room.
pub fn heated_row_of(exposure: Exposure, rooms: [Room]) -> Facing? {
  if exposure is :room(other) and rooms[other].is_heated { none } else { facing_of(exposure) }
}

// The pieces of the first `count` rooms that belong in this row of the heated rooms' totals.
spec fn heated_pieces(
  row: Facing,
  rooms: [Room],
  survey: Survey,
  choice: Choice,
  count: Int,
) -> [Piece] {
  range_list(0, count).flat_map(number => {
    if rooms.get(number) is some(room)
        and room.is_heated
        and choice.has(room)
        and survey.pieces.get(number) is some(own) {
      own.filter(piece => is_in_row(row, piece.exposure, rooms))
    } else {
      []
    }
  })
}

spec fn is_in_row(row: Facing, exposure: Exposure, rooms: [Room]) -> Bool {
  match row {
    :outdoors => exposure is :outdoors
    :soil => exposure is :soil
    :voids => exposure is :void(_)
    :rooms => exposure is :room(other) and rooms.get(other) is some(room) and not room.is_heated
  }
}

// One row of the table of all heated rooms.
pub fn heated_areas(row: Facing, rooms: [Room], survey: Survey, choice: Choice) -> Columns {
  claim tallies(result, heated_pieces(row, rooms, survey, choice, rooms.size))

  var pieces = List<Piece>()
  for number, room in rooms {
    invariant pieces == heated_pieces(row, rooms, survey, choice, number)

    if not choice.has_heated(room) { continue }
    pieces += survey.pieces[number].filter(piece => heated_row_of(piece.exposure, rooms) == row)
  }

  areas_of(pieces)
}

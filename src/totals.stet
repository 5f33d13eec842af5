// Adds pieces up into the rows of the report.
import ./choice { Choice }
import ./geometry { Area }
import ./matching { facing_of }
import ./plan { Facing, Room }
import ./survey { Piece, Survey, area_of_pieces }
import ./surroundings { Exposure }

// Walls, floor and ceiling are net of their windows.
pub data Areas { walls: Area = 0, floor: Area = 0, ceiling: Area = 0, windows: Area = 0 }

pub spec fn Areas.exact_total(self) -> Int { @walls + @floor + @ceiling + @windows }

pub fn Areas.total(self) -> Area {
  claim result == @exact_total()

  @walls + @floor + @ceiling + @windows
}

// Each column has the area of the pieces of its kind, and nothing else.
pub spec fn Areas.tallies(self, pieces: [Piece]) -> Bool {
  @windows == area_of_pieces(pieces.filter(piece => piece.is_window))
    and @walls
      == area_of_pieces(pieces.filter(piece => not piece.is_window and piece.face.side.axis != :z))
    and @floor
      == area_of_pieces(pieces.filter(piece => not piece.is_window and piece.face.side == :floor))
    and @ceiling
      == area_of_pieces(pieces.filter(piece => not piece.is_window and piece.face.side == :ceiling))
}

pub fn Areas.of(pieces: [Piece]) -> Areas {
  claim result.tallies(pieces)

  // Each piece is in just one column.
  claim result.exact_total() == area_of_pieces(pieces)

  var areas = Areas {}
  for piece in pieces {
    area = piece.face.rect.area()
    match piece.face.side {
      _ if piece.is_window => areas.windows += area
      :floor => areas.floor += area
      :ceiling => areas.ceiling += area
      :west | :east | :south | :north => areas.walls += area
    }
  }

  areas
}

pub data Row { exposure: Exposure, areas: Areas }

// One row for each exposure.
pub fn by_exposure(pieces: [Piece]) -> List<Row> {
  claim result.sum(row => row.areas.exact_total()) == area_of_pieces(pieces)

  // A row has the pieces that face what it names, and each piece has exactly one row.
  claim every row in result {
    row.areas.tallies(pieces.filter(piece => piece.exposure == row.exposure))
  }

  claim every piece in pieces { result.any(row => row.exposure == piece.exposure) }
  claim every i, row in result {
    every j in 0..i { result[j].exposure != row.exposure }
  }

  groups = pieces.group_by(piece => piece.exposure)
  proof sum_by_groups(
    pieces,
    piece => piece.exposure,
    groups,
    piece => piece.face.rect.exact_area(),
  )
  rows = groups.entry_list().map(group => Row { exposure: group.key, areas: Areas.of(group.value) })
  rows.sorted_by(row => rank(row.exposure))
}

fn rank(exposure: Exposure) -> (Int, Int) {
  match exposure {
    :outdoors => (0, 0)
    :soil => (1, 0)
    :void(number) => (2, number)
    :room(number) => (3, number)
    :junction => (4, 0)
  }
}

// The table of all heated rooms has a row for each `Facing`, but leaves out what faces a heated
// room.
pub fn heated_row_of(exposure: Exposure, rooms: [Room]) -> Facing? {
  if exposure is :room(other) and rooms[other].is_heated { none } else { facing_of(exposure) }
}

// The pieces of the first `count` rooms that belong in this row of the heated rooms' totals.
spec fn heated_pieces(
  row: Facing,
  rooms: [Room],
  survey: Survey,
  choice: Choice,
  count: Int,
) -> [Piece] {
  range_list(0, count).flat_map(number => {
    if rooms.get(number) is some(room)
        and room.is_heated
        and choice.has(room)
        and survey.pieces.get(number) is some(own) {
      own.filter(piece => is_in_row(row, piece.exposure, rooms))
    } else {
      []
    }
  })
}

spec fn is_in_row(row: Facing, exposure: Exposure, rooms: [Room]) -> Bool {
  match row {
    :outdoors => exposure is :outdoors
    :soil => exposure is :soil
    :voids => exposure is :void(_)
    :rooms => exposure is :room(other) and rooms.get(other) is some(room) and not room.is_heated
  }
}

// One row of the table of all heated rooms.
pub fn heated_areas(row: Facing, rooms: [Room], survey: Survey, choice: Choice) -> Areas {
  claim result.tallies(heated_pieces(row, rooms, survey, choice, rooms.size))

  var pieces = List<Piece>()
  for number, room in rooms {
    invariant pieces == heated_pieces(row, rooms, survey, choice, number)

    if not room.is_heated or not choice.has(room) { continue }
    pieces += survey.pieces[number].filter(piece => heated_row_of(piece.exposure, rooms) == row)
  }

  Areas.of(pieces)
}

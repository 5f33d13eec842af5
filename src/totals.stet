// Adds pieces up into the rows of the report.
import ./geometry { Area }
import ./survey { Piece, area_of_pieces }
import ./surroundings { Exposure }

// Walls, floor and ceiling are net of their windows.
pub data Areas { walls: Area = 0, floor: Area = 0, ceiling: Area = 0, windows: Area = 0 }

pub spec fn Areas.exact_total(self) -> Int { @walls + @floor + @ceiling + @windows }

pub fn Areas.total(self) -> Area {
  claim result == @exact_total()

  @walls + @floor + @ceiling + @windows
}

pub fn Areas.of(pieces: [Piece]) -> Areas {
  // Each piece is in just one column, and the windows' column has the windows and nothing else.
  claim result.exact_total() == area_of_pieces(pieces)
  claim result.windows == area_of_pieces(pieces.filter(piece => piece.is_window))

  var areas = Areas {}
  for piece in pieces {
    area = piece.face.rect.area()
    match piece.face.side {
      _ if piece.is_window => areas.windows += area
      :floor => areas.floor += area
      :ceiling => areas.ceiling += area
      :west | :east | :south | :north => areas.walls += area
    }
  }

  areas
}

pub data Row { exposure: Exposure, areas: Areas }

// One row for each exposure.
pub fn by_exposure(pieces: [Piece]) -> List<Row> {
  claim result.sum(row => row.areas.exact_total()) == area_of_pieces(pieces)

  groups = pieces.group_by(piece => piece.exposure)
  proof sum_by_groups(
    pieces,
    piece => piece.exposure,
    groups,
    piece => piece.face.rect.exact_area(),
  )
  rows = groups.entry_list().map(group => Row { exposure: group.key, areas: Areas.of(group.value) })
  rows.sorted_by(row => rank(row.exposure))
}

fn rank(exposure: Exposure) -> (Int, Int) {
  match exposure {
    :outdoors => (0, 0)
    :soil => (1, 0)
    :void(number) => (2, number)
    :room(number) => (3, number)
    :junction => (4, 0)
  }
}
